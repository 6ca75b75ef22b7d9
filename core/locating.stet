// Finds the leaf of each of a group of points.

import ./cell_tree { CellTree, Place }
import ./geometry { Offset, Point }
import ./group { Chosen, Each, group_size }

pub type Located {
  pub readonly offsets: Each<Offset> = [Offset { x: 0, y: 0 }; group_size],
  pub readonly leaves: Each<Place> = [Place {}; group_size],
  // Where each leaf's bytes start. A point that's off the map gets blank ones.
  pub readonly starts: Each<Size> = [0; group_size],
  scattered: Chosen = Chosen {},
  descending: Chosen = Chosen {},
}

pub fn Located.new() -> Located { Located {} }

pub simd fn Located.set(edit self, tree: CellTree, points: [Point]) {
  require points.size <= group_size

  @follow_tracks(tree, points)

  // The rest go down the tree together, a level at a time, so that their loads from memory overlap
  // and no branch depends on one.
  for i in @scattered.all() {
    @leaves[i] = tree.shortcut(@offsets[i])
    tree.prefetch(@leaves[i])
  }

  @descending = @scattered
  while @descending.count > 0 {
    @descending.retain(i => {
      is_split = tree.is_split(@leaves[i])
      @leaves[i] = tree.quarter_or_self(@leaves[i], @offsets[i])
      tree.prefetch(@leaves[i])
      is_split
    })
  }

  for i in @scattered.all() { @starts[i] = tree.start_of(@leaves[i]) }
}

// Locates each point that's near the one before it, and so probably in the same leaf. It chooses
// the others as `scattered`.
inline fn Located.follow_tracks(edit self, tree: CellTree, points: [Point]) {
  require points.size <= group_size

  root = tree.root
  var count = 0

  // `leaf` holds the point at `known`.
  var known = Offset { x: 0, y: 0 }, leaf = Place { scale: u32(root.scale) }, start = 0
  var previous = known, has_leaf = false
  for i, point in points {
    offset = root.offset_of(point)
    @offsets[i] = offset
    if not has_leaf or offset.apart(known) >> leaf.scale != 0 {
      if not root.reaches(offset) {
        @starts[i] = tree.blank_start()
        continue
      }

      if has_leaf and offset.apart(previous) >> leaf.scale >= 4 {
        (@scattered.positions[count], previous) = (u8(i), offset)
        count += 1
        continue
      }

      (known, leaf, has_leaf) = (offset, tree.locate(offset), true)
      start = tree.start_of(leaf)
    }

    (@leaves[i], @starts[i], previous) = (leaf, start, offset)
  }

  @scattered.count = count
}
