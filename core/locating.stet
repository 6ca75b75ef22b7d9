// Finds the leaf of each of a group of points.

import ./cell_tree { CellTree, Place, max_leaf_size }
import ./geometry { Offset, Point }
import ./group { Chosen, Each, group_size }

pub type Located {
  pub readonly offsets: Each<Offset> = [Offset { x: 0, y: 0 }; group_size],
  pub readonly leaves: Each<Place> = [Place {}; group_size],
  // Where each leaf's bytes start. A point that's off the map gets blank ones.
  pub readonly starts: Each<Size> = [0; group_size],
  scattered: Chosen = Chosen {},
  descending: Chosen = Chosen {},
}

pub fn Located.new() -> Located { Located {} }

// Whether a position has a point's offset, and its leaf or else the blank bytes.
pub spec fn Located.has(self, i: Int, tree: CellTree, point: Point) -> Bool {
  0 <= i < group_size
    and @offsets[i] == tree.root.offset_of(point)
    and ((tree.is_leaf_near(@leaves[i], point) and @starts[i] == tree.start_at(@leaves[i]))
      or (not tree.root.holds(point) and @starts[i] == tree.bytes.size - max_leaf_size))
}

// Whether it has, or else is chosen as a point of the root that's still to be located.
spec fn Located.has_or_defers(
  self,
  scattered: Chosen,
  tree: CellTree,
  points: [Point],
  count: Int,
) -> Bool {
  count <= points.size
    and count <= group_size
    and (every k in 0..scattered.count {
      i = scattered.positions[k]
      i < count and tree.root.holds(points[i]) and @offsets[i] == tree.root.offset_of(points[i])
    })
    and every i in 0..count { scattered.has(i) or @has(i, tree, points[i]) }
}

internal simd fn Located.set(edit self, tree: CellTree, points: [Point]) {
  require points.size <= group_size
  proved require tree.is_whole() and tree.ends_in_zeros()
  claim never panics
  claim every i, point in points { @has(i, tree, point) }
  claim terminates

  @follow_tracks(tree, points)
  spec tracked = self
  descend(tree, @offsets, @scattered, edit @descending, edit @leaves)
  for k, i in @scattered.all() {
    invariant every j in 0..k {
      @starts[@scattered.positions[j]] == tree.start_at(@leaves[@scattered.positions[j]])
    }

    invariant every j in 0..group_size { @scattered.has(j) or @starts[j] == tracked.starts[j] }

    @starts[i] = tree.start_of(@leaves[i])
  }

  prove every i, point in points { @has(i, tree, point) } by {
    if @scattered.has(i) { cell_tree.a_leaf_is_near(tree, point, point) }
  }
}

// Takes the chosen points down the tree together, a level at a time, so that their loads from
// memory overlap and no branch depends on one.
inline fn descend(
  tree: CellTree,
  offsets: Each<Offset>,
  chosen: Chosen,
  edit descending: Chosen,
  edit leaves: Each<Place>,
) {
  proved require every k in 0..chosen.count { tree.can_descend(offsets[chosen.positions[k]]) }
  claim never panics
  claim every i in 0..group_size {
    leaves[i] == if chosen.has(i) { tree.leaf_of(offsets[i]) } else { (old leaves)[i] }
  }

  claim every i in 0..group_size {
    if chosen.has(i) { tree.has_place(leaves[i]) }
  }

  claim terminates

  for k, i in chosen.all() {
    invariant every j in 0..k {
      leaves[chosen.positions[j]] == tree.shortcut_to(offsets[chosen.positions[j]])
    }

    invariant every j in 0..group_size { chosen.has(j) or leaves[j] == (old leaves)[j] }

    leaves[i] = tree.shortcut(offsets[i])
    tree.prefetch(leaves[i])
  }

  descending = chosen
  for depth in 0..33 {
    invariant every j in 0..descending.count {
      chosen.has(descending.positions[j]) and leaves[descending.positions[j]].scale <= 32 - depth
    }

    invariant every i in 0..group_size {
      if chosen.has(i) {
        tree.is_on_the_way(leaves[i], offsets[i])
          and (descending.has(i) or leaves[i] == tree.leaf_of(offsets[i]))
      } else {
        leaves[i] == (old leaves)[i]
      }
    }

    if descending.count == 0 { break }
    spec before = descending
    var kept = 0
    for seen in 0..descending.count {
      invariant every j in seen..before.count {
        descending.positions[j] == before.positions[j]
          and leaves[before.positions[j]].scale <= 32 - depth
      }

      invariant every p in 0..group_size {
        if chosen.has(p) {
          tree.is_on_the_way(leaves[p], offsets[p])
            and ((any j in 0..kept { descending.positions[j] == p })
              or (any j in seen..before.count { before.positions[j] == p })
              or leaves[p] == tree.leaf_of(offsets[p]))
        } else {
          leaves[p] == (old leaves)[p]
        }
      }

      i = descending.positions[seen]
      is_split = tree.is_split(leaves[i])
      leaves[i] = tree.quarter_or_self(leaves[i], offsets[i])
      tree.prefetch(leaves[i])
      descending.keep_if(edit kept, i, is_split)
    }

    descending.count = kept
  }
}

// Locates each point that's near the one before it, and so probably in the same leaf. It chooses
// the others as `scattered`.
inline fn Located.follow_tracks(edit self, tree: CellTree, points: [Point]) {
  require points.size <= group_size
  proved require tree.is_whole() and tree.ends_in_zeros()
  claim never panics
  claim @has_or_defers(@scattered, tree, points, points.size)

  root = tree.root
  var count = 0

  // `leaf` holds the point at `known`.
  var known = Offset { x: 0, y: 0 }, leaf = Place { scale: u32(root.scale) }, start = 0
  var previous = known, has_leaf = false
  spec var known_point = root.corner
  for i, point in points {
    invariant 0 <= count <= i and @has_or_defers(Chosen { ..@scattered, count }, tree, points, i)
    invariant if has_leaf {
      root.holds(known_point)
        and known == root.offset_of(known_point)
        and leaf == tree.leaf_of(known)
        and start == tree.start_at(leaf)
    }

    offset = root.offset_of(point)
    @offsets[i] = offset
    if not has_leaf or offset.apart(known) >> leaf.scale != 0 {
      if not root.reaches(offset) {
        @starts[i] = tree.blank_start()
        continue
      }

      if has_leaf and offset.apart(previous) >> leaf.scale >= 4 {
        (@scattered.positions[count], previous) = (u8(i), offset)
        count += 1
        continue
      }

      (known, leaf, has_leaf) = (offset, tree.locate(offset), true)
      start = tree.start_of(leaf)
      spec known_point = point
    }

    proof cell_tree.a_leaf_is_near(tree, known_point, point)
    (@leaves[i], @starts[i], previous) = (leaf, start, offset)
  }

  @scattered.count = count
}
