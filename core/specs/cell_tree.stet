// The way down a tree, as functions that have a value for any tree.

part of cell_tree

// The leaf that a point of the root is led to.
pub spec fn CellTree.leaf_of(self, offset: Offset) -> Place {
  @leaf_under(@shortcut_to(offset), offset)
}

pub spec fn CellTree.leaf_under(self, place: Place, offset: Offset) -> Place {
  decreases place.scale

  next = @step(place, offset)
  if next.scale < place.scale { @leaf_under(next, offset) } else { place }
}

pub spec fn CellTree.step(self, place: Place, offset: Offset) -> Place {
  block = @block_of(place)
  if not block.is_split(place.number) or place.scale == 0 { return place }
  number = block.first_quarter_of(place.number) + offset.quarter(place.scale)
  Place { number: u32.wrap(number), scale: place.scale - 1 }
}

pub spec fn CellTree.shortcut_to(self, offset: Offset) -> Place {
  opaque

  square = @squares.get(@top.position(offset)) else return Place {}
  tile = @tiles.get(square) else return Place {}
  at = tile.origin + tile.grid.position(offset)
  if at < 0 or at >= @shortcuts.size { return Place {} }
  Place { number: tile.first_number +% (@shortcuts[at] >> 6), scale: min(@shortcuts[at] & 63, 32) }
}

pub spec fn CellTree.is_whole(self) -> Bool {
  every point: Point {
    if @root.holds(point) { @can_descend(@root.offset_of(point)) }
  }
}

pub spec fn CellTree.is_on_the_way(self, place: Place, offset: Offset) -> Bool {
  @leaf_under(place, offset) == @leaf_of(offset) and @can_go_under(place, offset)
}

pub spec fn CellTree.has_place(self, place: Place) -> Bool { place.number >> 6 < @blocks.size }

// Whether each position that's read on the way to a point's leaf is in range.
pub spec fn CellTree.can_descend(self, offset: Offset) -> Bool {
  @has_shortcut(offset) and @can_go_under(@shortcut_to(offset), offset)
}

pub spec fn CellTree.can_go_under(self, place: Place, offset: Offset) -> Bool {
  decreases place.scale

  block = @block_of(place)
  if place.number >> 6 >= @blocks.size { return false }
  not block.is_split(place.number)
    or (place.scale > 0
      and block.first_quarter_of(place.number) + 3 <= u32.max_value()
      and @can_go_under(@step(place, offset), offset))
}

pub spec fn CellTree.has_shortcut(self, offset: Offset) -> Bool {
  opaque

  square = @squares.get(@top.position(offset)) else return false
  tile = @tiles.get(square) else return false
  at = tile.origin + tile.grid.position(offset)
  0 <= at < @shortcuts.size
    and @shortcuts[at] & 63 <= 32
    and tile.first_number + (@shortcuts[at] >> 6) <= u32.max_value()
}

pub spec fn CellTree.start_at(self, leaf: Place) -> Size { @block_of(leaf).start_of(leaf.number) }

spec fn CellTree.block_of(self, place: Place) -> Block {
  @blocks.get(place.number >> 6) else Block { first_quarter: 0, first_unit: 0 }
}

pub spec fn CellTree.ends_in_zeros(self) -> Bool {
  @bytes.size >= max_leaf_size
    and every at in @bytes.size - max_leaf_size..@bytes.size { @bytes[at] == 0 }
}

// Whether a leaf is that of some point of the root that's in the same cell as this one.
pub spec fn CellTree.is_leaf_near(self, leaf: Place, point: Point) -> Bool {
  opaque

  any known: Point {
    @root.holds(known)
      and leaf == @leaf_of(@root.offset_of(known))
      and @root.offset_of(point).apart(@root.offset_of(known)) >> leaf.scale == 0
  }
}

pub proof fn a_leaf_is_near(tree: CellTree, known: Point, point: Point) {
  spec leaf = tree.leaf_of(tree.root.offset_of(known))

  require tree.root.holds(known)
  require tree.root.offset_of(point).apart(tree.root.offset_of(known)) >> leaf.scale == 0

  claim tree.is_leaf_near(leaf, point)
}

// Whether a point of the root is led to this leaf's cell, and to its bytes as they are once moved.
pub spec fn CellTree.leads_to(self, leaf: Node, move: Move, point: Point) -> Bool {
  opaque

  place = @leaf_of(@root.offset_of(point))
  start = @start_at(place)
  @can_descend(@root.offset_of(point))
    and place.scale <= @root.scale
    and leaf.cell == @root.subcell_at(point, place.scale)
    and leaf.bytes.size <= max_leaf_size
    and start + max_leaf_size <= @bytes.size
    and move.leads(leaf.bytes, @bytes[start..start + leaf.bytes.size])
}
