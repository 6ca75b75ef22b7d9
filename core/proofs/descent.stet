// Why a point is led to the leaf that holds it, once the tiles have been joined.

part of cell_tree

// Whether a tile's blocks and shortcuts are among the tree's, and its bytes are to go at `start`.
spec fn Tile.is_joined(
  self,
  subtree: Subtree,
  start: Int,
  root: Cell,
  blocks: [Block],
  shortcuts: [u32],
) -> Bool {
  opaque

  first_block = @first_number / 64
  @first_number % 64 == 0
    and start % unit == 0
    and @grid == subtree.grid
    and ids.has_at(
      shortcuts,
      subtree.shortcuts,
      @origin + @grid.position(root.offset_of(subtree.cell.corner)),
    )
    and first_block + subtree.blocks.size <= blocks.size
    and every i, block in subtree.blocks {
      blocks[first_block + i].is_shifted(block, @first_number, start)
    }
}

spec fn Block.is_shifted(self, block: Block, first_number: Int, start: Int) -> Bool {
  @ones == block.ones
    and @twos == block.twos
    and @fours == block.fours
    and @first_quarter == first_number + block.first_quarter
    and unit * @first_unit == start + unit * block.first_unit
}

// Whether each of a tile's first `count` nodes that's a leaf is in these bytes, and has been moved.
spec fn Subtree.is_placed(self, bytes: [u8], move: Move, count: Int) -> Bool {
  count <= @nodes.size and every number in 0..count {
    is_moved(@nodes[number], bytes, bytes_in(@nodes[..number]), move)
  }
}

spec fn is_moved(node: Node, bytes: [u8], start: Int, move: Move) -> Bool {
  0 <= start
    and start + node.bytes.size <= bytes.size
    and (node.bytes.is_empty() or move.leads(node.bytes, bytes[start..start + node.bytes.size]))
}

spec fn Subtree.is_placed_at(self, bytes: [u8], start: Int, move: Move) -> Bool {
  0 <= start
    and start + @bytes.size <= bytes.size
    and @is_placed_in(bytes[start..start + @bytes.size], move)
}

spec fn Subtree.is_placed_in(self, bytes: [u8], move: Move) -> Bool {
  opaque

  not @is_sound() or @is_placed(bytes, move, @nodes.size)
}

// Where the bytes of the tile at a position start.
spec fn start_of(subtrees: [Subtree], position: Int) -> Int {
  claim result >= 0

  if position <= 0 or position > subtrees.size {
    0
  } else {
    start_of(subtrees, position - 1) + subtrees[position - 1].bytes.size
  }
}

spec fn Grid.has_tile(self, squares: [u32], root: Cell, subtrees: [Subtree], point: Point) -> Bool {
  position = @square(squares, root, point)
  position < subtrees.size and subtrees[position].cell.holds(point)
}

proof fn the_starts_grow(subtrees: [Subtree], count: Int) {
  require 0 <= count <= subtrees.size
  decreases count
  claim every k in 0..count {
    start_of(subtrees, k) + subtrees[k].bytes.size
      == start_of(subtrees, k + 1)
      <= start_of(subtrees, count)
  }

  claim every j in 0..count + 1 {
    every k in 0..j {
      start_of(subtrees, k) + subtrees[k].bytes.size <= start_of(subtrees, j)
    }
  }

  if count > 0 { the_starts_grow(subtrees, count - 1) }
}

proof fn a_point_is_led_to_its_leaf(
  tree: CellTree,
  subtree: Subtree,
  start: Size,
  move: Move,
  point: Point,
) {
  spec square = tree.top.square(tree.squares, tree.root, point)

  require subtree.is_sound(), tree.root.has_subcell(subtree.cell), subtree.cell.holds(point)
  require tree.top.covers(tree.root, tree.squares),
    square < tree.tiles.size,
    64 * tree.blocks.size <= u32.max_value()
  require tree.tiles[square].is_joined(subtree, start, tree.root, tree.blocks, tree.shortcuts)
  require subtree.is_placed_at(tree.bytes, start, move),
    start + subtree.bytes.size + max_leaf_size <= tree.bytes.size

  claim any leaf in subtree.leaves { tree.leads_to(leaf, move, point) }

  unfold subtree.is_sound()
  tile = tree.tiles[square]
  number = subtree.grid.square(subtree.shortcuts, subtree.cell, point) / 64
  laws.a_subcell_of_a_subcell(tree.root, subtree.cell, subtree.nodes[number].cell)
  a_shortcut_is_found(tree, subtree, start, point)

  a_descent_ends_at_a_leaf(tree, tile, subtree, start, move, point, number)
}

proof fn a_shortcut_is_found(tree: CellTree, subtree: Subtree, start: Size, point: Point) {
  spec (root, square) = (tree.root, tree.top.square(tree.squares, tree.root, point))
  spec shortcut = subtree.grid.square(subtree.shortcuts, subtree.cell, point)

  require root.has_subcell(subtree.cell),
    subtree.cell.holds(point),
    subtree.grid.covers(subtree.cell, subtree.shortcuts)
  require tree.top.covers(root, tree.squares), square < tree.tiles.size, shortcut % 64 <= 32
  require tree.tiles[square].is_joined(subtree, start, root, tree.blocks, tree.shortcuts)

  claim if tree.tiles[square].first_number + shortcut / 64 <= u32.max_value() {
    tree.has_shortcut(root.offset_of(point))
  }

  claim tree.shortcut_to(root.offset_of(point))
    == Place { number: tree.tiles[square].first_number +% (shortcut / 64), scale: shortcut % 64 }

  laws.a_subcell_holds_its_points(root, subtree.cell, point)
  a_point_has_a_square(tree.top, root.offset_of(point))
  a_point_has_a_square(subtree.grid, subtree.cell.offset_of(point))
  corner = root.offset_of(subtree.cell.corner)
  laws.a_multiple_is_one_of_less(corner.x, subtree.grid.scale, subtree.cell.scale)
  positions_add_up(subtree.grid, corner, subtree.cell.offset_of(point), root.offset_of(point))
}

proof fn positions_add_up(grid: Grid, corner: Offset, inner: Offset, outer: Offset) {
  require corner.x % (1 << grid.scale) == 0, corner.y % (1 << grid.scale) == 0
  require outer.x == corner.x + inner.x, outer.y == corner.y + inner.y
  claim grid.position(outer) == grid.position(corner) + grid.position(inner)

  prove Int(outer.x) >> grid.scale == (Int(corner.x) >> grid.scale) + (Int(inner.x) >> grid.scale)

  prove Int(outer.y) >> grid.scale == (Int(corner.y) >> grid.scale) + (Int(inner.y) >> grid.scale)
}

proof fn a_descent_ends_at_a_leaf(
  tree: CellTree,
  tile: Tile,
  subtree: Subtree,
  start: Size,
  move: Move,
  point: Point,
  number: u32,
) {
  spec (node, offset) = (subtree.nodes[number], tree.root.offset_of(point))
  spec place = Place { number: tile.first_number +% number, scale: u32(node.cell.scale) }

  require subtree.is_sound(),
    subtree.has_nodes(),
    number < subtree.nodes.size,
    tree.root.has_subcell(node.cell),
    node.cell.holds(point)
  require tile.is_joined(subtree, start, tree.root, tree.blocks, tree.shortcuts),
    64 * tree.blocks.size <= u32.max_value()
  require subtree.is_placed_at(tree.bytes, start, move),
    start + subtree.bytes.size + max_leaf_size <= tree.bytes.size
  require tree.leaf_of(offset) == tree.leaf_under(place, offset)
  decreases node.cell.scale

  claim tree.can_go_under(place, offset)
  claim if tree.can_descend(offset) {
    any leaf in subtree.leaves { tree.leads_to(leaf, move, point) }
  }

  a_node_is_stored(subtree.nodes, subtree.sizes, subtree.bytes, subtree.leaves, number)
  a_block_is_shifted(tree, tile, subtree, start, number, place)
  if node.bytes.is_empty() {
    quarter = offset.quarter(node.cell.scale)
    the_quarters_of_a_node(subtree.nodes, subtree.cell, number)
    laws.a_quarter_is_a_subcell(tree.root, node.cell, quarter)
    laws.an_offset_leads_down(tree.root, node.cell, point)
    next = 1 + 4 * splits_in(subtree.nodes[..number]) + quarter
    prove subtree.nodes[next].cell == node.cell.quarter(quarter)
    prove tree.step(place, offset)
      == Place { number: tile.first_number +% u32(next), scale: place.scale - 1 }
    a_descent_ends_at_a_leaf(tree, tile, subtree, start, move, point, u32(next))
  } else {
    laws.a_subcell_holds_its_points(tree.root, node.cell, point)
    prove tree.leaf_of(offset) == place
    prove if tree.can_descend(offset) { tree.leads_to(node, move, point) }
  }
}

proof fn a_block_is_shifted(
  tree: CellTree,
  tile: Tile,
  subtree: Subtree,
  start: Size,
  number: u32,
  place: Place,
) {
  spec (nodes, block) = (subtree.nodes, tree.block_of(place))

  require are_counted(nodes, subtree.blocks),
    number < nodes.size,
    place.number == tile.first_number +% number
  require tile.is_joined(subtree, start, tree.root, tree.blocks, tree.shortcuts),
    64 * tree.blocks.size <= u32.max_value()

  claim tile.first_number + nodes.size <= u32.max_value()
  claim block.is_split(place.number) == nodes[number].bytes.is_empty()
  claim block.first_quarter_of(place.number)
    == tile.first_number + 1 + 4 * splits_in(nodes[..number])
  claim block.start_of(place.number) == start + bytes_in(nodes[..number])

  own = subtree.blocks[number / 64]
  prove own.counts(nodes, number)
  prove block.is_shifted(own, tile.first_number, start)
}
