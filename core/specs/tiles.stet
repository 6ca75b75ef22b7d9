// What a tile's levels, bits and shortcuts mean.

part of cell_tree

// A cell of a tile, with its bytes if it's a leaf, or else none.
pub spec data Node { cell: Cell, bytes: List<u8> }

// The leaf that has the first `size` of these bytes, and the rest of their last unit.
pub spec fn leaf_node(cell: Cell, bytes: [u8], size: Size) -> Node {
  Node { cell, bytes: bytes[..min(size.round_up(unit), bytes.size)] }
}

spec fn cells_of(nodes: [Node]) -> [Cell] { nodes.map(node => node.cell) }
spec fn splits_in(nodes: [Node]) -> Int { nodes.count(node => node.bytes.is_empty()) }
spec fn bytes_in(nodes: [Node]) -> Int { nodes.sum(node => node.bytes.size) }

pub spec fn quarters(cell: Cell) -> [Cell] {
  claim result.size == 4

  if cell.scale == 0 { return [cell, cell, cell, cell] }
  [cell.quarter(0), cell.quarter(1), cell.quarter(2), cell.quarter(3)]
}

// The quarters of each cell that's split, in order.
spec fn quarters_of(nodes: [Node]) -> [Cell] {
  nodes.flat_map(node => if node.bytes.is_empty() { quarters(node.cell) } else { [] })
}

// Whether these are the nodes' sizes and bytes, and each leaf is one of `leaves`.
spec fn are_stored(nodes: [Node], sizes: [u8], bytes: [u8], leaves: [Node]) -> Bool {
  opaque

  sizes.size == nodes.size
    and bytes.size == bytes_in(nodes)
    and bytes.size % unit == 0
    and every number, node in nodes {
      start = bytes_in(nodes[..number])
      sizes[number] < 8
        and node.bytes.size == unit * sizes[number]
        and appears_at(bytes, node.bytes, start)
        and if node.bytes.is_empty() { node.cell.scale > 0 } else { leaves.has(node) }
    }
}

spec fn Draft.nodes_at(self, depth: Int) -> [Node] {
  if 0 <= depth < @levels.size { @levels[depth].nodes } else { [] }
}

// Whether a level has the quarters of the one above, apart from the last few, which are to come.
spec fn Draft.has_level(self, depth: Int) -> Bool {
  opaque

  cells_of(@nodes_at(depth)) + @to_come.filter(cell => @cell.scale - cell.scale == depth)
    == if depth == 0 { [@cell] } else { quarters_of(@nodes_at(depth - 1)) }
}

pub spec fn Draft.is_sound(self) -> Bool {
  opaque

  (every level in @levels { are_stored(level.nodes, level.sizes, level.bytes, @leaves) })
    and (every depth: Size { @has_level(depth) })
    and (every cell in @to_come { cell.scale <= @cell.scale })
    and every j in 0..@to_come.size {
      every i in 0..j { @to_come[i].scale <= @to_come[j].scale }
    }
}

pub spec fn Draft.is_ready_for(self, cell: Cell) -> Bool {
  @is_sound() and @to_come.first() == cell
}

// Whether a block's bits and totals are right for the node with this number.
spec fn Block.counts(self, nodes: [Node], number: Int) -> Bool {
  opaque

  0 <= number < nodes.size
    and @is_split(u32.wrap(number)) == nodes[number].bytes.is_empty()
    and @first_quarter_of(u32.wrap(number)) == 1 + 4 * splits_in(nodes[..number])
    and @start_of(u32.wrap(number)) == bytes_in(nodes[..number])
}

spec fn are_counted(nodes: [Node], blocks: [Block]) -> Bool {
  nodes.size <= 64 * blocks.size
    and every number in 0..nodes.size { blocks[number / 64].counts(nodes, number) }
}

// Whether the nodes are those of a whole tree, level by level.
spec fn is_tree(nodes: [Node], cell: Cell) -> Bool {
  opaque

  cells_of(nodes) == [cell] + quarters_of(nodes)
}

spec fn Subtree.has_nodes(self) -> Bool {
  are_stored(@nodes, @sizes, @bytes, @leaves)
    and are_counted(@nodes, @blocks)
    and is_tree(@nodes, @cell)
    and @grid.covers(@cell, @shortcuts)
}

// Whether a point's shortcut is to a cell that holds it.
spec fn Subtree.has_shortcut(self, point: Point) -> Bool {
  shortcut = @grid.square(@shortcuts, @cell, point)
  number = shortcut / 64
  number < @nodes.size
    and @nodes[number].cell.scale == shortcut % 64
    and @nodes[number].cell.holds(point)
    and @cell.has_subcell(@nodes[number].cell)
}

pub spec fn Subtree.is_sound(self) -> Bool {
  opaque

  @has_nodes() and every point: Point {
    if @cell.holds(point) { @has_shortcut(point) }
  }
}

spec fn Grid.covers(self, cell: Cell, squares: [u32]) -> Bool {
  @depth + @scale == cell.scale and squares.size == 1 << (2 * @depth)
}

// What's in the square that holds a point of the grid's cell.
spec fn Grid.square(self, squares: [u32], cell: Cell, point: Point) -> u32 {
  opaque

  squares.get(@position(cell.offset_of(point))) else 0
}

// Whether the square at a position is in a box of them.
spec fn Grid.is_among(self, at: Int, west: Int, south: Int, width: Int, height: Int) -> Bool {
  west <= at % (1 << @depth) < west + width and south <= at / (1 << @depth) < south + height
}
