// Why cells that come depth first can be found again by counting those before them, level by level.

part of cell_tree

proof fn stored_nodes_join(
  a: [Node],
  a_sizes: [u8],
  a_bytes: [u8],
  b: [Node],
  b_sizes: [u8],
  b_bytes: [u8],
  leaves: [Node],
) {
  require are_stored(a, a_sizes, a_bytes, leaves), are_stored(b, b_sizes, b_bytes, leaves)
  claim are_stored(a + b, a_sizes + b_sizes, a_bytes + b_bytes, leaves)
}

proof fn a_node_is_added(before: Draft, after: Draft, node: Node) {
  spec depth = before.cell.scale - node.cell.scale
  spec added = if node.bytes.is_empty() { quarters(node.cell) } else { [] }
  spec level = if 0 <= depth < before.levels.size { before.levels[depth] } else { Level {} }

  require before.is_ready_for(node.cell),
    after.cell == before.cell,
    after.to_come == added + before.to_come[1..]
  require node.bytes.size % unit == 0,
    node.bytes.size <= max_leaf_size,
    not node.bytes.is_empty() or node.cell.scale > 0
  require after.leaves == if node.bytes.is_empty() { before.leaves } else { before.leaves + [node] }
  require 0 <= depth <= before.levels.size, after.levels.size == max(before.levels.size, depth + 1)
  require every other in 0..before.levels.size {
    other == depth or after.levels[other] == before.levels[other]
  }

  require after.levels[depth].nodes == level.nodes + [node],
    after.levels[depth].bytes == level.bytes + node.bytes
  require after.levels[depth].sizes == level.sizes + [u8(node.bytes.size / unit)]

  claim after.is_sound()

  unfold before.is_sound()
  prove every other: Size { after.has_level(other) } by {
    a_level_is_kept(before, after, node, other)
  }

  size = u8(node.bytes.size / unit)

  stored_nodes_join(level.nodes, level.sizes, level.bytes, [node], [size], node.bytes, after.leaves)
}

proof fn a_level_is_kept(before: Draft, after: Draft, node: Node, depth: Size) {
  spec own_depth = before.cell.scale - node.cell.scale
  spec added = if node.bytes.is_empty() { quarters(node.cell) } else { [] }

  require before.is_ready_for(node.cell),
    after.cell == before.cell,
    after.to_come == added + before.to_come[1..]
  require not node.bytes.is_empty() or node.cell.scale > 0
  require every level in depth - 1..depth + 1 {
    after.nodes_at(level) == before.nodes_at(level) + if level == own_depth { [node] } else { [] }
  }

  claim after.has_level(depth)

  unfold before.is_sound()
  prove before.has_level(depth)
  unfold before.has_level(depth)
  unfold after.has_level(depth)
  scale = before.cell.scale
  rest = before.to_come[1..].filter(cell => scale - cell.scale == depth)
  prove before.to_come == [node.cell] + before.to_come[1..]
  prove before.to_come.filter(cell => scale - cell.scale == depth)
    == if depth == own_depth { [node.cell] + rest } else { rest }
  prove every cell in added { scale - cell.scale == own_depth + 1 }
  prove added.filter(cell => scale - cell.scale == depth)
    == if depth == own_depth + 1 { added } else { [] }
  prove after.to_come.filter(cell => scale - cell.scale == depth)
    == if depth == own_depth + 1 { added + rest } else { rest }
  if depth == own_depth + 1 {
    // The cells that are still to come are no deeper than this one.
    prove every cell in before.to_come[1..] { cell.scale >= node.cell.scale }
    prove rest.is_empty()
    prove quarters_of(before.nodes_at(own_depth) + [node])
      == quarters_of(before.nodes_at(own_depth)) + added
  }
}

proof fn a_finished_level(draft: Draft, depth: Size) {
  require draft.is_sound(), draft.to_come.is_empty()
  claim cells_of(draft.nodes_at(depth))
    == if depth == 0 { [draft.cell] } else { quarters_of(draft.nodes_at(depth - 1)) }
  claim if depth < draft.levels.size {
    are_stored(
      draft.levels[depth].nodes,
      draft.levels[depth].sizes,
      draft.levels[depth].bytes,
      draft.leaves,
    )
  }
}

// If n split cells come before one, its quarters start at number 4n + 1.
proof fn the_quarters_of_a_node(nodes: [Node], cell: Cell, number: Int) {
  spec first = 1 + 4 * splits_in(nodes[..number])

  require is_tree(nodes, cell),
    0 <= number < nodes.size,
    nodes[number].bytes.is_empty(),
    nodes[number].cell.scale > 0

  claim first + 3 < nodes.size
  claim every quarter in 0..4 {
    nodes[first + quarter].cell == nodes[number].cell.quarter(quarter)
  }

  unfold is_tree(nodes, cell)
  a_split_has_four_quarters(nodes[..number])
}

proof fn a_split_has_four_quarters(nodes: [Node]) {
  claim quarters_of(nodes).size == 4 * splits_in(nodes)
}

proof fn a_node_is_stored(nodes: [Node], sizes: [u8], bytes: [u8], leaves: [Node], number: Int) {
  spec (node, start) = (nodes[number], bytes_in(nodes[..number]))

  require are_stored(nodes, sizes, bytes, leaves), 0 <= number < nodes.size

  claim sizes.size == nodes.size and sizes[number] < 8 and node.bytes.size == unit * sizes[number]
  claim 0 <= start
    and start + node.bytes.size <= bytes.size
    and bytes[start..start + node.bytes.size] == node.bytes
  claim if node.bytes.is_empty() { node.cell.scale > 0 } else { leaves.has(node) }
  claim bytes_in(nodes[..number + 1]) == start + node.bytes.size
  claim splits_in(nodes[..number + 1]) == splits_in(nodes[..number]) + Int(sizes[number] == 0)
}

proof fn a_block_counts_its_nodes(
  block: Block,
  nodes: [Node],
  sizes: [u8],
  bytes: [u8],
  leaves: [Node],
  first: Int,
  slot: Int,
) {
  spec number = first + slot

  require are_stored(nodes, sizes, bytes, leaves),
    sizes.size == nodes.size,
    first >= 0,
    first % 64 == 0,
    0 <= slot < 64,
    number < nodes.size
  require block.first_quarter == 1 + 4 * splits_in(nodes[..first]),
    unit * block.first_unit == bytes_in(nodes[..first])
  require every k in 0..slot + 1 { block.size_at(k) == sizes[first + k] }

  claim block.counts(nodes, number)

  the_bits_add_up(block, nodes, sizes, bytes, leaves, first, slot)
  a_node_is_stored(nodes, sizes, bytes, leaves, number)
  a_block_is_read(block, u32.wrap(number), slot)
}

spec fn Block.size_at(self, slot: Int) -> Int {
  Int(has_bit(@ones, slot)) + 2 * Int(has_bit(@twos, slot)) + 4 * Int(has_bit(@fours, slot))
}

spec fn Block.units_below(self, slot: Int) -> Int {
  ones_below(@ones, slot) + 2 * ones_below(@twos, slot) + 4 * ones_below(@fours, slot)
}

proof fn a_block_is_read(block: Block, number: u32, slot: Int) {
  require slot == number % 64
  claim block.is_split(number) == (block.size_at(slot) == 0)
  claim block.first_quarter_of(number) == block.first_quarter + 4 * ones_below(block.splits(), slot)
  claim block.start_of(number) == unit * (block.first_unit + block.units_below(slot))

  prove every mask: u64 {
    (mask & earlier(number)).count_ones() == ones_below(mask, slot)
  } by {
    prove mask & earlier(number) == sides.bits_below(mask, slot)
    sides.ones_are_counted(mask, slot)
  }
}

proof fn the_bits_add_up(
  block: Block,
  nodes: [Node],
  sizes: [u8],
  bytes: [u8],
  leaves: [Node],
  first: Int,
  slot: Int,
) {
  require are_stored(nodes, sizes, bytes, leaves),
    sizes.size == nodes.size,
    first >= 0,
    0 <= slot < 64,
    first + slot < nodes.size
  require every k in 0..slot { block.size_at(k) == sizes[first + k] }
  decreases slot
  claim splits_in(nodes[..first + slot])
    == splits_in(nodes[..first]) + ones_below(block.splits(), slot)
  claim bytes_in(nodes[..first + slot]) == bytes_in(nodes[..first]) + unit * block.units_below(slot)

  if slot > 0 {
    the_bits_add_up(block, nodes, sizes, bytes, leaves, first, slot - 1)
    a_node_is_stored(nodes, sizes, bytes, leaves, first + slot - 1)
  }
}

proof fn a_subcell_has_its_squares(grid: Grid, whole: Cell, subcell: Cell, point: Point) {
  spec (corner, at) = (whole.offset_of(subcell.corner), grid.position(whole.offset_of(point)))
  spec (west, south) = (Int(corner.x) >> grid.scale, Int(corner.y) >> grid.scale)
  spec width = 1 << (subcell.scale - grid.scale)

  require grid.depth + grid.scale == whole.scale,
    whole.has_subcell(subcell),
    subcell.scale >= grid.scale,
    whole.holds(point)

  claim 0 <= at < 1 << (2 * grid.depth) and west + width <= 1 << grid.depth
  claim grid.is_among(at, west, south, width, width) == subcell.holds(point)

  offset = whole.offset_of(point)
  a_point_has_a_square(grid, offset)
  a_side_has_its_squares(corner.x, offset.x, grid.scale, subcell.scale, whole.scale)
  a_side_has_its_squares(corner.y, offset.y, grid.scale, subcell.scale, whole.scale)
}

proof fn a_point_has_a_square(grid: Grid, offset: Offset) {
  spec at = grid.position(offset)
  spec (column, row) = (Int(offset.x) >> grid.scale, Int(offset.y) >> grid.scale)

  require grid.depth + grid.scale <= 32, max(offset.x, offset.y) < 1 << (grid.depth + grid.scale)

  claim 0 <= at < 1 << (2 * grid.depth)
    and at % (1 << grid.depth) == column
    and at / (1 << grid.depth) == row

  prove column < 1 << grid.depth and row < 1 << grid.depth
}

proof fn a_side_has_its_squares(
  corner: u32,
  offset: u32,
  square: Scale,
  subcell: Scale,
  whole: Scale,
) {
  spec (first, width) = (Int(corner) >> square, 1 << (subcell - square))

  require square <= subcell <= whole, corner < 1 << whole, corner % (1 << subcell) == 0

  claim first + width <= 1 << (whole - square) by bits
  claim (first <= Int(offset) >> square < first + width)
    == (corner <= offset < corner + (1 << subcell)) by bits
}
