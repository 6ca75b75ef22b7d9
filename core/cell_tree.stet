// A square that's divided into quarters, again and again, with a few bytes in each undivided cell.
//
// The top few levels are flattened into a grid. Each cell where they stop is a *tile*, with a tree
// of its own. So tiles can be built side by side, and a crowded one gets finer shortcuts than the
// empty sea around it.
//
// A tile's shape takes three bits for each cell, which give its size in units of 32 bytes, or 0 if
// it's split. The cells are numbered level by level, so there are no pointers: if n split cells
// come before a cell, then its quarters start at number 4n + 1, or if it's a leaf, its bytes come
// after the sizes of the cells before it. That's small enough to stay in the cache, so a lookup
// usually waits for memory just once, to read its leaf.

part specs/cell_tree, specs/tiles, proofs/levels, proofs/descent

import parallel
import ./geometry { Cell, Offset, Point, Scale }
import ./ids { TooLarge, to_id }
import ./laws
import ./moving { Move }
import ./sides { Slot, ones_below }

const unit = 32

pub const max_leaf_size = 7 * unit

// The tiles' lists are kept end to end, since only a long list gets huge pages. Without those,
// lookups take nearly twice as long.
pub type CellTree {
  pub readonly root: Cell,
  // The position of the tile that holds each square of `top`.
  top: Grid,
  squares: List<u32>,
  tiles: List<Tile>,
  // The smallest cell that holds all of each square of a tile's grid, as 64 times its number in the
  // tile plus its scale.
  shortcuts: List<u32>,
  blocks: List<Block>,
  // There's room at the end to read `max_leaf_size` bytes from the start of any leaf.
  pub readonly bytes: List<u8>,
}

pub fn CellTree.tile_count(self) -> Size { @tiles.size }

// `origin` is where the shortcuts would start if the grid went on to the root's corner.
type Tile { origin: Int, first_number: u32, grid: Grid }

// A cell that has been quartered `depth` times, into squares of `scale`. They go row by row.
type Grid { depth: u8 where it <= max_grid_depth, scale: u8 where it <= 32 }

// The cells down to this depth have numbers that fit in a shortcut.
const max_grid_depth = 12

// Returns the depth of the finest grid that has no more than this many squares, or else 0.
pub fn grid_depth(cell: Cell, squares: Size) -> Size {
  min(max(squares.bit_width() - 1, 0) / 2, min(cell.scale, max_grid_depth))
}

fn Grid.new(cell: Cell, depth: Size) -> Grid {
  Grid { depth: u8(depth), scale: u8(cell.scale - depth) }
}

fn Grid.new_squares(self) -> List<u32> { List.filled(1 << (2 * @depth), 0) }

inline fn Grid.position(self, offset: Offset) -> Int {
  ((Int(offset.y) >> @scale) << @depth) + (Int(offset.x) >> @scale)
}

// Sets the squares in a subcell of the grid's cell.
fn Grid.fill(self, edit squares: [u32], whole: Cell, subcell: Cell, value: u32) {
  proved require @covers(whole, squares) and whole.has_subcell(subcell)
  claim every point: Point {
    if whole.holds(point) {
      @square(squares, whole, point)
        == if subcell.holds(point) { value } else { @square(old squares, whole, point) }
    }
  } by {
    a_subcell_has_its_squares(self, whole, subcell, point)
  }

  corner = whole.offset_of(subcell.corner)
  @fill_squares(
    edit squares,
    Int(corner.x) >> @scale,
    Int(corner.y) >> @scale,
    1 << (subcell.scale - @scale),
    value,
  )
}

inline fn Grid.fill_squares(
  self,
  edit squares: [u32],
  west: Size,
  south: Size,
  width: Size,
  value: u32,
) {
  claim every at in 0..squares.size {
    if west + width <= 1 << @depth {
      squares[at]
        == if @is_among(at, west, south, width, width) { value } else { (old squares)[at] }
    }
  }

  for row in 0..width {
    invariant every at in 0..squares.size {
      if west + width <= 1 << @depth {
        squares[at]
          == if @is_among(at, west, south, width, row) { value } else { (old squares)[at] }
      }
    }

    start = ((south + row) << @depth) + west
    squares[start..start + width].fill(value)
  }
}

// The sizes of 64 cells, with a mask for each of the three bits. What the cells before them add up
// to is kept beside them, so a step down the tree reads one cache line.
type Block { ones: u64 = 0, twos: u64 = 0, fours: u64 = 0, first_quarter: u32, first_unit: u32 }

inline fn Block.splits(self) -> u64 { ~(@ones | @twos | @fours) }
inline fn Block.is_split(self, number: u32) -> Bool { (@splits() >> (number & 63)) & 1 == 1 }

inline fn Block.first_quarter_of(self, number: u32) -> Int {
  Int(@first_quarter) + 4 * (@splits() & earlier(number)).count_ones()
}

inline fn Block.start_of(self, number: u32) -> Size {
  ones = (@ones & earlier(number)).count_ones()
  twos = (@twos & earlier(number)).count_ones()
  fours = (@fours & earlier(number)).count_ones()
  unit * (Int(@first_unit) + ones + 2 * twos + 4 * fours)
}

// The cells that come before one in its block.
inline fn earlier(number: u32) -> u64 { (u64(1) << (number & 63)) - 1 }

// A cell of the tree.
pub data Place { number: u32 = 0, scale: u32 where it <= 32 = 0 }

// Returns a cell that holds a point of the root, and is close above the point's leaf.
internal inline fn CellTree.shortcut(self, offset: Offset) -> Place {
  proved require @has_shortcut(offset)
  claim never panics
  claim result == @shortcut_to(offset)

  proof { unfold @has_shortcut(offset) }
  tile = @tiles[@squares[@top.position(offset)]]
  shortcut = @shortcuts[tile.origin + tile.grid.position(offset)]
  Place { number: tile.first_number + (shortcut >> 6), scale: shortcut & 63 }
}

pub inline fn CellTree.is_split(self, place: Place) -> Bool {
  claim result == @block_of(place).is_split(place.number)

  @blocks[place.number >> 6].is_split(place.number)
}

// Returns the quarter of a split cell that holds a point.
pub inline fn CellTree.quarter(self, place: Place, offset: Offset) -> Place {
  claim if @is_split(place) { result == @step(place, offset) and place.scale > 0 }

  first = @blocks[place.number >> 6].first_quarter_of(place.number)
  Place { number: u32(first + offset.quarter(place.scale)), scale: place.scale - 1 }
}

// Does what `quarter` does with no branch, or returns the cell itself if it's a leaf.
internal inline fn CellTree.quarter_or_self(self, place: Place, offset: Offset) -> Place {
  proved require @can_go_under(place, offset)
  claim never panics
  claim result == @step(place, offset)
  claim result.scale == place.scale - Int(@is_split(place)) and @can_go_under(result, offset)

  is_split = @is_split(place)
  first = @blocks[place.number >> 6].first_quarter_of(place.number)
  number = if is_split { first + offset.quarter(place.scale) } else { place.number }
  Place { number: u32(number), scale: place.scale - u32(is_split) }
}

pub inline fn CellTree.prefetch(self, place: Place) { @blocks.prefetch(place.number >> 6) }

// Returns the leaf that holds a point of the root.
internal inline fn CellTree.locate(self, offset: Offset) -> Place {
  proved require @can_descend(offset)
  claim never panics
  claim result == @leaf_of(offset) and @has_place(result)
  claim terminates

  var place = @shortcut(offset)
  while @is_split(place) {
    invariant @leaf_under(place, offset) == @leaf_of(offset) and @can_go_under(place, offset)

    place = @quarter(place, offset)
  }

  place
}

// Returns where a leaf's bytes start.
internal inline fn CellTree.start_of(self, leaf: Place) -> Size {
  proved require @has_place(leaf)
  claim never panics
  claim result == @start_at(leaf)

  @blocks[leaf.number >> 6].start_of(leaf.number)
}

// Returns where there are `max_leaf_size` zeros.
pub inline fn CellTree.blank_start(self) -> Size { @bytes.size - max_leaf_size }

// Collects a tile's cells in depth-first order, with the quarters of each split cell in order.
pub type Draft {
  pub readonly cell: Cell,
  levels: List<Level>,
  // The cells that it still needs, in order, and the leaves that it has.
  pub readonly to_come: ProofOnly<List<Cell>>,
  pub readonly leaves: ProofOnly<List<Node>> = proof_only([]),
}

type Level {
  sizes: List<u8> = [],
  bytes: List<u8> = [],
  nodes: ProofOnly<List<Node>> = proof_only([]),
}

pub fn Draft.new(cell: Cell) -> Draft {
  claim result.cell == cell and result.to_come == [cell] and result.leaves.is_empty()
  claim result.is_sound()

  Draft { cell, levels: [], to_come: proof_only([cell]) }
}

pub fn Draft.add_split(edit self, cell: Cell) {
  require cell.scale > 0
  claim @leaves == old @leaves
  claim if (old self).is_ready_for(cell) {
    @is_sound() and @to_come == quarters(cell) + (old @to_come)[1..]
  }

  @add(cell, [])
}

// Adds a leaf that has the first `size` of these bytes.
pub fn Draft.add_leaf(edit self, cell: Cell, bytes: [u8; max_leaf_size], size: Size) {
  require 0 < size <= max_leaf_size
  claim @leaves == old @leaves + [leaf_node(cell, bytes, size)]
  claim if (old self).is_ready_for(cell) { @is_sound() and @to_come == (old @to_come)[1..] }

  @add(cell, bytes[..size.round_up(unit)])
}

inline fn Draft.add(edit self, cell: Cell, bytes: [u8]) {
  spec node = Node { cell, bytes }
  spec added = if bytes.is_empty() { quarters(cell) } else { [] }

  proved require bytes.size % unit == 0
    and bytes.size <= max_leaf_size
    and (bytes.size > 0 or cell.scale > 0)
  claim @leaves == if bytes.is_empty() { old @leaves } else { old @leaves + [node] }
  claim if (old self).is_ready_for(cell) {
    @is_sound() and @to_come == added + (old @to_come)[1..]
  } by {
    a_node_is_added(old self, self, node)
  }

  depth = @cell.scale - cell.scale
  if depth == @levels.size { @levels.push(Level {}) }
  edit level = @levels[depth]
  level.sizes.push(u8(bytes.size / unit))
  level.bytes.extend(bytes)
  level.nodes = proof_only(level.nodes + [node])
  @to_come = proof_only(added + @to_come[min(1, @to_come.size)..])
  @leaves = proof_only(if bytes.is_empty() { @leaves } else { @leaves + [node] })
}

// A finished tile, whose cells and units are numbered from 0 until it's joined to the others.
pub type Subtree {
  pub readonly cell: Cell,
  grid: Grid,
  shortcuts: List<u32>,
  blocks: List<Block>,
  sizes: List<u8>,
  bytes: List<u8>,
  nodes: ProofOnly<List<Node>>,
  pub readonly leaves: ProofOnly<List<Node>>,
}

// A tile's grid is as fine as it can be with this many cells for each square.
const cells_per_shortcut = 8

internal fn Draft.finish(self) -> Subtree fails TooLarge {
  proved require @is_sound() and @to_come.is_empty()
  claim if succeeds { result.cell == @cell and result.leaves == @leaves }
  claim if succeeds { result.is_sound() }

  var sizes = List<u8>(), bytes = List<u8>()
  bytes.reserve_exact(@levels.sum(level => level.bytes.size))
  spec var nodes: List<Node> = []

  for depth, level in @levels {
    invariant are_stored(nodes, sizes, bytes, @leaves)
      and cells_of(nodes) + cells_of(@nodes_at(depth)) == [@cell] + quarters_of(nodes)

    proof { a_finished_level(self, depth + 1) }

    sizes.extend(level.sizes)
    bytes.extend(level.bytes)
    spec nodes = nodes + level.nodes
  }

  blocks = make_blocks(sizes, proof_only(nodes), proof_only(bytes), @leaves)
  grid = Grid(@cell, grid_depth(@cell, sizes.size / cells_per_shortcut))
  var subtree = Subtree {
    cell: @cell,
    grid,
    shortcuts: grid.new_squares(),
    blocks,
    sizes,
    bytes,
    nodes: proof_only(nodes),
    leaves: @leaves,
  }

  subtree.add_shortcuts(@cell, 0)
  subtree
}

inline fn make_blocks(
  sizes: [u8],
  nodes: ProofOnly<List<Node>>,
  bytes: ProofOnly<List<u8>>,
  leaves: ProofOnly<List<Node>>,
) -> List<Block> fails TooLarge {
  proved require are_stored(nodes, sizes, bytes, leaves)
  claim if succeeds { are_counted(nodes, result) }

  prove sizes.size == nodes.size

  var blocks = List<Block>(), first_quarter = 1, first_unit = 0
  for row in 0..sizes.size.ceil_div(64) {
    spec done = min(64 * row, sizes.size)

    invariant blocks.size == row
    invariant first_quarter == 1 + 4 * splits_in(nodes[..done])
      and unit * first_unit == bytes_in(nodes[..done])

    first = 64 * row
    var block = Block { first_quarter: to_id(first_quarter), first_unit: to_id(first_unit) }
    for i in 0..min(sizes.size - first, 64) {
      invariant first_quarter == 1 + 4 * splits_in(nodes[..first + i])
        and unit * first_unit == bytes_in(nodes[..first + i])

      invariant every k in 0..64 {
        block.size_at(k) == if k < i { Int(sizes[first + k]) } else { 0 }
      }

      size = sizes[first + i]
      block.set_size(i, size)
      first_quarter += 4 * Int(size == 0)
      first_unit += size
    }

    prove every number in first..min(first + 64, sizes.size) { block.counts(nodes, number) } by {
      a_block_counts_its_nodes(block, nodes, sizes, bytes, leaves, first, number - first)
    }

    blocks.push(block)
  }

  blocks
}

inline fn Block.set_size(edit self, slot: Slot, size: u8) {
  claim every k in 0..64 {
    if size < 8 and (old self).size_at(slot) == 0 {
      @size_at(k) == if k == slot { Int(size) } else { (old self).size_at(k) }
    }
  }

  @ones |= u64(size & 1) << slot
  @twos |= u64((size >> 1) & 1) << slot
  @fours |= u64(size >> 2) << slot
}

fn Subtree.add_shortcuts(edit self, cell: Cell, number: u32) {
  proved require @has_nodes()
    and number < @nodes.size
    and @nodes[number].cell == cell
    and @cell.has_subcell(cell)
  decreases cell.scale
  claim self == Subtree { ..old self, shortcuts: @shortcuts }
    and @shortcuts.size == (old @shortcuts).size
  claim every point: Point {
    if @cell.holds(point) and (cell.holds(point) or (old self).has_shortcut(point)) {
      @has_shortcut(point)
    }
  }

  block = @blocks[number >> 6]
  if cell.scale <= @grid.scale or not block.is_split(number) {
    return @grid.fill(edit @shortcuts, @cell, cell, 64 * number + u32(cell.scale))
  }

  proof {
    prove block.counts(@nodes, number)
    the_quarters_of_a_node(@nodes, @cell, number)
  }

  for quarter in 0..4 {
    invariant every point: Point {
      if @cell.holds(point)
          and (cell.has_in_quarters(point, quarter) or (old self).has_shortcut(point)) {
        @has_shortcut(point)
      }
    }

    proof laws.a_quarter_is_a_subcell(@cell, cell, quarter)
    @add_shortcuts(cell.quarter(quarter), u32(block.first_quarter_of(number) + quarter))
  }
}

// Joins tiles that make up the root, and are no deeper than `depth`. Each has a move for its
// leaves.
internal fn CellTree.new(root: Cell, depth: Size, subtrees: [Subtree], moves: [Move]) -> CellTree
    fails TooLarge {
  require moves.size == subtrees.size
  proved require every subtree in subtrees { subtree.is_sound() and root.has_subcell(subtree.cell) }
  claim if succeeds { result.root == root and result.ends_in_zeros() }
  claim every point: Point {
    if succeeds and any subtree in subtrees { subtree.cell.holds(point) } {
      any i, subtree in subtrees {
        any leaf in subtree.leaves { result.leads_to(leaf, moves[i], point) }
      }
    }
  } by {
    i = result.top.square(result.squares, root, point)
    a_point_is_led_to_its_leaf(result, subtrees[i], start_of(subtrees, i), moves[i], point)
  }

  top = Grid(root, depth)
  squares = top.place_tiles(root, subtrees)
  var tiles = List<Tile>(), starts: List<Int> = [0]
  var shortcuts = List<u32>(), blocks = List<Block>()
  shortcuts.reserve_exact(subtrees.sum(subtree => subtree.shortcuts.size))
  blocks.reserve_exact(subtrees.sum(subtree => subtree.blocks.size))
  for i, subtree in subtrees {
    invariant tiles.size == i
      and starts.size == i + 1
      and every k in 0..i + 1 { starts[k] == start_of(subtrees, k) }
    invariant starts[i] % unit == 0
    invariant every k in 0..i {
      tiles[k].is_joined(subtrees[k], starts[k], root, blocks, shortcuts)
    }

    tiles.push(subtree.join(starts[i], root, edit blocks, edit shortcuts))

    starts.push(starts[i] + subtree.bytes.size)
  }

  _ = to_id(64 * blocks.size)
  proof the_starts_grow(subtrees, subtrees.size)
  var bytes = List.filled(starts[subtrees.size] + max_leaf_size, u8(0))
  parallel.parts(edit bytes, starts, (i, edit out) => {
    invariant every k in 0..i { subtrees[k].is_placed_at(bytes, starts[k], moves[k]) }

    subtrees[i].place(moves[i], edit out)
  })

  CellTree { root, top, squares, tiles, shortcuts, blocks, bytes }
}

// Returns the position of the tile that holds each square.
inline fn Grid.place_tiles(self, root: Cell, subtrees: [Subtree]) -> List<u32> fails TooLarge {
  proved require @depth + @scale == root.scale
    and every subtree in subtrees { root.has_subcell(subtree.cell) }
  claim if succeeds { result.size == 1 << (2 * @depth) }
  claim every point: Point {
    if succeeds and any subtree in subtrees { subtree.cell.holds(point) } {
      @has_tile(result, root, subtrees, point)
    }
  }

  var squares = @new_squares()
  for i, subtree in subtrees {
    invariant every point: Point {
      if any k in 0..i { subtrees[k].cell.holds(point) } {
        root.holds(point) and @has_tile(squares, root, subtrees, point)
      }
    }

    @fill(edit squares, root, subtree.cell, to_id(i))
  }

  squares
}

// Adds a tile's blocks and shortcuts to the tree's, given where its bytes will start.
inline fn Subtree.join(
  self,
  start: Size,
  root: Cell,
  edit blocks: List<Block>,
  edit shortcuts: List<u32>,
) -> Tile fails TooLarge {
  claim (old blocks).is_prefix_of(blocks) and (old shortcuts).is_prefix_of(shortcuts)
  claim if succeeds and start % unit == 0 { result.is_joined(self, start, root, blocks, shortcuts) }

  first_number = to_id(64 * blocks.size)
  origin = shortcuts.size - @grid.position(root.offset_of(@cell.corner))
  shortcuts.extend(@shortcuts)
  for block in @blocks {
    first_quarter = to_id(Int(first_number) + block.first_quarter)
    blocks.push(Block {
      ..block,
      first_quarter,
      first_unit: to_id(start / unit + block.first_unit),
    })
  }

  Tile { origin, first_number, grid: @grid }
}

// Copies a tile's leaves to their place in the tree's bytes, and moves their spans.
fn Subtree.place(self, move: Move, edit out: [u8]) {
  claim @is_placed_in(out, move)

  out.copy_from(@bytes)
  var start = 0
  for number, size in @sizes {
    invariant 0 <= start <= out.size and every at in start..out.size { out[at] == @bytes[at] }
    invariant if @is_sound() {
      start == bytes_in(@nodes[..number]) and @is_placed(out[..start], move, number)
    }

    proof if @is_sound() { a_node_is_stored(@nodes, @sizes, @bytes, @leaves, number) }
    end = start + unit * size
    if size > 0 { move.apply(edit out[start..end]) }

    start = end
  }
}
