// A square that's divided into quarters, again and again, with a few bytes in each undivided cell.
//
// The top few levels are flattened into a grid. Each cell where they stop is a *tile*, with a tree
// of its own. So tiles can be built side by side, and a crowded one gets finer shortcuts than the
// empty sea around it.
//
// A tile's shape takes three bits for each cell, which give its size in units of 32 bytes, or 0 if
// it's split. The cells are numbered level by level, so there are no pointers: if n split cells
// come before a cell, then its quarters start at number 4n + 1, or if it's a leaf, its bytes come
// after the sizes of the cells before it. That's small enough to stay in the cache, so a lookup
// usually waits for memory just once, to read its leaf.

part specs/cell_tree

import parallel
import ./geometry { Cell, Offset, Point }
import ./ids { TooLarge, to_id }
import ./moving { Move }

const unit = 32

pub const max_leaf_size = 7 * unit

// The tiles' lists are kept end to end, since only a long list gets huge pages. Without those,
// lookups take nearly twice as long.
pub type CellTree {
  pub readonly root: Cell,
  // The position of the tile that holds each square of `top`.
  top: Grid,
  squares: List<u32>,
  tiles: List<Tile>,
  // The smallest cell that holds all of each square of a tile's grid, as 64 times its number in the
  // tile plus its scale.
  shortcuts: List<u32>,
  blocks: List<Block>,
  // There's room at the end to read `max_leaf_size` bytes from the start of any leaf.
  pub readonly bytes: List<u8>,
}

pub fn CellTree.tile_count(self) -> Size { @tiles.size }

// `origin` is where the shortcuts would start if the grid went on to the root's corner.
type Tile { origin: Int, first_number: u32, grid: Grid }

// A cell that has been quartered `depth` times, into squares of `scale`. They go row by row.
type Grid { depth: u8 where it <= max_grid_depth, scale: u8 where it <= 32 }

// The cells down to this depth have numbers that fit in a shortcut.
const max_grid_depth = 12

// Returns the depth of the finest grid that has no more than this many squares, or else 0.
pub fn grid_depth(cell: Cell, squares: Size) -> Size {
  min(max(squares.bit_width() - 1, 0) / 2, min(cell.scale, max_grid_depth))
}

fn Grid.new(cell: Cell, depth: Size) -> Grid {
  Grid { depth: u8(depth), scale: u8(cell.scale - depth) }
}

fn Grid.new_squares(self) -> List<u32> { List.filled(1 << (2 * @depth), 0) }

inline fn Grid.position(self, offset: Offset) -> Int {
  ((Int(offset.y) >> @scale) << @depth) + (Int(offset.x) >> @scale)
}

// Sets the squares in a part of the grid's cell.
fn Grid.fill(self, edit squares: [u32], whole: Cell, part: Cell, value: u32) {
  width = 1 << (part.scale - @scale)
  for row in 0..width {
    start = @position(whole.offset_of(part.corner)) + (row << @depth)
    squares[start..start + width].fill(value)
  }
}

// The sizes of 64 cells, with a mask for each of the three bits. What the cells before them add up
// to is kept beside them, so a step down the tree reads one cache line.
type Block { ones: u64 = 0, twos: u64 = 0, fours: u64 = 0, first_quarter: u32, first_unit: u32 }

inline fn Block.splits(self) -> u64 { ~(@ones | @twos | @fours) }
inline fn Block.is_split(self, number: u32) -> Bool { (@splits() >> (number & 63)) & 1 == 1 }

inline fn Block.first_quarter_of(self, number: u32) -> Int {
  Int(@first_quarter) + 4 * (@splits() & earlier(number)).count_ones()
}

inline fn Block.start_of(self, number: u32) -> Size {
  ones = (@ones & earlier(number)).count_ones()
  twos = (@twos & earlier(number)).count_ones()
  fours = (@fours & earlier(number)).count_ones()
  unit * (Int(@first_unit) + ones + 2 * twos + 4 * fours)
}

// The cells that come before one in its block.
inline fn earlier(number: u32) -> u64 { (u64(1) << (number & 63)) - 1 }

// A cell of the tree.
pub data Place { number: u32 = 0, scale: u32 where it <= 32 = 0 }

// Returns a cell that holds a point of the root, and is close above the point's leaf.
pub inline fn CellTree.shortcut(self, offset: Offset) -> Place {
  claim result == @shortcut_to(offset)

  tile = @tiles[@squares[@top.position(offset)]]
  shortcut = @shortcuts[tile.origin + tile.grid.position(offset)]
  Place { number: tile.first_number + (shortcut >> 6), scale: shortcut & 63 }
}

pub inline fn CellTree.is_split(self, place: Place) -> Bool {
  claim result == @block_of(place).is_split(place.number)

  @blocks[place.number >> 6].is_split(place.number)
}

// Returns the quarter of a split cell that holds a point.
pub inline fn CellTree.quarter(self, place: Place, offset: Offset) -> Place {
  claim if @is_split(place) { result == @step(place, offset) and place.scale > 0 }

  first = @blocks[place.number >> 6].first_quarter_of(place.number)
  Place { number: u32(first + offset.quarter(place.scale)), scale: place.scale - 1 }
}

pub inline fn CellTree.prefetch(self, place: Place) { @blocks.prefetch(place.number >> 6) }

// Does the same with no branch, or returns the cell itself if it's a leaf.
pub inline fn CellTree.quarter_or_self(self, place: Place, offset: Offset) -> Place {
  claim result == @step(place, offset)
  claim result.scale == place.scale - Int(@is_split(place))

  is_split = @is_split(place)
  first = @blocks[place.number >> 6].first_quarter_of(place.number)
  number = if is_split { first + offset.quarter(place.scale) } else { place.number }
  Place { number: u32(number), scale: place.scale - u32(is_split) }
}

// Returns the leaf that holds a point of the root.
pub inline fn CellTree.locate(self, offset: Offset) -> Place {
  claim result == @leaf_of(offset)

  var place = @shortcut(offset)
  while @is_split(place) {
    invariant @leaf_under(place, offset) == @leaf_of(offset)

    place = @quarter(place, offset)
  }

  place
}

// Returns where a leaf's bytes start.
pub inline fn CellTree.start_of(self, leaf: Place) -> Size {
  claim result == @start_at(leaf)

  @blocks[leaf.number >> 6].start_of(leaf.number)
}

// Returns where there are `max_leaf_size` zeros.
pub inline fn CellTree.blank_start(self) -> Size { @bytes.size - max_leaf_size }

// Collects a tile's cells in depth-first order, with the quarters of each split cell in order.
pub type Draft { cell: Cell, levels: List<Level> }

type Level { sizes: List<u8> = [], bytes: List<u8> = [] }

pub fn Draft.new(cell: Cell) -> Draft { Draft { cell, levels: [] } }

fn Draft.level(edit self, cell: Cell) -> edit Level {
  depth = @cell.scale - cell.scale
  if depth == @levels.size { @levels.push(Level {}) }
  @levels[depth]
}

pub fn Draft.add_split(edit self, cell: Cell) {
  require cell.scale > 0

  @level(cell).sizes.push(0)
}

// Adds a leaf that has the first `size` of these bytes.
pub fn Draft.add_leaf(edit self, cell: Cell, bytes: [u8; max_leaf_size], size: Size) {
  require 0 < size <= max_leaf_size

  edit level = @level(cell)
  level.sizes.push(u8(size.ceil_div(unit)))
  level.bytes.extend(bytes[..size.round_up(unit)])
}

// A finished tile, whose cells and units are numbered from 0 until it's joined to the others.
pub type Subtree {
  cell: Cell,
  grid: Grid,
  shortcuts: List<u32>,
  blocks: List<Block>,
  sizes: List<u8>,
  bytes: List<u8>,
}

// A tile's grid is as fine as it can be with this many cells for each square.
const cells_per_shortcut = 8

pub fn Draft.finish(self) -> Subtree fails TooLarge {
  var sizes = List<u8>(), bytes = List<u8>(), blocks = List<Block>()
  bytes.reserve_exact(@levels.sum(level => level.bytes.size))
  for level in @levels {
    sizes.extend(level.sizes)
    bytes.extend(level.bytes)
  }

  var first_quarter = 1, first_unit = 0
  for some_sizes in sizes.chunks(64) {
    var block = Block { first_quarter: to_id(first_quarter), first_unit: to_id(first_unit) }
    for i, size in some_sizes {
      block.ones |= u64(size & 1) << i
      block.twos |= u64((size >> 1) & 1) << i
      block.fours |= u64(size >> 2) << i
      first_quarter += 4 * Int(size == 0)
      first_unit += size
    }

    blocks.push(block)
  }

  grid = Grid(@cell, grid_depth(@cell, sizes.size / cells_per_shortcut))
  var subtree = Subtree { cell: @cell, grid, shortcuts: grid.new_squares(), blocks, sizes, bytes }
  subtree.add_shortcuts(@cell, 0)
  subtree
}

fn Subtree.add_shortcuts(edit self, cell: Cell, number: u32) {
  decreases cell.scale

  block = @blocks[number >> 6]
  if cell.scale <= @grid.scale or not block.is_split(number) {
    return @grid.fill(edit @shortcuts, @cell, cell, 64 * number + u32(cell.scale))
  }

  for quarter in 0..4 {
    @add_shortcuts(cell.quarter(quarter), u32(block.first_quarter_of(number) + quarter))
  }
}

// Joins tiles that make up the root, and are no deeper than `depth`. Each has a move for its
// leaves.
pub fn CellTree.new(root: Cell, depth: Size, subtrees: [Subtree], moves: [Move]) -> CellTree
    fails TooLarge {
  top = Grid(root, depth)
  var squares = top.new_squares(), tiles = List<Tile>(), starts: List<Int> = [0]
  var shortcuts = List<u32>(), blocks = List<Block>()
  shortcuts.reserve_exact(subtrees.sum(subtree => subtree.shortcuts.size))
  blocks.reserve_exact(subtrees.sum(subtree => subtree.blocks.size))
  for i, subtree in subtrees {
    first_number = to_id(64 * blocks.size)
    top.fill(edit squares, root, subtree.cell, to_id(i))
    origin = shortcuts.size - subtree.grid.position(root.offset_of(subtree.cell.corner))
    tiles.push(Tile { origin, first_number, grid: subtree.grid })
    shortcuts.extend(subtree.shortcuts)
    for block in subtree.blocks {
      first_quarter = to_id(Int(first_number) + block.first_quarter)
      blocks.push(Block {
        ..block,
        first_quarter,
        first_unit: to_id(starts[i] / unit + block.first_unit),
      })
    }

    starts.push(starts[i] + subtree.bytes.size)
  }

  _ = to_id(64 * blocks.size)
  var bytes = List.filled(starts[subtrees.size] + max_leaf_size, u8(0))
  parallel.parts(edit bytes, starts, (i, edit part) => {
    part.copy_from(subtrees[i].bytes)
    var start = 0
    for size in subtrees[i].sizes {
      if size > 0 { moves[i].apply(edit part[start..start + unit * size]) }
      start += unit * size
    }
  })

  CellTree { root, top, squares, tiles, shortcuts, blocks, bytes }
}
