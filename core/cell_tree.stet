// A square that's divided into quarters, again and again, with a few bytes in each undivided cell.
//
// The shape takes three bits for each cell, which give its size in units of 32 bytes, or 0 if it's
// split. The cells are numbered level by level, so there are no pointers: if n split cells come
// before a cell, then its quarters start at number 4n + 1, or if it's a leaf, its bytes come after
// the sizes of the cells before it. That's small enough to stay in the cache, so a lookup usually
// waits for memory just once, to read its leaf.

import ./geometry { Cell, Point }
import ./grid { Grid }
import ./ids { TooLarge, to_id }

const unit = 32

pub const max_leaf_size = 7 * unit

// The sizes of 64 cells, with a mask for each of the three bits. The counts are kept beside them,
// so a step down the tree reads one cache line.
type Block { ones: u64 = 0, twos: u64 = 0, fours: u64 = 0, splits_before: u32, units_before: u32 }

inline fn Block.splits(self) -> u64 { ~(@ones | @twos | @fours) }

// Adds up the sizes of some of the cells.
inline fn Block.units(self, cells: u64) -> Int {
  (@ones & cells).count_ones()
    + 2 * (@twos & cells).count_ones()
    + 4 * (@fours & cells).count_ones()
}

pub type CellTree {
  blocks: List<Block>,
  // There's room at the end to read `max_leaf_size` bytes from the start of any leaf.
  pub readonly bytes: List<u8>,
  // This lets a descent skip the top of the tree. Each square has the smallest cell that holds all
  // of it, as 64 times its number plus its scale.
  shortcuts: Grid,
}

// The grid is as fine as it can be with this many cells for each square, so it adds little memory.
const cells_per_shortcut = 8

// The cells down to this depth have numbers that fit in a shortcut.
const max_grid_depth = 12

// A cell of the tree.
pub data Place { number: Int, scale: Int }

pub inline fn CellTree.root(self) -> Cell { @shortcuts.cell }

// Returns a cell that holds a point of the root, and is close above the point's leaf.
pub inline fn CellTree.shortcut(self, point: Point) -> Place {
  shortcut = Int(@shortcuts.at(point))
  Place { number: shortcut >> 6, scale: shortcut & 63 }
}

pub inline fn CellTree.is_split(self, place: Place) -> Bool {
  (@blocks[place.number >> 6].splits() >> (place.number & 63)) & 1 == 1
}

// Returns the quarter of a split cell that holds a point.
pub inline fn CellTree.quarter(self, place: Place, point: Point) -> Place {
  block = @blocks[place.number >> 6]
  splits_before = Int(block.splits_before) + (block.splits() & earlier(place)).count_ones()
  number = 4 * splits_before + 1 + @root().quarter_toward(point, place.scale)
  Place { number, scale: place.scale - 1 }
}

// Returns the leaf that holds a point of the root.
pub inline fn CellTree.locate(self, point: Point) -> Place {
  var place = @shortcut(point)
  while @is_split(place) { place = @quarter(place, point) }
  place
}

// Returns where a leaf's bytes start.
pub inline fn CellTree.start_of(self, leaf: Place) -> Size {
  block = @blocks[leaf.number >> 6]
  unit * (block.units_before + block.units(earlier(leaf)))
}

// The cells that come before one in its block.
inline fn earlier(place: Place) -> u64 { (u64(1) << (place.number & 63)) - 1 }

// Sets the shortcuts in a cell.
fn CellTree.add_shortcuts(edit self, cell: Cell, place: Place) {
  decreases cell.scale

  if cell.scale > @shortcuts.scale and @is_split(place) {
    for quarter in 0..4 {
      part = cell.quarter(quarter)
      @add_shortcuts(part, @quarter(place, part.corner))
    }

    return
  }

  @shortcuts.fill(cell, u32(64 * place.number + place.scale))
}

// Collects a tree's cells in depth-first order, with the quarters of each split cell in order.
pub type Draft { root: Cell, levels: List<Level> }

type Level { sizes: List<u8> = [], bytes: List<u8> = [] }

pub fn Draft.new(root: Cell) -> Draft { Draft { root, levels: [] } }

fn Draft.level(edit self, cell: Cell) -> edit Level {
  depth = @root.scale - cell.scale
  if depth == @levels.size { @levels.push(Level {}) }
  @levels[depth]
}

pub fn Draft.add_split(edit self, cell: Cell) {
  require cell.scale > 0

  @level(cell).sizes.push(0)
}

// Adds a leaf that has the first `size` of these bytes.
pub fn Draft.add_leaf(edit self, cell: Cell, bytes: [u8; max_leaf_size], size: Size) {
  require 0 < size <= max_leaf_size

  edit level = @level(cell)
  level.sizes.push(u8(size.ceil_div(unit)))
  level.bytes.extend(bytes[..size.round_up(unit)])
}

pub fn Draft.finish(self) -> CellTree fails TooLarge {
  cell_count = @levels.sum(level => level.sizes.size)
  var blocks = List<Block>(), bytes = List<u8>()
  blocks.reserve_exact(cell_count.ceil_div(64))
  bytes.reserve_exact(@levels.sum(level => level.bytes.size) + max_leaf_size)
  var number = 0, splits = 0, units = 0
  for level in @levels {
    bytes.extend(level.bytes)
    for size in level.sizes {
      if number % 64 == 0 {
        blocks.push(Block { splits_before: to_id(splits), units_before: to_id(units) })
      }

      edit block = blocks[number / 64]
      block.ones |= u64(size & 1) << (number % 64)
      block.twos |= u64((size >> 1) & 1) << (number % 64)
      block.fours |= u64(size >> 2) << (number % 64)
      splits += Int(size == 0)
      units += size
      number += 1
    }
  }

  bytes.grow_by(max_leaf_size, 0)
  grid_depth = min(max((cell_count / cells_per_shortcut).bit_width() - 1, 0) / 2, max_grid_depth)
  var tree = CellTree { blocks, bytes, shortcuts: Grid(@root, grid_depth) }
  tree.add_shortcuts(@root, Place { number: 0, scale: @root.scale })
  tree
}
