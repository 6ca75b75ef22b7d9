// A square that's divided into quarters, again and again, with a value in each undivided cell.
//
// The shape takes one bit for each cell, which is set if the cell is split. The cells are numbered
// level by level, so there are no pointers: if n split cells come before a cell, then its quarters
// start at number 4n + 1, or if it's a leaf, its value comes n places before its number.

import ./geometry { Cell, Point }
import ./ids { TooLarge, to_id }

// The bits of 32 cells. The count is kept beside them, so a step down the tree takes one load.
type Block { bits: u32, splits_before: u32 }

pub type CellTree<T: Plain> {
  pub readonly root: Cell,
  blocks: List<Block>,
  pub readonly leaves: List<T>,
}

// Returns the leaf that holds a point, and its position in `leaves`.
pub inline fn CellTree.locate(self, point: Point) -> (Cell, Size) {
  require @root.holds(point)

  x = Int(point.x) - @root.corner.x
  y = Int(point.y) - @root.corner.y
  var number = 0, scale = @root.scale
  loop {
    block = @blocks[number >> 5]
    bit = u32(1) << (number & 31)
    splits_before = Int(block.splits_before) + (block.bits & (bit - 1)).count_ones()
    if block.bits & bit == 0 {
      return (@root.part_holding(point, scale), number - splits_before)
    }

    scale -= 1
    number = 4 * splits_before + 1 + ((x >> scale) & 1) + 2 * ((y >> scale) & 1)
  }
}

// Collects a tree's cells in depth-first order, with the quarters of each split cell in order.
pub type Draft<T: Plain> { root: Cell, levels: List<Level<T>> }

type Level<T: Plain> { is_split: List<Bool>, leaves: List<T> }

pub fn Draft.new(root: Cell) -> Draft<T> {
  Draft { root, levels: List.filled_by(root.scale + 1, _ => Level<T> { is_split: [], leaves: [] }) }
}

pub fn Draft.depth_of(self, cell: Cell) -> Int { @root.scale - cell.scale }

pub fn Draft.add_split(edit self, cell: Cell) {
  require cell.scale > 0

  @levels[@depth_of(cell)].is_split.push(true)
}

pub fn Draft.add_leaf(edit self, cell: Cell, value: T) {
  edit level = @levels[@depth_of(cell)]
  level.is_split.push(false)
  level.leaves.push(value)
}

pub fn Draft.finish(take self) -> CellTree<T> fails TooLarge {
  var blocks = List<Block>(), leaves = List<T>()
  leaves.reserve_exact(@levels.sum(level => level.leaves.size))
  var number = 0, splits = 0
  for level in @levels {
    leaves.extend(level.leaves)
    for is_split in level.is_split {
      if number % 32 == 0 { blocks.push(Block { bits: 0, splits_before: to_id(splits) }) }
      blocks[number / 32].bits |= u32(is_split) << (number % 32)
      splits += Int(is_split)
      number += 1
    }
  }

  blocks.shrink_to_fit()
  CellTree { root: @root, blocks, leaves }
}
