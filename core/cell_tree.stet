// A square that's divided into quarters, again and again, with a value in each undivided cell.
//
// The shape takes one bit for each cell, which is set if the cell is split. The cells are numbered
// level by level, so there are no pointers: if n split cells come before a cell, then its quarters
// start at number 4n + 1, or if it's a leaf, its value comes n places before its number.

import ./geometry { Cell, Point, Scale }
import ./ids { TooLarge, to_id }

// The bits of 32 cells. The count is kept beside them, so a step down the tree takes one load.
type Block { bits: u32, splits_before: u32 }

pub type CellTree<T: Plain> {
  pub readonly root: Cell,
  blocks: List<Block>,
  pub readonly leaves: List<T>,
  // A grid of squares of `grid_scale`, row by row, which lets a descent skip the top of the tree.
  shortcuts: List<Shortcut>,
  grid_scale: Scale,
}

// The smallest cell of the tree that holds a whole square of the grid.
type Shortcut { number: u32, scale: u8 }

// The grid is as fine as it can be with this many leaves for each square, so it adds little memory.
const leaves_per_shortcut = 8

// A leaf's position in `leaves`, and how wide it is.
pub data Location { position: Size, scale: Scale }

// Finds the leaf that holds a point, or returns none if the point is outside the tree.
pub inline fn CellTree.locate(self, point: Point) -> Location? {
  if not @root.holds(point) { return none }

  start = @shortcut(point)
  var number = Int(start.number), scale = Int(start.scale)
  loop {
    step = @step(number, scale, point)
    if not step.is_split { return Location { position: step.position, scale } }
    (number, scale) = (step.quarter_number, scale - 1)
  }
}

pub const group_size = 128

// Does what `locate` does, for each of a group of points. They go down the tree together, a level
// at a time, so that their loads from memory overlap and no branch depends on one.
pub inline fn CellTree.locate_group(self, points: [Point]) -> [Location?; group_size] {
  require points.size <= group_size

  var locations: [Location?; group_size] = [none; group_size]
  var descents = [Descent { which: 0, number: 0, scale: 0 }; group_size], count = 0
  for which, point in points {
    if not @root.holds(point) { continue }
    start = @shortcut(point)
    descents[count] = Descent { which, number: start.number, scale: start.scale }
    count += 1
  }

  while count > 0 {
    var kept = 0
    for i in 0..count {
      Descent { which, number, scale } = descents[i]
      step = @step(number, scale, points[which])
      locations[which] = Location { position: step.position, scale }
      descents[kept] = Descent { which, number: step.quarter_number, scale: scale - 1 }
      kept += Int(step.is_split)
    }

    count = kept
  }

  locations
}

// One of a group's points, and the cell that it has reached.
type Descent { which: Int, number: Int, scale: Int }

inline fn CellTree.shortcut(self, point: Point) -> Shortcut {
  column = (Int(point.x) - @root.corner.x) >> @grid_scale
  row = (Int(point.y) - @root.corner.y) >> @grid_scale
  @shortcuts[(row << (@root.scale - @grid_scale)) + column]
}

fn CellTree.make_shortcut(self, column: Int, row: Int) -> Shortcut {
  x = @root.corner.x + (column << @grid_scale)
  y = @root.corner.y + (row << @grid_scale)
  var number = 0, scale = @root.scale
  while scale > @grid_scale {
    step = @step(number, scale, Point { x: i32(x), y: i32(y) })
    if not step.is_split { break }
    (number, scale) = (step.quarter_number, scale - 1)
  }

  Shortcut { number: u32(number), scale: u8(scale) }
}

// `quarter_number` only means something if the cell is split, and `position` if it isn't.
type Step { is_split: Bool, quarter_number: Int, position: Size }

inline fn CellTree.step(self, number: Int, scale: Scale, point: Point) -> Step {
  block = @blocks[number >> 5]
  bit = u32(1) << (number & 31)
  splits_before = Int(block.splits_before) + (block.bits & (bit - 1)).count_ones()
  Step {
    is_split: block.bits & bit != 0,
    quarter_number: 4 * splits_before + 1 + @root.quarter_toward(point, scale),
    position: number - splits_before,
  }
}

// Collects a tree's cells in depth-first order, with the quarters of each split cell in order.
pub type Draft<T: Plain> { root: Cell, levels: List<Level<T>> }

type Level<T: Plain> { is_split: List<Bool>, leaves: List<T> }

pub fn Draft.new(root: Cell) -> Draft<T> {
  Draft { root, levels: List.filled_by(root.scale + 1, _ => Level<T> { is_split: [], leaves: [] }) }
}

pub fn Draft.depth_of(self, cell: Cell) -> Int { @root.scale - cell.scale }

pub fn Draft.add_split(edit self, cell: Cell) {
  require cell.scale > 0

  @levels[@depth_of(cell)].is_split.push(true)
}

pub fn Draft.add_leaf(edit self, cell: Cell, value: T) {
  edit level = @levels[@depth_of(cell)]
  level.is_split.push(false)
  level.leaves.push(value)
}

pub fn Draft.finish(take self) -> CellTree<T> fails TooLarge {
  var blocks = List<Block>(), leaves = List<T>()
  leaves.reserve_exact(@levels.sum(level => level.leaves.size))
  var number = 0, splits = 0
  for level in @levels {
    leaves.extend(level.leaves)
    for is_split in level.is_split {
      if number % 32 == 0 { blocks.push(Block { bits: 0, splits_before: to_id(splits) }) }
      blocks[number / 32].bits |= u32(is_split) << (number % 32)
      splits += Int(is_split)
      number += 1
    }
  }

  blocks.shrink_to_fit()
  grid_depth = max((leaves.size / leaves_per_shortcut).bit_width() - 1, 0) / 2
  width = 1 << grid_depth
  var tree = CellTree {
    root: @root,
    blocks,
    leaves,
    shortcuts: [],
    grid_scale: @root.scale - grid_depth,
  }

  tree.shortcuts = List.filled_by(width * width, i => tree.make_shortcut(i % width, i / width))
  tree
}
