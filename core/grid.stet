// A cell that's divided evenly into squares, with a number for each.

import ./geometry { Cell, Point, Scale }

// The squares are cells of `scale`, and go row by row.
pub type Grid { pub readonly cell: Cell, pub readonly scale: Scale, squares: List<u32> }
  where scale <= cell.scale

// Returns the grid that quartering a cell `depth` times makes.
pub fn Grid.new(cell: Cell, depth: Size) -> Grid {
  require depth <= cell.scale

  Grid { cell, scale: cell.scale - depth, squares: List.filled(1 << (2 * depth), 0) }
}

pub inline fn Grid.at(self, point: Point) -> u32 { @squares[@position(point)] }

// Sets each square in one of the cells that quartering makes.
pub fn Grid.fill(edit self, part: Cell, number: u32) {
  width = 1 << (part.scale - @scale)
  for row in 0..width {
    start = @position(part.corner) + (row << (@cell.scale - @scale))
    @squares[start..start + width].fill(number)
  }
}

inline fn Grid.position(self, point: Point) -> Int {
  column = (Int(point.x) - @cell.corner.x) >> @scale
  row = (Int(point.y) - @cell.corner.y) >> @scale
  (row << (@cell.scale - @scale)) + column
}
