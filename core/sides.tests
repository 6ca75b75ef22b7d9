import ./geometry { Cell, Point }
import ./runs { flips }

test "an edge that's beyond a cell misses it, and flips its points' counts if it passes under" {
  cell = Cell { corner: Point { x: 2, y: 2 }, scale: 1 }
  points = List.filled_by(36, i => Point { x: i32(i % 6), y: i32(i / 6) })
  for a in points {
    for b in points {
      sides = Sides {
        west: u64(a.x < 2) + 2 * u64(b.x < 2),
        east: u64(a.x > 3) + 2 * u64(b.x > 3),
        south: u64(a.y < 2) + 2 * u64(b.y < 2),
        north: u64(a.y > 3) + 2 * u64(b.y > 3),
      }

      expect (sides.inside() & 1 == 1) == cell.holds(a)
      if sides.beyond() & 1 == 0 { continue }
      expect not cell.meets(a, b)
      for point in points.filter(point => cell.holds(point)) {
        expect flips(cell, a, b, point) == (sides.passing_under() & 1 == 1)
      }
    }
  }
}

test "a mask's runs, and their ends" {
  edges: u64 = 0x7000_0000_0000_0000 | 0b1110_0101
  var found = List<(Int, Int)>()
  var left = edges
  while left != 0 { found.push(take_run(edit left)) }
  expect found == [(0, 1), (2, 1), (5, 3), (60, 3)]
  expect loose_ends(edges) == 0x9000_0000_0000_0000 | 0b1_0010_1111
}
