const least = i32.min_value()
const most = i32.max_value()

fn at(x: i32, y: i32) -> Point { Point { x, y } }

test Cell.around {
  at(3, 4), at(3, 4)               => Cell { corner: at(3, 4), scale: 0 }
  at(-2, 0), at(5, 1)              => Cell { corner: at(-2, 0), scale: 3 }
  at(0, 0), at(1, 8)               => Cell { corner: at(0, 0), scale: 4 }
  at(most - 2, 0), at(most, 0)     => Cell { corner: at(most - 3, 0), scale: 2 }
  at(least, least), at(most, most) => Cell { corner: at(least, least), scale: 32 }
}

test "a point one step off the longest edge isn't rounded onto it" {
  a = at(least, least)
  b = at(most, most - 1)
  expect side(a, b, at(most - 1, most - 2)) == -1
  expect not is_on_edge(a, b, at(most - 1, most - 2))
  expect is_on_edge(a, at(most, most), at(most - 1, most - 1))
}

test "a ray crosses an edge at its southern end, but not its northern one" {
  (a, b) = each((at(0, 0), at(0, 4)), (at(0, 4), at(0, 0)))
  expect crosses_ray(a, b, at(1, 0)) and crosses_ray(a, b, at(1, 3))
  expect not crosses_ray(a, b, at(1, 4)) and not crosses_ray(a, b, at(-1, 2))
}

// These edges are at most 5 long, so they cross the cell's sides at multiples of 1/60 of the way.
test "a cell meets exactly the edges that can be walked into it" {
  cell = Cell { corner: at(2, 2), scale: 1 }
  points = List.filled_by(36, i => at(i32(i % 6), i32(i / 6)))
  for a in points {
    for b in points {
      var is_met = false
      for step in 0..=60 {
        x = a.x * (60 - step) + b.x * step
        y = a.y * (60 - step) + b.y * step
        if 120 <= x <= 180 and 120 <= y <= 180 { is_met = true }
      }

      expect cell.meets(a, b) == is_met
    }
  }
}
