import ../support/shapes { at, least, most }

test Cell.around {
  at(3, 4), at(3, 4)               => Cell { corner: at(3, 4), scale: 0 }
  at(-2, 0), at(5, 1)              => Cell { corner: at(-2, 0), scale: 3 }
  at(0, 0), at(1, 8)               => Cell { corner: at(0, 0), scale: 4 }
  at(most - 2, 0), at(most, 0)     => Cell { corner: at(most - 3, 0), scale: 2 }
  at(least, least), at(most, most) => Cell { corner: at(least, least), scale: 32 }
}

test "a point one step off the longest edge isn't rounded onto it" {
  a = at(least, least)
  b = at(most, most - 1)
  expect side(a, b, at(most - 1, most - 2)) == -1
  expect not is_on_edge(a, b, at(most - 1, most - 2))
  expect is_on_edge(a, at(most, most), at(most - 1, most - 1))
}

test "a ray crosses an edge at its southern end, but not its northern one" {
  (a, b) = each((at(0, 0), at(0, 4)), (at(0, 4), at(0, 0)))
  expect crosses_ray(a, b, at(1, 0)) and crosses_ray(a, b, at(1, 3))
  expect not crosses_ray(a, b, at(1, 4)) and not crosses_ray(a, b, at(-1, 2))
}

// These edges are at most 5 long, so they cross a box's sides at multiples of 1/60 of the
// way.
fn short_edges() -> List<(Point, Point)> {
  points = List.filled_by(36, i => at(i % 6, i / 6))
  points.flat_map(a => points.map(b => (a, b)))
}

fn walks_into(a: Point, b: Point, low: Point, high: Point) -> Bool {
  for step in 0..=60 {
    x = a.x * (60 - step) + b.x * step
    y = a.y * (60 - step) + b.y * step
    if 60 * low.x <= x <= 60 * high.x and 60 * low.y <= y <= 60 * high.y { return true }
  }

  false
}

test "a cell meets exactly the edges that can be walked into it" {
  cell = Cell { corner: at(2, 2), scale: 1 }
  for (a, b) in short_edges() {
    expect cell.meets(a, b) == walks_into(a, b, at(2, 2), at(3, 3))
  }
}

test "a box of any width and height meets exactly the edges that can be walked into it" {
  (low, high) = (at(1, 2), at(each(1, 2, 4), each(2, 3, 4)))
  for (a, b) in short_edges() {
    expect Bounds { low, high }.meets(a, b) == walks_into(a, b, low, high)
  }
}
