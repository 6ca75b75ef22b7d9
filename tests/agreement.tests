// Compares the index with the exact test against the full outlines.

import random { Rng }
import reserves { Index, Options, Point, Reserve }
import ./plain
import ./shapes { at, box, scribbles }

// With so few points, vertices and edges often fall on each other and on the sides of cells.
test "every point of a small map gets the exact answer" (seed: Int) {
  var rng = random.new(seed)
  width = rng.between(1, 20)
  origin =
    rng.choice([-7, Int(i32.min_value()) + 1, i32.max_value() - width]) else panic("no origin")
  map = scribbles(
    edit rng,
    (edit dice) => at(origin + dice.below(width), origin + dice.below(width)),
  )
  index = Index(map, Options { max_edges: rng.below(10), max_depth: rng.below(7) })
  for x in origin - 1..=origin + width {
    for y in origin - 1..=origin + width {
      expect index.find(at(x, y)) == plain.find(map, at(x, y))
    }
  }
}

// Returns a point within one step of a coarse grid that spans the whole range.
fn near_grid(edit rng: Rng) -> Point {
  [x, y] = List.filled_by(2, _ => {
    (rng.between(-4, 4) * (1 << 29) + rng.between(-1, 1)).clamp(i32.min_value(), i32.max_value())
  }) else panic("two were made")

  at(x, y)
}

test "points on and beside the longest edges get the exact answer" (seed: Int) {
  var rng = random.new(seed)
  map = scribbles(edit rng, near_grid)
  index = Index(map, Options { max_edges: rng.below(10), max_depth: rng.below(8) })
  for _ in 0..300 {
    point = near_grid(edit rng)
    expect index.find(point) == plain.find(map, point)
  }
}

// Only the cells beside a vertex have two edges, so the tree is narrow as well as deep.
test "a tree of the greatest depth gets the exact answer" (a: Point, b: Point) {
  (least, most) = (Int(i32.min_value()), Int(i32.max_value()))
  map = [Reserve([a]), Reserve([b]), Reserve([b]), Reserve(box(least, least, most, most))]
  index = Index(map, Options { max_edges: 1, max_depth: 99, long_edge_depth: 99 })
  for vertex in [a, b, at(least, least), at(most, most)] {
    for x in max(Int(vertex.x) - 2, least)..=min(Int(vertex.x) + 2, most) {
      for y in max(Int(vertex.y) - 2, least)..=min(Int(vertex.y) + 2, most) {
        expect index.find(at(x, y)) == plain.find(map, at(x, y))
      }
    }
  }
}

test "tagging many points gives each its exact answer, on both sides of a batch's end" {
  count = each(0, 1, 4095, 4096, 4097, 8300)
  var rng = random.new(count)
  map = scribbles(edit rng, (edit dice) => at(dice.below(30), dice.below(30)))
  points = List.filled_by(count, _ => at(rng.between(-3, 35), rng.between(-3, 35)))
  tags = Index(map, Options { max_edges: 4 }).tag(points)
  expect tags.size == count
  for i, point in points { expect tags.at(i) == plain.find(map, point) }
}
