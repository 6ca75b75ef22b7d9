// Compares the index with the exact test against the full outlines.

import random { Rng }
import reserves { Index, Options, Point, Reserve }
import ../support/checks { check_points, check_rectangle_agrees }
import ../support/plain
import ../support/shapes {
  at, box, inexact_sightings, landscape, least, most, near, scribbles, spanning, wander,
  whole_range,
}
import ../support/wetlands { Layout }

// With so few points, vertices and edges often fall on each other and on the sides of cells.
test "every point of a small map gets the exact answer" (seed: Int) {
  var rng = random.new(seed)
  width = rng.between(1, 20)
  origin = rng.choice([-7, least + 1, most - width]) else panic("no origin")
  map = scribbles(
    edit rng,
    (edit dice) => at(origin + dice.below(width), origin + dice.below(width)),
  )
  index = Index(map, Options { max_edges: rng.below(10), max_depth: rng.below(7) })
  for x in origin - 1..=origin + width {
    for y in origin - 1..=origin + width {
      expect index.find(at(x, y)) == plain.find(map, at(x, y))
    }
  }
}

// A ring is clipped a row of 63 edges at a time, and here the rows often end on a side of a cell.
test "every point beside a long ring and its long hole gets the exact answer" (seed: Int) {
  var rng = random.new(seed)
  rings = List.filled_by(2, _ => wander(edit rng, at(0, 0), 1, rng.between(60, 135)))
  map = [Reserve(rings[0], [rings[1]]), Reserve(rings[1])]
  index = Index(map, Options { max_edges: rng.below(70), long_edge_depth: rng.below(6) })
  points = List.filled_by(17 * 17, i => at(i % 17 - 8, i / 17 - 8))
  check_points(index, map, points)
}

// Returns a point within one step of a coarse grid that spans the whole range.
fn near_grid(edit rng: Rng) -> Point {
  [x, y] = List.filled_by(2, _ => {
    (rng.between(-4, 4) * (1 << 29) + rng.between(-1, 1)).clamp(least, most)
  }) else panic("two were made")

  at(x, y)
}

test "points on and beside the longest edges get the exact answer" (seed: Int) {
  var rng = random.new(seed)
  map = scribbles(edit rng, near_grid)
  index = Index(map, Options { max_edges: rng.below(10), max_depth: rng.below(8) })
  for _ in 0..300 {
    point = near_grid(edit rng)
    expect index.find(point) == plain.find(map, point)
  }
}

// Only the cells beside a vertex have two edges, so the tree is narrow as well as deep.
test "a tree of the greatest depth gets the exact answer" (a: Point, b: Point) {
  map = [Reserve([a]), Reserve([b]), Reserve([b]), Reserve(whole_range())]
  index = Index(map, Options { max_edges: 1, max_depth: 99, long_edge_depth: 99 })
  for vertex in [a, b, at(least, least), at(most, most)] {
    for x in max(Int(vertex.x) - 2, least)..=min(Int(vertex.x) + 2, most) {
      for y in max(Int(vertex.y) - 2, least)..=min(Int(vertex.y) + 2, most) {
        expect index.find(at(x, y)) == plain.find(map, at(x, y))
      }
    }
  }
}

test "tagging many points gives each its exact answer, on both sides of a batch's end" {
  count = each(0, 1, 4095, 4096, 4097, 8300)
  var rng = random.new(count)
  map = scribbles(edit rng, (edit dice) => at(dice.below(30), dice.below(30)))
  points = List.filled_by(count, _ => at(rng.between(-3, 35), rng.between(-3, 35)))
  tags = Index(map, Options { max_edges: 4 }).tag(points)
  expect tags.size == count
  for i, point in points { expect tags.at(i) == plain.find(map, point) }
}

// The counts are on both sides of where a leaf stops repeating its covering reserves, where a list
// stops fitting in a tag's word, and where it stops fitting in a leaf.
test "a pile of any height gets the exact answer, under a few sites or as one of them" {
  height = each(1, 11, 12, 61, 62, 63, 115, 116, 126, 127, 300)
  pile = each(box(0, 0, 64, 64), box(20, 20, 44, 44))

  // The empty reserves keep the others' numbers from being consecutive.
  var map = List.filled_by(2 * height, i => Reserve(if i % 2 == 0 { pile } else { [] }))
  for i in 0..5 {
    map.insert(2, Reserve([at(22 + i, 22), at(41, 24 + 2 * i), at(23, 42 - i)]))
  }

  map.push(Reserve(box(-64, -64, 128, 128)))

  index = Index(map, Options { max_edges: 12 })
  points = List.filled_by(196, i => at(18 + 2 * (i % 14), 18 + 2 * (i / 14)))
  check_points(index, map, points)
}

// A pixel is many points wide here, and the points are a step from a vertex or an edge's middle.
test "tracks and scattered points beside ragged borders get the exact answer" (seed: Int) {
  var rng = random.new(seed)
  step = 1 << rng.between(4, 27)
  var places = List<Point>()
  map = scribbles(edit rng, (edit dice) => {
    places.push(
      at(dice.between(-8, 8) * step + dice.below(3), dice.between(-8, 8) * step + dice.below(3))
    )
    places[places.size - 1]
  })

  var points = List<Point>()
  for i in 1..places.size {
    (a, b) = (places[i - 1], places[i])
    middle = at((Int(a.x) + b.x) / 2, (Int(a.y) + b.y) / 2)
    for near in [a, middle] {
      for _ in 0..rng.between(1, 5) {
        points.push(at(near.x + rng.between(-1, 1), near.y + rng.between(-1, 1)))
      }
    }
  }

  index = Index(map, Options { max_edges: rng.between(8, 70), max_depth: rng.below(7) })
  check_points(index, map, points)
}

test "rectangles on a small map get the exact answer, which agrees with each of their points" (
  seed: Int,
) {
  var rng = random.new(seed)
  reach = rng.between(2, 10)
  origin = [0, least + reach, most - reach][rng.below(3)]
  middle = at(origin, origin)
  map = scribbles(edit rng, (edit dice) => near(edit dice, middle, reach - 1))
  index = Index(map, Options { max_edges: rng.below(10), max_depth: rng.below(7) })
  for _ in 0..200 {
    corner = near(edit rng, middle, reach)
    area = spanning(corner, near(edit rng, corner, rng.below(reach)))
    found = index.find_rectangle(area)
    expect found == plain.find_rectangle(map, area)
    expect index.find_rectangle(spanning(corner, corner)) == index.find(corner)

    for x in Int(area.southwest.x)..=area.northeast.x {
      for y in Int(area.southwest.y)..=area.northeast.y {
        check_rectangle_agrees(found, index.find(at(x, y)))
      }
    }
  }
}

test "rectangles on and beside the longest edges get the exact answer" (seed: Int) {
  var rng = random.new(seed)
  map = scribbles(edit rng, near_grid)
  index = Index(map, Options { max_depth: rng.below(8) })
  for _ in 0..100 {
    corner = near_grid(edit rng)
    for other in [near_grid(edit rng), near(edit rng, corner, 2)] {
      area = spanning(corner, other)
      expect index.find_rectangle(area) == plain.find_rectangle(map, area)
    }
  }
}

test "rectangles get the exact answer among many polygons, some with many holes" (seed: Int) {
  var rng = random.new(seed)
  var map = landscape(edit rng, 600)
  for _ in 0..2 {
    areas = inexact_sightings(edit rng, map, rng.below(80))
    holes =
      areas.map(area => box(area.southwest.x, area.southwest.y, area.northeast.x, area.northeast.y))
    map.push(Reserve(whole_range(), holes))
  }

  index = Index(map, Options { max_depth: rng.below(8) })
  for area in inexact_sightings(edit rng, map, 60) {
    expect index.find_rectangle(area) == plain.find_rectangle(map, area)
  }
}

test "rectangles get the exact answer among canals, strips, ponds and lakes of any size" (
  seed: Int,
) {
  var rng = random.new(seed)
  length = 1 << rng.between(3, 30)
  var map = List.filled_by(3, _ => {
    layout = Layout.all[rng.below(Layout.all.size)]
    wetlands.with_any_canals(layout, rng.below(160), length, edit rng)
  })

  map.append(map[0].polygons[0].holes.map(hole => Reserve(hole)))
  map.push(wetlands.with_any_ponds(rng.below(60), rng.below(5), length / 4, edit rng))
  index = Index(map, Options { max_depth: 0 })
  for area in inexact_sightings(edit rng, map, 60) {
    expect index.find_rectangle(area) == plain.find_rectangle(map, area)
  }
}

// Each ring goes out and nearly retraces its steps, so it's thin, and may be flat or tangled.
test "rectangles get the exact answer in a crowd of thin rings that span the whole range" (
  seed: Int,
) {
  var rng = random.new(seed)
  rings = List.filled_by(rng.between(60, 120), _ => {
    bank = List.filled_by(rng.between(1, 5), _ => near_grid(edit rng))
    bank + bank.reversed().map(vertex => near(edit rng, vertex, rng.below(4)))
  })

  world = whole_range()
  map = rings.map(ring => Reserve(ring)) + [Reserve(world, rings), Reserve(world, rings[3..])]
  index = Index(map, Options { max_depth: 0 })
  for _ in 0..40 {
    corner = near(edit rng, near_grid(edit rng), 3)
    area = spanning(corner, near(edit rng, corner, [0, 1, 1 << 30][rng.below(3)]))
    expect index.find_rectangle(area) == plain.find_rectangle(map, area)
  }
}

test "tagging many rectangles gives each its exact answer, on both sides of a batch's end" {
  count = each(1, 4095, 4096, 4097, 8300)
  var rng = random.new(count)
  map = scribbles(edit rng, (edit dice) => at(dice.below(30), dice.below(30)))
  areas = List.filled_by(count, _ => {
    corner = near(edit rng, at(15, 15), 18)
    spanning(corner, near(edit rng, corner, 1 << rng.below(6)))
  })

  tags = Index(map).tag_rectangles(areas)
  expect tags.size == count
  for i, area in areas { expect tags.at(i) == plain.find_rectangle(map, area) }
}
