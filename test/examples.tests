import reserves { Index, Match, Options, Point, Polygon, Reserve }
import ../support/shapes { at, box, inside, least, most, on_boundary, rectangle }

test "a point gets each reserve that contains it, in the order given" {
  index = Index([Reserve(box(4, 4, 20, 20)), Reserve(box(30, 0, 40, 9)), Reserve(box(0, 0, 9, 9))])
  expect index.find(at(5, 5)) == [inside(0), inside(2)]
  expect index.find(at(9, 5)) == [inside(0), on_boundary(2)]
  expect index.find(at(25, 5)) == [] and index.find(at(-1, 5)) == []
}

test "every side and corner is flagged, whichever way the ring goes and whether or not it's closed" {
  ring = box(0, 0, 8, 8)
  index = Index([Reserve(each(ring, ring.reversed(), ring + [at(0, 0)]))])
  point = at(each(0, 4, 8), each(0, 4, 8))
  expect index.find(point) == [if point == at(4, 4) { inside(0) } else { on_boundary(0) }]
}

test "a hole is outside, its edge is a boundary, and an island in it is inside" {
  shore = Polygon { outline: box(0, 0, 20, 20), holes: [box(4, 4, 16, 16)] }
  index = Index([Reserve { polygons: [shore, Polygon { outline: box(8, 8, 12, 12) }] }])
  expect index.find(at(2, 10)) == [inside(0)]
  expect index.find(at(4, 10)) == [on_boundary(0)]
  expect index.find(at(6, 10)) == []
  expect index.find(at(10, 10)) == [inside(0)]
}

test "holes that overlap or stick out add no land" {
  index = Index([Reserve(box(0, 0, 20, 20), [box(2, 2, 10, 10), box(6, 6, 30, 14)])])
  expect index.find(each(at(8, 8), at(10, 8), at(20, 10), at(25, 10), at(30, 10))) == []
}

test "an island or a second piece is lost if it's given as a hole, and found as a polygon" {
  (outline, lake) = (box(0, 0, 10, 10), box(1, 1, 9, 9))
  (holes, land, point) = each(
    ([lake].list(), box(3, 3, 7, 7), at(5, 5)),
    (List<List<Point>>(), box(20, 0, 30, 10), at(25, 5)),
  )

  expect Index([Reserve(outline, holes + [land])]).find(point) == []

  redrawn = Reserve { polygons: [Polygon { outline, holes }, Polygon { outline: land }] }
  expect Index([redrawn]).find(point) == [inside(0)]
}

test "an outline whose vertices are listed twice over encloses nothing" {
  ring = box(0, 0, 10, 10)
  expect Index([Reserve(ring + ring)]).find(at(5, 5)) == []
  expect Index([Reserve(ring)]).find(at(5, 5)) == [inside(0)]
}

test "a polar cap has no land until its outline goes along the pole" {
  parallel = [at(-180, -60), at(180, -60)].list()
  expect Index([Reserve(parallel)]).find(at(0, -75)) == []
  expect Index([Reserve(parallel + [at(180, -90), at(-180, -90)])]).find(at(0, -75)) == [inside(0)]
}

test "a reserve whose polygons overlap is listed once" {
  polygons = [box(0, 0, 10, 10), box(5, 5, 15, 15)].map(outline => Polygon { outline })
  index = Index([Reserve { polygons }])
  expect index.find(at(7, 7)) == [inside(0)]
  expect index.find(each(at(10, 7), at(5, 7))) == [on_boundary(0)]
}

test "a ring with no area is all boundary, and an empty one is nothing" {
  index = Index([Reserve([]), Reserve([at(2, 2)]), Reserve([at(0, 0), at(6, 6)], [[]])])
  expect index.find(at(2, 2)) == [on_boundary(1), on_boundary(2)]
  expect index.find(at(2, 3)) == []
  expect Index([]).find(at(0, 0)) == []
}

test "a ring that winds around a point twice leaves it out" {
  index = Index([Reserve([at(10, 20), at(16, 0), at(0, 13), at(20, 13), at(4, 0)])])
  expect index.find(at(10, 9)) == [] and index.find(at(10, 15)) == [inside(0)]
}

test "one step decides the answer beside an edge that spans the whole range" {
  index = Index([Reserve([at(least, least), at(most, most - 1), at(most, least)])])
  expect index.find(at(most - 1, most - 2)) == [inside(0)]
  expect index.find(at(most, most - 1)) == [on_boundary(0)]
  expect index.find(each(at(least + 1, least + 1), at(most, most))) == []
}

test "a ring may have more edges than one run can" {
  // With a depth of 0, the whole ring is in one leaf.
  options = each(Options {}, Options { max_depth: 0 })
  teeth = List.filled_by(70_001, x => at(x, 10 + 2 * (x % 2)))
  index = Index([Reserve(box(-5, -5, 70_005, 20), [teeth + [at(70_000, 0), at(0, 0)]])], options)
  for x in [1, 65_533, 65_535, 65_537, 69_999] {
    expect index.find(at(x, 11)) == [] and index.find(at(x, 12)) == [on_boundary(0)]
    expect index.find(at(x + 1, 11)) == [inside(0)]
  }
}

fn two_boxes() -> Index {
  Index([Reserve(box(0, 0, 9, 9)), Reserve(box(5, 5, 20, 20))]) catch _ { panic("it's small") }
}

const built_in = two_boxes()
const tagged_in = built_in.tag(List.filled_by(20, i => at(i, 7)))

test "an index and its tags can be constants" {
  expect built_in.find(at(7, 7)) == [inside(0), inside(1)]
  expect tagged_in.at(9) == [on_boundary(0), inside(1)]
}

test "a few points' tags outlive a large index" {
  points = List.filled_by(each(3, 40), i => at(5 * i + 2, 2))
  tags = Index(List.filled_by(400, i => Reserve(box(10 * (i % 200), 0, 10 * (i % 200) + 4, 4))))
    .tag(points)
  for i in 0..points.size {
    expected: List<Match> = if i % 2 == 0 {
      [inside(u32(i / 2)), inside(u32(i / 2 + 200))]
    } else {
      []
    }

    expect tags.at(i) == expected
  }
}

const rectangles_tagged_in = built_in.tag_rectangles([rectangle(6, 6, 9, 7)])

test "the tags of rectangles outlive their index, and can be a constant" {
  tags = two_boxes().tag_rectangles([rectangle(6, 6, 9, 7)])
  expect tags.at(0) == [on_boundary(0), inside(1)] and rectangles_tagged_in.at(0) == tags.at(0)
}

fn bent_canals() -> Index {
  canals = List.filled_by(40, i => {
    bank = [at(9 * i, 0), at(9 * i + 900, 900), at(9 * i, 1800)].list()
    bank + bank.reversed().map(vertex => at(vertex.x + 4, vertex.y))
  })

  Index([Reserve(box(-9, -9, 2000, 2000), canals)]) catch _ { panic("it's small") }
}

const with_bands = bent_canals()

test "an index whose holes are crowded can be a constant" {
  expect with_bands.find_rectangle(rectangle(502, 500, 503, 501)) == []
  expect with_bands.find_rectangle(rectangle(506, 500, 507, 501)) == [inside(0)]
}
