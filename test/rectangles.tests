// Examples of rectangles, and of their answers.

import reserves { Index, Options, Polygon, Rectangle, Reserve }
import ../support/shapes { all_options, at, box, doubtful, least, most, rectangle, sure }
import ../support/wetlands

test "a rectangle has the corners that it was given, even with no width or no height" {
  northeast = at(each(3, 9), each(4, 9))
  made = Rectangle(at(3, 4), northeast)
  expect made.southwest == at(3, 4) and made.northeast == northeast
}

test "margins reach both ways, as far as the range of coordinates goes" {
  expect Rectangle.around(at(23, 6), 2, 1) == rectangle(21, 5, 25, 7)
  expect Rectangle.around(at(24, 6), 0, 0) == rectangle(24, 6, 24, 6)
  expect Rectangle.around(at(most - 1, 0), 5, 5) == rectangle(most - 6, -5, most, 5)
  expect Rectangle.around(at(0, least + 1), 5, 5) == rectangle(-5, least, 5, least + 6)

  corner = at(each(least, most), each(least, most))
  margin = each(most - least, Int.max_value())
  expect Rectangle.around(corner, margin, margin) == rectangle(least, least, most, most)
}

test "corners in the wrong order and negative margins are refused" {
  expect Rectangle(at(5, 0), at(4, 9)) fails :corners_out_of_order
  expect Rectangle(at(0, 5), at(9, 4)) fails :corners_out_of_order

  margin = each(-1, Int.min_value())
  expect Rectangle.around(at(0, 0), margin, 0) fails :negative_margin
  expect Rectangle.around(at(0, 0), 0, margin) fails :negative_margin
}

test "a caller goes on past a bad record" {
  var kept = List<Rectangle>(), reasons = List<Text>()
  for margin in [1, -1, 2] {
    made = Rectangle.around(at(0, 0), margin, margin) catch reason {
      reasons.push("{reason}")
      continue
    }

    kept.push(made)
  }

  expect kept == [rectangle(-1, -1, 1, 1), rectangle(-2, -2, 2, 2)]
  expect reasons == ["a margin is negative"]
}

fn marsh_and_ridge() -> List<Reserve> {
  [Reserve(box(0, 0, 24, 12), [box(4, 4, 10, 8)]), Reserve([at(14, 6), at(30, 0), at(30, 12)])]
}

test "a reserve is sure unless the rectangle reaches its border" {
  index = Index(marsh_and_ridge(), each(all_options))
  expect index.find_rectangle(rectangle(20, 5, 22, 7)) == [sure(0), sure(1)]
  expect index.find_rectangle(Rectangle.around(at(23, 6), 2, 1)) == [doubtful(0), sure(1)]
  expect index.find_rectangle(Rectangle.around(at(24, 6), 0, 0)) == [doubtful(0), sure(1)]
  expect index.find_rectangle(rectangle(25, 5, 27, 7)) == [sure(1)]
}

test "tagging rectangles all at once gives the same answers, and tagging none gives no tags" {
  index = Index(marsh_and_ridge(), each(all_options))
  tags = index.tag_rectangles([
    rectangle(20, 5, 22, 7),
    Rectangle.around(at(23, 6), 2, 1),
    Rectangle.around(at(24, 6), 0, 0),
    rectangle(25, 5, 27, 7),
  ])

  expect tags.size == 4 and index.tag_rectangles([]).size == 0
  expect tags.at(0) == [sure(0), sure(1)] and tags.at(1) == [doubtful(0), sure(1)]
  expect tags.at(2) == [doubtful(0), sure(1)] and tags.at(3) == [sure(1)]
}

test "a rectangle within a hole gets nothing, and one that touches or surrounds it is doubtful" {
  index = Index(marsh_and_ridge(), each(all_options))
  expect index.find_rectangle(rectangle(5, 5, 9, 7)) == []
  expect index.find_rectangle(rectangle(5, 5, 10, 7)) == [doubtful(0)]
  expect index.find_rectangle(rectangle(3, 3, 11, 9)) == [doubtful(0)]
}

test "a border may touch a rectangle at a corner, pass through it, or be wholly inside it" {
  index = Index(marsh_and_ridge(), each(all_options))
  expect index.find_rectangle(rectangle(20, 1, 22, 3)) == [sure(0), doubtful(1)]
  expect index.find_rectangle(rectangle(19, 1, 21, 3)) == [sure(0)]
  expect index.find_rectangle(rectangle(16, -5, 17, 20)) == [doubtful(0), doubtful(1)]
  expect index.find_rectangle(rectangle(least, least, most, most)) == [doubtful(0), doubtful(1)]
}

test "a seam or an overlap between a reserve's own polygons makes it doubtful" {
  outlines = [box(0, 0, 10, 10), box(10, 0, 20, 10), box(2, 2, 4, 4)]
  polygons = outlines.map(outline => Polygon { outline })
  index = Index([Reserve { polygons }], each(all_options))
  expect index.find_rectangle(rectangle(9, 4, 11, 6)) == [doubtful(0)]
  expect index.find_rectangle(rectangle(1, 1, 5, 5)) == [doubtful(0)]
  expect index.find_rectangle(rectangle(6, 6, 8, 8)) == [sure(0)]
}

test "a ring that rules a polygon out wins over another that the rectangle touches" {
  index = Index([Reserve(box(0, 0, 10, 10), [box(6, 2, 16, 8)])], each(all_options))
  expect index.find_rectangle(rectangle(9, 4, 11, 6)) == []
  expect index.find_rectangle(rectangle(15, 4, 17, 6)) == []
  expect index.find_rectangle(rectangle(5, 4, 7, 6)) == [doubtful(0)]
}

test "a polygon counts if it takes two of its rings to rule out all of a rectangle" {
  holes = [box(2, 2, 10, 10), box(6, 2, 30, 10)]
  index = Index([Reserve(box(0, 0, 20, 20), holes)], each(all_options))
  expect index.find_rectangle(rectangle(4, 4, 12, 6)) == [doubtful(0)]
  expect index.find_rectangle(rectangle(18, 4, 32, 6)) == [doubtful(0)]
}

test "a sliver that passes between a rectangle's whole-number points is doubtful" {
  map = [Reserve([at(7, 0), at(8, 100), at(8, 101)]), Reserve(box(0, 0, 127, 127))]
  index = Index(map, each(all_options))
  expect index.find_rectangle(rectangle(7, 50, 8, 51)) == [doubtful(0), sure(1)]
  expect index.find_rectangle(rectangle(8, 50, 9, 51)) == [sure(1)]
}

test "one step decides the answer beside the longest edge, and at the ends of the range" {
  index = Index([Reserve([at(least, least), at(most, least), at(most, most)])], each(all_options))
  expect index.find_rectangle(rectangle(1, -5, 5, 0)) == [sure(0)]
  expect index.find_rectangle(rectangle(0, -5, 5, 0)) == [doubtful(0)]
  expect index.find_rectangle(Rectangle.around(at(most - 1, 0), 5, 5)) == [doubtful(0)]
  expect index.find_rectangle(Rectangle.around(at(least + 1, 0), 5, 5)) == []
}

test "tangled, flat and empty rings mean what they do for a point" {
  flat = Index([
    Reserve([], [box(0, 0, 2, 2)]),
    Reserve([at(2, 2)]),
    Reserve([at(0, 0), at(6, 6)], [[]]),
  ])
  expect flat.find_rectangle(rectangle(1, 1, 3, 3)) == [doubtful(1), doubtful(2)]
  expect flat.find_rectangle(rectangle(0, 3, 2, 5)) == []
  expect Index([]).find_rectangle(rectangle(least, least, most, most)) == []

  star = Index([Reserve([at(10, 20), at(16, 0), at(0, 13), at(20, 13), at(4, 0)])])
  expect star.find_rectangle(rectangle(9, 8, 11, 10)) == []
  expect star.find_rectangle(rectangle(9, 14, 11, 15)) == [sure(0)]
}

// A rectangle doesn't use the cells, which would take long to build.
const no_cells = Options { max_depth: 0 }

test "among 2,000 slanting canals, one step decides the answer" {
  index = Index([wetlands.with_canals(9_000_000)], no_cells)
  expect index.find_rectangle(Rectangle.around(at(4_500_000, 8_900_000), 450, 450)) == [sure(0)]
  expect index.find_rectangle(Rectangle.around(at(4_501_351, 4_500_000), 450, 450)) == [sure(0)]
  expect index.find_rectangle(Rectangle.around(at(4_501_350, 4_500_000), 450, 450)) == [doubtful(0)]
  expect index.find_rectangle(Rectangle.around(at(4_500_225, 4_500_000), 100, 100)) == []
}

test "among 90,000 ponds, a rectangle is doubtful if it touches or covers any" {
  index = Index([wetlands.with_ponds()], no_cells)
  expect index.find_rectangle(rectangle(2_250_000, 2_250_000, 6_750_000, 6_750_000))
    == [doubtful(0)]
  expect index.find_rectangle(rectangle(1, 1, 8_999_999, 9999)) == [sure(0)]
  expect index.find_rectangle(rectangle(1, 1, 8_999_999, 10_000)) == [doubtful(0)]
  expect index.find_rectangle(rectangle(10_001, 10_001, 19_999, 19_999)) == []
}

test "a rectangle within a lake gets nothing, though it covers thousands of ponds" {
  var reserve = wetlands.with_ponds()
  reserve.polygons[0].holes.insert(each(0, 90_000), box(1_000_000, 1_000_000, 8_000_000, 8_000_000))
  index = Index([reserve], no_cells)
  expect index.find_rectangle(rectangle(2_250_000, 2_250_000, 6_750_000, 6_750_000)) == []
  expect index.find_rectangle(rectangle(1_000_000, 2_250_000, 6_750_000, 6_750_000))
    == [doubtful(0)]
}
