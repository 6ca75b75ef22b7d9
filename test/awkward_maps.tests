// Examples on maps that are easy to get wrong.

import reserves { Index, Match, Point, Polygon, Rectangle, Reserve }
import ../support/shapes { all_options, at, box, doubtful, inside, on_boundary, rectangle, sure }

// `tag` looks up a few points one by one, and takes more through its stages, so this tries both.
fn check_point(index: Index, point: Point, expected: [Match]) {
  expect index.find(point) == expected
  for count in [1, 100] {
    expect index.tag(List.filled(count, point)).at(count - 1) == expected
  }
}

fn check_rectangle(index: Index, observation: Rectangle, expected: [Match]) {
  expect index.find_rectangle(observation) == expected
  expect index.tag_rectangles([observation]).at(0) == expected
}

test "reserves with no polygons keep their numbers" {
  site = Polygon { outline: box(0, 0, 10, 10) }
  given: List<List<Polygon>> = [[], [site, site], [], [site]]
  index = Index(given.map(polygons => Reserve { polygons }), each(all_options))
  check_point(index, at(5, 5), [inside(1), inside(3)])
  check_point(index, at(10, 5), [on_boundary(1), on_boundary(3)])
  check_rectangle(index, rectangle(1, 1, 9, 9), [sure(1), sure(3)])
}

test "a rectangle on an island is sure, and one that reaches its shore is doubtful" {
  mainland = Polygon { outline: box(0, 0, 20, 20), holes: [box(4, 4, 16, 16)] }
  island = Polygon { outline: box(8, 8, 12, 12) }
  index = Index([Reserve { polygons: [mainland, island] }], each(all_options))
  check_rectangle(index, rectangle(9, 9, 11, 11), [sure(0)])
  check_rectangle(index, rectangle(5, 5, 7, 7), [])
  check_rectangle(index, rectangle(5, 5, 8, 8), [doubtful(0)])
  check_rectangle(index, rectangle(7, 7, 13, 13), [doubtful(0)])
}

test "a reserve that fills another's hole shares only its edge" {
  hole = box(4, 4, 16, 16)
  index = Index([Reserve(box(0, 0, 20, 20), [hole]), Reserve(hole)], each(all_options))
  check_point(index, at(10, 10), [inside(1)])
  check_point(index, at(4, 10), [on_boundary(0), on_boundary(1)])
  check_rectangle(index, rectangle(5, 5, 15, 15), [sure(1)])
  check_rectangle(index, rectangle(4, 5, 15, 15), [doubtful(0), doubtful(1)])
}

test "the side that two holes share is boundary" {
  holes = [box(2, 2, 10, 10), box(10, 2, 18, 10)]
  index = Index([Reserve(box(0, 0, 20, 20), holes)], each(all_options))
  check_point(index, at(9, 5), [])
  check_point(index, at(11, 5), [])
  check_point(index, at(10, 5), [on_boundary(0)])
  check_rectangle(index, rectangle(9, 4, 11, 6), [doubtful(0)])
}

test "the line that joins a hole to its outline is boundary" {
  ring = box(0, 0, 10, 10) + [at(0, 0), at(4, 4), at(4, 6), at(6, 6), at(6, 4), at(4, 4)]
  index = Index([Reserve(ring)], each(all_options))
  check_point(index, at(5, 5), [])
  check_point(index, at(2, 2), [on_boundary(0)])
  check_point(index, at(2, 3), [inside(0)])
  check_rectangle(index, rectangle(1, 2, 2, 3), [doubtful(0)])
  check_rectangle(index, rectangle(1, 3, 2, 4), [sure(0)])
}

test "a reserve that wasn't cut at the meridian goes the long way around the world" {
  index = Index([Reserve([at(170, 0), at(-170, 0), at(-170, 10), at(170, 10)])], each(all_options))
  check_point(index, at(0, 5), [inside(0)])
  check_point(index, at(179, 5), [])
  check_rectangle(index, Rectangle.around(at(179, 5), 3, 1, meridian: 180), [])
}

test "a point on the meridian is at one end of the world, and a rectangle may be at both" {
  index = Index([Reserve(box(-180, 0, -170, 10))], each(all_options))
  check_point(index, at(-180, 5), [on_boundary(0)])
  check_point(index, at(180, 5), [])
  check_rectangle(index, Rectangle(at(180, 5), at(-180, 5), meridian: 180), [doubtful(0)])
}
