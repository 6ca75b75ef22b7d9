// Checks that several tests make of an index's answers.

import reserves { Index, Match, Point, Reserve }
import ./plain

// Both `find` and `tag` give each point the answer that the plain test does.
pub fn check_points(index: Index, map: [Reserve], points: [Point]) {
  tags = index.tag(points)
  for i, point in points {
    expected = plain.find(map, point)
    expect index.find(point) == expected and tags.at(i) == expected
  }
}

// Rules 6 and 7 in NOTES.md, given the answers for a rectangle and for one of its points.
pub fn check_rectangle_agrees(for_rectangle: [Match], for_point: [Match]) {
  expect for_rectangle.all(found => found.is_on_boundary or for_point.has(found))
  expect for_point.all(found => for_rectangle.any(named => named.reserve == found.reserve))
}
