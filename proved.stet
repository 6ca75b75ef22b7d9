// What a caller can rely on, as claims about the real calls. This file is only here for its proofs.
// The rules are numbered as in NOTES.md.

import ./core/exact { is_answer, is_rectangle_answer }
import ./core/geometry { Bounds, crosses_ray, is_on_edge }
import ./core/matching
import ./reserves { Index, Match, Options, Point, Rectangle, Reserve }

// Rules 1 to 3, for one point.
pub fn find_is_exact(all: [Reserve], options: Options, point: Point) -> List<Match> {
  claim if succeeds { is_answer(result, all, point) }

  Index(all, options).find(point)
}

// A tag is what `find` gives, and the options never change an answer.
pub fn tag_agrees_with_find(
  all: [Reserve],
  options: Options,
  other_options: Options,
  points: [Point],
  position: Size,
) -> Bool {
  require position < points.size
  claim if succeeds { result }

  tags = Index(all, options).tag(points)
  found = Index(all, other_options).find(points[position])
  proof exact.answers_are_unique(tags.at(position), found, all, points[position])
  tags.at(position) == found
}

// The same for a rectangle.
pub fn tag_agrees_with_find_rectangle(
  all: [Reserve],
  options: Options,
  other_options: Options,
  areas: [Rectangle],
  position: Size,
) -> Bool {
  require position < areas.size
  claim if succeeds { result }

  tags = Index(all, options).tag_rectangles(areas)
  found = Index(all, other_options).find_rectangle(areas[position])
  proof exact.rectangle_answers_are_unique(tags.at(position), found, all, areas[position])
  tags.at(position) == found
}

// Rule 9. A rectangle that stays within the world is the very same, with the meridian or without.
pub fn corners_that_dont_cross_are_ordinary(
  southwest: Point,
  northeast: Point,
  meridian: i32,
) -> Bool {
  require meridian > 0,
    -meridian <= southwest.x <= northeast.x <= meridian,
    southwest.y <= northeast.y
  claim succeeds and result

  Rectangle(southwest, northeast, meridian) == Rectangle(southwest, northeast)
}

pub fn margins_that_dont_cross_are_ordinary(
  middle: Point,
  east_west: Size,
  north_south: Int,
  meridian: i32,
) -> Bool {
  require meridian > 0, Int(middle.x).abs() + east_west <= meridian, north_south >= 0
  claim succeeds and result

  Rectangle.around(middle, east_west, north_south, meridian)
    == Rectangle.around(middle, east_west, north_south)
}

// The rest are mistakes that a user would notice. They're stated without counting crossings, so
// they can catch a slip in the exact test itself.

// No reserve is named twice, or out of order, and none that wasn't given.
pub proof fn only_given_reserves_are_named(matches: [Match], all: [Reserve], point: Point) {
  require is_answer(matches, all, point)
  claim every j in 0..matches.size {
    every i in 0..j { matches[i].reserve < matches[j].reserve }
  }

  claim every found in matches { found.reserve < all.size } by {
    matching.a_tidy_list_has_its_verdicts(matches)
  }
}

// Rules 6 and 7. A point lookup anywhere in a rectangle names each of its sure reserves, unflagged,
// and names none that the rectangle leaves out.
pub proof fn a_rectangle_agrees_with_its_points(
  for_rectangle: [Match],
  for_point: [Match],
  all: [Reserve],
  rectangle: Rectangle,
  point: Point,
) {
  require is_rectangle_answer(for_rectangle, all, rectangle)
  require is_answer(for_point, all, point), rectangle.holds(point)

  claim every found in for_rectangle { found.is_on_boundary or for_point.has(found) } by {
    exact.the_verdicts_agree(all, rectangle, point, found.reserve)
  }

  claim every found in for_point { matching.names(for_rectangle, found.reserve) } by {
    exact.the_verdicts_agree(all, rectangle, point, found.reserve)
  }

  matching.a_tidy_list_has_its_verdicts(for_rectangle)
}

// Rule 7. Wherever an animal is within a fix's margins, its reserves are never left out. It's
// `east` of the fix, or west if that's negative, which may take it past the meridian.
pub fn a_fix_never_misses_a_reserve(
  all: [Reserve],
  options: Options,
  meridian: i32,
  fix: Point,
  margins: (Int, Int),
  animal: Point,
  east: Int,
) -> Bool {
  spec is_in_reach = -margins.0 <= east <= margins.0 and (Int(animal.y) - fix.y).abs() <= margins.1
  spec is_there = animal.x == wrapped(fix.x + east, meridian) and -meridian <= animal.x <= meridian

  claim if succeeds and is_in_reach and is_there { result }

  index = Index(all, options)
  area = Rectangle.around(fix, margins.0, margins.1, meridian)
  (for_fix, for_animal) = (index.find_rectangle(area), index.find(animal))
  proof {
    if area.holds(animal) {
      a_rectangle_agrees_with_its_points(for_fix, for_animal, all, area, animal)
    }
  }

  for_animal.all(found => for_fix.any(named => named.reserve == found.reserve))
}

spec fn wrapped(x: Int, meridian: Int) -> Int {
  if x > meridian { x - 2 * meridian } else if x < -meridian { x + 2 * meridian } else { x }
}

// Rule 8.
pub proof fn a_single_point_gets_its_own_answer(
  for_rectangle: [Match],
  for_point: [Match],
  all: [Reserve],
  rectangle: Rectangle,
  point: Point,
) {
  spec box = Bounds { low: point, high: point }

  require rectangle.southwest == point, rectangle.northeast == point
  require is_rectangle_answer(for_rectangle, all, rectangle), is_answer(for_point, all, point)

  claim for_rectangle == for_point

  prove every reserve: u32 {
    exact.box_verdict(all, box, reserve) == exact.verdict(all, point, reserve)
  } by {
    exact.a_single_point_has_one_verdict(all, point, reserve)
  }

  exact.answers_are_unique(for_rectangle, for_point, all, point)
}

// An observation right on the border of a reserve with no holes is never missed or left unflagged.
pub proof fn a_border_is_never_missed(
  matches: [Match],
  all: [Reserve],
  point: Point,
  reserve: u32,
  polygon_number: Size,
  edge: Size,
) {
  spec ring = all[reserve].polygons[polygon_number].outline

  require is_answer(matches, all, point),
    reserve < all.size,
    polygon_number < all[reserve].polygons.size
  require all[reserve].polygons[polygon_number].holes.is_empty()
  require edge < ring.size, is_on_edge(ring[edge], exact.after(ring, edge), point)

  claim matches.has(Match { reserve, is_on_boundary: true })
}

// A rectangular reserve with a rectangular village in it has just the points that you'd expect.
pub proof fn a_village_is_outside(
  matches: [Match],
  all: [Reserve],
  point: Point,
  land: Bounds,
  village: Bounds,
) {
  spec is_in = land.holds(point) and not is_within(village, point)
  spec is_on_boundary = not is_within(land, point) or village.holds(point)

  require is_answer(matches, all, point), all.size == 1, all[0].polygons.size == 1
  require all[0].polygons[0].outline == corners(land),
    all[0].polygons[0].holes == [corners(village)]
  require land.holds(land.low), village.holds(village.low)

  claim matches.has(Match { reserve: 0, is_on_boundary }) == is_in
  claim is_in or matches.is_empty()

  matching.a_tidy_list_has_its_verdicts(matches)
  only_given_reserves_are_named(matches, all, point)
  if not matches.is_empty() { prove matches.has(matches[0]) }
  unfold exact.verdict(all, point, 0)
  a_box_is_tested(land, point)
  a_box_is_tested(village, point)
}

spec fn corners(box: Bounds) -> [Point] {
  [box.low, Point { x: box.high.x, y: box.low.y }, box.high, Point { x: box.low.x, y: box.high.y }]
}

spec fn is_within(box: Bounds, point: Point) -> Bool {
  box.low.x < point.x < box.high.x and box.low.y < point.y < box.high.y
}

proof fn a_box_is_tested(box: Bounds, point: Point) {
  spec ring = corners(box)

  require box.holds(box.low)

  claim exact.touches(ring, point) == (box.holds(point) and not is_within(box, point))
  claim exact.touches(ring, point) or exact.encloses(ring, point) == is_within(box, point)

  an_upright_edge(ring[1], ring[2], point)
  an_upright_edge(ring[3], ring[0], point)
  a_level_edge(ring[0], ring[1], point)
  a_level_edge(ring[2], ring[3], point)
  prove exact.after(ring, 0) == ring[1]
    and exact.after(ring, 1) == ring[2]
    and exact.after(ring, 2) == ring[3]
    and exact.after(ring, 3) == ring[0]
  prove range_list(0, 4) == [0, 1, 2, 3]
}

proof fn an_upright_edge(a: Point, b: Point, point: Point) {
  require a.x == b.x
  claim is_on_edge(a, b, point) == (point.x == a.x and min(a.y, b.y) <= point.y <= max(a.y, b.y))
  claim crosses_ray(a, b, point) == (a.x < point.x and min(a.y, b.y) <= point.y < max(a.y, b.y))
}

proof fn a_level_edge(a: Point, b: Point, point: Point) {
  require a.y == b.y
  claim is_on_edge(a, b, point) == (point.y == a.y and min(a.x, b.x) <= point.x <= max(a.x, b.x))
  claim not crosses_ray(a, b, point)
}
