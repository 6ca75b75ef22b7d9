// The exact test against the full outlines, which is what the proofs mean by a right answer. None
// of this is compiled. support/plain.stet is a second version, which shares no formula with it.

part proofs/exact

import ./geometry { Bounds, Point, crosses_ray, is_on_edge }
import ./laws { is_between_rays }
import ./matching { Match, is_tidy }
import ./outlines { Polygon, Reserve }
import ./rectangles { Rectangle }
import ./verdicts { Verdict }

// Whether the matches are in order, with each reserve that holds the point once and no others, and
// flag just those that have it on a boundary.
pub spec fn is_answer(matches: [Match], reserves: [Reserve], point: Point) -> Bool {
  is_tidy(matches) and every reserve: u32 {
    verdicts.verdict(matches, reserve) == verdict(reserves, point, reserve)
  }
}

pub spec fn verdict(reserves: [Reserve], point: Point, reserve: u32) -> Verdict {
  opaque

  if reserve >= reserves.size { return Verdict { is_found: false, is_flagged: false } }
  polygons = reserves[reserve].polygons
  Verdict {
    is_found: any polygon in polygons { holds(polygon, point) },
    is_flagged: any polygon in polygons { holds(polygon, point) and borders(polygon, point) },
  }
}

pub spec fn holds(polygon: Polygon, point: Point) -> Bool {
  (encloses(polygon.outline, point) or touches(polygon.outline, point))
    and every hole in polygon.holes { touches(hole, point) or not encloses(hole, point) }
}

pub spec fn borders(polygon: Polygon, point: Point) -> Bool {
  touches(polygon.outline, point) or any hole in polygon.holes { touches(hole, point) }
}

pub spec fn encloses(ring: [Point], point: Point) -> Bool {
  range_list(0, ring.size).count(i => crosses_ray(ring[i], after(ring, i), point)) % 2 == 1
}

pub spec fn touches(ring: [Point], point: Point) -> Bool {
  any i in 0..ring.size { is_on_edge(ring[i], after(ring, i), point) }
}

// The vertex that follows the one at a position.
pub spec fn after(ring: [Point], i: Int) -> Point {
  require 0 <= i < ring.size

  ring[if i + 1 == ring.size { 0 } else { i + 1 }]
}

// A point has only one answer.
pub proof fn answers_are_unique(a: [Match], b: [Match], reserves: [Reserve], point: Point) {
  require is_answer(a, reserves, point), is_answer(b, reserves, point)
  claim a == b

  matching.a_tidy_list_has_its_verdicts(a)
}

// Whether the matches are in order, with each reserve that a rectangle may be in once and no
// others, and flag just the doubtful ones.
pub spec fn is_rectangle_answer(
  matches: [Match],
  reserves: [Reserve],
  rectangle: Rectangle,
) -> Bool {
  opaque

  is_tidy(matches) and every reserve: u32 {
    verdicts.verdict(matches, reserve) == rectangle_verdict(reserves, rectangle, reserve)
  }
}

// A rectangle that crosses the 180th meridian is tested on each side of it.
pub spec fn rectangle_verdict(reserves: [Reserve], rectangle: Rectangle, reserve: u32) -> Verdict {
  (low, high) = (rectangle.southwest, rectangle.northeast)
  meridian = rectangle.crossing() else return box_verdict(reserves, Bounds { low, high }, reserve)
  west = Bounds { low, high: Point { x: meridian, y: high.y } }
  east = Bounds { low: Point { x: -meridian, y: low.y }, high }
  verdict_across(box_verdict(reserves, west, reserve), box_verdict(reserves, east, reserve))
}

// A reserve is only sure if it's sure on both sides of the meridian.
pub spec fn verdict_across(west: Verdict, east: Verdict) -> Verdict {
  Verdict {
    is_found: west.is_found or east.is_found,
    is_flagged: west.is_flagged or east.is_flagged or west.is_found != east.is_found,
  }
}

pub spec fn box_verdict(reserves: [Reserve], box: Bounds, reserve: u32) -> Verdict {
  opaque

  if reserve >= reserves.size { return Verdict { is_found: false, is_flagged: false } }
  polygons = reserves[reserve].polygons
  Verdict {
    is_found: any polygon in polygons { counts(polygon, box) },
    is_flagged: any polygon in polygons { counts(polygon, box) and is_touched(polygon, box) },
  }
}

// A box that doesn't meet a ring is all on the same side of it as its corner.
pub spec fn counts(polygon: Polygon, box: Bounds) -> Bool {
  (encloses(polygon.outline, box.low) or meets(polygon.outline, box))
    and every hole in polygon.holes { meets(hole, box) or not encloses(hole, box.low) }
}

pub spec fn is_touched(polygon: Polygon, box: Bounds) -> Bool {
  meets(polygon.outline, box) or any hole in polygon.holes { meets(hole, box) }
}

pub spec fn meets(ring: [Point], box: Bounds) -> Bool {
  any i in 0..ring.size { box.meets(ring[i], after(ring, i)) }
}

pub proof fn rectangle_answers_are_unique(
  a: [Match],
  b: [Match],
  reserves: [Reserve],
  rectangle: Rectangle,
) {
  require is_rectangle_answer(a, reserves, rectangle), is_rectangle_answer(b, reserves, rectangle)
  claim a == b

  matching.a_tidy_list_has_its_verdicts(a)
}
