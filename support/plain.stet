// The exact test against the full outlines, written from SPEC.md. It shares no code with the index,
// and goes about it differently: its ray goes north, and it compares heights as fractions.

import reserves { Match, Point, Polygon, Rectangle, Reserve }

pub type Place = outside | inside | boundary

pub fn find(all: [Reserve], point: Point) -> List<Match> {
  var matches = List<Match>()
  for number, reserve in all {
    var is_inside = false, is_on_boundary = false
    for polygon in reserve.polygons {
      place = place_in_polygon(polygon, point)
      if place != :outside { is_inside = true }
      if place == :boundary { is_on_boundary = true }
    }

    if is_inside { matches.push(Match { reserve: u32(number), is_on_boundary }) }
  }

  matches
}

fn place_in_polygon(polygon: Polygon, point: Point) -> Place {
  var place = place_in_ring(polygon.outline, point)
  if place == :outside { return :outside }
  for hole in polygon.holes {
    match place_in_ring(hole, point) {
      :inside => return :outside
      :boundary => place = :boundary
      :outside => {}
    }
  }

  place
}

fn place_in_ring(ring: [Point], point: Point) -> Place {
  var edges_above = 0
  for i, here in ring {
    next = ring[if i + 1 == ring.size { 0 } else { i + 1 }]
    (west, east) = if here.x <= next.x { (here, next) } else { (next, here) }
    if point.x < west.x or point.x > east.x { continue }
    if west.x == east.x {
      if min(west.y, east.y) <= point.y <= max(west.y, east.y) { return :boundary }
      continue
    }

    // The heights of the edge and the point, each multiplied by the edge's width.
    edge_height = i128(west.y) * (Int(east.x) - point.x) + i128(east.y) * (Int(point.x) - west.x)
    point_height = i128(point.y) * (Int(east.x) - west.x)
    if edge_height == point_height { return :boundary }
    if edge_height > point_height and point.x > west.x { edges_above += 1 }
  }

  if edges_above % 2 == 1 { :inside } else { :outside }
}

pub fn find_rectangle(all: [Reserve], area: Rectangle) -> List<Match> {
  uncrossed = cut_at_meridian(area) catch _ { panic("the corners are in order") }
  var matches = List<Match>()
  for number, reserve in all {
    places = uncrossed.map(one => place_in_reserve(reserve, one))
    if places.all(place => place == :outside) { continue }
    is_sure = places.all(place => place == :inside)
    matches.push(Match { reserve: u32(number), is_on_boundary: not is_sure })
  }

  matches
}

fn cut_at_meridian(area: Rectangle) -> List<Rectangle> {
  meridian = area.crossing() else return [area]
  [
    Rectangle(area.southwest, Point { x: meridian, y: area.northeast.y }),
    Rectangle(Point { x: -meridian, y: area.southwest.y }, area.northeast),
  ]
}

fn place_in_reserve(reserve: Reserve, area: Rectangle) -> Place {
  var place = Place.outside
  for polygon in reserve.polygons {
    outline = place_rectangle(polygon.outline, area)
    holes = polygon.holes.map(hole => place_rectangle(hole, area))
    if outline == :outside or holes.has(:inside) { continue }
    if outline == :boundary or holes.has(:boundary) { return :boundary }
    place = :inside
  }

  place
}

// A rectangle that doesn't touch a ring is all on one side of it, so any of its points will do.
pub fn place_rectangle(ring: [Point], area: Rectangle) -> Place {
  for i, here in ring {
    if enters(here, ring[(i + 1) % ring.size], area) { return :boundary }
  }

  place_in_ring(ring, area.northeast)
}

// A share of the way along an edge.
type Fraction { over: Int, under: Int }

fn Fraction.is_at_most(self, other: Fraction) -> Bool {
  i128(@over) * other.under <= i128(other.over) * @under
}

// Whether a walk along an edge is ever between both pairs of a rectangle's sides at once.
fn enters(from: Point, to: Point, area: Rectangle) -> Bool {
  across = while_between(from.x, to.x, area.southwest.x, area.northeast.x) else return false
  upward = while_between(from.y, to.y, area.southwest.y, area.northeast.y) else return false
  across.0.is_at_most(upward.1) and upward.0.is_at_most(across.1)
}

// Returns the first and the last moments at which a walk is between two limits, if it ever is.
fn while_between(from: Int, to: Int, low: Int, high: Int) -> (Fraction, Fraction)? {
  (first, last) = if from <= to { (low - from, high - from) } else { (from - high, from - low) }
  length = (to - from).abs()
  if first > length or last < 0 { return none }
  if length == 0 {
    return (Fraction { over: 0, under: 1 }, Fraction { over: 1, under: 1 })
  }

  (
    Fraction { over: max(first, 0), under: length },
    Fraction { over: min(last, length), under: length },
  )
}
