// Makes outlines, observations and answers, for tests and benchmarks.

import random { Rng }
import reserves { Match, Options, Point, Polygon, Rectangle, Reserve }

// The ends of the range of coordinates.
pub const least = Int(i32.min_value())
pub const most = Int(i32.max_value())

pub fn at(x: Int, y: Int) -> Point { Point { x: i32(x), y: i32(y) } }

pub fn box(west: Int, south: Int, east: Int, north: Int) -> List<Point> {
  [at(west, south), at(east, south), at(east, north), at(west, north)]
}

pub fn whole_range() -> List<Point> { box(least, least, most, most) }

pub fn rectangle(west: Int, south: Int, east: Int, north: Int) -> Rectangle {
  Rectangle(at(west, south), at(east, north)) catch _ { panic("the corners are in order") }
}

pub fn inside(reserve: u32) -> Match { Match { reserve, is_on_boundary: false } }
pub fn on_boundary(reserve: u32) -> Match { Match { reserve, is_on_boundary: true } }

// What those two are called for a rectangle.
pub fn sure(reserve: u32) -> Match { inside(reserve) }
pub fn doubtful(reserve: u32) -> Match { on_boundary(reserve) }

pub const all_options = [
  Options {},
  Options { max_depth: 0 },
  Options { max_edges: 0, max_depth: 8 },
]

// Returns a few reserves whose vertices are wherever `place` puts them. Their rings may be empty,
// flat or tangled, and their holes may be anywhere. Some have a polygon in common.
pub fn scribbles(edit rng: Rng, place: fn(edit Rng) -> Point) -> List<Reserve> {
  var made = List<Polygon>()
  List.filled_by(1 + rng.below(5), _ => {
    polygons = List.filled_by(1 + rng.below(2), _ => {
      if rng.below(5) == 0 and rng.choice(made) is some(earlier) { return earlier }
      outline = List.filled_by(rng.below(9), _ => place(edit rng))
      holes = List.filled_by(rng.below(3), _ => List.filled_by(rng.below(5), _ => place(edit rng)))
      made.push(Polygon { outline, holes })
      Polygon { outline, holes }
    })

    Reserve { polygons }
  })
}

// Returns a ring that wanders from a point, by steps of up to `stride` each way.
pub fn wander(edit rng: Rng, from: Point, stride: Int, size: Size) -> List<Point> {
  var here = from
  List.filled_by(size, _ => {
    here = near(edit rng, here, stride)
    here
  })
}

// Returns a point that's up to `reach` from another each way, or else at the end of the range.
pub fn near(edit rng: Rng, point: Point, reach: Int) -> Point {
  x = (point.x + rng.between(-reach, reach)).clamp(least, most)
  at(x, (point.y + rng.between(-reach, reach)).clamp(least, most))
}

// Returns dozens of reserves with at least `vertex_count` vertices in all. They crowd around a few
// places, at any scale, so they overlap. Many rings are longer than a row of 63 edges, and some end
// just before or after the end of one.
pub fn landscape(edit rng: Rng, vertex_count: Size) -> List<Reserve> {
  reach = 1 << rng.between(4, 31)
  middle = near(edit rng, at(0, 0), 1 << 31)
  places = List.filled_by(rng.between(1, 6), _ => near(edit rng, middle, reach))
  var made = List<Polygon>(), map = List<Reserve>(), count = 0
  while count < vertex_count {
    polygons = List.filled_by(rng.below(4), _ => {
      if rng.below(6) == 0 and rng.choice(made) is some(earlier) { return earlier }
      stride = max(reach >> rng.between(2, 8), 1)
      start = near(edit rng, places[rng.below(places.size)], 8 * stride)
      outline = if rng.below(8) == 0 {
        (a, b) = (near(edit rng, start, reach), near(edit rng, start, reach))
        box(a.x, a.y, b.x, b.y)
      } else {
        wander(edit rng, start, stride, ring_size(edit rng))
      }

      holes =
        List.filled_by(rng.below(5) / 2, _ => wander(edit rng, start, stride, ring_size(edit rng)))
      count += outline.size
      made.push(Polygon { outline, holes })
      Polygon { outline, holes }
    })

    map.push(Reserve { polygons })
  }

  map
}

fn ring_size(edit rng: Rng) -> Size {
  match rng.below(3) {
    0 => rng.between(1, 9)
    1 => 63 * rng.between(1, 3) + rng.between(-1, 1)
    else => rng.between(10, 200)
  }
}

// Returns short tracks that start at a map's vertices and at the middles of its edges.
pub fn sightings(edit rng: Rng, map: [Reserve], count: Size) -> List<Point> {
  rings = map
    .flat_map(reserve => reserve.polygons)
    .flat_map(polygon => [polygon.outline].list() + polygon.holes)

  var points = List<Point>()
  while points.size < count {
    ring = rings[rng.below(rings.size)]
    i = rng.below(ring.size)
    (a, b) = (ring[i], ring[(i + 1) % ring.size])
    start = if rng.below(2) == 0 { a } else { at((Int(a.x) + b.x) / 2, (Int(a.y) + b.y) / 2) }
    length = (Int(a.x) - b.x).abs() + (Int(a.y) - b.y).abs()
    points.push(start)
    points.extend(wander(edit rng, start, max((4 * length) >> rng.below(12), 1), rng.below(6)))
  }

  points
}

// Returns the rectangle that has two points as opposite corners.
pub fn spanning(a: Point, b: Point) -> Rectangle {
  rectangle(min(a.x, b.x), min(a.y, b.y), max(a.x, b.x), max(a.y, b.y))
}

// Returns rectangles of every size and shape, with a corner on or beside a map's borders. Some have
// no width or no height.
pub fn inexact_sightings(edit rng: Rng, map: [Reserve], count: Size) -> List<Rectangle> {
  corners = sightings(edit rng, map, count)
  corners.map(corner => {
    toward = corners[rng.below(corners.size)]
    x = corner.x + (Int(toward.x) - corner.x) / (1 << rng.below(12))
    y = corner.y + (Int(toward.y) - corner.y) / (1 << rng.below(12))
    spanning(corner, at(x, y))
  })
}
