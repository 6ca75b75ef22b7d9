// The space between two parallel lines that have a path between them. Where long edges slant side
// by side, it's much narrower than the box around any one of them.

import ./geometry { Bounds, Point, distance, side }
import ./laws { Direction, passes_by }

// The points whose `side` of the line from a to b is between `least` and `most`.
pub type Band { a: Point, b: Point, least: i128, most: i128 }

pub spec fn Band.holds(self, point: Point) -> Bool { @least <= side(@a, @b, point) <= @most }

// Returns the narrowest band around a path that runs along its longest edge.
pub fn Band.around(path: [Point]) -> Band {
  require path.size >= 2
  claim every vertex in path { result.holds(vertex) }

  var a = path[0], b = path[1]
  for i in 2..path.size {
    if distance(path[i - 1], path[i]) > distance(a, b) { (a, b) = (path[i - 1], path[i]) }
  }

  var around = Band.along(a, b)
  around.widen(path)
  around
}

// Returns a band that has no width yet.
pub fn Band.along(a: Point, b: Point) -> Band { Band { a, b, least: 0, most: 0 } }

pub fn Band.widen(edit self, path: [Point]) {
  claim every vertex in path { @holds(vertex) }
  claim every point: Point {
    if (old self).holds(point) { @holds(point) }
  }

  for vertex in path {
    (@least, @most) = (min(@least, side(@a, @b, vertex)), max(@most, side(@a, @b, vertex)))
  }
}

pub fn Band.misses(self, target: Bounds) -> Bool {
  sides = [
    side(@a, @b, target.low),
    side(@a, @b, Point { x: target.high.x, y: target.low.y }),
    side(@a, @b, target.high),
    side(@a, @b, Point { x: target.low.x, y: target.high.y }),
  ]

  sides.all(corner => corner < @least) or sides.all(corner => corner > @most)
}

// Whether it passes west of a target that it misses.
pub spec fn Band.is_west_of(self, target: Bounds) -> Bool { @direction_from(target).x < 0 }

spec fn Band.direction_from(self, target: Bounds) -> Direction {
  if side(@a, @b, target.low) < @least {
    Direction { x: @a.y - @b.y, y: @b.x - @a.x }
  } else {
    Direction { x: @b.y - @a.y, y: @a.x - @b.x }
  }
}

pub proof fn a_band_keeps_an_edge_apart(around: Band, target: Bounds, a: Point, b: Point) {
  require target.holds(target.low), around.misses(target), around.holds(a), around.holds(b)
  claim passes_by(target, a, b, around.is_west_of(target))

  laws.a_line_keeps_an_edge_apart(around.direction_from(target), target, a, b)
}
