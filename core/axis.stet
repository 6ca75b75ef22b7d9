// The line along which something thin runs. A poor choice of one costs time, and changes no answer.

import ./geometry { Point, distance, side }

pub data Axis { from: Point, to: Point }

// Joins two of a path's vertices that are far apart.
pub fn Axis.of_path(path: [Point]) -> Axis {
  from = farthest(path, path[0])
  Axis { from, to: farthest(path, from) }
}

fn farthest(path: [Point], point: Point) -> Point {
  path.max_by(vertex => distance(point, vertex)) else panic("a path has vertices")
}

// Returns the average of some axes, once they all face the way that the longest does.
pub fn Axis.mean(all: [Axis]) -> Axis {
  longest = all.max_by(axis => distance(axis.from, axis.to)) else panic("there's an axis")
  turned = all.map(axis => axis.facing(longest))
  Axis { from: mean_of(turned, axis => axis.from), to: mean_of(turned, axis => axis.to) }
}

fn mean_of(all: [Axis], end: fn(Axis) -> Point) -> Point {
  (x, y) = (all.sum(axis => Int(end(axis).x)), all.sum(axis => Int(end(axis).y)))
  Point { x: i32(x / all.size), y: i32(y / all.size) }
}

pub fn Axis.facing(self, other: Axis) -> Axis {
  if other.ahead(@from) <= other.ahead(@to) { self } else { Axis { from: @to, to: @from } }
}

// How far along it a point is, times its length.
pub fn Axis.ahead(self, point: Point) -> i128 {
  i128(Int(@to.x) - @from.x) * (Int(point.x) - @from.x)
    + i128(Int(@to.y) - @from.y) * (Int(point.y) - @from.y)
}

// How far to its left a point is, times its length.
pub fn Axis.aside(self, point: Point) -> i128 { side(@from, @to, point) }

// The positions of a path's vertices that are farthest each way, looking along an axis.
pub data Extremes { left: Size, right: Size, ahead: Size, behind: Size }

pub fn Axis.find_extremes(self, path: [Point]) -> Extremes {
  Extremes {
    left: find_greatest(path, vertex => @aside(vertex)),
    right: find_greatest(path, vertex => -@aside(vertex)),
    ahead: find_greatest(path, vertex => @ahead(vertex)),
    behind: find_greatest(path, vertex => -@ahead(vertex)),
  }
}

fn find_greatest(path: [Point], measure: fn(Point) -> i128) -> Size {
  path.find_max_by(measure) else panic("a path has vertices")
}
