// Helpers that make outlines and answers for the other tests.

import random { Rng }
import reserves { Match, Point, Polygon, Reserve }

pub fn at(x: Int, y: Int) -> Point { Point { x: i32(x), y: i32(y) } }

pub fn box(west: Int, south: Int, east: Int, north: Int) -> List<Point> {
  [at(west, south), at(east, south), at(east, north), at(west, north)]
}

pub fn inside(reserve: u32) -> Match { Match { reserve, is_on_boundary: false } }
pub fn on_boundary(reserve: u32) -> Match { Match { reserve, is_on_boundary: true } }

// Returns a few reserves whose vertices are wherever `place` puts them. Their rings may be empty,
// flat or tangled, and their holes may be anywhere. Some have a polygon in common.
pub fn scribbles(edit rng: Rng, place: fn(edit Rng) -> Point) -> List<Reserve> {
  var made = List<Polygon>()
  List.filled_by(1 + rng.below(5), _ => {
    polygons = List.filled_by(1 + rng.below(2), _ => {
      if rng.below(5) == 0 and rng.choice(made) is some(earlier) { return earlier }
      outline = List.filled_by(rng.below(9), _ => place(edit rng))
      holes = List.filled_by(rng.below(3), _ => List.filled_by(rng.below(5), _ => place(edit rng)))
      made.push(Polygon { outline, holes })
      Polygon { outline, holes }
    })

    Reserve { polygons }
  })
}
