// Reserves with very many holes, for the tests of both answers and speed.

import math { tau }
import random { Rng }
import reserves { Point, Reserve }
import ./shapes { at, box }
import ./world { Spot, origin, ragged_ring }

// Returns a point within the outline of one of these reserves.
pub fn anywhere_in(reserve: Reserve, edit rng: Rng) -> Point {
  [low, _, high, _] = reserve.polygons[0].outline else panic("it's a box")
  at(rng.between(low.x, high.x), rng.between(low.y, high.y))
}

// Each of its 2,000 thin holes goes `lean` to the east on its way north.
pub fn with_canals(lean: Int) -> Reserve {
  canals = List.filled_by(2000, i => {
    x = 4500 * i
    [at(x, 0), at(x + 450, 0), at(x + lean + 450, 9_000_000), at(x + lean, 9_000_000)].list()
  })

  Reserve(box(-9000, -9000, 18_009_000, 9_009_000), canals)
}

// It's 100 km wide, and has 90,000 square holes.
pub fn with_ponds() -> Reserve {
  ponds = List.filled_by(300 * 300, i => {
    (x, y) = (30_000 * (i / 300) + 10_000, 30_000 * (i % 300) + 10_000)
    box(x, y, x + 10_000, y + 10_000)
  })

  Reserve(box(0, 0, 9_000_000, 9_000_000), ponds)
}

// Returns a reserve with ragged ponds anywhere, and lakes of any size that may lie over them.
pub fn with_any_ponds(pond_count: Size, lake_count: Size, width: Int, edit rng: Rng) -> Reserve {
  half = F64(width) / 2.0
  var holes = List.filled_by(pond_count + lake_count, i => {
    largest = if i < pond_count { half / F64(pond_count).sqrt() } else { half }
    ragged_ring(
      origin.scattered(half, edit rng),
      largest * rng.float(),
      rng.between(3, 40),
      edit rng,
    )
  })

  rng.shuffle(edit holes)
  Reserve(box(-width / 2, -width / 2, width / 2, width / 2), holes)
}

pub type Layout =
  | side_by_side
  | staggered
  | fanned
  | lattice
  | tangled
  | among_ponds
  | bent
  | curved

// Returns a reserve whose canals are up to `length` long, and in no order. The whole layout may
// face any way.
pub fn with_any_canals(layout: Layout, count: Size, length: Int, edit rng: Rng) -> Reserve {
  heading = if rng.chance(0.25) { 0.0 } else { tau * rng.float() }
  long = F64(length)
  var holes = List.filled_by(count, i => {
    course = course_of(layout, F64(i) / F64(count), long, heading, edit rng)
    banks(course, long / F64(10 * count), edit rng)
  })

  rng.shuffle(edit holes)
  Reserve(box(-length / 2, -length / 2, length / 2, length / 2), holes)
}

// Returns the line of the canal that's a `share` of the way through a layout.
fn course_of(layout: Layout, share: F64, length: F64, heading: F64, edit rng: Rng) -> List<Spot> {
  aside = heading + tau / 4.0
  (half, offset) = (length / 2.0, length * (share - 0.5))
  middle = origin.moved(offset, aside)
  match layout {
    :side_by_side => line(middle, length, heading)
    :staggered =>
      line(middle.moved(half * rng.normal() / 2.0, heading), length * rng.float(), heading)
    :fanned => line(origin.moved(0.6 * half, tau * share), 0.8 * half, tau * share)
    :lattice if rng.chance(0.5) => line(origin.moved(offset, heading), length, aside)
    :among_ponds if rng.chance(0.5) => line(origin.scattered(half, edit rng), length / 9e3, aside)
    :lattice | :among_ponds => line(middle, length, heading)
    :tangled => line(origin.scattered(half, edit rng), length, tau * rng.float())
    :bent => [middle.moved(half, aside - 1.0), middle, middle.moved(half, aside + 1.0)]
    :curved => List.filled_by(33, i => origin.moved(half * (0.2 + share), heading + F64(i) / 16.0))
  }
}

fn line(middle: Spot, length: F64, heading: F64) -> List<Spot> {
  [middle.moved(-length / 2.0, heading), middle.moved(length / 2.0, heading)]
}

// Returns a ring that goes along a course and back beside it. It may start at any of its vertices.
fn banks(course: [Spot], width: F64, edit rng: Rng) -> List<Point> {
  beside = List.filled_by(course.size, i => {
    (from, to) = (course[max(i - 1, 0)], course[min(i + 1, course.size - 1)])
    course[i].moved(width, (to.y - from.y).atan2(to.x - from.x) + tau / 4.0)
  })

  var ring = (course.list() + beside.reversed()).map(spot => spot.point())
  if rng.chance(0.5) { ring.reverse() }
  start = rng.below(ring.size)
  ring[start..].list() + ring[..start].list()
}
