// Makes up a world of reserves and observations, in ten-millionths of a degree.

import math { tau }
import random { Rng }
import reserves { Point, Polygon, Reserve }

// Returns reserves with ragged outlines, in forty crowded regions. Most are small, and a few are a
// hundred times as wide. They average 100 vertices each, and a quarter of them have a hole.
pub fn make_reserves(count: Size, edit rng: Rng) -> List<Reserve> {
  regions = List.filled_by(40, _ => (rng.float() * 3e9 - 1.5e9, rng.float() * 1.2e9 - 6e8))
  List.filled_by(count, i => {
    (region_x, region_y) = regions[i % regions.size]
    x = region_x + 2e7 * rng.normal()
    y = region_y + 2e7 * rng.normal()
    size = (0.0001 + rng.float()).pow(-0.5)
    radius = 2e5 * size
    vertex_count = whole(45.0 * size)
    var polygon = Polygon { outline: ragged_ring(x, y, radius, vertex_count, edit rng) }
    if rng.chance(0.25) {
      polygon.holes.push(ragged_ring(x, y, radius / 4.0, vertex_count / 2, edit rng))
    }

    Reserve { polygons: [polygon] }
  })
}

fn ragged_ring(x: F64, y: F64, radius: F64, count: Int, edit rng: Rng) -> List<Point> {
  phase = rng.float() * tau
  List.filled_by(count, i => {
    angle = tau * F64(i) / F64(count)
    lobes = 0.3 * (3.0 * angle + phase).sin() + 0.1 * (11.0 * angle).sin()
    reach = radius * (1.0 + lobes + rng.normal() * 3.0 / F64(count))
    Point { x: i32(whole(x + reach * angle.cos())), y: i32(whole(y + reach * angle.sin())) }
  })
}

// Returns points that are each within `spread` of some outline's vertex, in no useful order.
pub fn make_observations(all: [Reserve], count: Size, spread: Size, edit rng: Rng) -> List<Point> {
  List.filled_by(count, _ => {
    outline = all[rng.below(all.size)].polygons[0].outline
    vertex = outline[rng.below(outline.size)]
    x = vertex.x + rng.between(-spread, spread)
    y = vertex.y + rng.between(-spread, spread)
    Point { x: i32(x), y: i32(y) }
  })
}

fn whole(number: F64) -> Int { number.round().to_int() else panic("the world is finite") }
