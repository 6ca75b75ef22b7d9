// Makes up a world of reserves, in ten-millionths of a degree.

import math { tau }
import random { Rng }
import reserves { Point, Polygon, Reserve }

pub const meter = 90.0

// A position, before it's rounded to a Point.
pub data Spot { x: F64, y: F64 }

pub const origin = Spot { x: 0.0, y: 0.0 }

pub fn Spot.of(point: Point) -> Spot { Spot { x: F64(point.x), y: F64(point.y) } }
pub fn Spot.point(self) -> Point { Point { x: i32(whole(@x)), y: i32(whole(@y)) } }

pub fn Spot.moved(self, distance: F64, angle: F64) -> Spot {
  Spot { x: @x + distance * angle.cos(), y: @y + distance * angle.sin() }
}

pub fn Spot.toward(self, other: Spot, share: F64) -> Spot {
  Spot { x: @x + (other.x - @x) * share, y: @y + (other.y - @y) * share }
}

pub fn Spot.scattered(self, spread: F64, edit rng: Rng) -> Spot {
  Spot { x: @x + spread * (2.0 * rng.float() - 1.0), y: @y + spread * (2.0 * rng.float() - 1.0) }
}

fn whole(number: F64) -> Int { number.round().to_int() else panic("the world is finite") }

// Returns reserves in no order. Most are small sites in crowded regions, and some of those are
// listed several times. The rest are finely surveyed sites, coasts with islands, and sea areas.
pub fn make_reserves(count: Size, edit rng: Rng) -> List<Reserve> {
  regions = List.filled_by(count.ceil_div(2500), _ => Region(edit rng))
  var all = List<Reserve>()
  for i in 0..count / 100 {
    all.push(surveyed_site(regions[i % regions.size].spot(edit rng), edit rng))
  }

  for i in 0..count / 5000 { all.push(coast(regions[i % regions.size].middle, edit rng)) }
  for i in 0..count / 2000 {
    all.push(sea_area(regions[i % regions.size].middle, edit rng))
  }

  var plot = 0
  while all.size < count {
    site = regions[plot % regions.size].site(plot / regions.size, edit rng)
    listings = if rng.chance(0.1) { rng.between(2, 10) } else { 1 }
    all.grow_by(min(listings, count - all.size), site)
    plot += 1
  }

  rng.shuffle(edit all)
  all
}

// A crowded region is a crooked grid of plots, each 1 to 5 km wide.
type Region { middle: Spot, plot_width: F64, seed: Int }

const plots_across = 41

fn Region.new(edit rng: Rng) -> Region {
  Region {
    middle: Spot { x: rng.float() * 3.2e9 - 1.6e9, y: rng.float() * 1.2e9 - 6e8 },
    plot_width: (1000.0 + 4000.0 * rng.float()) * meter,
    seed: rng.below(1 << 40),
  }
}

fn Region.spot(self, edit rng: Rng) -> Spot {
  @middle.scattered(@plot_width * F64(plots_across) / 2.0, edit rng)
}

// Most sites fill a plot, and share their borders with its neighbors. The rest overlap those.
fn Region.site(self, plot: Int, edit rng: Rng) -> Reserve {
  if rng.chance(0.15) {
    radius = @plot_width * (0.2 + 0.6 * rng.float())
    return Reserve(ragged_ring(@spot(edit rng), radius, rng.between(20, 200), edit rng))
  }

  (column, row) = (plot % plots_across, plot / plots_across)
  south = @border(column, row, column + 1, row)
  east = @border(column + 1, row, column + 1, row + 1)
  north = @border(column, row + 1, column + 1, row + 1).reversed()
  west = @border(column, row, column, row + 1).reversed()
  Reserve([south, east, north, west].flat_map(border => border[1..].list()))
}

fn Region.post(self, column: Int, row: Int) -> Spot {
  var rng = random.stream(@seed, 3 * (row * 64 + column))
  x = @middle.x + F64(column - plots_across / 2) * @plot_width
  y = @middle.y + F64(row - plots_across / 2) * @plot_width
  Spot { x, y }.scattered(0.3 * @plot_width, edit rng)
}

// Returns the vertices from one post to the next one east or north, which are the same each time.
fn Region.border(self, column: Int, row: Int, next_column: Int, next_row: Int) -> List<Point> {
  var rng = random.stream(@seed, 3 * (row * 64 + column) + 1 + next_row - row)
  (from, to) = (@post(column, row), @post(next_column, next_row))
  count = rng.between(5, 50)
  List.filled_by(count + 1, i => {
    spread = if i == 0 or i == count { 0.0 } else { 0.6 * @plot_width / F64(count) }
    from.toward(to, F64(i) / F64(count)).scattered(spread, edit rng).point()
  })
}

fn surveyed_site(middle: Spot, edit rng: Rng) -> Reserve {
  count = rng.between(1000, 3000)
  Reserve(ragged_ring(middle, F64(count) * 1.1 * meter / tau, count, edit rng))
}

// Half of a coast's 2,000 islands are holes, and the others are pieces beyond its outline.
fn coast(region: Spot, edit rng: Rng) -> Reserve {
  radius = (80e3 + 120e3 * rng.float()) * meter
  middle = region.moved(radius * (1.0 + rng.float()), rng.float() * tau)
  var polygons: List<Polygon> = [Polygon { outline: ragged_ring(middle, radius, 60_000, edit rng) }]
  for i in 0..2000 {
    is_hole = i % 2 == 0
    reach = if is_hole { 0.58 * rng.float().sqrt() } else { 1.45 + 0.3 * rng.float() }
    place = middle.moved(radius * reach, rng.float() * tau)
    island = ragged_ring(place, (100.0 + 900.0 * rng.float()) * meter, rng.between(8, 32), edit rng)
    if is_hole {
      polygons[0].holes.push(island)
    } else {
      polygons.push(Polygon { outline: island })
    }
  }

  Reserve { polygons }
}

fn sea_area(region: Spot, edit rng: Rng) -> Reserve {
  radius = (200e3 + 400e3 * rng.float()) * meter
  middle = region.moved(radius * (0.5 + 2.0 * rng.float()), rng.float() * tau)
  count = rng.between(4, 8)
  Reserve(List.filled_by(count, i => {
    middle.moved(radius, tau * (F64(i) + 0.5 * rng.float()) / F64(count)).point()
  }))
}

pub fn regular_ring(middle: Spot, radius: F64, count: Size) -> List<Point> {
  List.filled_by(count, i => middle.moved(radius, tau * F64(i) / F64(count)).point())
}

pub fn ragged_ring(middle: Spot, radius: F64, count: Int, edit rng: Rng) -> List<Point> {
  phase = rng.float() * tau
  List.filled_by(count, i => {
    angle = tau * F64(i) / F64(count)
    lobes = 0.3 * (3.0 * angle + phase).sin() + 0.1 * (11.0 * angle).sin()
    middle.moved(radius * (1.0 + lobes + rng.normal() * 3.0 / F64(count)), angle).point()
  })
}
