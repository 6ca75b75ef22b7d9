// Times a million rectangles, on the large map and on some awkward ones. They're up to a kilometer
// wide, unless a margin is given.

import math { tau }
import random { Rng }
import reserves { Index, Options, Point, Rectangle, Reserve }
import ../support/observations
import ../support/wetlands
import ../support/world { Spot, meter, origin, ragged_ring }

const million = 1_000_000
const radius = 500e3 * meter

fn main() {
  var rng = random.new(1)
  all = world.make_reserves(100_000, edit rng)
  time("100,000 reserves", all, observations.make(all, million, edit rng), edit rng)

  coast = ragged_ring(origin, radius, million, edit rng)
  anywhere = List.filled_by(million, _ => origin.scattered(radius, edit rng).point())
  time("in and around an outline of a million vertices", [Reserve(coast)], anywhere, edit rng)

  beside = List.filled_by(million, _ => {
    Spot.of(coast[rng.below(million)]).scattered(1000.0 * meter, edit rng).point()
  })

  time("beside that outline", [Reserve(coast)], beside, edit rng)

  lakes = List.filled_by(100_000, _ => {
    ragged_ring(origin.scattered(radius, edit rng), 800.0 * meter, 10, edit rng)
  })

  time("the same with 100,000 holes", [Reserve(coast, lakes)], anywhere, edit rng)

  spiral = List.filled_by(million, i => {
    origin.moved(radius * F64(i) / F64(million), tau * F64(i) / 1000.0).point()
  })

  time("a spiral of 1,000 turns", [Reserve(spiral)], anywhere, edit rng)

  // The cells along these would fill any memory, if they were split as far as usual.
  teeth =
    List.filled_by(million, i => Spot { x: F64(i), y: 0.0 }.moved(radius * F64(i % 2), 0.8).point())
  time("a million long slanting edges", [Reserve(teeth)], anywhere, edit rng, Options {
    long_edge_depth: 4,
  })

  across = observations.blur_across(observations.make(all, million, edit rng), edit rng)
  time_lookups("100,000 reserves, across the meridian", Index(all), across)

  for margin in [450, 45_000] {
    time_squares("2,000 slanting canals", wetlands.with_canals(9_000_000), margin, edit rng)
  }

  for margin in [450_000, 2_250_000] {
    time_squares("90,000 ponds", wetlands.with_ponds(), margin, edit rng)
  }

  tangle = wetlands.with_any_canals(:tangled, 2000, 9_000_000, edit rng)
  time_squares("2,000 tangled canals", tangle, 450, edit rng)
}

fn time_squares(name: Str, reserve: Reserve, margin: Int, edit rng: Rng) {
  areas = List.filled_by(million, _ => {
    Rectangle.around(wetlands.anywhere_in(reserve, edit rng), margin, margin)
  })

  time_lookups("{name}, margins of {margin}", Index([reserve]), areas)
}

fn time(name: Str, all: [Reserve], points: [Point], edit rng: Rng, options: Options = Options {}) {
  areas = observations.blur(points, edit rng)
  time_lookups(name, Index(all, options), areas)
}

fn time_lookups(name: Str, index: Index, areas: [Rectangle]) {
  start = Clock.monotonic()
  tags = index.tag_rectangles(areas)
  tagged = Clock.monotonic()
  found = areas[..million / 10].sum(area => index.find_rectangle(area).size)
  end = Clock.monotonic()

  var tag_count = 0
  for i in 0..tags.size { tag_count += tags.at(i).size }
  Console.print(
    "{name}: tag {tag_count} in {(tagged - start).ms()} ms, "
      + "find {found} for a tenth of them in {(end - tagged).ms()} ms"
  )
}
