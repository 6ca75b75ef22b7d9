// Tags millions of observations against millions of vertices, and checks the answers.

import random
import reserves { Index }
import ../bench/world
import ../tests/plain

fn main() {
  var rng = random.new(2)
  all = world.make_reserves(20_000, edit rng)
  index = Index(all)
  for spread in [0, 1000, 20_000_000] {
    points = world.make_observations(all, 1_000_000, spread, edit rng)
    tags = index.tag(points)
    for i, point in points {
      if tags.at(i) != index.find(point) { panic("tag and find differ at {point}") }
    }

    // The exact test reads every vertex, so it only gets a sample.
    for i in 0..points.size by 10_000 {
      if tags.at(i) != plain.find(all, points[i]) { panic("the answer at {points[i]} is wrong") }
    }
  }
}
