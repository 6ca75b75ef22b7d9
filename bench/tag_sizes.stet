// Measures the memory that tags take, for the table in docs/costs.md.

import random { Rng }
import reserves { Index, Point, Reserve, Tags }
import ../support/measuring { memory_size }
import ../support/observations
import ../support/shapes { at, box }
import ../support/world

const counts = [1_000_000, 10_000_000]

// Each site is a kilometer wide.
const site_width = 90_000
const sites_across = 316
const width = site_width * sites_across

fn square(west: Int, south: Int, side: Int) -> Reserve {
  Reserve(box(west, south, west + side, south + side))
}

fn main() {
  var rng = random.new(1)
  all = world.make_reserves(100_000, edit rng)
  for count in counts {
    measure("100,000 reserves", all, observations.make(all, count, edit rng), edit rng)
  }

  sites = List.filled_by(sites_across * sites_across, i => {
    square(site_width * (i % sites_across), site_width * (i / sites_across), site_width)
  })

  for height in [0, 12, 13, 50] {
    var map = List.filled_by(height, i => square(-1 - i, -1 - i, width + 2 + 2 * i))
    map.extend(sites)
    for count in counts {
      points = List.filled_by(count, _ => at(rng.below(width), rng.below(width)))
      measure("adjoining sites under {height} wide reserves", map, points, edit rng)
    }
  }
}

fn measure(name: Str, all: [Reserve], points: [Point], edit rng: Rng) {
  index = Index(all)
  for_point = bytes_each(index.tag(points))
  for_rectangle = bytes_each(index.tag_rectangles(observations.blur(points, edit rng)))
  Console.print("{name}, {points.size}: {for_point} bytes a point, {for_rectangle} a rectangle")
}

fn bytes_each(tags: Tags) -> Text { (F64(memory_size(tags)) / F64(tags.size)).to_fixed(1) }
