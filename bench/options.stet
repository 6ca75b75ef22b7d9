// Measures what each option saves and what it costs, for the table in docs/costs.md.

import random
import reserves { Index, Options, Point, Reserve }
import ../support/measuring { memory_size }
import ../support/observations
import ../support/shapes { at, box }
import ../support/world

const million = 1_000_000

const choices = [
  Options {},
  Options { long_edge_depth: 14 },
  Options { long_edge_depth: 12 },
  Options { long_edge_depth: 10 },
  Options { max_edges: 100 },
  Options { max_edges: 200 },
  Options { max_depth: 16 },
  Options { max_depth: 14 },
  Options { max_depth: 12 },
  Options { max_depth: 10 },
]

fn main() {
  var rng = random.new(1)
  all = world.make_reserves(100_000, edit rng)
  compare("100,000 reserves", all, observations.make(all, million, edit rng))

  // Each is about 100 m wide.
  width = 100_000_000
  strips = List.filled_by(10_000, i => Reserve(box(10_000 * i, 0, 10_000 * (i + 1), width)))
  on_strips = List.filled_by(million, _ => at(rng.below(width), rng.below(width)))
  compare("with 10,000 strips", all + strips, on_strips)
}

fn compare(name: Str, all: [Reserve], points: [Point]) {
  for options in choices {
    start = Clock.monotonic()
    index = Index(all, options)
    built = Clock.monotonic()
    tags = index.tag(points)
    tagged = Clock.monotonic()

    Console.print(
      "{name}, {options}: {memory_size(index) / million} MB, build {(built - start).ms()} ms, "
        + "tag {tags.size} in {(tagged - built).ms()} ms"
    )
  }
}
