// Measures the index of two maps that README.md warns of. It needs about 2 GB.

import random
import reserves { Index, Point, Reserve }
import ../support/measuring { memory_size }
import ../support/shapes { at, box }
import ../support/world { origin, regular_ring }

fn main() {
  var rng = random.new(1)
  overlapping =
    List.filled_by(4000, _ => Reserve(regular_ring(origin.scattered(9e6, edit rng), 4e6, 40)))
  measure("4,000 large reserves that overlap deeply", overlapping)
  measure("one ring that joins 5,625 holes to its outline", [Reserve(joined_holes())])
}

// The ring returns to its southwest corner before each hole.
fn joined_holes() -> List<Point> {
  var ring = box(0, 0, 9_000_000, 9_000_000)
  for x in 10_000..9_000_000 by 120_000 {
    for y in 10_000..9_000_000 by 120_000 {
      ring.push(at(0, 0))
      ring.append(box(x, y, x + 10_000, y + 10_000))
      ring.push(at(x, y))
    }
  }

  ring
}

fn measure(name: Str, all: [Reserve]) {
  Console.print("{name}: {(F64(memory_size(Index(all))) / 1e6).to_fixed(0)} MB")
}
