// Times a conservation group's whole job: it builds an index of 100,000 reserves, tags 50 million
// observations, and looks up 5 million more one at a time.

import random
import reserves { Index, Match }
import ../support/measuring { memory_size }
import ../support/observations
import ../support/world

fn main() {
  var rng = random.new(1)
  all = world.make_reserves(100_000, edit rng)
  points = observations.make(all, 50_000_000, edit rng)
  later_points = observations.make(all, 5_000_000, edit rng)

  start = Clock.monotonic()
  index = Index(all)
  built = Clock.monotonic()
  tags = index.tag(points)
  tagged = Clock.monotonic()

  var checksum: u64 = 0
  for i in 0..tags.size { checksum = mix(checksum, tags.at(i)) }
  read_back = Clock.monotonic()
  for point in later_points { checksum = mix(checksum, index.find(point)) }
  end = Clock.monotonic()

  vertex_count = all.sum(reserve => {
    reserve.polygons.sum(polygon => polygon.outline.size + polygon.holes.sum(hole => hole.size))
  })

  Console.print("{vertex_count.with_commas()} vertices, checksum {checksum.hex(16)}")
  Console.print(
    "build {(built - start).ms()} ms, tag {(tagged - built).ms()} ms, "
      + "read {(read_back - tagged).ms()} ms, find {(end - read_back).ms()} ms, "
      + "in all {(end - start).ms()} ms"
  )
  Console.print(
    "index {memory_size(index) / 1_000_000} MB, tags {memory_size(tags) / 1_000_000} MB"
  )
}

// Adds one observation's reserves to a checksum, so that two builds' answers can be compared.
fn mix(checksum: u64, matches: [Match]) -> u64 {
  var mixed = checksum *% 3
  for found in matches {
    mixed = mixed.rotate_left(7) +% (2 * u64(found.reserve) + u64(found.is_on_boundary))
  }

  mixed
}
