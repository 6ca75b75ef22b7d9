// Times the index on 50,000 reserves and 10 million observations.

import bytes
import random
import reserves { Index, Point }
import ./world

const observation_count = 10_000_000

fn main() {
  var rng = random.new(1)
  all = world.make_reserves(50_000, edit rng)
  vertex_count = all.sum(reserve => {
    reserve.polygons.sum(polygon => polygon.outline.size + polygon.holes.sum(hole => hole.size))
  })

  start = Clock.monotonic()
  index = Index(all)
  elapsed = Clock.monotonic() - start
  size = bytes.memory_size(index) else panic("an index is only numbers")
  Console.print(
    "{vertex_count.with_commas()} vertices: {size.with_commas()} bytes, built in {elapsed.ms()} ms"
  )

  for (name, spread) in [("scattered", 20_000_000), ("beside borders", 1000)] {
    time_lookups(name, index, world.make_observations(all, observation_count, spread, edit rng))
  }
}

fn time_lookups(name: Str, index: Index, points: [Point]) {
  start = Clock.monotonic()
  found = points.sum(point => index.find(point).size)
  middle = Clock.monotonic()
  tags = index.tag(points)
  end = Clock.monotonic()

  var tagged = 0
  for i in 0..tags.size { tagged += tags.at(i).size }
  Console.print(
    "{name}: find {found} in {(middle - start).ms()} ms, tag {tagged} in {(end - middle).ms()} ms"
  )
}
