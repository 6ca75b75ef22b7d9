// Times maps that are unlike main.stet's, so that tuning for that one doesn't slow these down.

import random { Rng }
import reserves { Index, Reserve }
import ../support/shapes { at }
import ../support/world { Spot, origin, regular_ring }

fn main() {
  var rng = random.new(1)
  tiny = [Reserve(regular_ring(origin, 90.0, 3))]
  start = Clock.monotonic()
  var found = 0
  for i in 0..100_000 { found += Index(tiny).tag([at(i % 90, 9)]).at(0).size }

  Console.print("100,000 maps of a triangle: {found} in {(Clock.monotonic() - start).ms()} ms")

  wide = regular_ring(origin, 2e9, 3)
  time("100 copies of a map-wide outline", List.filled(100, Reserve(wide)), edit rng)

  fans =
    List.filled_by(100, _ => Reserve([wide[0], wide[1], origin.scattered(1e9, edit rng).point()]))
  time("100 triangles on one map-wide border", fans, edit rng)

  rim = regular_ring(origin, 2e9, 1000)
  wedges = List.filled_by(1000, i => Reserve([origin.point(), rim[i], rim[(i + 1) % 1000]]))
  time("1,000 wedges", wedges, edit rng)

  squares =
    List.filled_by(2000, _ => Reserve(regular_ring(origin.scattered(1e6, edit rng), 2e5, 4)))
  time("2,000 squares, 40 deep", squares, edit rng)
}

// Half of the points are on a vertex, and the others are anywhere between two vertices.
fn time(name: Str, all: [Reserve], edit rng: Rng) {
  vertices = all.flat_map(reserve => reserve.polygons[0].outline)
  points = List.filled_by(200_000, i => {
    (from, to) = (vertices[rng.below(vertices.size)], vertices[rng.below(vertices.size)])
    Spot.of(from).toward(Spot.of(to), if i % 2 == 0 { 0.0 } else { rng.float() }).point()
  })

  start = Clock.monotonic()
  index = Index(all)
  built = Clock.monotonic()
  tags = index.tag(points)
  var tag_count = 0
  for i in 0..tags.size { tag_count += tags.at(i).size }
  tagged = Clock.monotonic()
  found = points.sum(point => index.find(point).size)
  end = Clock.monotonic()
  Console.print(
    "{name}: build {(built - start).ms()} ms, "
      + "tag {tag_count} in {(tagged - built).ms()} ms, "
      + "find {found} in {(end - tagged).ms()} ms"
  )
}
