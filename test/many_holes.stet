// Checks that a rectangle is quick among many holes. Each time is a multiple of that for a reserve
// with no holes, so it means the same on any machine.

import random { Rng }
import reserves { Index, Match, Options, Point, Rectangle, Reserve }
import ../support/measuring { best_time }
import ../support/plain
import ../support/shapes { at }
import ../support/wetlands { Layout, anywhere_in }

// That's about a million rectangles a second, on four cores.
const max_slowdown = 150.0

// Where every canal crosses hundreds of others, each at its own angle, few can share a narrow band.
const max_tangled_slowdown = 450.0

const batch_size = 1000

fn main() -> u8 {
  var rng = random.new(1), timings = Timings {}
  timings.try_canals(edit rng)
  timings.try_ponds(edit rng)
  for layout in Layout.all {
    for _ in 0..3 { timings.try_layout(layout, edit rng) }
  }

  for lake_count in [0, 1, 5, 20] {
    map = [wetlands.with_any_ponds(40_000, lake_count, 9_000_000, edit rng)]
    timings.check(
      "any rectangles, ponds and {lake_count} lakes",
      map,
      any_rectangles_in(map[0], edit rng),
    )
  }

  u8(timings.has_slow)
}

type Timings { has_slow: Bool = false }

fn Timings.check(
  edit self,
  name: Str,
  map: [Reserve],
  areas: [Rectangle],
  limit: F64 = max_slowdown,
) {
  // A rectangle doesn't use the cells, which would take long to build.
  index = Index(map, Options { max_depth: 0 })
  tags = index.tag_rectangles(areas)
  for i in 0..areas.size by 25 {
    if tags.at(i) != plain.find_rectangle(map, areas[i]) { panic("{name}: answer {i} is wrong") }
  }

  bare = Index([Reserve(map[0].polygons[0].outline)])
  slowdown = seconds_for(index, areas) / seconds_for(bare, areas)
  is_slow = slowdown > limit
  Console.print("{name}: {slowdown.to_fixed(0)} times{if is_slow { ", TOO SLOW" } else { "" }}")
  if is_slow { @has_slow = true }
}

fn seconds_for(index: Index, areas: [Rectangle]) -> F64 {
  expected = areas.sum(area => index.find_rectangle(area).size)
  time = best_time(20, () => {
    found = areas.sum(area => index.find_rectangle(area).size)
    if found != expected { panic("the answers changed") }
  })

  time.float_seconds()
}

fn squares_in(reserve: Reserve, margin: Int, edit rng: Rng) -> List<Rectangle> {
  List.filled_by(batch_size, _ => Rectangle.around(anywhere_in(reserve, edit rng), margin, margin))
}

// Each side may be anything from a few meters long to longer than the reserve.
fn any_rectangles_in(reserve: Reserve, edit rng: Rng) -> List<Rectangle> {
  List.filled_by(batch_size, _ => {
    margins = List.filled_by(2, _ => rng.below(1 << rng.between(10, 24)))
    Rectangle.around(anywhere_in(reserve, edit rng), margins[0], margins[1])
  })
}

fn Timings.try_canals(edit self, edit rng: Rng) {
  for lean in [9_000_000, 3_000_000, 0] {
    map = [wetlands.with_canals(lean)]
    for margin in [450, 45_000] {
      areas = squares_in(map[0], margin, edit rng)
      @check("canals that lean {lean}, margins of {margin}", map, areas)
    }
  }

  reserve = wetlands.with_canals(9_000_000)
  far = Rectangle.around(at(4_500_000, 8_900_000), 450, 450)
  @check("far from any canal", [reserve], List.filled(batch_size, far))

  polygon = reserve.polygons[0]
  mirror = Reserve(mirrored(polygon.outline), polygon.holes.map(hole => mirrored(hole)))
  @check("mirrored canals", [mirror], squares_in(mirror, 450, edit rng))
}

// Mirrors a four-sided ring east to west. It still starts in the southwest.
fn mirrored(ring: [Point]) -> List<Point> { [1, 0, 3, 2].map(i => at(-ring[i].x, ring[i].y)) }

fn Timings.try_ponds(edit self, edit rng: Rng) {
  map = [wetlands.with_ponds()]
  index = Index(map)
  for margin in [2_250_000, 450_000] {
    areas = squares_in(map[0], margin, edit rng)
    @check("ponds, margins of {margin}", map, areas)
    if areas.any(
      area => index.find_rectangle(area) != [Match { reserve: 0, is_on_boundary: true }]
    ) {
      panic("a wide square among the ponds isn't doubtful")
    }
  }
}

fn Timings.try_layout(edit self, layout: Layout, edit rng: Rng) {
  reserve = wetlands.with_any_canals(layout, 2000, 9_000_000, edit rng)
  fixes = squares_in(reserve, 450, edit rng)
  limit = if layout == :tangled { max_tangled_slowdown } else { max_slowdown }
  @check("{layout} canals", [reserve], fixes, limit)
  @check("any rectangles, {layout} canals", [reserve], any_rectangles_in(reserve, edit rng), limit)

  // docs/costs.md warns that a polygon which bends is paid for by the rectangles within its bend.
  if layout is :bent | :curved { return }
  polygon = reserve.polygons[0]
  strips = polygon.holes.map(hole => Reserve(hole))
  @check(
    "{layout} strips, each a reserve",
    [Reserve(polygon.outline)].list() + strips,
    fixes,
    limit,
  )
}
