import random { Rng }
import ./arranging { arrange }
import ./box_tree { sort_key }
import ./geometry { Point }
import ./ids { Span }
import ./sections { Source }
import ../support/shapes { at, box, near }
import ../support/wetlands

fn section_of(ring: [Point], needs_band: Bool) -> Section {
  Section(
    Source {},
    ring.list() + [ring[0]],
    Span { count: u32(ring.size + 1) },
    Bounds.of_points(ring),
    needs_band,
  )
}

fn any_box(edit rng: Rng) -> Bounds {
  corner = near(edit rng, at(0, 0), 40)
  Bounds.of_points([corner, near(edit rng, corner, 1 << rng.below(6))])
}

test "a search of any part of the list finds its first box that overlaps" (seed: Int) {
  var rng = random.new(seed)
  var boxes = List.filled_by(rng.below(1 << rng.below(10)), _ => any_box(edit rng))
  if rng.below(4) > 0 { boxes.sort_by_int(sort_key) }
  tree = SectionTree(
    boxes.map(
      one => section_of(
        box(one.low.x, one.low.y, one.high.x, one.high.y),
        needs_band: rng.chance(0.8),
      )
    )
  )
  for _ in 0..50 {
    target = any_box(edit rng)
    end = rng.between(0, boxes.size)
    start = rng.between(0, end)
    first = boxes[start..end].find_where(one => one.overlaps(target))
    expect tree.find(start, end, target) == first.map(i => start + i)
  }
}

test "a search takes a few steps for each level, however 2,000 canals lean" (seed: Int) {
  var rng = random.new(seed)
  var all = wetlands.with_canals(rng.between(-9_000_000, 9_000_000)).polygons[0].holes
    .map(hole => section_of(hole, needs_band: true))
  rng.shuffle(edit all)
  arrange(edit all, 0)
  tree = SectionTree(all)
  for _ in 0..20 {
    target = Bounds.of_points([near(edit rng, at(4_500_000, 4_500_000), 4_500_000)])
    var position = 0, steps = 0
    while position < all.size {
      position = max(tree.skip(position, target), position + 1)
      steps += 1
    }

    expect steps <= 30
  }
}
