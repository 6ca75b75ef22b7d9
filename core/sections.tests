import random
import ./outlines { Outlines, Reserve }
import ../support/plain
import ../support/shapes { at, box, inexact_sightings, wander }
import ../support/wetlands

fn sections_for(rings: [List<Point>]) -> List<Section> {
  flat = Outlines(rings.map(ring => Reserve(ring)))
  sources = List.filled_by(flat.rings.size, i => Source { shape: u32(i), ring: u32(i) })
  sections_of(sources, flat.shapes.map(shape => shape.bounds), flat)
}

test "only thin rings whose boxes crowd each other need bands" {
  canals = wetlands.with_canals(9_000_000).polygons[0].holes[..100].list()
  apart = List.filled_by(100, i => [at(-1000 * i, -900), at(900 - 1000 * i, -1)].list())
  nested = List.filled_by(100, i => box(-i, -i, 900, 900))
  for i, section in sections_for(canals + apart + nested) {
    expect section.needs_band() == (i < 100)
  }
}

test "a canal is cut at each bend and nowhere else, whichever vertex it starts from" {
  outer_bank = [at(0, 9000), at(0, 0), at(9000, 0), at(9000, 9000)].list()
  ring = outer_bank + [at(8990, 9000), at(8990, 10), at(10, 10), at(10, 9000)]
  start = each(0..8)
  cut = Section.of_path(Source {}, ring[start..] + ring[..start + 1]).cut_up()
  expect cut.size == 3
  for section in cut {
    Bounds { low, high } = section.bounds
    expect min(high.x - low.x, high.y - low.y) == 10
  }
}

test "a rectangle that reaches a winding ring reaches one of its sections" (seed: Int) {
  var rng = random.new(seed)
  stride = 1 << rng.below(25)
  bank = wander(edit rng, at(0, 0), stride, rng.between(1, 40))
  ring = bank + bank.reversed().map(vertex => at(vertex.x + stride / 200, vertex.y))
  cut = Section.of_path(Source {}, ring + [ring[0]]).cut_up()
  for area in inexact_sightings(edit rng, [Reserve(ring)], 60) {
    if plain.place_rectangle(ring, area) == :outside { continue }
    expect cut.any(section => plain.place_rectangle(section.require_strip().path, area) != :outside)
  }
}
