import random { Rng }
import ./outlines { Outlines, Reserve }
import ../support/plain
import ../support/shapes { at, inexact_sightings, near, rectangle, wander }

fn check_relations(rings: [List<Point>], edit rng: Rng) {
  map = rings.map(ring => Reserve(ring))
  flat = Outlines(map)
  stretches = Stretches(flat.vertices)
  for area in inexact_sightings(edit rng, map, 40) {
    for i, ring in rings {
      expect stretches.relation(flat.vertices, flat.rings[i], area.bounds())
        == match plain.place_rectangle(ring, area) {
          :boundary => Relation.touching
          :inside => :within
          :outside => :outside
        }
    }
  }
}

// A ring may start and end anywhere in a stretch, and may span several levels of the tree.
test "a rectangle has the relation to each ring that reading all of its edges gives" (seed: Int) {
  var rng = random.new(seed)
  stride = 1 << rng.below(30)
  rings = List.filled_by(3, i => {
    [at(i, 0)].list() + wander(edit rng, at(0, 0), stride, rng.below(1 << rng.below(11)))
  })

  check_relations(rings, edit rng)
}

// Returns a zigzag whose long edges lie side by side, and the path that closes it below.
fn slanting_comb(size: Size, tooth: Point) -> List<Point> {
  teeth = List.filled_by(size, i => at(10 * i + tooth.x * i32(i % 2), tooth.y * i32(i % 2)))
  teeth + [at(10 * size, -9), at(0, -9)]
}

test "a rectangle has the right relation to a ring of long edges that slant side by side" (
  seed: Int,
) {
  var rng = random.new(seed)
  rings = List.filled_by(2, i => {
    slanting_comb(
      2 * rng.between(600, 1200) + i,
      near(edit rng, at(0, 0), 1 << rng.between(10, 30)),
    )
  })

  check_relations(rings, edit rng)
}

// If they were read, the vertices that were moved into the rectangle would touch it.
test "the edges that are far from a rectangle aren't read, though a ray from it crosses them" {
  comb = List.filled_by(10_001, i => at(10 * i, 10 + 90 * (i % 2)))
  var vertices = comb + [at(100_000, 0), at(0, 0), comb[0]]
  ring = Span(0, vertices.size)
  stretches = Stretches(vertices)
  (x, expected) = each((90_010, Relation.within), (90_020, Relation.outside))
  for i in 0..8_900 {
    if i % stretch_edges != 0 { vertices[i] = at(x, 50) }
  }

  expect stretches.relation(vertices, ring, rectangle(x - 1, 49, x + 1, 51).bounds()) == expected
}

test "long slanting edges beside a rectangle aren't read, though it's in the box of each" {
  comb = slanting_comb(10_001, at(9_000_000, 9_000_000))
  var vertices = comb + [comb[0]]
  stretches = Stretches(vertices)
  for i in 0..9_000 {
    if i % band_edges != 0 { vertices[i] = at(7_000_000, 50) }
  }

  target = rectangle(7_000_000, 49, 7_000_001, 51).bounds()
  expect stretches.relation(vertices, Span(0, vertices.size), target) == :outside
}
