import random

fn ring(xs: [i32]) -> List<Point> { xs.map(x => Point { x, y: x * x }) }

fn Outlines.owners(self) -> List<List<u32>> {
  @shapes.map(shape => shape.reserves.of(@lists).map(found => found.reserve))
}

test "a polygon that's listed several times is kept once, with each of its reserves" {
  site = Polygon { outline: ring([1, 2, 3]) }
  other = Polygon { outline: ring([4, 5, 6]) }
  given: List<List<Polygon>> = [[site], [other], [other, site, site], [site]]
  outlines = Outlines(given.map(polygons => Reserve { polygons }))
  expect outlines.owners() == [[0, 2, 3], [1, 2]]
  expect outlines.rings.map(span => span.of(outlines.vertices).list())
    == [ring([1, 2, 3, 1]), ring([4, 5, 6, 4])]
}

test "polygons that have only a fingerprint in common stay apart" {
  site = Reserve(ring([1, 2, 3, 4, 5]), [ring([7, 8])])
  other = each(
    Reserve(ring([1, 9, 3, 4, 5]), [ring([7, 8])]),
    Reserve(ring([1, 2, 3, 4, 5]), [ring([7, 9])]),
  )
  listings = list_polygons([site, other], 0)
  expect listings[0].fingerprint == listings[1].fingerprint
  expect Outlines([site, other]).owners() == [[0], [1]]
}

test "a polygon is kept once even if it comes after an earlier version of itself" {
  before = Reserve(ring([1, 2, 3, 4, 5]), [ring([7, 8])])
  revised = Reserve(ring([1, 2, 3, 4, 5]), [ring([7, 9])])
  expect Outlines([before, revised, revised, revised]).owners() == [[0], [1, 2, 3]]
}

test "repeats are found across batches" {
  outlines = Outlines(List.filled_by(600, i => Reserve(ring([-1, i32(i % 300)]))))
  expect outlines.owners() == List.filled_by(300, i => [u32(i), u32(i + 300)].list())
  for i, shape in outlines.shapes {
    expect shape.rings.of(outlines.rings)[0].of(outlines.vertices) == ring([-1, i32(i), -1])
  }
}

// Each polygon is an earlier one, as it is or with a vertex moved. So many are alike, and many are
// equal. The longest of these maps take several batches.
test "there's one shape for each different polygon, with just the reserves that have it" (
  seed: Int,
) {
  var rng = random.new(seed)
  var made: List<Polygon> = [Polygon { outline: ring([1, 2, 3, 4, 5]), holes: [ring([7, 8])] }]
  map = List.filled_by(rng.below(1 << rng.below(10)), _ => {
    polygons = List.filled_by(rng.below(3), _ => {
      var polygon = made[rng.below(made.size)]
      match rng.below(4) {
        0 => polygon.outline[rng.below(5)].y = i32(rng.below(2))
        1 => polygon.holes[0][rng.below(2)].x = i32(rng.below(2))
        else => {}
      }

      made.push(polygon)
      polygon
    })

    Reserve { polygons }
  })

  var expected = Map<Polygon, List<u32>>()
  for number, reserve in map {
    for polygon in reserve.polygons { expected.get_or_insert(polygon, []).push_unique(u32(number)) }
  }

  expect Outlines(map).owners() == expected.values()
}
