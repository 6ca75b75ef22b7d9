// Tests a rectangle against a whole ring, and only reads the edges that are near it.
//
// If a straight line keeps a path apart from the rectangle, then the path can't touch it, and
// crosses a ray from it an odd number of times just if one edge between its ends would.

import parallel
import ./band { Band }
import ./box_tree { BoxTree }
import ./geometry { Bounds, Point, crosses_ray }
import ./ids { Span }

// How a rectangle lies to a ring. If it isn't touching, it's wholly within it or wholly outside.
pub type Relation = touching | within | outside

// Half as many would add another tenth to the size of a large index.
const stretch_edges = 16

const band_stretches = 64
const band_edges = band_stretches * stretch_edges

// A box around each stretch of an index's vertices, whichever rings they belong to, and a band
// around each whole group of `band_stretches`.
pub type Stretches { boxes: BoxTree, bands: List<Band> }

pub fn Stretches.new(vertices: [Point]) -> Stretches {
  count = vertices.size.ceil_div(stretch_edges)
  boxes = parallel.filled_by(count, number => box_around(vertices, number))
  band_count = max(vertices.size - 1, 0) / band_edges
  bands = parallel.filled_by(band_count, number => band_around(vertices, number))
  Stretches { boxes: BoxTree(boxes), bands }
}

fn box_around(vertices: [Point], number: Size) -> Bounds {
  first = number * stretch_edges
  Bounds.of_points(vertices[first..min(first + stretch_edges + 1, vertices.size)])
}

fn band_around(vertices: [Point], number: Size) -> Band {
  Band.around(vertices[number * band_edges..(number + 1) * band_edges + 1])
}

// Passes over some stretches that one line keeps apart from the area, starting with this one, and
// returns the number after them. There may be none.
inline fn Stretches.skip(self, number: Size, area: Bounds) -> Size {
  next = @boxes.skip(number, area)
  if next < number + band_stretches
      and number % band_stretches == 0
      and @bands.get(number / band_stretches) is some(around)
      and around.misses(area) {
    return number + band_stretches
  }

  next
}

// The ring's last vertex has to repeat its first.
internal fn Stretches.relation(self, vertices: [Point], ring: Span, area: Bounds) -> Relation {
  last = Int(ring.start) + ring.count - 1
  var at = Int(ring.start), is_odd = false
  while at < last {
    number = at / stretch_edges
    skipped_to = @skip(number, area)
    end = min(max(skipped_to, number + 1) * stretch_edges, last)
    if skipped_to > number {
      is_odd = is_odd != crosses_ray(vertices[at], vertices[end], area.low)
    } else {
      for i in at..end {
        if area.meets(vertices[i], vertices[i + 1]) { return :touching }
        is_odd = is_odd != crosses_ray(vertices[i], vertices[i + 1], area.low)
      }
    }

    at = end
  }

  if is_odd { :within } else { :outside }
}
