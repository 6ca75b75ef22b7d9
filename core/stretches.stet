// Tests a rectangle against a whole ring, and only reads the edges that are near it.
//
// A path that's wholly beyond one side of the rectangle can't touch it, and crosses a ray from it
// an odd number of times just if a straight edge between its ends would.

import parallel
import ./box_tree { BoxTree }
import ./geometry { Bounds, Point, crosses_ray }
import ./ids { Span }

// How a rectangle lies to a ring. If it isn't touching, it's wholly within it or wholly outside.
pub type Relation = touching | within | outside

// Half as many would add another tenth to the size of a large index.
const stretch_edges = 16

// A box around each stretch of an index's vertices, whichever rings they belong to.
pub type Stretches { boxes: BoxTree }

pub fn Stretches.new(vertices: [Point]) -> Stretches {
  count = vertices.size.ceil_div(stretch_edges)
  Stretches { boxes: BoxTree(parallel.filled_by(count, number => box_around(vertices, number))) }
}

fn box_around(vertices: [Point], number: Size) -> Bounds {
  first = number * stretch_edges
  Bounds.of_points(vertices[first..min(first + stretch_edges + 1, vertices.size)])
}

// The ring's last vertex has to repeat its first.
internal fn Stretches.relation(self, vertices: [Point], ring: Span, area: Bounds) -> Relation {
  last = Int(ring.start) + ring.count - 1
  var at = Int(ring.start), is_odd = false
  while at < last {
    number = at / stretch_edges
    skipped_to = @boxes.skip(number, area)
    end = min(max(skipped_to, number + 1) * stretch_edges, last)
    if skipped_to > number {
      is_odd = is_odd != crosses_ray(vertices[at], vertices[end], area.low)
    } else {
      for i in at..end {
        if area.meets(vertices[i], vertices[i + 1]) { return :touching }
        is_odd = is_odd != crosses_ray(vertices[i], vertices[i + 1], area.low)
      }
    }

    at = end
  }

  if is_odd { :within } else { :outside }
}
