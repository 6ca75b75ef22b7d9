// Tests a target against a whole ring, and only reads the edges that are near it.
//
// If a straight line keeps a path apart from the target, then the path can't touch it, and
// crosses a ray from it an odd number of times just if one edge between its ends would.

part proofs/stretches

import parallel
import ./band { Band }
import ./box_tree { BoxTree }
import ./geometry { Bounds, Point, crosses_ray }
import ./ids { Span, has_at }
import ./laws { passes_by }
import ./outlines { count_path, is_ring }

// How a target lies to a ring. If it isn't touching, it's wholly within it or wholly outside.
pub type Relation = touching | within | outside

// What reading all of a ring's edges gives.
pub spec fn relation_to(vertices: [Point], ring: Span, target: Bounds) -> Relation {
  opaque

  last = ring.start + ring.count - 1
  if path_meets(vertices, ring.start, last, target) { return :touching }
  if count_path(vertices, ring.start, last, target.low).is_odd { :within } else { :outside }
}

// Whether a target is wholly outside a closed path.
pub spec fn is_clear(path: [Point], target: Bounds) -> Bool {
  opaque

  not path_meets(path, 0, path.size - 1, target)
    and not count_path(path, 0, path.size - 1, target.low).is_odd
}

pub spec fn path_meets(vertices: [Point], first: Int, last: Int, target: Bounds) -> Bool {
  any at in first..last { edge_meets(vertices, at, target) }
}

pub spec fn edge_meets(vertices: [Point], at: Int, target: Bounds) -> Bool {
  opaque

  0 <= at < vertices.size - 1 and target.meets(vertices[at], vertices[at + 1])
}

// Half as many would add another tenth to the size of a large index.
const stretch_edges = 16

const band_stretches = 64
const band_edges = band_stretches * stretch_edges

// A box around each stretch of an index's vertices, whichever rings they belong to, and a band
// around each whole group of `band_stretches`.
pub type Stretches { boxes: BoxTree, bands: List<Band> }

pub spec fn Stretches.are_around(self, vertices: [Point]) -> Bool {
  opaque

  vertices.size <= @boxes.boxes().size * stretch_edges
    and (every number, box in @boxes.boxes() { is_box_around(box, vertices, number) })
    and every number, around in @bands { is_band_around(around, vertices, number) }
}

spec fn is_box_around(box: Bounds, vertices: [Point], number: Size) -> Bool {
  every at in number * stretch_edges..min((number + 1) * stretch_edges + 1, vertices.size) {
    box.holds(vertices[at])
  }
}

spec fn is_band_around(around: Band, vertices: [Point], number: Size) -> Bool {
  opaque

  every at in number * band_edges..min((number + 1) * band_edges + 1, vertices.size) {
    around.holds(vertices[at])
  }
}

pub fn Stretches.new(vertices: [Point]) -> Stretches {
  claim result.are_around(vertices)

  count = vertices.size.ceil_div(stretch_edges)
  boxes = parallel.filled_by(count, number => box_around(vertices, number))
  band_count = max(vertices.size - 1, 0) / band_edges
  bands = parallel.filled_by(band_count, number => band_around(vertices, number))
  Stretches { boxes: BoxTree(boxes), bands }
}

fn box_around(vertices: [Point], number: Size) -> Bounds {
  claim is_box_around(result, vertices, number)

  first = number * stretch_edges
  Bounds.of_points(vertices[first..min(first + stretch_edges + 1, vertices.size)])
}

fn band_around(vertices: [Point], number: Size) -> Band {
  claim is_band_around(result, vertices, number)

  Band.around(vertices[number * band_edges..(number + 1) * band_edges + 1])
}

// Passes over some stretches that one line keeps apart from the target, starting with this one, and
// returns the number after them. There may be none.
inline fn Stretches.skip(self, number: Size, target: Bounds) -> Size {
  proved require number < @boxes.boxes().size and target.holds(target.low)
  claim never panics
  claim every vertices: List<Point> {
    if result > number and @are_around(vertices) {
      is_apart(vertices, number * stretch_edges, result * stretch_edges, target)
    }
  } by {
    skipped_stretches_are_apart(self, vertices, number, result, target)
  }

  next = @boxes.skip(number, target)
  if next < number + band_stretches
      and number % band_stretches == 0
      and @bands.get(number / band_stretches) is some(around)
      and around.misses(target) {
    return number + band_stretches
  }

  next
}

// The ring's last vertex has to repeat its first.
internal fn Stretches.relation(self, vertices: [Point], ring: Span, target: Bounds) -> Relation {
  proved require @are_around(vertices) and target.holds(target.low)
  proved require ring.count > 0 and ring.start + ring.count <= vertices.size
  claim never panics
  claim terminates
  claim result == relation_to(vertices, ring, target)

  last = Int(ring.start) + ring.count - 1
  var at = Int(ring.start), is_odd = false
  while at < last {
    invariant ring.start <= at <= last and not path_meets(vertices, ring.start, at, target)

    // The count is that of every edge so far, whether or not it was read.
    invariant is_odd == count_path(vertices, ring.start, at, target.low).is_odd
    decreases last - at

    number = at / stretch_edges
    skipped_to = @skip(number, target)
    end = min(max(skipped_to, number + 1) * stretch_edges, last)
    if skipped_to > number {
      proof a_path_apart_is_like_one_edge(vertices, ring.start, at, end, target)
      is_odd = is_odd != crosses_ray(vertices[at], vertices[end], target.low)
    } else {
      for i in at..end {
        invariant not path_meets(vertices, ring.start, i, target)
        invariant is_odd == count_path(vertices, ring.start, i, target.low).is_odd

        proof { unfold edge_meets(vertices, i, target) }

        if target.meets(vertices[i], vertices[i + 1]) { return :touching }
        is_odd = is_odd != crosses_ray(vertices[i], vertices[i + 1], target.low)
      }
    }

    at = end
  }

  if is_odd { :within } else { :outside }
}
