// What a search needs to know of a ring, to pass over it unread.
//
// A box will do for most rings. But the box around a long, thin one may be nearly empty, and
// thousands of those can overlap where none of the rings do.

import ./axis { Axis }
import ./geometry { Bounds, Point }
import ./ids { Span }
import ./outlines { is_ring }
import ./stretches { is_clear, relation_to }

pub type Piece {
  // The caller's number for the ring.
  pub readonly owner: Size,
  pub readonly bounds: Bounds,
  // These only describe it if it's thin. Otherwise the path is empty.
  pub readonly path: List<Point>,
  pub readonly axis: Axis,
} where path.is_empty() or path[0] == path[path.size - 1]

pub fn Piece.is_thin(self) -> Bool { not @path.is_empty() }

pub spec fn Piece.misses(self, area: Bounds) -> Bool {
  opaque

  not @bounds.overlaps(area) or (@is_thin() and is_clear(@path, area))
}

// Whether a ring needn't be read for any rectangle that the piece misses.
pub spec fn Piece.stands_for(self, vertices: [Point], ring: Span) -> Bool {
  opaque

  every area: Bounds {
    if area.holds(area.low) and @misses(area) { relation_to(vertices, ring, area) == :outside }
  }
}

// A ring is thin if the square around it has over this many times its area.
const thinness = 32.0

internal fn Piece.new(owner: Size, vertices: [Point], ring: Span, bounds: Bounds) -> Piece {
  claim result.owner == owner
  claim if is_ring(ring, bounds, vertices) { result.stands_for(vertices, ring) } by {
    prove every area: Bounds {
      if area.holds(area.low) and result.misses(area) {
        relation_to(vertices, ring, area) == :outside
      }
    } by {
      if bounds.overlaps(area) {
        stretches.a_clear_ring_is_outside(vertices, ring, result.path, area)
      } else {
        stretches.a_ring_is_in_its_box(vertices, ring, bounds, area)
      }
    }
  }

  path = ring.of(vertices)
  width = F64(max(Int(bounds.high.x) - bounds.low.x, Int(bounds.high.y) - bounds.low.y))
  if thinness * area_of(path) < width * width {
    Piece { owner, bounds, path, axis: Axis.of_path(path) }
  } else {
    Piece { owner, bounds, path: [], axis: Axis { from: bounds.low, to: bounds.high } }
  }
}

// It only chooses between ways that give the same answers, so it may be rounded.
fn area_of(path: [Point]) -> F64 {
  var doubled = 0.0
  for i in 1..path.size {
    doubled += F64(Int(path[i].x) - path[i - 1].x) * F64(Int(path[i].y) + path[i - 1].y)
  }

  doubled.abs() / 2.0
}
