// What it means to count edges for a point. This file is only here for the proofs.
//
// A cell's edges are held as shapes, pieces, runs or a sketch. Each of those has a spec function
// that says what a Probe reads from it, and each step from one to the next claims to keep that.

import ./geometry { Cell, Point, crosses_ray, is_on_edge }
import ./ids { Span }
import ./lists { owns }
import ./matching { Match }
import ./runs { Crossings, Ending, tail_crosses_ray }
import ./verdicts { Verdict }

// Asks whether one reserve has one point of a cell.
pub spec data Probe {
  vertices: List<Point>,
  table: List<Match>,
  cell: Cell,
  point: Point,
  reserve: u32,
  // The vertices in the cell that are counted as having a tail across the ray. A ring has no loose
  // end in the cell, so these cancel out. The masks rely on that, so it's claimed for any choice.
  tails: List<Point> = [],
}

pub spec fn Probe.sees(self, cell: Cell, vertices: [Point]) -> Bool {
  @cell == cell and cell.holds(@point) and @vertices == vertices
}

// The table of lists grows as an index is built, so a probe may have a longer one.
pub spec fn Probe.is_in(self, cell: Cell, vertices: [Point], table: [Match]) -> Bool {
  @sees(cell, vertices) and table.is_prefix_of(@table)
}

pub spec fn Probe.vertex(self, at: Int) -> Point {
  if 0 <= at < @vertices.size { @vertices[at] } else { @point }
}

pub spec fn Probe.has_tail(self, end: Point) -> Bool {
  if @cell.holds(end) { @tails.has(end) } else { tail_crosses_ray(end, @cell, @point) }
}

// Counts the edge from the vertex at a position to the next.
pub spec fn Probe.edge(self, at: Int) -> Crossings {
  opaque

  (a, b) = (@vertex(at), @vertex(at + 1))
  Crossings {
    is_odd: crosses_ray(a, b, @point) != (@has_tail(a) != @has_tail(b)),
    touches: is_on_edge(a, b, @point),
  }
}

pub const no_crossings = Crossings { is_odd: false, touches: false }

pub spec fn plus(a: Crossings, b: Crossings) -> Crossings {
  Crossings { is_odd: a.is_odd != b.is_odd, touches: a.touches or b.touches }
}

// Counts the edges between the vertices at two positions.
pub spec fn Probe.count_run(self, first: Int, last: Int) -> Crossings {
  decreases last - first

  if last <= first { no_crossings } else { plus(@count_run(first, last - 1), @edge(last - 1)) }
}

pub proof fn runs_join(probe: Probe, first: Int, middle: Int, last: Int) {
  require first <= middle <= last
  decreases last - middle
  claim probe.count_run(first, last)
    == plus(probe.count_run(first, middle), probe.count_run(middle, last))

  if last > middle { runs_join(probe, first, middle, last - 1) }
}

// How far a probe has got through a cell's polygons.
pub spec data Reading {
  // The count of the ring that's being read.
  ring: Crossings = no_crossings,
  // Whether each earlier ring of its polygon admits or touches the point, and whether any touches.
  is_held: Bool = true,
  touches: Bool = false,
  // Whether an earlier polygon of the reserve holds the point, and whether one that does is
  // touched.
  is_found: Bool = false,
  is_flagged: Bool = false,
}

pub spec fn Reading.add(self, crossings: Crossings) -> Reading {
  Reading { ..self, ring: plus(@ring, crossings) }
}

pub spec fn Reading.end_ring(self) -> Reading {
  Reading {
    ..self,
    ring: no_crossings,
    is_held: @is_held and (@ring.is_odd or @ring.touches),
    touches: @touches or @ring.touches,
  }
}

pub spec fn Reading.end_polygon(self, is_asked: Bool) -> Reading {
  Reading {
    is_found: @is_found or (is_asked and @is_held),
    is_flagged: @is_flagged or (is_asked and @is_held and @touches),
  }
}

// Reads the fields that come after the edges of a run or a piece.
pub spec fn Reading.close(self, parity: Bool, ends: Ending, is_asked: Bool) -> Reading {
  flipped = @add(Crossings { is_odd: parity, touches: false })
  match ends {
    :nothing => flipped
    :ring => flipped.end_ring()
    :polygon => flipped.end_ring().end_polygon(is_asked)
  }
}

pub spec fn Reading.covered_if(self, is_covered: Bool) -> Reading {
  Reading { ..self, is_found: @is_found or is_covered }
}

pub spec fn Reading.added_to(self, other: Verdict) -> Verdict {
  Verdict { is_found: other.is_found or @is_found, is_flagged: other.is_flagged or @is_flagged }
}

pub spec fn Reading.verdict_with(self, is_covered: Bool) -> Verdict {
  Verdict { is_found: is_covered or @is_found, is_flagged: @is_flagged }
}

pub spec fn Probe.asks_about(self, reserves: Span) -> Bool { owns(@table, reserves, @reserve) }

// Whether the edge from the vertex at a position passes through a cell.
pub spec fn is_met(cell: Cell, vertices: [Point], at: Int) -> Bool {
  opaque

  0 <= at < vertices.size - 1 and cell.meets(vertices[at], vertices[at + 1])
}
