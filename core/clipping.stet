// Works out what's in one quarter of a cell, from what's in the whole.

import ./geometry { Bounds, Cell, Point }
import ./lists { Match }
import ./outlines { Outlines }
import ./runs { Run, count_crossings, one_tail_crosses }

// The polygons that a cell has any part of.
pub data Clipped {
  // The reserves with a polygon that covers all of the cell, in order.
  covering: List<Match> = [],
  // The edges in the cell, of the polygons whose boundary it's on.
  pieces: List<Piece> = [],
}

// Most runs are wholly in one quarter of a cell, which their bounds show without reading their
// edges.
pub data Piece { run: Run, bounds: Bounds }

pub fn Piece.new(run: Run, vertices: [Point]) -> Piece {
  Piece { run, bounds: Bounds.of_points(run.path(vertices)) }
}

// Whether it crosses the ray from a point of the cell an odd number of times.
fn Piece.crosses_ray(self, cell: Cell, point: Point, vertices: [Point]) -> Bool {
  if point.y < @bounds.low.y or point.x < @bounds.low.x { return false }
  path = @run.path(vertices)
  if point.y > @bounds.high.y { return one_tail_crosses(path, cell, point) }
  count_crossings(path, cell, point).is_odd
}

// Returns the contents of a cell that holds every vertex.
pub fn Clipped.whole(outlines: Outlines) -> Clipped {
  var pieces = List<Piece>()
  for shape in outlines.shapes {
    for number, ring in shape.rings.of(outlines.rings) {
      last = Int(ring.start) + ring.count - 1
      for start in Int(ring.start)..last by runs.max_edge_count {
        // A whole ring is crossed an even number of times from a point outside it, which a hole
        // admits.
        parity = number > 0 and start == ring.start
        edge_count = u16(min(last - start, runs.max_edge_count))
        run = Run { start: u32(start), edge_count, reserves: shape.reserves, parity }
        pieces.push(Piece(run, outlines.vertices))
      }

      pieces[pieces.size - 1].run.ends = :ring
    }

    pieces[pieces.size - 1].run.ends = :polygon
  }

  Clipped { pieces }
}

// Replaces the contents with those of `part`, which is a part of the cell that `whole` describes.
pub fn Clipped.clip(edit self, whole: Clipped, cell: Cell, part: Cell, outlines: Outlines) {
  vertices = outlines.vertices[..]
  @covering.clear()
  @covering.extend(whole.covering)
  @pieces.clear()

  var ring_start = 0, admits_corner = false
  var polygon_start = 0, is_ruled_out = false
  for piece in whole.pieces {
    run = piece.run

    // The new corner is a point of the old cell, so its status is found as any point's is.
    admits_corner = admits_corner != (run.parity != piece.crosses_ray(cell, part.corner, vertices))
    @add_edges_in(part, piece, vertices)
    if run.ends is :nothing { continue }

    // A ring that misses the part admits all of it or none of it.
    if @pieces.size > ring_start {
      end_ring(edit @pieces[ring_start..], admits_corner, part, vertices)
    } else if not admits_corner {
      is_ruled_out = true
    }

    if run.ends is :polygon {
      if is_ruled_out {
        @pieces.truncate(polygon_start)
      } else if @pieces.size > polygon_start {
        @pieces[@pieces.size - 1].run.ends = :polygon
      } else {
        @covering.extend(run.reserves.of(outlines.lists))
      }

      (polygon_start, is_ruled_out) = (@pieces.size, false)
    }

    (ring_start, admits_corner) = (@pieces.size, false)
  }

  if @covering.size > whole.covering.size { lists.tidy(edit @covering) }
}

pub fn Clipped.edge_count(self) -> Int { @pieces.sum(piece => Int(piece.run.edge_count)) }

// Adds each stretch of a run whose edges meet the cell.
fn Clipped.add_edges_in(edit self, cell: Cell, piece: Piece, vertices: [Point]) {
  Piece { run, bounds } = piece
  if not cell.bounds().overlaps(bounds) { return }
  if cell.holds(bounds.low) and cell.holds(bounds.high) {
    return @pieces.push(Piece { run: Run { ..run, parity: false, ends: :nothing }, bounds })
  }

  path = run.path(vertices)
  var at = 0
  while at < run.edge_count {
    first = at
    while at < run.edge_count and cell.meets(path[at], path[at + 1]) { at += 1 }
    if at > first {
      start = run.start + u32(first)
      stretch = Run { start, reserves: run.reserves, edge_count: u16(at - first) }
      @pieces.push(Piece(stretch, vertices))
    }

    at += 1
  }
}

// Gives a ring's runs in a cell the corner's status, and the corner's half of each later count.
fn end_ring(edit ring: [Piece], admits_corner: Bool, cell: Cell, vertices: [Point]) {
  var parity = admits_corner
  for piece in ring {
    parity = parity != piece.crosses_ray(cell, cell.corner, vertices)
  }

  ring[0].run.parity = parity
  ring[ring.size - 1].run.ends = :ring
}
