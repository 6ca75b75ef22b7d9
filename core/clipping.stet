// Works out what's in one quarter of a cell, from what's in the whole.

import ./geometry { Bounds, Cell, Point }
import ./runs { Run, count_crossings, one_tail_crosses }

// The polygons that a cell has any part of.
pub data Clipped {
  // The reserves with a polygon that covers all of the cell, in order.
  covering: List<u32> = [],
  // The edges in the cell, of the polygons whose boundary it's on.
  pieces: List<Piece> = [],
}

// Most runs are wholly in one quarter of a cell, which their bounds show without reading their
// edges.
pub data Piece { run: Run, bounds: Bounds }

pub fn Piece.new(run: Run, vertices: [Point]) -> Piece {
  Piece { run, bounds: Bounds.of_points(run.path(vertices)) }
}

// Whether it crosses the ray from a point of the cell an odd number of times.
fn Piece.crosses_ray(self, cell: Cell, point: Point, vertices: [Point]) -> Bool {
  if point.y < @bounds.low.y or point.x < @bounds.low.x { return false }
  path = @run.path(vertices)
  if point.y > @bounds.high.y { return one_tail_crosses(path, cell, point) }
  count_crossings(path, cell, point).is_odd
}

// Replaces the contents with those of `part`, which is a part of the cell that `whole` describes.
pub fn Clipped.clip(edit self, whole: Clipped, cell: Cell, part: Cell, vertices: [Point]) {
  @covering.clear()
  @covering.extend(whole.covering)
  @pieces.clear()

  var ring_start = 0, admits_corner = false
  var polygon_start = 0, is_ruled_out = false
  for piece in whole.pieces {
    run = piece.run

    // The new corner is a point of the old cell, so its status is found as any point's is.
    admits_corner = admits_corner != (run.parity != piece.crosses_ray(cell, part.corner, vertices))
    @add_edges_in(part, piece, vertices)
    if run.ends is :nothing { continue }

    // A ring that misses the part admits all of it or none of it.
    if @pieces.size > ring_start {
      end_ring(edit @pieces[ring_start..], admits_corner, part, vertices)
    } else if not admits_corner {
      is_ruled_out = true
    }

    if run.ends is :polygon {
      if is_ruled_out {
        @pieces.truncate(polygon_start)
      } else if @pieces.size > polygon_start {
        @pieces[@pieces.size - 1].run.ends = :polygon
      } else {
        @covering.push(run.reserve)
      }

      (polygon_start, is_ruled_out) = (@pieces.size, false)
    }

    (ring_start, admits_corner) = (@pieces.size, false)
  }

  if @covering.size > whole.covering.size {
    @covering.sort()
    @covering.dedup()
  }
}

pub fn Clipped.edge_count(self) -> Int { @pieces.sum(piece => Int(piece.run.edge_count)) }

// Adds each stretch of a run whose edges meet the cell.
fn Clipped.add_edges_in(edit self, cell: Cell, piece: Piece, vertices: [Point]) {
  Piece { run, bounds } = piece
  if not cell.bounds().overlaps(bounds) { return }
  if cell.holds(bounds.low) and cell.holds(bounds.high) {
    return @pieces.push(Piece { run: Run { ..run, parity: false, ends: :nothing }, bounds })
  }

  path = run.path(vertices)
  var at = 0
  while at < run.edge_count {
    first = at
    while at < run.edge_count and cell.meets(path[at], path[at + 1]) { at += 1 }
    if at > first {
      start = run.start + u32(first)
      stretch = Run { start, reserve: run.reserve, edge_count: u16(at - first) }
      @pieces.push(Piece(stretch, vertices))
    }

    at += 1
  }
}

// Gives a ring's runs in a cell the corner's status, and the corner's half of each later count.
fn end_ring(edit ring: [Piece], admits_corner: Bool, cell: Cell, vertices: [Point]) {
  var parity = admits_corner
  for piece in ring {
    parity = parity != piece.crosses_ray(cell, cell.corner, vertices)
  }

  ring[0].run.parity = parity
  ring[ring.size - 1].run.ends = :ring
}
