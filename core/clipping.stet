// Works out what's in one quarter of a cell, from what's in the whole.

import ./geometry { Cell, Point }
import ./runs { Run, count_crossings }

// The polygons that a cell has any part of.
pub data Clipped {
  // The reserves with a polygon that covers all of the cell, in order.
  covering: List<u32> = [],
  // The edges in the cell, of the polygons whose boundary it's on.
  runs: List<Run> = [],
}

// Replaces the contents with those of `part`, which is a part of the cell that `whole` describes.
pub fn Clipped.clip(edit self, whole: Clipped, cell: Cell, part: Cell, vertices: [Point]) {
  @covering.clear()
  @covering.extend(whole.covering)
  @runs.clear()

  var ring_start = 0, admits_corner = false
  var polygon_start = 0, is_ruled_out = false
  for run in whole.runs {
    // The new corner is a point of the old cell, so its status is found as any point's is.
    crossings = count_crossings(run.path(vertices), cell, part.corner)
    admits_corner = admits_corner != (run.parity != crossings.is_odd)
    @add_edges_in(part, run, vertices)
    if run.ends is :nothing { continue }

    // A ring that misses the part admits all of it or none of it.
    if @runs.size > ring_start {
      end_ring(edit @runs[ring_start..], admits_corner, part, vertices)
    } else if not admits_corner {
      is_ruled_out = true
    }

    if run.ends is :polygon {
      if is_ruled_out {
        @runs.truncate(polygon_start)
      } else if @runs.size > polygon_start {
        @runs[@runs.size - 1].ends = :polygon
      } else {
        @covering.push(run.reserve)
      }

      (polygon_start, is_ruled_out) = (@runs.size, false)
    }

    (ring_start, admits_corner) = (@runs.size, false)
  }

  if @covering.size > whole.covering.size {
    @covering.sort()
    @covering.dedup()
  }
}

pub fn Clipped.edge_count(self) -> Int { @runs.sum(run => Int(run.edge_count)) }

// Adds each stretch of a run whose edges meet the cell.
fn Clipped.add_edges_in(edit self, cell: Cell, run: Run, vertices: [Point]) {
  path = run.path(vertices)
  var at = 0
  while at < run.edge_count {
    first = at
    while at < run.edge_count and cell.meets(path[at], path[at + 1]) { at += 1 }
    if at > first {
      start = run.start + u32(first)
      @runs.push(Run { start, reserve: run.reserve, edge_count: u16(at - first) })
    }

    at += 1
  }
}

// Gives a ring's runs in a cell the corner's status, and the corner's half of each later count.
fn end_ring(edit ring: [Run], admits_corner: Bool, cell: Cell, vertices: [Point]) {
  var parity = admits_corner
  for run in ring {
    parity = parity != count_crossings(run.path(vertices), cell, cell.corner).is_odd
  }

  ring[0].parity = parity
  ring[ring.size - 1].ends = :ring
}
