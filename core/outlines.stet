// Reserves as callers give them, and the flat form in which an index keeps them.

import ./geometry { Bounds, Cell, Point }
import ./ids { TooLarge, to_id }
import ./runs { Run }

// Each ring is closed for you, may go in either direction, and may repeat its first point at its
// end.
pub data Polygon { outline: List<Point>, holes: List<List<Point>> = [] }

// A reserve is all the land in any of its polygons.
pub data Reserve { polygons: List<Polygon> }

// Returns a reserve that's in one piece.
pub fn Reserve.new(take outline: List<Point>, take holes: List<List<Point>> = []) -> Reserve {
  Reserve { polygons: [Polygon { outline, holes }] }
}

// Every ring's vertices, one ring after another, and the runs that make up those rings.
pub data Outlines { vertices: List<Point> = [], runs: List<Run> = [] }

pub fn Outlines.new(reserves: [Reserve]) -> Outlines fails TooLarge {
  var outlines = Outlines {}
  for number, reserve in reserves {
    for polygon in reserve.polygons { outlines.add_polygon(polygon, to_id(number)) }
  }

  outlines
}

// Returns a cell that holds every vertex.
pub fn Outlines.extent(self) -> Cell {
  if @vertices.is_empty() { return Cell { corner: Point { x: 0, y: 0 }, scale: 0 } }
  bounds = Bounds.of_points(@vertices)
  Cell.around(bounds.low, bounds.high)
}

fn Outlines.add_polygon(edit self, polygon: Polygon, reserve: u32) fails TooLarge {
  if polygon.outline.is_empty() { return }

  @add_ring(polygon.outline, reserve, is_hole: false)
  for hole in polygon.holes {
    if not hole.is_empty() { @add_ring(hole, reserve, is_hole: true) }
  }

  @runs[@runs.size - 1].ends = :polygon
}

fn Outlines.add_ring(edit self, ring: [Point], reserve: u32, is_hole: Bool) fails TooLarge {
  require not ring.is_empty()

  first = @vertices.size
  @vertices.extend(ring)
  if ring.size == 1 or ring[0] != ring[ring.size - 1] { @vertices.push(ring[0]) }
  last = Int(to_id(@vertices.size - 1))

  // A whole ring is crossed an even number of times from a point outside it, which a hole admits.
  for start in first..last by runs.max_edge_count {
    edge_count = u16(min(last - start, runs.max_edge_count))
    @runs.push(Run { start: u32(start), edge_count, reserve, parity: is_hole and start == first })
  }

  @runs[@runs.size - 1].ends = :ring
}
