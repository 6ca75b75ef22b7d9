// Decides which polygons hold a point, from just the edges that pass through its cell.
//
// A ring *admits* a point if it's an outline with the point inside, or a hole with the point
// outside. A polygon holds the points that each of its rings admits or touches. Rings are counted
// separately, so that two holes that overlap don't cancel out.
//
// A ring admits a point if it admits the cell's corner and is crossed an even number of times on
// the way from there, or if neither is so. The way has two halves: the corner's ray to the west,
// and the point's. The builder counts the corner's half in advance, so a lookup only counts its
// own.

import ./counting { Probe, Reading, is_met }
import ./geometry { Cell, Point, crosses_ray, is_on_edge }
import ./ids { Span }
import ./lists { are_owners }
import ./matching { Match }
import ./verdicts { verdict }

// The largest thing that a run is the last part of, in its cell.
pub type Ending = nothing | ring | polygon

// Consecutive edges of one ring. A cell's runs are grouped by polygon, and then by ring.
pub data Run {
  start: u32,  // The position of its first vertex.
  reserves: Span,
  edge_count: u16,
  // For a ring's last run, whether the ring admits the cell's corner, flipped for each time that
  // the corner's ray crosses the ring's runs. It's false for the others.
  parity: Bool = false,
  ends: Ending = :nothing,
}

// Whether it can take in the edges from `start` on, which needs them to carry on from its own.
pub fn Run.can_join(self, start: u32, edge_count: Int) -> Bool {
  @ends is :nothing
    and Int(@start) + @edge_count == start
    and @edge_count + edge_count <= u16.max_value()
}

// Returns the run's vertices, of which there's one more than it has edges.
pub fn Run.path(self, vertices: [Point]) -> [Point] {
  from vertices

  vertices[Int(@start)..Int(@start) + @edge_count + 1]
}

pub data Crossings { is_odd: Bool, touches: Bool }

// Counts how often a path crosses the ray that goes west from a point in the cell, and notices if
// it touches the point.
pub inline fn count_crossings(path: [Point], cell: Cell, point: Point) -> Crossings {
  require not path.is_empty()
  claim never panics
  claim result.is_odd == flips_up_to(path, path.size - 1, cell, point)
  claim result.touches == any i in 1..path.size { is_on_edge(path[i - 1], path[i], point) }

  var is_odd = one_tail_crosses(path, cell, point)
  var touches = false
  for i in 1..path.size {
    invariant (is_odd != flips_up_to(path, i - 1, cell, point))
      == one_tail_crosses(path[i - 1..], cell, point)

    (a, b) = (path[i - 1], path[i])
    if min(a.y, b.y) <= point.y <= max(a.y, b.y) {
      is_odd = is_odd != crosses_ray(a, b, point)
      touches = touches | is_on_edge(a, b, point)
    }
  }

  Crossings { is_odd, touches }
}

// The rest of a ring may cross the ray too, west of the cell. To stand in for it, each end of a
// path that's west of the cell gets a tail that goes north forever.
fn one_tail_crosses(path: [Point], cell: Cell, point: Point) -> Bool {
  require not path.is_empty()

  tail_crosses_ray(path[0], cell, point) != tail_crosses_ray(path[path.size - 1], cell, point)
}

pub fn tail_crosses_ray(end: Point, cell: Cell, point: Point) -> Bool {
  (end.x < cell.corner.x) & (end.y <= point.y)
}

// What a probe reads from the first `count` of a cell's runs.
pub spec fn read_runs(runs: [Run], count: Int, probe: Probe) -> Reading {
  if count <= 0 or count > runs.size { return Reading {} }
  run = runs[count - 1]
  read_runs(runs, count - 1, probe)
    .add(probe.count_run(run.start, run.start + run.edge_count))
    .close(run.parity, run.ends, probe.asks_about(run.reserves))
}

// Whether each run has edges, all of which pass through the cell, and a list of reserves.
pub spec fn are_in_cell(runs: [Run], cell: Cell, vertices: [Point], table: [Match]) -> Bool {
  every run in runs {
    run.edge_count > 0
      and are_owners(table, run.reserves)
      and every at in run.start..run.start + run.edge_count { is_met(cell, vertices, at) }
  }
}

// Whether no polygon is left unfinished.
pub spec fn are_closed(runs: [Run]) -> Bool {
  runs.is_empty() or runs[runs.size - 1].ends is :polygon
}

pub spec fn edge_total(runs: [Run]) -> Int { runs.sum(run => Int(run.edge_count)) }

// Adds the reserves of each polygon that holds the point, and flags them if it's on its boundary.
internal inline fn add_holders(
  runs: [Run],
  vertices: [Point],
  table: [Match],
  cell: Cell,
  point: Point,
  edit out: List<Match>,
) {
  proved require cell.holds(point) and are_in_cell(runs, cell, vertices, table)
  claim never panics
  claim every reserve: u32 {
    reading = read_runs(runs, runs.size, Probe { vertices, table, cell, point, reserve })
    verdict(out, reserve) == reading.added_to(verdict(old out, reserve))
  }

  var is_admitted = false, touches_ring = false
  var is_held = true, touches_polygon = false
  for i, run in runs {
    invariant every reserve: u32 {
      reading = read_runs(runs, i, Probe { vertices, table, cell, point, reserve })
      reading.ring == Crossings { is_odd: is_admitted, touches: touches_ring }
        and reading.is_held == is_held
        and reading.touches == touches_polygon
        and verdict(out, reserve) == reading.added_to(verdict(old out, reserve))
    }

    crossings = count_crossings(run.path(vertices), cell, point)
    prove every reserve: u32 {
      Probe { vertices, table, cell, point, reserve }.count_run(
        run.start,
        run.start + run.edge_count,
      ) == crossings
    } by {
      a_path_is_a_run(
        Probe { vertices, table, cell, point, reserve },
        run.path(vertices),
        run.start,
        run.edge_count,
      )
    }

    is_admitted = is_admitted != (run.parity != crossings.is_odd)
    touches_ring = touches_ring | crossings.touches
    if run.ends is :nothing { continue }

    is_held = is_held & (is_admitted | touches_ring)
    touches_polygon = touches_polygon | touches_ring
    (is_admitted, touches_ring) = (false, false)
    if run.ends is :ring { continue }

    if is_held { lists.add(table, run.reserves, touches_polygon, edit out) }
    (is_held, touches_polygon) = (true, false)
  }
}

// What an edge adds to a point's count. Where two edges join, their tails cancel, so a path only
// has those at its ends and a whole ring has none. laws.stet shows why a cell's own edges are
// enough.
pub fn flips(cell: Cell, a: Point, b: Point, point: Point) -> Bool {
  crosses_ray(a, b, point) != (tail_crosses_ray(a, cell, point) != tail_crosses_ray(b, cell, point))
}

// Whether an odd number of the edges up to the vertex at `last` flip the count.
spec fn flips_up_to(path: [Point], last: Int, cell: Cell, point: Point) -> Bool {
  if last <= 0 or last >= path.size { return false }
  flips_up_to(path, last - 1, cell, point) != flips(cell, path[last - 1], path[last], point)
}

proof fn a_path_is_a_run(probe: Probe, path: [Point], start: Int, last: Int) {
  require probe.tails.is_empty(), 0 <= last < path.size
  require every i in 0..path.size { path[i] == probe.vertex(start + i) }
  decreases last
  claim probe.count_run(start, start + last).is_odd
    == flips_up_to(path, last, probe.cell, probe.point)
  claim probe.count_run(start, start + last).touches
    == any i in 1..last + 1 { is_on_edge(path[i - 1], path[i], probe.point) }

  if last > 0 {
    a_path_is_a_run(probe, path, start, last - 1)
    unfold probe.edge(start + last - 1)
  }
}

pub proof fn later_runs_change_nothing(runs: [Run], other: [Run], count: Int, probe: Probe) {
  require 0 <= count <= min(runs.size, other.size), every i in 0..count { runs[i] == other[i] }
  decreases count
  claim read_runs(runs, count, probe) == read_runs(other, count, probe)

  if count > 0 { later_runs_change_nothing(runs, other, count - 1, probe) }
}
