// What the tree's leaves hold, and the answer that a leaf gives for a point.

import ./geometry { Cell, Point }
import ./ids { Span, no_id }
import ./lists { Match }
import ./runs { Run }

// The reserves that cover a whole leaf, and where its runs start. `first_run` is `no_id` if no
// boundary passes through the leaf.
pub data Leaf { covering: Span, first_run: u32 }

pub data Contents {
  vertices: List<Point>,
  lists: List<Match>,
  // Lists of the runs in a leaf. The last of each ends its `:cell`.
  runs: List<Run>,
}

// Sets `out` to the reserves that contain a point of the leaf, in order.
pub inline fn Contents.find(self, leaf: Leaf, cell: Cell, point: Point, edit out: List<Match>) {
  out.clear()
  out.extend(leaf.covering.of(@lists))
  if leaf.first_run == no_id { return }

  runs.each_holder(@runs[leaf.first_run..], @vertices, cell, point, (reserves, is_on_boundary) => {
    for found in reserves.of(@lists) { out.push(Match { ..found, is_on_boundary }) }
  })

  lists.tidy(edit out)
}

pub inline fn Contents.prefetch_lists(self, leaf: Leaf) {
  @lists.prefetch(leaf.covering.start)
  if leaf.first_run != no_id {
    @runs.prefetch(leaf.first_run)
    @runs.prefetch(Int(leaf.first_run) + 2)
  }
}

pub inline fn Contents.prefetch_vertices(self, leaf: Leaf) {
  if leaf.first_run == no_id { return }

  for run in @runs[leaf.first_run..] {
    @vertices.prefetch(run.start)
    @vertices.prefetch(Int(run.start) + run.edge_count / 2)
    @vertices.prefetch(Int(run.start) + run.edge_count)
    if run.ends is :cell { return }
  }
}
