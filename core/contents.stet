// What the tree's leaves hold, and the answer that a leaf gives for a point.

import ./geometry { Cell, Point }
import ./ids { no_id }
import ./runs { Run }

// A reserve that contains a point. It's named by its position in the list that the index was given.
pub data Match { reserve: u32, is_on_boundary: Bool }

// Where a leaf's two lists start. `first_run` is `no_id` if no boundary passes through the leaf.
pub data Leaf { first_covering: u32, first_run: u32 }

pub data Contents {
  vertices: List<Point>,
  // Lists of the reserves that cover a whole leaf. Each is in order, and ends with `no_id`.
  coverings: List<u32>,
  // Lists of the runs in a leaf. The last of each ends its `:cell`.
  runs: List<Run>,
}

// Adds the reserves that contain a point of the leaf, in order.
pub inline fn Contents.add_matches(
  self,
  leaf: Leaf,
  cell: Cell,
  point: Point,
  edit out: List<Match>,
) {
  first = out.size
  var next = Int(leaf.first_covering)
  if leaf.first_run != no_id {
    runs.each_holder(@runs[leaf.first_run..], @vertices, cell, point, (reserve, is_on_boundary) => {
      while @coverings[next] <= reserve {
        out.push(Match { reserve: @coverings[next], is_on_boundary: false })
        next += 1
      }

      // Another of the reserve's polygons may hold the point too.
      if out.size > first and out[out.size - 1].reserve == reserve {
        if is_on_boundary { out[out.size - 1].is_on_boundary = true }
      } else {
        out.push(Match { reserve, is_on_boundary })
      }
    })
  }

  while @coverings[next] != no_id {
    out.push(Match { reserve: @coverings[next], is_on_boundary: false })
    next += 1
  }
}

pub inline fn Contents.prefetch_lists(self, leaf: Leaf) {
  @coverings.prefetch(leaf.first_covering)
  if leaf.first_run != no_id {
    @runs.prefetch(leaf.first_run)
    @runs.prefetch(Int(leaf.first_run) + 2)
  }
}

pub inline fn Contents.prefetch_vertices(self, leaf: Leaf) {
  if leaf.first_run == no_id { return }

  for run in @runs[leaf.first_run..] {
    @vertices.prefetch(run.start)
    @vertices.prefetch(Int(run.start) + run.edge_count / 2)
    @vertices.prefetch(Int(run.start) + run.edge_count)
    if run.ends is :cell { return }
  }
}
