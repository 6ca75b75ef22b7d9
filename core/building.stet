// Divides the map into quarters until each cell holds few edges.

import ./cell_tree { CellTree, Draft }
import ./clipping { Clipped }
import ./contents { Contents, Leaf }
import ./geometry { Cell, Point }
import ./ids { TooLarge, no_id, to_id }
import ./outlines { Outlines }
import ./runs { Run }

// These trade an index's size against its speed. They never change an answer.
pub data Options {
  // A cell with more edges than this is split.
  max_edges: Size = 16,
  // A cell that took this many splits to make isn't split again, however many edges it has.
  max_depth: Size = 16,
}

fn should_split(cell: Cell, depth: Int, edge_count: Int, options: Options) -> Bool {
  edge_count > options.max_edges and depth < options.max_depth and cell.scale > 0
}

pub fn build(take outlines: Outlines, options: Options) -> (CellTree<Leaf>, Contents)
    fails TooLarge {
  root = outlines.extent()
  var builder = Builder { options, draft: Draft<Leaf>.new(root) }
  builder.add_cell(root, Clipped { runs: outlines.runs }, outlines.vertices)
  contents = Contents {
    vertices: outlines.vertices,
    coverings: builder.coverings,
    runs: builder.runs,
  }

  (builder.draft.finish(), contents)
}

type Builder {
  options: Options,
  draft: Draft<Leaf>,
  coverings: List<u32> = [],
  runs: List<Run> = [],
}

fn Builder.add_cell(edit self, cell: Cell, clipped: Clipped, vertices: [Point]) fails TooLarge {
  decreases cell.scale

  if not should_split(cell, @draft.depth_of(cell), clipped.edge_count(), @options) {
    return @add_leaf(cell, clipped)
  }

  @draft.add_split(cell)
  var in_quarter = Clipped {}
  for quarter in 0..4 {
    part = cell.quarter(quarter)
    in_quarter.clip(clipped, cell, part, vertices)
    @add_cell(part, in_quarter, vertices)
  }
}

fn Builder.add_leaf(edit self, cell: Cell, clipped: Clipped) fails TooLarge {
  var leaf = Leaf { first_covering: to_id(@coverings.size), first_run: no_id }
  @coverings.extend(clipped.covering)
  @coverings.push(no_id)
  if not clipped.runs.is_empty() {
    leaf.first_run = to_id(@runs.size)
    @runs.extend(clipped.runs)
    @runs[@runs.size - 1].ends = :cell
  }

  @draft.add_leaf(cell, leaf)
}
