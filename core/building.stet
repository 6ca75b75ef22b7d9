// Divides the map into quarters until each cell holds few edges.

import ./cell_tree { CellTree, Draft }
import ./clipping { Clipped, Halves }
import ./contents { Contents, Leaf }
import ./geometry { Cell, Point }
import ./ids { TooLarge, no_id }
import ./list_pool { ListPool }
import ./lists { NewLists }
import ./outlines { Outlines }
import ./runs { Run }

// These trade an index's size against its speed. They never change an answer.
pub data Options {
  // A cell with more edges than this is split.
  max_edges: Size = 16,
  // A cell that took this many splits to make isn't split again, however many edges it has.
  max_depth: Size = 16,
}

fn should_split(cell: Cell, depth: Int, edge_count: Int, options: Options) -> Bool {
  edge_count > options.max_edges and depth < options.max_depth and cell.scale > 0
}

pub fn build(take outlines: Outlines, options: Options) -> (CellTree<Leaf>, Contents)
    fails TooLarge {
  root = outlines.extent()
  var builder = Builder {
    options,
    draft: Draft(root),
    coverings: NewLists(outlines.lists.size),
    runs: ListPool(),
  }

  var whole = Clipped { shapes: outlines.shapes }
  builder.add_cell(root, edit whole, outlines)
  contents = Contents {
    vertices: outlines.vertices,
    lists: outlines.lists + builder.coverings.finish(),
    runs: builder.runs.finish(),
  }

  (builder.draft.finish(), contents)
}

type Builder {
  options: Options,
  draft: Draft<Leaf>,
  coverings: NewLists,
  runs: ListPool<Run>,
  // Scratch space from cells that are finished, which saves allocating it for each.
  spares: List<(Clipped, List<Halves>)> = [],
}

fn Builder.add_cell(edit self, cell: Cell, edit clipped: Clipped, outlines: Outlines)
    fails TooLarge {
  decreases cell.scale

  if not should_split(cell, @draft.depth_of(cell), clipped.edge_count(), @options) {
    return @add_leaf(cell, edit clipped, outlines)
  }

  @draft.add_split(cell)
  var (in_quarter, halves) = @spares.pop() else (Clipped {}, [])
  clipped.halve(cell, outlines, edit halves)
  for quarter in 0..4 {
    in_quarter.clip(clipped, halves, cell, quarter, outlines)
    @add_cell(cell.quarter(quarter), edit in_quarter, outlines)
  }

  @spares.push((in_quarter, halves))
}

fn Builder.add_leaf(edit self, cell: Cell, edit clipped: Clipped, outlines: Outlines)
    fails TooLarge {
  var leaf = Leaf { covering: @coverings.add(clipped.covering), first_run: no_id }

  // Leaves along a long edge have the same runs, so those are shared too.
  var marked = List<Run>()
  clipped.list_runs(outlines, edit marked)
  if not marked.is_empty() {
    marked[marked.size - 1].ends = :cell
    leaf.first_run = @runs.add(marked)
  }

  @draft.add_leaf(cell, leaf)
}
