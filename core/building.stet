// Divides the map into quarters until each cell holds few edges.

import ./cell_tree { CellTree, Draft, max_leaf_size }
import ./clipping { Clipped, Halves }
import ./geometry { Cell }
import ./ids { Span, TooLarge }
import ./leaves { Contents, Listed }
import ./list_pool { ListPool }
import ./lists { NewLists }
import ./outlines { Outlines }
import ./runs { Run }
import ./sides { row_size }
import ./sketch

// These trade an index's size against its speed. They never change an answer.
pub data Options {
  // A cell with more edges than this is split. If it's under 64, so is a cell whose edges are in
  // too many separate stretches to be tested all at once.
  max_edges: Size = 56,
  // A cell that took this many splits to make isn't split again, however many edges it has.
  max_depth: Size = 16,
}

fn Options.may_split(self, cell: Cell, depth: Int) -> Bool { depth < @max_depth and cell.scale > 0 }

pub fn build(take outlines: Outlines, options: Options) -> (CellTree, Contents) fails TooLarge {
  root = outlines.extent()
  var builder = Builder { options, draft: Draft(root), coverings: NewLists(outlines.lists.size) }
  var whole = Clipped { shapes: outlines.shapes }
  builder.add_cell(root, 0, edit whole, outlines)
  contents = Contents {
    vertices: outlines.vertices,
    lists: outlines.lists + builder.coverings.finish(),
    runs: builder.listed_runs.finish(),
  }

  (builder.draft.finish(), contents)
}

type Builder {
  options: Options,
  draft: Draft,
  coverings: NewLists,
  listed_runs: ListPool<Run> = ListPool(),
  // The rest is scratch space, which saves allocating it for each cell.
  runs: List<Run> = [],
  spares: List<(Clipped, List<Halves>)> = [],
}

fn Builder.add_cell(edit self, cell: Cell, depth: Int, edit clipped: Clipped, outlines: Outlines)
    fails TooLarge {
  decreases cell.scale

  may_split = @options.may_split(cell, depth)
  if not may_split or clipped.edge_count() <= @options.max_edges {
    clipped.list_runs(outlines, edit @runs)
    fits = sketch.has_room_for(@runs)
    if fits or not may_split or @options.max_edges >= row_size {
      return @add_leaf(cell, @coverings.add(clipped.covering), fits, outlines)
    }
  }

  @draft.add_split(cell)
  var (in_quarter, halves) = @spares.pop() else (Clipped {}, [])
  clipped.halve(cell, outlines, edit halves)
  for quarter in 0..4 {
    in_quarter.clip(clipped, halves, cell, quarter, outlines)
    @add_cell(cell.quarter(quarter), depth + 1, edit in_quarter, outlines)
  }

  @spares.push((in_quarter, halves))
}

// Adds the leaf whose runs are in `runs`.
fn Builder.add_leaf(edit self, cell: Cell, covering: Span, fits: Bool, outlines: Outlines)
    fails TooLarge {
  var bytes = [u8(0); max_leaf_size]
  if fits and sketch.draw(cell, covering, @runs, outlines.vertices, edit bytes) is some(size) {
    return @draft.add_leaf(cell, bytes, size)
  }

  // Leaves along a long edge have the same runs, so those are shared too.
  listed = Listed { covering, runs: Span(@listed_runs.add(@runs), @runs.size) }
  size = listed.write(edit bytes)
  @draft.add_leaf(cell, bytes, size)
}
