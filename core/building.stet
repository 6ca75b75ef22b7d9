// Divides the map into quarters until each cell holds few edges.

import parallel
import ./cell_tree { CellTree, Draft, Subtree, max_leaf_size }
import ./clipping { Clipped, Halves }
import ./geometry { Cell }
import ./ids { Span, TooLarge, to_id }
import ./listed { Listed }
import ./list_pool { ListPool }
import ./lists { Match, NewLists, tidy }
import ./lookup { Contents }
import ./moving { Move }
import ./outlines { Outlines }
import ./runs { Run }
import ./sides { row_size }
import ./sketch

// These trade an index's size against its speed. They never change an answer.
pub data Options {
  // A cell with more edges than this is split. If it's under 64, so is a cell with over 16 edges
  // that are in too many separate stretches to be tested all at once.
  max_edges: Size = 56,
  // A cell that took this many splits to make isn't split again, however many edges it has.
  max_depth: Size = 24,
  // Nor is one at this depth, if most of its edges start outside it. Splitting doesn't separate
  // long borders that run together, and each level doubles the cells along them.
  long_edge_depth: Size = 16,
}

fn Options.may_split(self, cell: Cell, depth: Int, clipped: Clipped) -> Bool {
  depth < @max_depth
    and cell.scale > 0
    and (depth < @long_edge_depth or 2 * clipped.vertex_count() > clipped.edge_count())
}

// Whether a cell with few enough edges is split anyway, if they don't fit in a sketch. Up to 16
// are quick enough one by one, and may be long ones that no split would separate.
fn Options.splits_to_fit(self, edge_count: Int) -> Bool {
  @max_edges < row_size and edge_count > 16
}

// A cell with no more edges than this is one tile, as more would cost more than they saved.
const tile_edges = 2048

// The top grid is as fine as it can be with this many vertices for each square.
const vertices_per_square = 32

pub fn build(take outlines: Outlines, options: Options) -> Contents fails TooLarge {
  root = outlines.extent()
  top_depth = cell_tree.grid_depth(root, outlines.vertices.size / vertices_per_square)
  var whole = Clipped { shapes: outlines.shapes.take() }
  built = build_tiles(root, 0, top_depth, edit whole, outlines, options)

  var table = take outlines.lists, all_runs = List<Run>()
  var subtrees = List<Subtree>(), moves = List<Move>()
  shapes_end = table.size
  for tile in take built {
    moves.push(Move {
      first_moved: shapes_end,
      lists_by: to_id(table.size - shapes_end),
      runs_by: to_id(all_runs.size),
    })

    table.extend(tile.lists)
    all_runs.extend(tile.runs)
    subtrees.push(tile.subtree)
  }

  _ = to_id(max(table.size, all_runs.size))
  table.shrink_to_fit()
  all_runs.shrink_to_fit()
  tree = CellTree(root, top_depth, subtrees, moves)
  Contents {
    tree,
    vertices: outlines.vertices,
    lists: table,
    runs: all_runs,
    given: outlines.given,
  }
}

type BuiltTile { subtree: Subtree, lists: List<Match>, runs: List<Run> }

// Builds the tiles in a cell, on all cores.
fn build_tiles(
  cell: Cell,
  depth: Int,
  top_depth: Int,
  edit clipped: Clipped,
  outlines: Outlines,
  options: Options,
) -> List<BuiltTile> fails TooLarge {
  decreases cell.scale

  is_crowded = clipped.edge_count() > max(tile_edges, options.max_edges)
  if not (is_crowded and depth < top_depth and options.may_split(cell, depth, clipped)) {
    var builder = Builder { options, draft: Draft(cell), lists: NewLists(outlines.lists.size) }
    builder.add_cell(cell, depth, edit clipped, outlines)
    return [
      BuiltTile {
        subtree: builder.draft.finish(),
        lists: builder.lists.finish(),
        runs: builder.listed_runs.finish(),
      },
    ]
  }

  var halves = List<Halves>(), built = List<BuiltTile>()
  clipped.halve(cell, outlines, edit halves)
  quarters = parallel.filled_by(4, quarter => {
    var in_quarter = Clipped {}
    in_quarter.clip(clipped, halves, cell, quarter, outlines)
    build_tiles(cell.quarter(quarter), depth + 1, top_depth, edit in_quarter, outlines, options)
  })

  for tiles in take quarters { built.append(tiles) }
  built
}

type Builder {
  options: Options,
  draft: Draft,
  lists: NewLists,
  known_unions: Map<(Span, Span), Span> = Map(),
  listed_runs: ListPool<Run> = ListPool(),
  // The rest is scratch space, which saves allocating it for each cell.
  runs: List<Run> = [],
  unions: List<Span> = [],
  matches: List<Match> = [],
  spares: List<(Clipped, List<Halves>)> = [],
}

fn Builder.add_cell(edit self, cell: Cell, depth: Int, edit clipped: Clipped, outlines: Outlines)
    fails TooLarge {
  decreases cell.scale

  may_split = @options.may_split(cell, depth, clipped)
  if not may_split or clipped.edge_count() <= @options.max_edges {
    clipped.list_runs(proof_only(cell), outlines, edit @runs)
    fits = sketch.has_room_for(clipped.covering.size, @runs)
    if fits or not may_split or not @options.splits_to_fit(clipped.edge_count()) {
      return @add_leaf(cell, clipped.covering, fits, outlines)
    }
  }

  @draft.add_split(cell)
  var (in_quarter, halves) = @spares.pop() else (Clipped {}, [])
  clipped.halve(cell, outlines, edit halves)
  for quarter in 0..4 {
    in_quarter.clip(clipped, halves, cell, quarter, outlines)
    @add_cell(cell.quarter(quarter), depth + 1, edit in_quarter, outlines)
  }

  @spares.push((in_quarter, halves))
}

// Adds the leaf whose runs are in `runs`.
fn Builder.add_leaf(edit self, cell: Cell, covered_by: [Match], fits: Bool, outlines: Outlines)
    fails TooLarge {
  covering = @lists.add(covered_by)
  var bytes = [u8(0); max_leaf_size]
  if not (fits and sketch.can_name(covering.count, @runs)) {
    // Leaves along a long edge have the same runs, so those are shared too.
    Listed { covering, runs: Span(@listed_runs.add(@runs), @runs.size) }.write(edit bytes)
    return @draft.add_leaf(cell, bytes, listed.size)
  }

  @unions.clear()
  if sketch.has_unions(covering.count) {
    for run in @runs {
      if run.ends is not :polygon { continue }
      @unions.push(@known_unions.get_or_insert_by((covering, run.reserves), () => {
        @matches.clear()
        @matches.extend(covered_by)
        @matches.extend(run.reserves.of(outlines.lists))
        tidy(edit @matches)
        @lists.add(@matches)
      }))
    }
  }

  size = sketch.draw(cell, @runs, covering, @unions, outlines.vertices, edit bytes)
  @draft.add_leaf(cell, bytes, size)
}
