// Divides the map into quarters until each cell holds few edges.

part specs/building, proofs/placing

import parallel
import ./borders { Borders, a_longer_table_will_do }
import ./cell_tree { CellTree, Draft, Node, Subtree, leaf_node, max_leaf_size }
import ./clipping { Clipped, Halves, are_exact }
import ./counting { Probe }
import ./exact
import ./geometry { Cell, Point, Quarter }
import ./ids { Span, TooLarge, has_at, to_id }
import ./laws
import ./leaves { Tables }
import ./list_pool { ListPool }
import ./listed { Listed }
import ./lists { NewLists }
import ./lookup { Contents }
import ./matching { Match }
import ./moving { Move }
import ./outlines { Outlines, Reserve, a_shape_is_in_its_bounds }
import ./runs { Run, are_closed, are_in_cell, edge_total }
import ./sides { row_size }
import ./sketch { Drawing, Sketch, polygon_count }
import ./verdicts

// These trade an index's size against its speed. They never change an answer. docs/costs.md gives
// the price of each, which can be steep.
pub data Options {
  // A cell with more edges than this is split. If it's under 64, so is a cell with over 16 edges
  // that are in too many separate runs to be tested all at once, as long as that helps.
  max_edges: Size = 56,
  // A cell that took this many splits to make isn't split again, however many edges it has.
  max_depth: Size = 24,
  // Nor is one at this depth, unless most of its edges start inside it. Splitting doesn't separate
  // long borders that run together, and each level doubles the cells along them.
  long_edge_depth: Size = 16,
}

fn Options.may_split(self, cell: Cell, depth: Int, clipped: Clipped) -> Bool {
  claim if result { cell.scale > 0 and depth < @max_depth }
  claim every outlines: Outlines {
    if clipped.is_exact(cell, outlines) { result != @is_limit(cell, depth, clipped, outlines) }
  } by {
    clipping.the_starts_are_counted(clipped, cell, outlines)
  }

  depth < @max_depth
    and cell.scale > 0
    and (depth < @long_edge_depth or clipped.most_start_inside())
}

// Whether a cell with few enough edges is split anyway, if they don't fit in a sketch. Up to 16
// are quick enough one by one. Long edges that the last split left together may stay together at
// any depth, and each level would double the cells along them.
fn Options.splits_to_fit(self, clipped: Clipped, parent_edge_count: Int?) -> Bool {
  edge_count = clipped.edge_count()
  @max_edges < row_size
    and edge_count > 16
    and (parent_edge_count != edge_count or clipped.most_start_inside())
}

// A cell with no more edges than this is one tile, as more would cost more than they saved.
const tile_edges = 2048

// The top grid is as fine as it can be with this many vertices for each square.
const vertices_per_square = 32

pub fn build(reserves: [Reserve], options: Options) -> Contents fails TooLarge {
  claim if succeeds { result.given == reserves and result.options == options }
  claim if succeeds { reserves.size <= u32.max_value() }

  outlines = Outlines.new(reserves)
  root = outlines.extent()
  top_depth = cell_tree.grid_depth(root, outlines.vertices.size / vertices_per_square)
  var whole = Clipped.whole(outlines)

  // Much of the work on the borders only uses one core.
  (borders, built) = parallel.both_complete(
    () => Borders(outlines),
    () => build_tiles(root, 0, top_depth, edit whole, outlines, options),
  )

  spec (given, tiles) = (outlines, built)
  Joined { table, all_runs, subtrees, moves } = join_tiles(built, take outlines.lists)
  tree = CellTree(root, top_depth, subtrees, moves)
  spec tables = Tables {
    vertices: given.vertices,
    lists: table,
    runs: all_runs,
    given: reserves,
    options,
    root_scale: root.scale,
  }

  proof the_index_is_exact(tables, tree, given, tiles, moves)
  proof a_longer_table_will_do(borders, given.vertices, given.lists, table, reserves)
  Contents(tree, outlines.vertices, table, all_runs, borders, proof_only(tables))
}

type BuiltTile { subtree: Subtree, lists: List<Match>, runs: List<Run> }

// The whole index's lists and runs, and each tile's cells with the move that its leaves need.
type Joined { table: List<Match>, all_runs: List<Run>, subtrees: List<Subtree>, moves: List<Move> }

// Puts the tiles' runs end to end, and their lists after the shapes'.
fn join_tiles(take tiles: List<BuiltTile>, take shape_lists: List<Match>) -> Joined fails TooLarge {
  claim if succeeds { result.has(old tiles, old shape_lists) }
  claim if succeeds {
    max(result.table.size, result.all_runs.size) <= u32.max_value()
  }

  first_moved = shape_lists.size
  var joined = Joined { table: shape_lists, all_runs: [], subtrees: [], moves: [] }
  for tile in take tiles {
    joined.moves.push(Move {
      first_moved,
      lists_by: to_id(joined.table.size - first_moved),
      runs_by: to_id(joined.all_runs.size),
    })

    joined.table.extend(tile.lists)
    joined.all_runs.extend(tile.runs)
    joined.subtrees.push(tile.subtree)
  }

  _ = to_id(max(joined.table.size, joined.all_runs.size))
  joined.table.shrink_to_fit()
  joined.all_runs.shrink_to_fit()
  joined
}

// Builds the tiles in a cell, on all cores.
fn build_tiles(
  cell: Cell,
  depth: Int,
  top_depth: Int,
  edit clipped: Clipped,
  outlines: Outlines,
  options: Options,
) -> List<BuiltTile> fails TooLarge {
  proved require clipped.is_exact(cell, outlines) and depth <= options.max_depth
  decreases 2 * cell.scale + 1
  claim if succeeds {
    are_tiles(result, cell, outlines, options, cell.scale + depth)
  }

  claim if succeeds and options.is_limit(cell, depth, old clipped, outlines) {
    result.size == 1 and result[0].subtree.leaves.size == 1
  }

  is_crowded = clipped.edge_count() > max(tile_edges, options.max_edges)
  if not (is_crowded and depth < top_depth and options.may_split(cell, depth, clipped)) {
    proof laws.a_cell_is_its_own_subcell(cell)
    return [build_tile(cell, depth, edit clipped, outlines, options)]
  }

  var halves = List<Halves>(), built = List<BuiltTile>()
  clipped.halve(cell, outlines, edit halves)
  parent = Parent { cell, depth, clipped, halves, outlines, options }
  quarters = parallel.filled_by(4, quarter => parent.build_quarter(quarter, top_depth))
  prove every quarter in 0..4 {
    if quarters[quarter] is some(tiles) {
      are_tiles(tiles, cell.quarter(quarter), outlines, options, cell.scale + depth)
    }
  }

  for quarter, in_quarter in take quarters {
    invariant are_tiles_within(built, cell, outlines, options, cell.scale + depth)
    invariant every point: Point {
      if cell.has_in_quarters(point, quarter) { have_point(built, point) }
    }

    tiles = take in_quarter else fail TooLarge {}
    prove every tile in tiles { cell.has_subcell(tile.subtree.cell) } by {
      laws.a_cell_is_its_own_subcell(cell)
      laws.a_quarter_is_a_subcell(cell, cell, quarter)
      laws.a_subcell_of_a_subcell(cell, cell.quarter(quarter), tile.subtree.cell)
    }

    built.append(tiles)
  }

  built
}

// A cell whose quarters are ready to be built side by side.
type Parent {
  cell: Cell,
  depth: Int,
  clipped: read Clipped,
  halves: [Halves],
  outlines: read Outlines,
  options: Options,
} where cell.scale > 0
  claim @clipped.is_exact(@cell, @outlines)
    and @clipped.is_halved(@halves, @cell, @outlines.vertices)
  claim @depth < @options.max_depth

// Returns none where `build_tiles` fails, since a proof can't follow a parallel pass that may fail.
fn Parent.build_quarter(self, quarter: Quarter, top_depth: Int) -> List<BuiltTile>? {
  decreases 2 * @cell.scale
  claim if result is some(tiles) {
    are_tiles(tiles, @cell.quarter(quarter), @outlines, @options, @cell.scale + @depth)
  }

  var in_quarter = Clipped {}
  in_quarter.clip(@clipped, @halves, @cell, quarter, @outlines)
  build_tiles(
    @cell.quarter(quarter),
    @depth + 1,
    top_depth,
    edit in_quarter,
    @outlines,
    @options,
  ) catch _ {
    return none
  }
}

fn build_tile(
  cell: Cell,
  depth: Int,
  edit clipped: Clipped,
  outlines: Outlines,
  options: Options,
) -> BuiltTile fails TooLarge {
  proved require clipped.is_exact(cell, outlines) and depth <= options.max_depth
  claim if succeeds { result.subtree.cell == cell and result.subtree.is_sound() }
  claim if succeeds and options.is_limit(cell, depth, old clipped, outlines) {
    result.subtree.leaves.size == 1
  }

  claim if succeeds { result.is_right(outlines, options, cell.scale + depth) }

  var builder = Builder { options, draft: Draft(cell), lists: NewLists(outlines.lists.size) }
  builder.add_cell(cell, depth, edit clipped, none, outlines)
  BuiltTile {
    subtree: builder.draft.finish(),
    lists: builder.lists.finish(),
    runs: builder.listed_runs.finish(),
  }
}

type Builder {
  options: Options,
  draft: Draft,
  lists: NewLists,
  known_unions: Map<(Span, Span), Span> = Map(),
  listed_runs: ListPool<Run> = ListPool(),
  // The rest is scratch space, which saves allocating it for each cell.
  runs: List<Run> = [],
  unions: List<Span> = [],
  matches: List<Match> = [],
  spares: List<(Clipped, List<Halves>)> = [],
}

fn Builder.add_cell(
  edit self,
  cell: Cell,
  depth: Int,
  edit clipped: Clipped,
  parent_edge_count: Int?,
  outlines: Outlines,
) fails TooLarge {
  spec is_limit = (old @options).is_limit(cell, depth, old clipped, outlines)
  spec had = (old @draft).leaves.size

  proved require clipped.is_exact(cell, outlines) and depth <= @options.max_depth
  decreases cell.scale
  claim @keeps(old self)
  claim if succeeds and (old @draft).is_ready_for(cell) {
    @draft.is_sound() and @draft.to_come == (old @draft).to_come[1..]
  }

  claim every placement: Placement {
    if succeeds
        and @is_placed(placement, outlines)
        and placement.tables.root_scale == cell.scale + depth
        and (old self).is_right(placement) {
      @is_right(placement)
    }
  }

  // A cell at a limit is a leaf. Short of one, a cell with too many edges is split.
  claim if succeeds { @draft.leaves.size > had }
  claim if succeeds and is_limit { @draft.leaves.size == had + 1 }
  claim if succeeds and not is_limit and (old clipped).edge_total() > @options.max_edges {
    @draft.leaves.size >= had + 4
  }

  may_split = @options.may_split(cell, depth, clipped)
  edge_count = clipped.edge_count()
  if not may_split or edge_count <= @options.max_edges {
    clipped.list_runs(proof_only(cell), outlines, edit @runs)
    fits = sketch.has_room_for(clipped.covering.size, @runs)
    if fits or not may_split or not @options.splits_to_fit(clipped, parent_edge_count) {
      return @add_leaf(cell, clipped.covering, fits, outlines)
    }
  }

  @draft.add_split(cell)
  var (in_quarter, halves) = @spares.pop() else (Clipped {}, [])
  clipped.halve(cell, outlines, edit halves)
  for quarter in 0..4 {
    invariant @keeps(old self) and @draft.leaves.size >= (old @draft).leaves.size + quarter
    invariant if (old @draft).is_ready_for(cell) {
      @draft.is_sound()
        and @draft.to_come == cell_tree.quarters(cell)[quarter..] + (old @draft).to_come[1..]
    }

    in_quarter.clip(clipped, halves, cell, quarter, outlines)
    @add_cell(cell.quarter(quarter), depth + 1, edit in_quarter, edge_count, outlines)
  }

  @spares.push((in_quarter, halves))
}

// Adds the leaf whose runs are in `runs`.
fn Builder.add_leaf(edit self, cell: Cell, covered_by: [Match], fits: Bool, outlines: Outlines)
    fails TooLarge {
  proved require fits == sketch.has_room(covered_by.size, @runs)
  proved require are_exact(@runs, covered_by, cell, outlines)
  claim if succeeds { @draft.leaves.size == (old @draft).leaves.size + 1 }
  claim @keeps(old self)
  claim if succeeds and (old @draft).is_ready_for(cell) {
    @draft.is_sound() and @draft.to_come == (old @draft).to_come[1..]
  }

  claim every placement: Placement {
    if succeeds
        and @is_placed(placement, outlines)
        and placement.allows(old @runs, covered_by, cell, outlines)
        and (old self).is_right(placement) {
      @is_right(placement)
    }
  }

  proof the_covering_reserves_exist(outlines, @runs, covered_by, cell)

  covering = @add_list(covered_by, proof_only(outlines))
  var bytes = [u8(0); max_leaf_size]
  if not (fits and sketch.can_name(covering.count, @runs)) {
    // Leaves along a long edge have the same runs, so those are shared too.
    spans = Listed { covering, runs: Span(@listed_runs.add(@runs), @runs.size) }
    spans.write(edit bytes)
    spec node = leaf_node(cell, bytes, listed.size)
    prove every placement: Placement {
      if @is_placed(placement, outlines) and placement.allows(@runs, covered_by, cell, outlines) {
        placement.is_leaf(node)
      }
    } by {
      a_listed_leaf_is_right(placement, outlines, @runs, covered_by, spans, node)
    }

    return @draft.add_leaf(cell, bytes, listed.size)
  }

  @unions.clear()
  if sketch.has_unions(covering.count) { @add_unions(covering, covered_by, outlines) }
  size = sketch.draw(cell, @runs, covering, @unions, outlines.vertices, edit bytes)
  spec drawing = Drawing { cell, runs: @runs, covering, unions: @unions }
  prove every placement: Placement {
    if @is_placed(placement, outlines)
        and placement.allows(@runs, covered_by, cell, outlines)
        and (old self).is_right(placement) {
      @has_unions(placement)
        and size <= max_leaf_size
        and placement.is_leaf(leaf_node(cell, bytes, size))
    }
  } by {
    prove placement.is_list(covering, covered_by)
    sketch.a_drawing_is_kept(drawing, bytes, leaf_node(cell, bytes, size).bytes, outlines.vertices)
    a_sketch_is_right(placement, outlines, drawing, covered_by, leaf_node(cell, bytes, size))
  }

  @draft.add_leaf(cell, bytes, size)
}

inline fn Builder.add_list(edit self, matches: [Match], outlines: ProofOnly<Outlines>) -> Span
    fails TooLarge {
  claim @keeps(old self) and if succeeds { result.count == matches.size }
  claim every placement: Placement {
    if succeeds and @is_placed(placement, outlines) and outlines.could_list(matches) {
      placement.is_list(result, matches)
    }
  }

  @lists.add(matches)
}

// Gives each polygon of `runs` a list of its own reserves together with the covering ones.
inline fn Builder.add_unions(edit self, covering: Span, covered_by: [Match], outlines: Outlines)
    fails TooLarge {
  spec are_short =
    sketch.has_unions(covering.count) and sketch.are_nameable(covering.count, old @runs)

  proved require @unions.is_empty()
  proved require outlines.could_list(covered_by)
    and covering.count == covered_by.size
    and every run in @runs { lists.is_list(outlines.lists, run.reserves) }
  claim @keeps(old self) and if succeeds { @unions.size == polygon_count(@runs, @runs.size) }
  claim every placement: Placement {
    if succeeds
        and @is_placed(placement, outlines)
        and placement.is_list(covering, covered_by)
        and (old self).has_unions(placement) {
      @has_unions(placement)
        and placement.are_unions(@unions, covering, @runs, @runs.size)
        and every union in @unions { not are_short or sketch.can_be_entry(union) }
    }
  }

  for number in 0..@runs.size {
    invariant @keeps(old self) and @unions.size == polygon_count(@runs, number)
    invariant every placement: Placement {
      if @is_placed(placement, outlines)
          and placement.is_list(covering, covered_by)
          and (old self).has_unions(placement) {
        @has_unions(placement)
          and placement.are_unions(@unions, covering, @runs, number)
          and every union in @unions { not are_short or sketch.can_be_entry(union) }
      }
    }

    run = @runs[number]
    if run.ends is :polygon {
      union = @union_of(covering, covered_by, run.reserves, outlines)
      @unions.push(union)
    }
  }
}

inline fn Builder.union_of(
  edit self,
  covering: Span,
  covered_by: [Match],
  reserves: Span,
  outlines: Outlines,
) -> Span fails TooLarge {
  proved require outlines.could_list(covered_by)
    and covering.count == covered_by.size
    and lists.is_list(outlines.lists, reserves)
  claim @keeps(old self)
  claim every placement: Placement {
    if succeeds
        and @is_placed(placement, outlines)
        and placement.is_list(covering, covered_by)
        and (old self).has_unions(placement) {
      @has_unions(placement)
        and placement.is_union(result, covering, reserves)
        and result.count <= covering.count + reserves.count
    }
  } by {
    unfold placement.is_union(result, covering, reserves)
  }

  if @known_unions.get((covering, reserves)) is some(union) { return union }

  var matches = @matches.take()
  matching.unite(covered_by, reserves.of(outlines.lists), edit matches)
  union = @add_list(matches, proof_only(outlines))

  @matches = matches
  @known_unions.put((covering, reserves), union)
  union
}
