// What it means for an index and its leaves to be right. This file is only here for the proofs.

import ./building { Options }
import ./cell_tree { CellTree }
import ./counting { Probe }
import ./exact
import ./geometry { Cell, Point, Scale }
import ./ids { Span }
import ./listed { Listed, is_listed }
import ./lists { is_list }
import ./matching { Match }
import ./outlines { Reserve }
import ./runs { Run, are_in_cell, edge_total, read_runs }
import ./sides { all_but_first }
import ./sketch { Sketch, Slots, Tally, View }
import ./verdicts { Verdict }

// What a leaf's numbers refer to, and the reserves that its answers are about.
pub spec data Tables {
  vertices: List<Point>,
  lists: List<Match>,
  runs: List<Run>,
  given: List<Reserve>,
  options: Options,
  root_scale: Scale,
}

// Whether each point of the root is led to a leaf that's right for its cell, and no other point is
// in any reserve.
pub spec fn Tables.is_exact(self, tree: CellTree) -> Bool {
  opaque

  tree.ends_in_zeros() and tree.is_whole() and every point: Point {
    if tree.root.holds(point) {
      leaf = tree.leaf_of(tree.root.offset_of(point))
      @has_leaf(tree, tree.start_at(leaf), leaf.scale, point)
    } else {
      exact.is_answer([], @given, point)
    }
  }
}

// Whether the bytes at `start` are right for the cell of this scale that holds a point.
pub spec fn Tables.has_leaf(self, tree: CellTree, start: Size, scale: Scale, point: Point) -> Bool {
  start + sketch.max_size <= tree.bytes.size
    and @is_leaf_at(
      tree.root,
      Sketch { bytes: tree.bytes[start..start + sketch.max_size] },
      scale,
      point,
    )
}

pub spec fn Tables.is_leaf_at(self, root: Cell, leaf: Sketch, scale: Scale, point: Point) -> Bool {
  opaque

  root.holds(point) and scale <= root.scale and @is_leaf(leaf, root.subcell_at(point, scale))
}

// Whether reading the leaf's edges one by one gives the exact answer at each point of a cell, each
// of those edges passes through the cell, and the leaf `is_small`.
pub spec fn Tables.is_leaf(self, leaf: Sketch, cell: Cell) -> Bool {
  opaque

  if is_listed(leaf.bytes) {
    @is_listed_leaf(Listed.read(leaf.bytes), cell)
  } else {
    @is_sketch(leaf, cell)
  }
}

pub spec fn Tables.is_sketch(self, leaf: Sketch, cell: Cell) -> Bool {
  leaf.is_drawn(cell, @vertices)
    and @is_small(cell, leaf.slots().edges.count_ones())
    and leaf.has_lists(@lists)
    and every probe: Probe {
      if probe.is_in(cell, @vertices, @lists) { leaf.verdict(probe) == @verdict(probe) }
    }
}

pub spec fn Tables.is_listed_leaf(self, leaf: Listed, cell: Cell) -> Bool {
  if leaf.runs.start + leaf.runs.count > @runs.size { return false }
  runs = @runs[leaf.runs.start..leaf.runs.start + leaf.runs.count]
  @are_runs(runs, leaf.covering, cell) and @is_small(cell, edge_total(runs))
}

pub spec fn Tables.are_runs(self, runs: [Run], covering: Span, cell: Cell) -> Bool {
  is_list(@lists, covering) and are_in_cell(runs, cell, @vertices, @lists) and every probe: Probe {
    if probe.is_in(cell, @vertices, @lists) {
      read_runs(runs, runs.size, probe).verdict_with(probe.asks_about(covering)) == @verdict(probe)
    }
  }
}

// Whether a leaf is no deeper than the options allow, and has few edges unless it's at a limit.
pub spec fn Tables.is_small(self, cell: Cell, edge_count: Int) -> Bool {
  depth = @root_scale - cell.scale
  depth <= @options.max_depth
    and (edge_count <= @options.max_edges
      or cell.scale == 0
      or depth >= min(@options.max_depth, @options.long_edge_depth))
}

pub spec fn Tables.verdict(self, probe: Probe) -> Verdict {
  exact.verdict(@given, probe.point, probe.reserve)
}

// Whether these are the polygons of a sketch that hold a point, and those that have it on a ring.
pub spec fn Tables.are_exact(self, leaf: Sketch, holders: u64, touched: u64, point: Point) -> Bool {
  leaf.has_lists(@lists) and leaf.slots().are_polygons(holders) and every reserve: u32 {
    leaf.verdict_of(holders, touched, 64, @lists, reserve) == exact.verdict(@given, point, reserve)
  }
}

// A sketch that's right, and a tally of it at a point, give that point's exact answer.
pub proof fn a_tally_is_exact(
  tables: Tables,
  leaf: Sketch,
  cell: Cell,
  point: Point,
  view: View,
  tally: Tally,
  holders: u64,
  touched: u64,
) {
  require tables.is_sketch(leaf, cell), cell.holds(point)
  require leaf.is_view(view, sketch.column_in(cell, point), sketch.row_in(cell, point))
  require leaf.is_tally(tally, view, view.unsure(), point, tables.vertices)
  require view.slots.are_holders(holders, tally), view.slots.are_touched(touched, tally)
  claim tables.are_exact(leaf, holders, touched, point)

  prove every reserve: u32 {
    leaf.verdict_of(holders, touched, 64, tables.lists, reserve)
      == exact.verdict(tables.given, point, reserve)
  } by {
    probe = sketch.pixel_probe(tables.vertices, tables.lists, cell, point, reserve)
    sketch.a_tally_gives_the_verdict(leaf, view, tally, holders, touched, probe, 64)
    prove leaf.verdict(probe) == tables.verdict(probe)
  }
}

pub proof fn nothing_is_touched(slots: Slots, tally: Tally) {
  require tally.touches == 0
  claim slots.are_touched(0, tally)

  prove every count in 0..65 {
    not slots.read(tally, count).touches and not slots.read(tally, count).ring.touches
  }
}

// A point's pixel can be found from its offset in the root.
pub proof fn pixels_of_an_offset(root: Cell, point: Point, scale: Scale) {
  spec cell = root.subcell_at(point, scale)
  spec offset = root.offset_of(point)

  require root.holds(point), scale <= root.scale

  claim cell.holds(point)
  claim sketch.pixel_at(offset.x, scale) == sketch.column_in(cell, point)
  claim sketch.pixel_at(offset.y, scale) == sketch.row_in(cell, point)
}

// A view with no unsure edge is of a sketch, and its own tally is enough.
pub proof fn a_sure_view_is_exact(
  tables: Tables,
  leaf: Sketch,
  root: Cell,
  scale: Scale,
  point: Point,
  view: View,
  holders: u64,
) {
  spec offset = root.offset_of(point)
  spec cell = root.subcell_at(point, scale)

  require root.holds(point), scale <= root.scale, tables.is_leaf(leaf, cell), view.unsure() == 0
  require leaf.is_view(view, sketch.pixel_at(offset.x, scale), sketch.pixel_at(offset.y, scale))
  require if view.slots.is_nested() { view.slots.are_holders(holders, view.tally()) }

  claim tables.are_exact(leaf, holders, 0, point)

  pixels_of_an_offset(root, point, scale)
  prove not is_listed(leaf.bytes)
  unfold tables.is_leaf(leaf, cell)
  nothing_is_touched(view.slots, view.tally())
  a_tally_is_exact(tables, leaf, cell, point, view, view.tally(), holders, 0)
}

// With one holder or none, a whole entry needs nothing added to it.
pub proof fn a_whole_entry_is_the_answer(tables: Tables, leaf: Sketch, holders: u64, point: Point) {
  spec list = leaf.first_entry(holders).span()

  require tables.are_exact(leaf, holders, 0, point), all_but_first(holders) == 0
  require leaf.first_entry(holders).is_whole()

  claim is_list(tables.lists, list)
  claim exact.is_answer(lists.list_at(tables.lists, list), tables.given, point)

  slot = holders.trailing_zeros()
  prove every k in 0..64 { has_bit(holders, k) == (k == slot) }
  lists.a_list_is_an_answer(tables.lists, list)
  prove every reserve: u32 {
    verdicts.verdict(lists.list_at(tables.lists, list), reserve)
      == leaf.verdict_of(holders, 0, 64, tables.lists, reserve)
  }
}

pub proof fn a_blank_leaf_has_nothing(tables: Tables, leaf: Sketch, point: Point) {
  require exact.is_answer([], tables.given, point), every byte in leaf.bytes { byte == 0 }
  claim leaf.slots() == Slots {} and tables.are_exact(leaf, 0, 0, point)
}
