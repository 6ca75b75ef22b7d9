// What an index holds, and the answer that it gives for one point or rectangle.

part proofs/lookup

import ./borders { Borders }
import ./building { Options }
import ./cell_tree { CellTree, Place }
import ./exact { is_answer, is_rectangle_answer }
import ./geometry { Cell, Point, Scale }
import ./laws
import ./leaves { Tables }
import ./listed { Listed, is_listed }
import ./lists
import ./matching { Match, inside, is_tidy }
import ./meridian
import ./outlines { Reserve }
import ./rectangles { Rectangle }
import ./runs { Run }
import ./sides { Bits, all_but_first }
import ./sketch { Sketch, pixel_at }
import ./verdicts

pub type Contents {
  pub readonly tree: CellTree,
  pub readonly vertices: List<Point>,
  pub readonly lists: List<Match>,
  // The runs of the listed leaves.
  pub readonly runs: List<Run>,
  borders: Borders,
  // What it was built from.
  pub readonly given: ProofOnly<List<Reserve>>,
  pub readonly options: ProofOnly<Options>,
}
  // Each leaf gives the exact answers, from few edges that all pass through its cell.
  claim @tables().is_exact(@tree)
  claim @borders.are_exact(@vertices, @lists, @given)

internal fn Contents.new(
  take tree: CellTree,
  take vertices: List<Point>,
  take table: List<Match>,
  take all_runs: List<Run>,
  take borders: Borders,
  tables: ProofOnly<Tables>,
) -> Contents {
  proved require tables.is_exact(tree) and tables.root_scale == tree.root.scale
  proved require tables.vertices == vertices and tables.lists == table and tables.runs == all_runs
  proved require borders.are_exact(vertices, table, tables.given)
  proved require tables.given.size <= u32.max_value()
  claim result.given == tables.given and result.options == tables.options

  Contents {
    tree,
    vertices,
    lists: table,
    runs: all_runs,
    borders,
    given: proof_only(tables.given),
    options: proof_only(tables.options),
  }
}

pub spec fn Contents.tables(self) -> Tables {
  Tables {
    vertices: @vertices,
    lists: @lists,
    runs: @runs,
    given: @given,
    options: @options,
    root_scale: @tree.root.scale,
  }
}

pub spec fn Contents.has_leaf(self, start: Size, scale: Scale, point: Point) -> Bool {
  @tables().has_leaf(@tree, start, scale, point)
}

pub spec fn Contents.is_leaf(self, drawn: Sketch, scale: Scale, point: Point) -> Bool {
  @tables().is_leaf_at(@tree.root, drawn, scale, point)
}

// Returns the reserves that contain a point, in order.
//
// The fewer instructions that this takes, the sooner the processor can run ahead to the caller's
// next lookup while it waits for this one's leaf. So all but the commonest case is kept out of
// line.
pub inline fn Contents.find(self, point: Point) -> List<Match> {
  claim never panics
  claim is_answer(result, @given, point)

  proof a_point_has_a_leaf(self, point)
  offset = @tree.root.offset_of(point)
  if not @tree.root.reaches(offset) { return [] }

  place = @tree.locate(offset)
  start = @tree.start_of(place)
  sketch.prefetch(@tree.bytes, start)
  drawn = Sketch.at(@tree.bytes, start)
  prove @is_leaf(drawn, place.scale, point)
  (column, row) = (pixel_at(offset.x, place.scale), pixel_at(offset.y, place.scale))
  view = drawn.view(column, row)
  if view.unsure() != 0 { return @find_near_edge(drawn, place.scale, point) }
  holders = view.slots.holders(view.tally())
  proof {
    unfold @tables().is_leaf_at(@tree.root, drawn, place.scale, point)
    leaves.a_sure_view_is_exact(@tables(), drawn, @tree.root, place.scale, point, view, holders)
  }

  @list(drawn, holders)
}

simd fn Contents.find_near_edge(self, drawn: Sketch, scale: Scale, point: Point) -> List<Match> {
  proved require @is_leaf(drawn, scale, point)
  claim never panics
  claim is_answer(result, @given, point)

  if is_listed(drawn.bytes) {
    return @find_listed(Listed.read(drawn.bytes), @tree.root.subcell_holding(point, scale), point)
  }

  offset = @tree.root.offset_of(point)
  view = drawn.view(pixel_at(offset.x, scale), pixel_at(offset.y, scale))
  proof sketch.a_drawn_sketch_has_vertices(drawn, @tree.root.subcell_at(point, scale), @vertices)
  tally = drawn.exact_tally(view, point, @vertices)
  holders = view.slots.holders(tally)
  proof {
    cell = @tree.root.subcell_at(point, scale)
    leaves.pixels_of_an_offset(@tree.root, point, scale)
    touched = if tally.touches == 0 { 0 } else { view.slots.touched(tally) }
    if tally.touches == 0 { leaves.nothing_is_touched(view.slots, tally) }
    leaves.a_tally_is_exact(@tables(), drawn, cell, point, view, tally, holders, touched)
  }

  if tally.touches == 0 {
    @list(drawn, holders)
  } else {
    @merge(drawn, holders, view.slots.touched(tally))
  }
}

// Returns the reserves that cover a sketch's cell or have one of these polygons.
inline fn Contents.list(self, drawn: Sketch, holders: u64) -> List<Match> {
  proved require drawn.has_lists(@lists) and drawn.slots().are_polygons(holders)
  claim never panics
  claim every point: Point {
    if @tables().are_exact(drawn, holders, 0, point) { is_answer(result, @given, point) }
  } by {
    if all_but_first(holders) == 0 and drawn.first_entry(holders).is_whole() {
      leaves.a_whole_entry_is_the_answer(@tables(), drawn, holders, point)
      lists.a_list_is_an_answer(@lists, drawn.first_entry(holders).span())
    }
  }

  entry = drawn.entry(holders)
  if (all_but_first(holders) != 0) | (not entry.is_whole()) { return @merge(drawn, holders, 0) }
  proof if holders != 0 { prove has_bit(holders, holders.trailing_zeros()) }
  proof lists.a_list_is_an_answer(@lists, entry.span())
  if entry.size > 1 { return entry.span().of(@lists).list() }

  // A list of one reserve starts at that reserve. Whether there is one can't be predicted.
  var matches: List<Match> = [inside(entry.start)]
  matches.truncate(entry.size)
  matches
}

simd fn Contents.merge(self, drawn: Sketch, holders: u64, touched: u64) -> List<Match> {
  proved require drawn.has_lists(@lists) and drawn.slots().are_polygons(holders)
  claim never panics
  claim is_tidy(result)
  claim every reserve: u32 {
    verdicts.verdict(result, reserve) == drawn.verdict_of(holders, touched, 64, @lists, reserve)
  }

  var matches = List<Match>()
  matches.reserve(drawn.entry(0).span().count + 12)
  lists.add(@lists, drawn.entry(0).span(), false, edit matches)
  spec var left = holders
  for slot in Bits(holders) {
    invariant left == _rest.left and left & ~holders == 0
    invariant every reserve: u32 {
      verdicts.verdict(matches, reserve)
        == drawn.verdict_of(holders & ~left, touched, 64, @lists, reserve)
    }

    polygon = u64(1) << slot
    prove polygon.trailing_zeros() == slot and (touched & polygon != 0) == has_bit(touched, slot)
    proof sides.one_bit_is_visited(holders, left, slot)
    proof sketch.one_more_holder(drawn, holders, left, touched, @lists)
    lists.add(@lists, drawn.own_reserves(polygon), touched & polygon != 0, edit matches)
    spec left = all_but_first(left)
  }

  matching.tidy(edit matches)
  matches
}

fn Contents.find_listed(self, leaf: Listed, cell: Cell, point: Point) -> List<Match> {
  proved require cell.holds(point) and @tables().is_listed_leaf(leaf, cell)
  claim never panics
  claim is_answer(result, @given, point)

  var matches = List<Match>()
  matches.reserve(Int(leaf.covering.count) + leaf.runs.count / 2)
  lists.add(@lists, leaf.covering, false, edit matches)
  runs.add_holders(leaf.runs.of(@runs), @vertices, @lists, cell, point, edit matches)
  matching.tidy(edit matches)
  matches
}

// This and `Borders.find` are inline, so that the crossing case adds no call to the ordinary one.
pub inline fn Contents.find_rectangle(self, rectangle: Rectangle) -> List<Match> {
  claim never panics
  claim is_rectangle_answer(result, @given, rectangle)

  if rectangle.crosses() { return @find_across(rectangle) }
  @borders.find(@vertices, @lists, rectangle.bounds())
}

fn Contents.find_across(self, rectangle: Rectangle) -> List<Match> {
  require rectangle.crosses()
  claim never panics
  claim is_rectangle_answer(result, @given, rectangle)

  (west, east) = rectangle.bounds_across()
  meridian.join_across(
    @borders.find(@vertices, @lists, west),
    @borders.find(@vertices, @lists, east),
  )
}
