// What an index holds, and the answer that it gives for one point.

import ./cell_tree { CellTree }
import ./geometry { Cell, Point, Scale }
import ./listed { Listed, is_listed }
import ./lists { Match, inside }
import ./runs { Run }
import ./sides { all_but_first, each_bit }
import ./sketch { Sketch, pixel_at }

pub data Contents {
  tree: CellTree,
  vertices: List<Point>,
  lists: List<Match>,
  // The runs of the listed leaves.
  runs: List<Run>,
}

// Returns the reserves that contain a point, in order.
//
// The fewer instructions that this takes, the sooner the processor can run ahead to the caller's
// next lookup while it waits for this one's leaf. So all but the commonest case is kept out of
// line.
pub inline fn Contents.find(self, point: Point) -> List<Match> {
  offset = @tree.root.offset_of(point)
  if not @tree.root.reaches(offset) { return [] }

  place = @tree.locate(offset)
  start = @tree.start_of(place)
  sketch.prefetch(@tree.bytes, start)
  drawn = Sketch.at(@tree.bytes, start)
  (column, row) = (pixel_at(offset.x, place.scale), pixel_at(offset.y, place.scale))
  view = drawn.view(column, row)
  if view.unsure() != 0 { return @find_near_edge(drawn, place.scale, point) }
  @list(drawn, view.slots.holders(view.tally()))
}

simd fn Contents.find_near_edge(self, drawn: Sketch, scale: Scale, point: Point) -> List<Match> {
  if is_listed(drawn.bytes) {
    return @find_listed(Listed.read(drawn.bytes), @tree.root.part_holding(point, scale), point)
  }

  offset = @tree.root.offset_of(point)
  view = drawn.view(pixel_at(offset.x, scale), pixel_at(offset.y, scale))
  tally = drawn.exact_tally(view, point, @vertices)
  holders = view.slots.holders(tally)
  if tally.touches == 0 {
    @list(drawn, holders)
  } else {
    @merge(drawn, holders, view.slots.touched(tally))
  }
}

// Returns the reserves that cover a sketch's cell or have one of these polygons.
inline fn Contents.list(self, drawn: Sketch, holders: u64) -> List<Match> {
  entry = drawn.entry(holders)
  if (all_but_first(holders) != 0) | (not entry.is_whole()) { return @merge(drawn, holders, 0) }
  if entry.size > 1 { return entry.span().of(@lists).list() }

  // A list of one reserve starts at that reserve. Whether there is one can't be predicted.
  var matches: List<Match> = [inside(entry.start)]
  matches.truncate(entry.size)
  matches
}

simd fn Contents.merge(self, drawn: Sketch, holders: u64, touched: u64) -> List<Match> {
  var matches = List<Match>()
  matches.reserve(drawn.entry(0).span().count + 12)
  lists.add(@lists, drawn.entry(0).span(), false, edit matches)
  each_bit(holders, slot => {
    polygon = u64(1) << slot
    lists.add(@lists, drawn.own_reserves(polygon), touched & polygon != 0, edit matches)
  })

  lists.tidy(edit matches)
  matches
}

fn Contents.find_listed(self, leaf: Listed, cell: Cell, point: Point) -> List<Match> {
  var matches = List<Match>()
  matches.reserve(Int(leaf.covering.count) + leaf.runs.count / 2)
  lists.add(@lists, leaf.covering, false, edit matches)
  runs.add_holders(leaf.runs.of(@runs), @vertices, @lists, cell, point, edit matches)
  lists.tidy(edit matches)
  matches
}
