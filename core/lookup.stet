// What an index holds, and the answer that it gives for one point.

import ./cell_tree { CellTree }
import ./geometry { Point }
import ./ids { Span }
import ./listed { Listed, is_listed }
import ./lists { Match }
import ./runs { Run }
import ./sides { each_bit }
import ./sketch { Sketch }

pub data Contents {
  tree: CellTree,
  vertices: List<Point>,
  lists: Frozen<List<Match>>,
  // The runs of the listed leaves.
  runs: List<Run>,
}

// Adds the reserves that contain a point to an empty list, in order.
pub inline fn Contents.find(self, point: Point, edit out: List<Match>) {
  if not @tree.root.holds(point) { return }

  place = @tree.locate(point)
  leaf = @tree.bytes[@tree.start_of(place)..]
  cell = @tree.root.part_holding(point, place.scale)
  if is_listed(leaf) {
    spans = Listed.read(leaf)
    @add(spans.covering, false, edit out)
    runs.each_holder(spans.runs.of(@runs), @vertices, cell, point, (reserves, is_on_boundary) => {
      @add(reserves, is_on_boundary, edit out)
    })
  } else {
    drawn = Sketch { bytes: leaf }
    var tally = drawn.tally(cell, point)
    drawn.settle(edit tally, point, @vertices)
    @add(drawn.covering(), false, edit out)
    each_bit(drawn.holders(tally), slot => {
      @add(Span.unpack(drawn.reserves(slot)), (drawn.touched(tally) >> slot) & 1 == 1, edit out)
    })
  }

  lists.tidy(edit out)
}

pub inline fn Contents.add(self, reserves: Span, is_on_boundary: Bool, edit out: List<Match>) {
  for found in reserves.of(@lists.value) { out.push(Match { ..found, is_on_boundary }) }
}
