// What a leaf's bytes hold, and the answer that they give for a point.
//
// Nearly every leaf is a sketch. One whose runs or lists of reserves are too long for that is
// *listed*: it just says where they are, and a lookup goes through its edges one by one.

import ./geometry { Cell, Point }
import ./ids { Span }
import ./lists { Match }
import ./runs { Run }
import ./sides { each_bit }
import ./sketch { Sketch }

// The reserves that cover all of a listed leaf, and the runs that pass through it.
pub data Listed { covering: Span, runs: Span }

// No sketch starts like this, since the last slot of a row can't have an edge.
const listed_mark: u64 = 1 << 63

// Returns the number of bytes that it wrote.
pub fn Listed.write(self, edit out: [u8]) -> Size {
  out.store_le64(0, listed_mark)
  for i, number in [@covering.start, @covering.count, @runs.start, @runs.count] {
    out.store_le32(8 + 4 * i, number)
  }

  24
}

pub inline fn is_listed(leaf: [u8]) -> Bool { leaf.load_le64(0) == listed_mark }

pub inline fn Listed.read(leaf: [u8]) -> Listed {
  Listed {
    covering: Span { start: leaf.load_le32(8), count: leaf.load_le32(12) },
    runs: Span { start: leaf.load_le32(16), count: leaf.load_le32(20) },
  }
}

// What the leaves refer to.
pub data Contents { vertices: List<Point>, lists: List<Match>, runs: List<Run> }

// Adds the reserves that contain a point of a leaf to an empty list, in order.
pub inline fn Contents.find(self, leaf: [u8], cell: Cell, point: Point, edit out: List<Match>) {
  if is_listed(leaf) {
    listed = Listed.read(leaf)
    @add(listed.covering, false, edit out)
    runs.each_holder(listed.runs.of(@runs), @vertices, cell, point, (reserves, is_on_boundary) => {
      @add(reserves, is_on_boundary, edit out)
    })
  } else {
    drawn = Sketch { bytes: leaf }
    var tally = drawn.tally(cell, point)
    drawn.settle(edit tally, point, @vertices)
    @add(Span.unpack(drawn.covering()), false, edit out)
    each_bit(drawn.holders(tally), slot => {
      @add(Span.unpack(drawn.reserves(slot)), (drawn.touched(tally) >> slot) & 1 == 1, edit out)
    })
  }

  lists.tidy(edit out)
}

inline fn Contents.add(self, reserves: Span, is_on_boundary: Bool, edit out: List<Match>) {
  for found in reserves.of(@lists) { out.push(Match { ..found, is_on_boundary }) }
}
