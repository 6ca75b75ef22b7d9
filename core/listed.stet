// Nearly every leaf is a sketch. One whose runs or lists of reserves are too long for that is
// *listed*: it just says where they are, and a lookup goes through its edges one by one.

import ./ids { Span }

// The reserves that cover all of a listed leaf, and the runs that pass through it.
pub data Listed { covering: Span, runs: Span }

// No sketch starts like this, since the last slot of a row can't have an edge. Read as a sketch,
// it's an edge that's always unsure, so a lookup needn't ask about it until then.
const listed_mark: u64 = 1 << 63

// The number of bytes that one takes.
pub const size = 24

pub fn Listed.write(self, edit out: [u8]) {
  require out.size >= size
  claim is_listed(out) and Listed.read(out) == self

  out.store_le64(0, listed_mark)
  out.store_le32(8, @covering.start)
  out.store_le32(12, @covering.count)
  out.store_le32(16, @runs.start)
  out.store_le32(20, @runs.count)
}

pub inline fn is_listed(leaf: [u8]) -> Bool {
  require leaf.size >= size

  leaf.load_le64(0) == listed_mark
}

pub inline fn Listed.read(leaf: [u8]) -> Listed {
  require leaf.size >= size

  Listed {
    covering: Span { start: leaf.load_le32(8), count: leaf.load_le32(12) },
    runs: Span { start: leaf.load_le32(16), count: leaf.load_le32(20) },
  }
}
