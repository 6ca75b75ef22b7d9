// Tests up to 63 edges against a box at once, with a bit for each.
//
// A *row* is 64 vertices. In a mask of vertices, bit i is for vertex i, and in a mask of edges it's
// for the edge from vertex i to the next.

part proofs/bits

pub const row_size = 64

// A position in a row.
pub type Slot = Int where 0 <= it < row_size

// The vertices of a row that are beyond each side of a box.
pub data Sides { west: u64 = 0, east: u64 = 0, south: u64 = 0, north: u64 = 0 }

pub inline fn Sides.inside(self) -> u64 { ~(@west | @east | @south | @north) }

// The edges that are wholly beyond one side, and so miss the box.
pub inline fn Sides.beyond(self) -> u64 {
  both_ends(@west) | both_ends(@east) | both_ends(@south) | both_ends(@north)
}

// The edges that pass under the box's southwest corner. Of the edges that are `beyond` the
// box, these are the ones that flip the count of a point in it (see runs.stet).
pub inline fn Sides.passing_under(self) -> u64 { both_ends(@south) & (@west ^ (@west >> 1)) }

// What `beyond` and `passing_under` say of one edge.
pub spec fn Sides.is_beyond(self, slot: Int) -> Bool {
  has_both(@west, slot) or has_both(@east, slot) or has_both(@south, slot) or has_both(@north, slot)
}

pub spec fn Sides.passes_under(self, slot: Int) -> Bool {
  has_both(@south, slot) and has_bit(@west, slot) != has_bit(@west, slot + 1)
}

spec fn has_both(vertices: u64, slot: Int) -> Bool {
  has_bit(vertices, slot) and has_bit(vertices, slot + 1)
}

pub spec fn bits_below(mask: u64, end: Int) -> u64 {
  if end <= 0 { 0 } else if end >= row_size { mask } else { mask & ((u64(1) << end) - 1) }
}

// The number of bits that a mask has below a position.
pub spec fn ones_below(mask: u64, end: Int) -> Int {
  claim 0 <= result <= max(end, 0)

  if end <= 0 { 0 } else { ones_below(mask, end - 1) + Int(has_bit(mask, end - 1)) }
}

inline fn both_ends(vertices: u64) -> u64 { vertices & (vertices >> 1) }

// The vertices at which a run of these edges starts or stops.
pub inline fn loose_ends(edges: u64) -> u64 { edges ^ (edges <<% 1) }

pub inline fn is_odd(mask: u64) -> Bool { mask.count_ones() % 2 == 1 }

pub inline fn all_but_first(mask: u64) -> u64 { mask & (mask -% 1) }

// The position of each bit that's set, from the lowest up.
pub data Bits { left: u64 }

pub inline fn Bits.new(mask: u64) -> Bits { Bits { left: mask } }

pub Bits is Iterator {
  inline fn next(edit self) -> Slot? {
    if @left == 0 { return none }
    slot = @left.trailing_zeros()
    @left = all_but_first(@left)
    slot
  }
}

// Removes the first run of some edges, and returns its first edge and its number of edges.
pub inline fn take_run(edit edges: u64) -> (Slot, Int) {
  require edges != 0
  claim edges < old edges
  claim 0 < result.1 <= row_size - result.0
  claim edges == old edges & ~bits_below(u64.max_value(), result.0 + result.1)
  claim every slot in 0..result.0 + result.1 { has_bit(old edges, slot) == (slot >= result.0) }

  first = edges.trailing_zeros()
  count = (~(edges >> first)).trailing_zeros()

  // Adding the lowest bit carries through the run, and clears it. With `edges - 1` as well, the
  // compiler can see that a loop over the runs ends.
  edges &= (edges - 1) & (edges +% (edges & (0 -% edges)))
  (first, count)
}
