// A leaf's runs, drawn on a grid of 254 by 254 pixels so that they fit in two or three cache lines.
//
// A lookup compares the point's pixel with every vertex's at once. An edge that's wholly to one
// side of that pixel counts the same for every point in it, so that's exact. Only the other edges,
// of which there are usually none, have their real vertices read.
//
// The runs' vertices go end to end in the *slots* of one row. A sketch's bytes are:
// - A mask of the edges.
// - A mask with the last slot of each ring, and the last but one of each polygon.
// - A mask that's odd within a ring's slots if the ring's count starts out odd.
// - The reserves that cover the cell, as a start in four bytes and a count in one.
// - Each slot's column of pixels, and then each slot's row.
// - Each polygon's reserves, as a packed span.
// - The position of each run's first vertex.

import masks
import ./geometry { Cell, Point, crosses_ray, is_on_edge }
import ./ids { Packed, Span }
import ./runs { Run }
import ./sides { Sides, each_bit, loose_ends, row_size }

const edges_at = 0
const marks_at = 8
const parities_at = 16
const covering_at = 24
const pixels_at = 29

pub const max_size = 224

// A sketch is read and written in whole rows, which may go this far past its start.
pub const reach = pixels_at + 2 * row_size

// The pixels of everything that's before the cell, and everything after it.
const before: i8 = -128
const after: i8 = 127

// Maps one coordinate to pixels. All that an answer needs of this is that it keeps their order, and
// that it gives `before` for just what's before the cell.
type Ruler { low: i32, high: i32, shift: u32 }

inline fn rulers(cell: Cell) -> (Ruler, Ruler) {
  bounds = cell.bounds()
  shift = u32(max(cell.scale - 8, 0))
  (
    Ruler { low: bounds.low.x, high: bounds.high.x, shift },
    Ruler { low: bounds.low.y, high: bounds.high.y, shift },
  )
}

inline fn Ruler.pixel(self, place: i32) -> i8 {
  if place < @low { before } else if place > @high { after } else { @pixel_within(place) }
}

inline fn Ruler.pixel_within(self, place: i32) -> i8 {
  offset = u32.wrap(place -% @low) >> (@shift & 31)
  i8(i32(offset.clamp(1, 254)) - 128)
}

pub fn has_room_for(runs: [Run]) -> Bool {
  slots = runs.sum(run => Int(run.edge_count) + 1)
  polygons = runs.count(run => run.ends is :polygon)
  slots <= row_size and pixels_at + 2 * slots + 4 * (polygons + runs.size) <= max_size
}

// Draws a cell's runs and returns the sketch's size, or none if a list of reserves can't be packed.
pub simd fn draw(
  cell: Cell,
  covering: Span,
  runs: [Run],
  vertices: [Point],
  edit out: [u8],
) -> Size? {
  require out.size == max_size

  if covering.count >= ids.count_mask { return none }

  (across, up) = rulers(cell)
  var columns = [u8(0); row_size + 16], rows = [u8(0); row_size + 16], slots = 0
  var edges: u64 = 0, marks: u64 = 0, parities: u64 = 0
  for run in runs {
    for done in 0..=Int(run.edge_count) by 16 {
      some_vertices = vertices[run.start + done..run.start + done + 16]
      edit some_columns = columns[slots + done..slots + done + 16]
      edit some_rows = rows[slots + done..slots + done + 16]
      for i in 0..16 { some_columns[i] = u8.wrap(across.pixel(some_vertices[i].x)) }
      for i in 0..16 { some_rows[i] = u8.wrap(up.pixel(some_vertices[i].y)) }
    }

    last = u64(1) << (slots + run.edge_count)
    edges |= last - (u64(1) << slots)
    marks |= last * u64(run.ends != :nothing) + (last >> 1) * u64(run.ends == :polygon)
    parities |= last * u64(run.parity)
    slots += run.edge_count + 1
  }

  // A lookup gives a tail to every end that's southwest of its pixel. These have one already.
  southwest = masks.bitmask_x64(i => (i8.wrap(columns[i]) == before) & (i8.wrap(rows[i]) == before))
  out.store_le64(edges_at, edges)
  out.store_le64(marks_at, marks)
  out.store_le64(parities_at, parities ^ (loose_ends(edges) & southwest))
  out.store_le32(covering_at, covering.start)
  out[covering_at + 4] = u8(covering.count)
  out[pixels_at..pixels_at + row_size].copy_from(columns[..row_size])
  out[pixels_at + slots..pixels_at + slots + row_size].copy_from(rows[..row_size])

  var size = pixels_at + 2 * slots
  for run in runs {
    out.store_le32(size, try run.reserves.packed())
    size += 4 * Int(run.ends is :polygon)
  }

  for run in runs {
    out.store_le32(size, run.start)
    size += 4
  }

  size
}

pub fn move_covering(edit bytes: [u8], to: u32) { bytes.store_le32(covering_at, to) }

// The bytes from a sketch's start on.
pub data Sketch { bytes: [u8] }

pub inline fn Sketch.covering(self) -> Span {
  Span { start: @bytes.load_le32(covering_at), count: @bytes[covering_at + 4] }
}

// Returns the reserves of the polygon that ends at a slot.
pub inline fn Sketch.reserves(self, slot: Int) -> Packed {
  earlier = @polygon_ends() & ((u64(1) << slot) - 1)
  @bytes.load_le32(pixels_at + 2 * @slot_count() + 4 * earlier.count_ones())
}

pub inline fn Sketch.packed_covering(self) -> Packed {
  (@covering().start <<% ids.count_bits) | @covering().count
}

// Returns the reserves of the first of some polygons, or none if there are no polygons.
pub inline fn Sketch.first_reserves(self, polygons: u64) -> Packed {
  earlier = @polygon_ends() & ((polygons ^ (polygons -% 1)) >> 1)
  packed = @bytes.load_le32(pixels_at + 2 * @slot_count() + 4 * earlier.count_ones())
  packed * u32(polygons != 0)
}

pub inline fn prefetch(bytes: [u8], start: Size) {
  for line in 0..3 { bytes.prefetch(start + 64 * line) }
}

// Returns the position of a slot's vertex, among all of the index's.
pub inline fn Sketch.vertex(self, slot: Int) -> Int {
  starts_at = pixels_at + 2 * @slot_count() + 4 * @polygon_ends().count_ones()
  run_ends = ~@edges() & ((u64(1) << slot) - 1)
  @bytes.load_le32(starts_at + 4 * run_ends.count_ones()) + slot - run_ends.bit_width()
}

pub inline fn Sketch.edges(self) -> u64 { @bytes.load_le64(edges_at) }
inline fn Sketch.marks(self) -> u64 { @bytes.load_le64(marks_at) }
inline fn Sketch.slot_count(self) -> Int { @marks().bit_width() }
inline fn Sketch.ring_ends(self) -> u64 { @marks() & ~@edges() }
inline fn Sketch.polygon_ends(self) -> u64 { (@marks() & @edges()) <<% 1 }

// A point's count of crossings, with a bit for each.
pub data Tally {
  flips: u64,
  // The edges that are too near the point for the pixels to say, and so aren't counted yet.
  unsure: u64,
  // The slots that are west of the point's pixel.
  west: u64,
  // The edges that the point is on.
  touches: u64 = 0,
}

// Counts what the pixels show, for a point of the cell.
pub inline fn Sketch.tally(self, cell: Cell, point: Point) -> Tally {
  (across, up) = rulers(cell)
  (column, row) = (across.pixel_within(point.x), up.pixel_within(point.y))
  bytes = @bytes[..reach]
  columns = bytes[pixels_at..pixels_at + row_size]
  rows = bytes[pixels_at + @slot_count()..pixels_at + @slot_count() + row_size]
  sides = Sides {
    west: masks.bitmask_x64(i => i8.wrap(columns[i]) < column),
    east: masks.bitmask_x64(i => i8.wrap(columns[i]) > column),
    south: masks.bitmask_x64(i => i8.wrap(rows[i]) < row),
    north: masks.bitmask_x64(i => i8.wrap(rows[i]) > row),
  }

  // This is one more step of clipping, from the cell to the pixel.
  edges = @edges()
  tails = loose_ends(edges) & masks.bitmask_x64(i => i8.wrap(rows[i]) == before) & sides.west
  Tally {
    flips: bytes.load_le64(parities_at) ^ (edges & sides.passing_under()) ^ tails,
    unsure: edges & ~sides.beyond(),
    west: sides.west,
  }
}

// Counts the edges that the pixels left unsure, from their real vertices.
pub inline fn Sketch.settle(self, edit tally: Tally, point: Point, vertices: [Point]) {
  each_bit(tally.unsure, slot => {
    (a, b) = (vertices[@vertex(slot)], vertices[@vertex(slot) + 1])
    a_has_tail = ((tally.west >> slot) & 1 == 1) & (a.y <= point.y)
    b_has_tail = ((tally.west >> slot) & 2 == 2) & (b.y <= point.y)
    tally.flips ^= u64(crosses_ray(a, b, point) != (a_has_tail != b_has_tail)) << slot
    tally.touches |= u64(is_on_edge(a, b, point)) << slot
  })

  tally.unsure = 0
}

// Returns the last slot of each polygon that holds the point, once its tally is settled.
pub inline fn Sketch.holders(self, tally: Tally) -> u64 {
  (rings, polygons) = (@ring_ends(), @polygon_ends())
  admitting = odd_groups(tally.flips, rings) | groups_with(tally.touches, rings)
  polygons & ~groups_with(rings & ~admitting, polygons)
}

// Returns the last slot of each polygon that has the point on one of its rings.
pub inline fn Sketch.touched(self, tally: Tally) -> u64 {
  groups_with(tally.touches, @polygon_ends())
}

// These two divide a mask into groups that each stop at one of `ends`, and return some of those
// ends. Adding to a stretch of ones carries a bit to the end of its group.
inline fn groups_with(mask: u64, ends: u64) -> u64 { (((mask & ~ends) +% ~ends) | mask) & ends }

inline fn odd_groups(mask: u64, ends: u64) -> u64 {
  var odd_so_far = mask
  for step in 0..6 { odd_so_far ^= odd_so_far <<% (1 << step) }
  (odd_so_far ^ (((odd_so_far & ends) <<% 1) +% ~ends)) & ends
}
