// A leaf's runs, drawn on a grid of 255 by 255 pixels so that they fit in two or three cache lines.
//
// A lookup compares the point's pixel with every vertex's at once. An edge that's wholly to one
// side of that pixel counts the same for every point in it, so that's exact. Only the other edges,
// of which there are usually none, have their real vertices read.
//
// The runs' vertices go end to end in the *slots* of one row. A sketch's bytes are:
// - A mask of the edges.
// - A mask with the last slot of each ring, and the last but one of each polygon.
// - A mask that's odd within a ring's slots if the ring's count starts out odd.
// - The reserves that cover the cell, as a start in four bytes and a count in one.
// - Each slot's column of pixels, and then each slot's row.
// - Each polygon's reserves, as a packed span.
// - The position of each run's first vertex.

import masks
import ./geometry { Bounds, Cell, Point, Scale }
import ./ids { Packed, Span }
import ./runs { Run }
import ./sides { Sides, Slot, each_bit, loose_ends, row_size }

const edges_at = 0
const marks_at = 8
const parities_at = 16
const covering_at = 24
const pixels_at = 29

pub const max_size = 224

// A column or a row of pixels. What's before the cell has the lowest, and the cell has the others.
// All that an answer needs of them is that, and that they keep their places' order.
pub type Pixel = i8

const before: Pixel = -128
const last_pixel: Pixel = 127

// Returns the pixel of a place in a cell, from its offset in that cell or any that holds it.
pub inline fn pixel_at(offset: u32, scale: Scale) -> Pixel {
  i8(max(((Int(offset) << 8) >> scale) & 255, 1) - 128)
}

// Does what `pixel_at` does, in 32-bit lanes, for a vertex that may be outside the cell.
inline fn vertex_pixel(place: i32, low: i32, high: i32, scale: Scale) -> Pixel {
  share = u32.wrap(place -% low) <<% ((32 - scale) & 31)
  if place < low {
    before
  } else if place > high {
    last_pixel
  } else {
    i8(i32(max(share >> 24, 1)) - 128)
  }
}

pub fn has_room_for(runs: [Run]) -> Bool {
  slots = runs.sum(run => Int(run.edge_count) + 1)
  polygons = runs.count(run => run.ends is :polygon)
  slots <= row_size and pixels_at + 2 * slots + 4 * (polygons + runs.size) <= max_size
}

// Draws a cell's runs and returns the sketch's size, or none if a list of reserves can't be packed.
pub simd fn draw(
  cell: Cell,
  covering: Span,
  runs: [Run],
  vertices: [Point],
  edit out: [u8],
) -> Size? {
  require out.size == max_size

  if covering.count >= ids.count_mask { return none }

  Bounds { low, high } = cell.bounds()
  var columns = [u8(0); row_size + 16], rows = [u8(0); row_size + 16], slots = 0
  var edges: u64 = 0, marks: u64 = 0, parities: u64 = 0
  for run in runs {
    for done in 0..=Int(run.edge_count) by 16 {
      some_vertices = vertices[run.start + done..run.start + done + 16]
      edit some_columns = columns[slots + done..slots + done + 16]
      edit some_rows = rows[slots + done..slots + done + 16]
      for i in 0..16 {
        some_columns[i] = u8.wrap(vertex_pixel(some_vertices[i].x, low.x, high.x, cell.scale))
      }

      for i in 0..16 {
        some_rows[i] = u8.wrap(vertex_pixel(some_vertices[i].y, low.y, high.y, cell.scale))
      }
    }

    last = u64(1) << (slots + run.edge_count)
    edges |= last - (u64(1) << slots)
    marks |= last * u64(run.ends != :nothing) + (last >> 1) * u64(run.ends == :polygon)
    parities |= last * u64(run.parity)
    slots += run.edge_count + 1
  }

  // A lookup gives a tail to every end that's southwest of its pixel. These have one already.
  southwest = masks.bitmask_x64(i => (i8.wrap(columns[i]) == before) & (i8.wrap(rows[i]) == before))
  out.store_le64(edges_at, edges)
  out.store_le64(marks_at, marks)
  out.store_le64(parities_at, parities ^ (loose_ends(edges) & southwest))
  out.store_le32(covering_at, covering.start)
  out[covering_at + 4] = u8(covering.count)
  out[pixels_at..pixels_at + row_size].copy_from(columns[..row_size])
  out[pixels_at + slots..pixels_at + slots + row_size].copy_from(rows[..row_size])

  var size = pixels_at + 2 * slots
  for run in runs {
    out.store_le32(size, try run.reserves.packed())
    size += 4 * Int(run.ends is :polygon)
  }

  for run in runs {
    out.store_le32(size, run.start)
    size += 4
  }

  size
}

// Moves the span of a sketch's covering reserves along, unless it starts before `first_moved`.
pub fn move_covering(edit bytes: [u8], first_moved: Size, distance: u32) {
  start = bytes.load_le32(covering_at)
  if start >= first_moved { bytes.store_le32(covering_at, start + distance) }
}

// The bytes from a sketch's start on. If they're all zeros, it's of a cell with nothing in it.
pub data Sketch { bytes: [u8] } where bytes.size == max_size

pub inline fn Sketch.at(bytes: [u8], start: Size) -> Sketch {
  from bytes

  Sketch { bytes: bytes[start..start + max_size] }
}

// Asks for the cache lines that most sketches have.
pub inline fn prefetch(bytes: [u8], start: Size) {
  for line in 0..3 { bytes.prefetch(start + 64 * line) }
}

pub inline fn Sketch.covering(self) -> Span {
  Span { start: @bytes.load_le32(covering_at), count: @bytes[covering_at + 4] }
}

pub inline fn Sketch.slots(self) -> Slots {
  Slots { edges: @bytes.load_le64(edges_at), marks: @bytes.load_le64(marks_at) }
}

// Returns where the polygons' reserves start, among the bytes.
pub inline fn Sketch.reserves_at(self) -> Size { pixels_at + 2 * @slots().count() }

// Returns the reserves of the first of some polygons, which are given by their last slots.
pub inline fn Sketch.reserves(self, polygons: u64) -> Packed {
  @bytes.load_le32(@reserves_at() + 4 * @slots().polygons_before(polygons).count_ones())
}

// Returns the position of a slot's vertex, among all of the index's.
pub inline fn Sketch.vertex(self, slot: Slot) -> Int {
  starts_at = @reserves_at() + 4 * @slots().polygon_ends().count_ones()
  run_ends = ~@slots().edges & ((u64(1) << slot) - 1)
  Int(@bytes.load_le32(starts_at + 4 * run_ends.count_ones())) + slot - run_ends.bit_width()
}

// Compares every slot with a point's pixel.
pub inline fn Sketch.view(self, column: Pixel, row: Pixel) -> View {
  slots = @slots()
  columns = @bytes[pixels_at..pixels_at + row_size]
  rows = @bytes[pixels_at + slots.count()..pixels_at + slots.count() + row_size]
  View {
    slots,
    parities: @bytes.load_le64(parities_at),
    sides: Sides {
      west: masks.bitmask_x64(i => i8.wrap(columns[i]) < column),
      east: masks.bitmask_x64(i => i8.wrap(columns[i]) > column),
      south: masks.bitmask_x64(i => i8.wrap(rows[i]) < row),
      north: masks.bitmask_x64(i => i8.wrap(rows[i]) > row),
    },
    south_of_cell: masks.bitmask_x64(i => i8.wrap(rows[i]) == before),
  }
}

// A sketch as it's seen from one pixel.
pub data View {
  slots: Slots = Slots {},
  parities: u64 = 0,
  sides: Sides = Sides {},
  south_of_cell: u64 = 0,
}

// The edges that are too near the pixel to count the same for all of it.
pub inline fn View.unsure(self) -> u64 { @slots.edges & ~@sides.beyond() }

// A point's count, with a bit for each thing that flips it and for each edge that the point is on.
pub data Tally { flips: u64, touches: u64 = 0 }

// Counts all but the unsure edges. This is one more step of clipping, from the cell to the pixel.
pub inline fn View.tally(self) -> Tally {
  tails = loose_ends(@slots.edges) & @south_of_cell & @sides.west
  Tally { flips: @parities ^ (@slots.edges & @sides.passing_under()) ^ tails }
}

// Counts every edge for a point of the pixel. The unsure ones need their real vertices.
pub inline fn Sketch.exact_tally(self, view: View, point: Point, vertices: [Point]) -> Tally {
  var tally = view.tally()
  each_bit(view.unsure(), slot => {
    edge = test_unsure_edge(vertices, @vertex(slot), view.sides.west, slot, point)
    tally = Tally { flips: tally.flips ^ edge.flips, touches: tally.touches | edge.touches }
  })

  tally
}

// Counts the edge at a slot, given its first vertex and the slots that are west of the point's
// pixel.
pub inline fn test_unsure_edge(
  vertices: [Point],
  vertex: Int,
  west: u64,
  slot: Slot,
  point: Point,
) -> Tally {
  (a, b) = (vertices[vertex], vertices[vertex + 1])
  tails = (west >> slot) & (u64(a.y <= point.y) + 2 * u64(b.y <= point.y))
  (crosses, touches) = geometry.test_edge(a, b, point)
  Tally {
    flips: ((u64(crosses) ^ tails ^ (tails >> 1)) & 1) << slot,
    touches: u64(touches) << slot,
  }
}

// How a sketch's slots make up edges, rings and polygons.
pub data Slots { edges: u64 = 0, marks: u64 = 0 }

inline fn Slots.count(self) -> Int { @marks.bit_width() }
inline fn Slots.ring_ends(self) -> u64 { @marks & ~@edges }
inline fn Slots.polygon_ends(self) -> u64 { (@marks & @edges) <<% 1 }

// Returns the polygons that come before the first of some, or all of them if there aren't any.
pub inline fn Slots.polygons_before(self, polygons: u64) -> u64 {
  @polygon_ends() & ~polygons & (polygons -% 1)
}

// Returns the last slot of each polygon that holds the point.
pub inline fn Slots.holders(self, tally: Tally) -> u64 {
  (rings, polygons) = (@ring_ends(), @polygon_ends())
  admitting = odd_groups(tally.flips, rings) | groups_with(tally.touches, rings)
  polygons & ~groups_with(rings & ~admitting, polygons)
}

// Returns the last slot of each polygon that has the point on one of its rings.
pub inline fn Slots.touched(self, tally: Tally) -> u64 {
  groups_with(tally.touches, @polygon_ends())
}

// These two divide a mask into groups that each stop at one of `ends`, and return some of those
// ends. Adding to a stretch of ones carries a bit to the end of its group.
inline fn groups_with(mask: u64, ends: u64) -> u64 { (((mask & ~ends) +% ~ends) | mask) & ends }

inline fn odd_groups(mask: u64, ends: u64) -> u64 {
  var odd_so_far = mask
  for step in 0..6 { odd_so_far ^= odd_so_far <<% (1 << step) }
  (odd_so_far ^ (((odd_so_far & ends) <<% 1) +% ~ends)) & ends
}
