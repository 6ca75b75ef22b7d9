// A leaf's runs, drawn on a grid of 255 by 255 pixels so that they fit in two or three cache lines.
//
// A lookup compares the point's pixel with every vertex's at once. An edge that's wholly to one
// side of that pixel counts the same for every point in it, so that's exact. Only the other edges,
// of which there are usually none, have their real vertices read.
//
// The runs' vertices go end to end in the *slots* of one row. A sketch's bytes are:
// - A mask of the edges.
// - A mask with the last slot of each ring, and the last but one of each polygon.
// - A mask that's odd within a ring's slots if the ring's count starts out odd.
// - Each slot's column of pixels, and then each slot's row.
// - An Entry for the reserves that cover the cell, and one for a point in each polygon.
// - The position of each run's first vertex.
// - If the sketch `has_unions`, an Entry for each polygon's own reserves, for its boundary.

part specs/sketch, specs/drawing, proofs/groups, proofs/pixels, proofs/drawing, proofs/reading

import masks
import ./counting { Probe, Reading, is_met, no_crossings, plus }
import ./geometry { Bounds, Cell, Point, Scale, crosses_ray, is_on_edge }
import ./ids { Span }
import ./listed
import ./lists { is_list, is_union, owns }
import ./matching { Match }
import ./moving { Move }
import ./runs { Crossings, Ending, Run, are_closed, are_in_cell, edge_total, read_runs }
import ./sides { Bits, Sides, Slot, all_but_first, bits_below, loose_ends, ones_below, row_size }
import ./verdicts { Verdict }

const edges_at = 0
const marks_at = 8
const parities_at = 16
const pixels_at = 24

pub const max_size = 224

// A column or a row of pixels. What's before the cell has the lowest, and the cell has the others.
// All that an answer needs of them is that, and that they keep their places' order.
pub type Pixel = i8

const before: Pixel = -128
const last_pixel: Pixel = 127

// Returns the pixel of a place in a cell, from its offset in that cell or any that holds it.
pub inline fn pixel_at(offset: u32, scale: Scale) -> Pixel {
  claim never panics
  claim result == pixel_in(offset % (1 << scale), 0, scale)

  i8(max(((Int(offset) << 8) >> scale) & 255, 1) - 128)
}

// Does what `pixel_at` does, in 32-bit lanes, for a vertex that may be outside the cell.
inline fn vertex_pixel(place: i32, low: i32, high: i32, scale: Scale) -> Pixel {
  claim never panics
  claim if low <= place <= high and high - low < 1 << scale {
    result == pixel_at(u32(place - low), scale)
  }

  claim (result == before) == (place < low)
  claim if high - low == (1 << scale) - 1 { result == pixel_in(place, low, scale) }

  share = u32.wrap(place -% low) <<% ((32 - scale) & 31)
  if place < low {
    before
  } else if place > high {
    last_pixel
  } else {
    i8(i32(max(share >> 24, 1)) - 128)
  }
}

// A span of the table of lists, in five bytes. The top bit of `size` is set if the list leaves out
// the reserves that cover the cell, and so isn't a whole answer.
pub data Entry { start: u32, size: u8 }

pub const entry_size = 5

const partial_bit: u8 = 128

pub inline fn Entry.is_whole(self) -> Bool { @size < partial_bit }
pub inline fn Entry.span(self) -> Span { Span { start: @start, count: @size % partial_bit } }

pub inline fn Entry.read(bytes: [u8], at: Int) -> Entry {
  Entry { start: bytes.load_le32(at), size: bytes[at + 4] }
}

// Writes an entry at `size`, and moves that past it.
inline fn add_entry(edit out: [u8], edit size: Size, span: Span, is_whole: Bool) {
  claim size == old size + entry_size and size <= out.size and agree(old out, out, 0, old size)
  claim if span.count < partial_bit { is_entry(entry_at(out, old size), span, is_whole) }

  out.store_le32(size, span.start)
  out[size + 4] = u8(span.count) + if is_whole { 0 } else { partial_bit }
  size += entry_size
}

// More covering reserves than this would take too much room, if they were repeated for each
// polygon.
const max_repeated = 12

// Whether a sketch gives each polygon a list of its own reserves together with the covering ones.
pub inline fn has_unions(covering_count: Size) -> Bool { 1 <= covering_count <= max_repeated }

pub fn has_room_for(covering_count: Size, runs: [Run]) -> Bool {
  claim result == has_room(covering_count, runs)

  slots = runs.sum(run => Int(run.edge_count) + 1)
  polygons = runs.count(run => run.ends is :polygon)
  entries = 1 + polygons * (1 + Int(has_unions(covering_count)))
  slots <= row_size and pixels_at + 2 * slots + entry_size * entries + 4 * runs.size <= max_size
}

// Whether each list of reserves is short enough for an entry.
pub fn can_name(covering_count: Size, runs: [Run]) -> Bool {
  claim result == are_nameable(covering_count, runs)

  covering_count < partial_bit and runs.all(run => run.reserves.count < partial_bit - max_repeated)
}

// Draws a cell's runs, and returns the sketch's size. If it `has_unions`, there's one for each
// polygon.
pub simd fn draw(
  cell: Cell,
  runs: [Run],
  covering: Span,
  unions: [Span],
  vertices: [Point],
  edit out: [u8],
) -> Size {
  spec drawing = Drawing { cell, runs, covering, unions }

  require out.size == max_size
  claim if drawing.fits() { drawing.is_in(out, vertices) and result == drawing.size() }

  var size = draw_pixels(proof_only(drawing), cell, runs, vertices, edit out)
  spec with_pixels = out
  add_entry(edit out, edit size, covering, is_whole: true)
  spec with_covering = out
  for number, union in unions {
    invariant size == drawing.entries_at() + entry_size * (1 + number)
      and size <= out.size
      and agree(with_covering, out, 0, drawing.entries_at() + entry_size)
    invariant every k in 0..number {
      if drawing.fits() {
        is_entry(entry_at(out, drawing.entries_at() + entry_size * (1 + k)), unions[k], true)
      }
    }

    add_entry(edit out, edit size, union, is_whole: true)
  }

  if unions.is_empty() {
    add_own_entries(edit out, edit size, runs, is_whole: covering.count == 0)
  }

  spec (with_entries, starts_at) = (out, size)
  proof the_entries_are_kept(with_covering, out, 0, drawing.entries_at() + entry_size)
  for number, run in runs {
    invariant size == starts_at + 4 * number
      and size <= out.size
      and agree(with_entries, out, 0, starts_at)
    invariant every k in 0..number { word_at(out, starts_at + 4 * k) == runs[k].start }

    out.store_le32(size, run.start)
    size += 4
  }

  if not unions.is_empty() { add_own_entries(edit out, edit size, runs, is_whole: false) }
  proof if drawing.fits() {
    the_entries_are_kept(with_entries, out, 0, starts_at)
    the_pixels_are_kept(drawing, with_pixels, out, vertices)
    if unions.is_empty() {
      the_owners_are_kept(
        with_entries,
        out,
        drawing.entries_at() + entry_size,
        runs,
        runs.size,
        covering.count == 0,
      )
    }
  }

  size
}

// Writes the masks and the pixels, and returns where they end.
inline fn draw_pixels(
  drawing: ProofOnly<Drawing>,
  cell: Cell,
  runs: [Run],
  vertices: [Point],
  edit out: [u8],
) -> Size {
  require out.size == max_size
  proved require drawing.cell == cell and drawing.runs == runs
  claim result == drawing.entries_at() and result <= out.size
  claim if drawing.fits() { drawing.has_pixels(out, vertices) } by {
    unfold drawing.has_pixels(out, vertices)
  }

  var columns = [u8(0); row_size + 16], rows = [u8(0); row_size + 16], slots = 0
  var edges: u64 = 0, marks: u64 = 0, parities: u64 = 0
  proof { unfold has_runs(Slots { edges, marks }, runs, 0) }
  for number, run in runs {
    invariant slots == slot_count(runs, number) and slots <= row_size
    invariant if drawing.fits() { has_runs(Slots { edges, marks }, runs, number) }
    invariant every slot in slots..row_size { not has_bit(parities, slot) }
    invariant every k in 0..number {
      every slot in slot_count(runs, k)..slot_count(runs, k + 1) {
        slot < slots
          and is_rounded(
            columns[slot],
            rows[slot],
            cell,
            vertices,
            runs[k].start + slot - slot_count(runs, k),
          )
          and has_bit(parities, slot) == (slot == slot_count(runs, k + 1) - 1 and runs[k].parity)
      }
    }

    round_run(run, slots, cell, vertices, edit columns, edit rows)
    spec earlier = Slots { edges, marks }
    mark_run(run, slots, edit edges, edit marks, edit parities)
    proof if drawing.fits() {
      a_run_is_marked(earlier, Slots { edges, marks }, runs, number)
    }

    slots += run.edge_count + 1
  }

  // A lookup gives a tail to every end that's southwest of its pixel. These have one already.
  southwest = masks.bitmask_x64(i => (i8.wrap(columns[i]) == before) & (i8.wrap(rows[i]) == before))
  out.store_le64(edges_at, edges)
  out.store_le64(marks_at, marks)
  out.store_le64(parities_at, parities ^ (loose_ends(edges) & southwest))
  out[pixels_at..pixels_at + row_size].copy_from(columns[..row_size])
  out[pixels_at + slots..pixels_at + slots + row_size].copy_from(rows[..row_size])
  prove out.load_le64(edges_at) == edges and out.load_le64(marks_at) == marks
  prove out.load_le64(parities_at) == parities ^ (loose_ends(edges) & southwest)
  prove every slot in 0..slots {
    byte_at(out, pixels_at + slot) == columns[slot]
      and byte_at(out, pixels_at + slots + slot) == rows[slot]
  }

  prove every slot in 0..slots {
    has_bit(parities ^ (loose_ends(edges) & southwest), slot)
      == (has_bit(parities, slot)
        != (has_bit(loose_ends(edges), slot)
          and i8.wrap(columns[slot]) == before
          and i8.wrap(rows[slot]) == before))
  }

  prove every k in 0..runs.size {
    every slot in slot_count(runs, k)..slot_count(runs, k + 1) {
      if drawing.fits() {
        has_bit(loose_ends(edges), slot)
          == (slot == slot_count(runs, k) or slot == slot_count(runs, k + 1) - 1)
      }
    }
  } by {
    the_ends_are_loose(Slots { edges, marks }, runs, k, slot)
  }

  pixels_at + 2 * slots
}

// Sets the pixels of a run's vertices, from slot `first` on. It may change up to 15 after them too.
inline fn round_run(
  run: Run,
  first: Size,
  cell: Cell,
  vertices: [Point],
  edit columns: [u8; row_size + 16],
  edit rows: [u8; row_size + 16],
) {
  claim first + run.edge_count < row_size + 16
  claim every slot in 0..first {
    columns[slot] == (old columns)[slot] and rows[slot] == (old rows)[slot]
  }

  claim every slot in first..first + run.edge_count + 1 {
    is_rounded(columns[slot], rows[slot], cell, vertices, run.start + slot - first)
  }

  Bounds { low, high } = cell.bounds()
  for done in 0..=Int(run.edge_count) by 16 {
    invariant done == 0 or first + done <= row_size + 16

    some_vertices = vertices[run.start + done..run.start + done + 16]
    round_16(
      some_vertices,
      low,
      high,
      cell.scale,
      edit columns[first + done..first + done + 16],
      edit rows[first + done..first + done + 16],
    )
  }
}

inline fn round_16(
  vertices: [Point],
  low: Point,
  high: Point,
  scale: Scale,
  edit columns: [u8],
  edit rows: [u8],
) {
  require vertices.size == 16, columns.size == 16, rows.size == 16
  proved require high.x - low.x == (1 << scale) - 1 and high.y - low.y == (1 << scale) - 1
  claim every i in 0..16 { i8.wrap(columns[i]) == pixel_in(vertices[i].x, low.x, scale) }
  claim every i in 0..16 { i8.wrap(rows[i]) == pixel_in(vertices[i].y, low.y, scale) }

  for i in 0..16 {
    columns[i] = u8.wrap(vertex_pixel(vertices[i].x, low.x, high.x, scale))
  }

  for i in 0..16 {
    rows[i] = u8.wrap(vertex_pixel(vertices[i].y, low.y, high.y, scale))
  }
}

inline fn mark_run(run: Run, first: Size, edit edges: u64, edit marks: u64, edit parities: u64) {
  spec end = first + run.edge_count

  require first + run.edge_count < row_size
  claim every slot in 0..row_size {
    has_bit(edges, slot) == (has_bit(old edges, slot) or first <= slot < end)
  }

  claim every slot in 0..row_size {
    has_bit(marks, slot)
      == (has_bit(old marks, slot)
        or (slot == end and run.ends is not :nothing)
        or (slot == end - 1 and run.ends is :polygon))
  }

  claim every slot in 0..row_size {
    has_bit(parities, slot) == (has_bit(old parities, slot) or (slot == end and run.parity))
  }

  last = u64(1) << (first + run.edge_count)
  edges |= last - (u64(1) << first)
  marks |= last * u64(run.ends != :nothing) + (last >> 1) * u64(run.ends == :polygon)
  parities |= last * u64(run.parity)
}

inline fn add_own_entries(edit out: [u8], edit size: Size, runs: [Run], is_whole: Bool) {
  spec are_short = every run in runs { run.reserves.count < partial_bit }

  proved require size <= out.size
  claim size == old size + entry_size * polygon_count(runs, runs.size)
    and size <= out.size
    and agree(old out, out, 0, old size)
  claim if are_short { has_owners(out, old size, runs, runs.size, is_whole) }

  for run in runs {
    if run.ends is :polygon { add_entry(edit out, edit size, run.reserves, is_whole) }
  }
}

// Moves the spans of a sketch's lists along. Its polygons' own reserves are never among those.
pub fn move_lists(edit bytes: [u8], move: Move) {
  require bytes.size >= pixels_at
  claim has_moved_lists(old bytes, bytes, move)

  slots = Slots { edges: bytes.load_le64(edges_at), marks: bytes.load_le64(marks_at) }
  for number in 0..slots.polygon_ends().count_ones() + 1 {
    invariant are_moved(old bytes, bytes, move, slots.entries_at(), number)

    at = slots.entries_at() + entry_size * number
    start = bytes.load_le32(at)
    if start >= move.first_moved { bytes.store_le32(at, start + move.lists_by) }
  }
}

// The bytes from a sketch's start on. If they're all zeros, it's of a cell with nothing in it.
pub data Sketch { bytes: [u8] } where bytes.size == max_size

pub inline fn Sketch.at(bytes: [u8], start: Size) -> Sketch {
  from bytes

  Sketch { bytes: bytes[start..start + max_size] }
}

// Asks for the cache lines that most sketches have.
pub inline fn prefetch(bytes: [u8], start: Size) {
  for line in 0..3 { bytes.prefetch(start + 64 * line) }
}

pub inline fn Sketch.slots(self) -> Slots {
  Slots { edges: @bytes.load_le64(edges_at), marks: @bytes.load_le64(marks_at) }
}

// Returns the entry of the first of some polygons, which are given by their last slots. For none,
// it's the entry of the covering reserves.
internal inline fn Sketch.entry(self, polygons: u64) -> Entry {
  proved require @has_entries()
  claim never panics
  claim result == @first_entry(polygons)

  slots = @slots()
  Entry.read(
    @bytes,
    slots.entries_at() + entry_size * slots.polygons_through(polygons).count_ones(),
  )
}

// Returns the reserves that have the first of some polygons.
internal inline fn Sketch.own_reserves(self, polygons: u64) -> Span {
  proved require @has_room()
    and polygons != 0
    and @slots().ending(polygons.trailing_zeros()) is :polygon
  claim never panics
  claim result == @owners(polygons.trailing_zeros())

  proof a_polygon_has_a_number(@slots(), polygons.trailing_zeros())

  if not has_unions(@entry(0).size) { return @entry(polygons).span() }

  slots = @slots()
  run_count = slots.count() - slots.edges.count_ones()
  number = slots.polygons_through(polygons).count_ones() - 1
  Entry.read(@bytes, slots.starts_at() + 4 * run_count + entry_size * number).span()
}

// Returns the position of a slot's vertex, among all of the index's.
internal inline fn Sketch.vertex(self, slot: Slot) -> Int {
  proved require @has_start(slot)
  claim never panics
  claim result == @position(slot)

  proof { unfold @has_start(slot) }
  run_ends = ~@slots().edges & ((u64(1) << slot) - 1)

  // This is inlined into long loops, where finding the bound again takes a very long search.
  prove @slots().starts_at() + 4 * run_ends.count_ones() + 4 <= max_size
  Int(@bytes.load_le32(@slots().starts_at() + 4 * run_ends.count_ones()))
    + slot
    - run_ends.bit_width()
}

// Compares every slot with a point's pixel.
pub inline fn Sketch.view(self, column: Pixel, row: Pixel) -> View {
  claim @is_view(result, column, row)
  claim never panics

  slots = @slots()
  columns = @bytes[pixels_at..pixels_at + row_size]
  rows = @bytes[pixels_at + slots.count()..pixels_at + slots.count() + row_size]
  View {
    slots,
    parities: @bytes.load_le64(parities_at),
    sides: Sides {
      west: masks.bitmask_x64(i => i8.wrap(columns[i]) < column),
      east: masks.bitmask_x64(i => i8.wrap(columns[i]) > column),
      south: masks.bitmask_x64(i => i8.wrap(rows[i]) < row),
      north: masks.bitmask_x64(i => i8.wrap(rows[i]) > row),
    },
    south_of_cell: masks.bitmask_x64(i => i8.wrap(rows[i]) == before),
  }
}

// A sketch as it's seen from one pixel.
pub data View {
  slots: Slots = Slots {},
  parities: u64 = 0,
  sides: Sides = Sides {},
  south_of_cell: u64 = 0,
}

// The edges that are too near the pixel to count the same for all of it.
pub inline fn View.unsure(self) -> u64 { @slots.edges & ~@sides.beyond() }

// A point's count, with a bit for each thing that flips it and for each edge that the point is on.
pub data Tally { flips: u64, touches: u64 = 0 }

inline fn Tally.plus(self, other: Tally) -> Tally {
  Tally { flips: @flips ^ other.flips, touches: @touches | other.touches }
}

// Counts all but the unsure edges. This is one more step of clipping, from the cell to the pixel.
pub inline fn View.tally(self) -> Tally {
  tails = loose_ends(@slots.edges) & @south_of_cell & @sides.west
  Tally { flips: @parities ^ (@slots.edges & @sides.passing_under()) ^ tails }
}

// Counts every edge for a point of the pixel. The unsure ones need their real vertices.
internal inline fn Sketch.exact_tally(self, view: View, point: Point, vertices: [Point]) -> Tally {
  proved require view.slots == @slots() and @has_vertices(vertices)
  claim never panics
  claim @is_tally(result, view, view.unsure(), point, vertices)

  var tally = view.tally()
  spec var left = view.unsure()
  for slot in Bits(view.unsure()) {
    invariant left == _rest.left and left & ~view.unsure() == 0
    invariant @is_tally(tally, view, view.unsure() & ~left, point, vertices)

    proof sides.one_bit_is_visited(@slots().edges, left, slot)
    edge = test_unsure_edge(vertices, @vertex(slot), view.sides.west, slot, point)
    proof one_more_is_tested(self, view, tally, edge, left, point, vertices)
    tally = tally.plus(edge)
    spec left = all_but_first(left)
  }

  tally
}

// Counts the edge at a slot, given its first vertex and the slots that are west of the point's
// pixel.
internal inline fn test_unsure_edge(
  vertices: [Point],
  vertex: Int,
  west: u64,
  slot: Slot,
  point: Point,
) -> Tally {
  proved require 0 <= vertex < vertices.size - 1
  claim never panics
  claim every k in 0..row_size {
    result.at(k)
      == if k == slot { near_edge(vertices, vertex, west, slot, point) } else { no_crossings }
  }

  (a, b) = (vertices[vertex], vertices[vertex + 1])
  tails = (west >> slot) & (u64(a.y <= point.y) + 2 * u64(b.y <= point.y))
  (crosses, touches) = geometry.test_edge(a, b, point)
  Tally {
    flips: ((u64(crosses) ^ tails ^ (tails >> 1)) & 1) << slot,
    touches: u64(touches) << slot,
  }
}

// How a sketch's slots make up edges, rings and polygons.
pub data Slots { edges: u64 = 0, marks: u64 = 0 }

inline fn Slots.count(self) -> Int { @marks.bit_width() }
inline fn Slots.ring_ends(self) -> u64 { @marks & ~@edges }
inline fn Slots.polygon_ends(self) -> u64 { (@marks & @edges) <<% 1 }

pub inline fn Slots.entries_at(self) -> Size { pixels_at + 2 * @count() }

inline fn Slots.starts_at(self) -> Size {
  @entries_at() + entry_size * (1 + @polygon_ends().count_ones())
}

// Returns the polygons up to and including the first of some, or none if there aren't any.
pub inline fn Slots.polygons_through(self, polygons: u64) -> u64 {
  claim never panics
  claim result.count_ones() == @first_number(polygons)

  prove if polygons != 0 {
    @polygon_ends() & (polygons ^ (polygons - 1))
      == bits_below(@polygon_ends(), polygons.trailing_zeros() + 1)
  }

  if polygons == 0 { 0 } else { @polygon_ends() & (polygons ^ (polygons - 1)) }
}

// Returns the last slot of each polygon that holds the point.
pub inline fn Slots.holders(self, tally: Tally) -> u64 {
  claim never panics
  claim if @is_nested() { @are_holders(result, tally) }

  (rings, polygons) = (@ring_ends(), @polygon_ends())
  admitting = odd_groups(tally.flips, rings) | groups_with(tally.touches, rings)
  prove every slot in 0..64 {
    if @is_nested() and has_bit(rings, slot) {
      @read_ring(tally, slot).is_held != has_any(rings & ~admitting, polygons, slot)
    }
  } by {
    rings_are_groups(self, tally, rings & ~admitting, slot)
  }

  polygons & ~groups_with(rings & ~admitting, polygons)
}

// Returns the last slot of each polygon that has the point on one of its rings.
pub inline fn Slots.touched(self, tally: Tally) -> u64 {
  claim never panics
  claim @are_touched(result, tally)

  prove every slot in 0..64 {
    @read_ring(tally, slot).touches == has_any(tally.touches, @polygon_ends(), slot)
  }

  groups_with(tally.touches, @polygon_ends())
}

// These two divide a mask into groups that each stop at one of `ends`, and return some of those
// ends. Adding to consecutive ones carries a bit to the end of its group.
inline fn groups_with(mask: u64, ends: u64) -> u64 {
  claim every slot in 0..64 {
    has_bit(result, slot) == (has_bit(ends, slot) and has_any(mask, ends, slot))
  } by {
    any_is_carried(mask, ends, mask | (((mask & ~ends) +% ~ends) ^ (mask & ~ends) ^ ~ends), slot)
  }

  (((mask & ~ends) +% ~ends) | mask) & ends
}

inline fn odd_groups(mask: u64, ends: u64) -> u64 {
  claim every slot in 0..64 {
    has_bit(result, slot) == (has_bit(ends, slot) and has_odd(mask, ends, slot))
  }

  var odd_so_far = mask
  for step in 0..6 {
    invariant odd_so_far ^ (odd_so_far <<% 1)
      == mask ^ if step < 6 { mask <<% (1 << step) } else { 0 }

    odd_so_far ^= odd_so_far <<% (1 << step)
  }

  carried = ((odd_so_far & ends) <<% 1) +% ~ends
  proof odd_at_the_ends(mask, ends, odd_so_far, carried)
  (odd_so_far ^ carried) & ends
}
