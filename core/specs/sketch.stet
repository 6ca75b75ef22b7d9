// What a sketch's bytes mean, read one slot at a time.

part of sketch

// The column or the row of any place, for a cell that starts at `low`.
pub spec fn pixel_in(place: Int, low: Int, scale: Scale) -> Int {
  opaque

  if place < low { return before }
  if place >= low + (1 << scale) { return last_pixel }
  max(((place - low) << 8) >> scale, 1) - 128
}

pub spec fn column_in(cell: Cell, point: Point) -> Int {
  pixel_in(point.x, cell.corner.x, cell.scale)
}

pub spec fn row_in(cell: Cell, point: Point) -> Int { pixel_in(point.y, cell.corner.y, cell.scale) }

pub spec fn byte_at(bytes: [u8], at: Int) -> u8 {
  if 0 <= at < bytes.size { bytes[at] } else { 0 }
}

pub spec fn word_at(bytes: [u8], at: Int) -> u32 {
  if 0 <= at and at + 4 <= bytes.size { bytes.load_le32(at) } else { 0 }
}

pub spec fn entry_at(bytes: [u8], at: Int) -> Entry {
  Entry { start: word_at(bytes, at), size: byte_at(bytes, at + 4) }
}

spec fn Sketch.column(self, slot: Int) -> Int { i8.wrap(byte_at(@bytes, pixels_at + slot)) }

spec fn Sketch.row(self, slot: Int) -> Int {
  i8.wrap(byte_at(@bytes, pixels_at + @slots().count() + slot))
}

// Where a slot's vertex is among all of the index's.
pub spec fn Sketch.position(self, slot: Int) -> Int {
  opaque

  run_ends = bits_below(~@slots().edges, slot)
  word_at(@bytes, @slots().starts_at() + 4 * run_ends.count_ones()) + slot - run_ends.bit_width()
}

// Entry 0 is for the covering reserves, and the polygons are numbered from 1.
pub spec fn Sketch.numbered_entry(self, number: Int) -> Entry {
  entry_at(@bytes, @slots().entries_at() + entry_size * number)
}

pub spec fn Slots.polygon_number(self, slot: Int) -> Int {
  opaque

  claim 0 <= result <= @polygon_ends().count_ones() by {
    end = max(0, min(slot + 1, row_size))
    sides.ones_are_counted(@polygon_ends(), end)
    sides.ones_are_counted(@polygon_ends(), row_size)
    sides.ones_add_up(@polygon_ends(), end, row_size)
  }

  bits_below(@polygon_ends(), slot + 1).count_ones()
}

// The entry of the first of some polygons, or else of the covering reserves.
pub spec fn Sketch.first_entry(self, polygons: u64) -> Entry {
  @numbered_entry(@slots().first_number(polygons))
}

pub spec fn Slots.first_number(self, polygons: u64) -> Int {
  if polygons == 0 { 0 } else { @polygon_number(polygons.trailing_zeros()) }
}

pub spec fn Sketch.covering(self) -> Span { @numbered_entry(0).span() }

// The reserves that have the polygon whose last slot this is.
pub spec fn Sketch.owners(self, slot: Int) -> Span {
  opaque

  number = @slots().polygon_number(slot)
  if not has_unions(@numbered_entry(0).size) { return @numbered_entry(number).span() }
  run_count = @slots().count() - @slots().edges.count_ones()
  entry_at(@bytes, @slots().starts_at() + 4 * run_count + entry_size * (number - 1)).span()
}

// Whether each slot has its vertex's pixel, and each edge goes from one vertex to the next
// and passes through the cell.
pub spec fn Sketch.is_drawn(self, cell: Cell, vertices: [Point]) -> Bool {
  @slots().is_nested() and every slot in 0..row_size {
    if has_bit(@slots().edges, slot) { @has_edge(slot, cell, vertices) }
  }
}

spec fn Sketch.has_edge(self, slot: Int, cell: Cell, vertices: [Point]) -> Bool {
  slot < row_size - 1
    and @has_start(slot)
    and @position(slot + 1) == @position(slot) + 1
    and is_met(cell, vertices, @position(slot))
    and @has_pixel(slot, cell, vertices)
    and @has_pixel(slot + 1, cell, vertices)
}

// Whether the position of the first vertex of a slot's run is within the bytes.
pub spec fn Sketch.has_start(self, slot: Int) -> Bool {
  opaque

  @slots().starts_at() + 4 * bits_below(~@slots().edges, slot).count_ones() + 4 <= max_size
}

// Whether both ends of each edge can be read.
pub spec fn Sketch.has_vertices(self, vertices: [Point]) -> Bool {
  every slot in 0..row_size {
    if has_bit(@slots().edges, slot) {
      @has_start(slot) and 0 <= @position(slot) < vertices.size - 1
    }
  }
}

pub spec fn Sketch.has_entries(self) -> Bool { @slots().starts_at() <= max_size }

spec fn Sketch.has_pixel(self, slot: Int, cell: Cell, vertices: [Point]) -> Bool {
  0 <= @position(slot) < vertices.size
    and @column(slot) == column_in(cell, vertices[@position(slot)])
    and @row(slot) == row_in(cell, vertices[@position(slot)])
}

// How many of the bytes are its own.
pub spec fn Sketch.size(self) -> Int {
  run_count = @slots().count() - @slots().edges.count_ones()
  own_entries = if has_unions(@numbered_entry(0).size) {
    @slots().polygon_ends().count_ones()
  } else {
    0
  }

  @slots().starts_at() + 4 * run_count + entry_size * own_entries
}

pub spec fn Sketch.has_room(self) -> Bool { @slots().starts_at() <= @size() <= max_size }

// Whether its entries are lists of the table, and each whole one has all that it should.
pub spec fn Sketch.has_lists(self, table: [Match]) -> Bool {
  @has_room()
    and @numbered_entry(0).is_whole()
    and is_list(table, @covering())
    and every slot in 0..row_size {
      if @slots().ending(slot) is :polygon { @has_polygon(slot, table) }
    }
}

spec fn Sketch.has_polygon(self, slot: Int, table: [Match]) -> Bool {
  entry = @numbered_entry(@slots().polygon_number(slot))
  is_list(table, @owners(slot))
    and (not entry.is_whole() or is_union(table, entry.span(), @covering(), @owners(slot)))
}

// The parity that a slot has as a part of its run, before `draw` allows for the tails.
spec fn Sketch.parity(self, slot: Int) -> Bool {
  is_southwest = @column(slot) == before and @row(slot) == before
  has_bit(@bytes.load_le64(parities_at), slot)
    != (has_bit(loose_ends(@slots().edges), slot) and is_southwest)
}

spec fn Sketch.count(self, slot: Int, probe: Probe) -> Crossings {
  if has_bit(@slots().edges, slot) { probe.edge(@position(slot)) } else { no_crossings }
}

// What a probe reads from the first `count` slots, if it tests each edge's real vertices.
pub spec fn Sketch.read(self, count: Int, probe: Probe) -> Reading {
  if count <= 0 { return Reading {} }
  slot = count - 1
  @read(slot, probe)
    .add(@count(slot, probe))
    .close(@parity(slot), @slots().ending(slot), probe.asks_about(@owners(slot)))
}

pub spec fn Sketch.verdict(self, probe: Probe) -> Verdict {
  @read(row_size, probe).verdict_with(probe.asks_about(@covering()))
}

// What's said of a reserve, if the first `count` slots have these holders and touched polygons.
pub spec fn Sketch.verdict_of(
  self,
  holders: u64,
  touched: u64,
  count: Int,
  table: [Match],
  reserve: u32,
) -> Verdict {
  opaque

  Verdict {
    is_found: owns(table, @covering(), reserve) or any slot in 0..count {
      has_bit(holders, slot) and owns(table, @owners(slot), reserve)
    },
    is_flagged: any slot in 0..count {
      has_bit(holders, slot) and has_bit(touched, slot) and owns(table, @owners(slot), reserve)
    },
  }
}

// Whether this is what comparing each slot with a pixel gives.
pub spec fn Sketch.is_view(self, view: View, column: Int, row: Int) -> Bool {
  view.slots == @slots()
    and view.parities == @bytes.load_le64(parities_at)
    and every slot in 0..row_size {
      has_bit(view.sides.west, slot) == (@column(slot) < column)
        and has_bit(view.sides.east, slot) == (@column(slot) > column)
        and has_bit(view.sides.south, slot) == (@row(slot) < row)
        and has_bit(view.sides.north, slot) == (@row(slot) > row)
        and has_bit(view.south_of_cell, slot) == (@row(slot) == before)
    }
}

// The count of the edge at a position, if the ends that are west of the pixel have tails.
pub spec fn near_edge(vertices: [Point], at: Int, west: u64, slot: Int, point: Point) -> Crossings {
  opaque

  if at < 0 or at + 1 >= vertices.size { return no_crossings }
  (a, b) = (vertices[at], vertices[at + 1])
  one_tail =
    (has_bit(west, slot) and a.y <= point.y) != (has_bit(west, slot + 1) and b.y <= point.y)
  Crossings { is_odd: crosses_ray(a, b, point) != one_tail, touches: is_on_edge(a, b, point) }
}

// Whether a tally is the view's own, together with the counts of the `tested` edges.
pub spec fn Sketch.is_tally(
  self,
  tally: Tally,
  view: View,
  tested: u64,
  point: Point,
  vertices: [Point],
) -> Bool {
  every slot in 0..row_size {
    edge = near_edge(vertices, @position(slot), view.sides.west, slot, point)
    tally.at(slot)
      == plus(view.tally().at(slot), if has_bit(tested, slot) { edge } else { no_crossings })
  }
}

// The probe that gives tails to the vertices that a sketch does.
pub spec fn pixel_probe(
  vertices: [Point],
  table: [Match],
  cell: Cell,
  point: Point,
  reserve: u32,
) -> Probe {
  tails = vertices.filter(end => column_in(cell, end) < column_in(cell, point) and end.y <= point.y)
  Probe { vertices, table, cell, point, reserve, tails }
}

pub spec fn Slots.ending(self, slot: Int) -> Ending {
  if has_bit(@polygon_ends(), slot) { return :polygon }
  if has_bit(@ring_ends(), slot) { :ring } else { :nothing }
}

// Whether a polygon only ends where a ring does.
pub spec fn Slots.is_nested(self) -> Bool { @polygon_ends() & ~@ring_ends() == 0 }

pub spec fn Tally.at(self, slot: Int) -> Crossings {
  Crossings { is_odd: has_bit(@flips, slot), touches: has_bit(@touches, slot) }
}

// What's read from the first `count` slots of a tally, if they're taken one by one.
pub spec fn Slots.read(self, tally: Tally, count: Int) -> Reading {
  if count <= 0 { return Reading {} }
  @read(tally, count - 1).add(tally.at(count - 1)).close(false, @ending(count - 1), false)
}

// The same, up to the end of the ring whose last slot this is.
pub spec fn Slots.read_ring(self, tally: Tally, slot: Int) -> Reading {
  @read(tally, slot).add(tally.at(slot)).end_ring()
}

pub spec fn Slots.are_holders(self, holders: u64, tally: Tally) -> Bool {
  every slot in 0..row_size {
    has_bit(holders, slot) == (@ending(slot) is :polygon and @read_ring(tally, slot).is_held)
  }
}

pub spec fn Slots.are_touched(self, touched: u64, tally: Tally) -> Bool {
  every slot in 0..row_size {
    has_bit(touched, slot) == (@ending(slot) is :polygon and @read_ring(tally, slot).touches)
  }
}

pub spec fn Slots.are_polygons(self, mask: u64) -> Bool {
  every slot in 0..row_size {
    if has_bit(mask, slot) { @ending(slot) is :polygon }
  }
}
