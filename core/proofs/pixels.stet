// Why testing all of a sketch's edges at once gives what testing each one's real vertices would.

part of sketch

// Rounding keeps a vertex and a point of the cell in order, and never moves one across the cell's
// west or south side.
pub proof fn pixels_keep_their_order(vertex: Int, point: Int, low: Int, scale: Scale) {
  spec (ours, theirs) = (pixel_in(vertex, low, scale), pixel_in(point, low, scale))

  require low <= point < low + (1 << scale)

  claim if ours < theirs { vertex < point }
  claim if ours > theirs { vertex > point }
  claim (ours == before) == (vertex < low)
  claim before < theirs <= last_pixel
}

// The masks give the same holders, and flag the same ones, as counting the edges one by one.
pub proof fn a_tally_gives_the_verdict(
  sketch: Sketch,
  view: View,
  tally: Tally,
  holders: u64,
  touched: u64,
  probe: Probe,
  count: Int,
) {
  spec slots = sketch.slots()
  spec reading = sketch.read(count, probe)
  spec tallied = slots.read(tally, count)

  require sketch.is_seen(view, tally, probe), 0 <= count <= row_size
  require slots.are_holders(holders, tally), slots.are_touched(touched, tally)
  decreases count

  claim tallied.ring.is_odd
    == (reading.ring.is_odd
      != (has_bit(slots.edges, count - 1) and gets_a_tail(view, sketch, count)))

  claim tallied.ring.touches == reading.ring.touches
  claim tallied.is_held == reading.is_held and tallied.touches == reading.touches
  claim sketch.verdict_of(holders, touched, count, probe.table, probe.reserve)
    == reading.verdict_with(probe.asks_about(sketch.covering()))

  if count > 0 {
    a_tally_gives_the_verdict(sketch, view, tally, holders, touched, probe, count - 1)
    a_slot_is_counted(sketch, view, tally, probe, count - 1)
  }
}

// Whether a sketch, a view and a tally all belong to this probe's point.
pub spec fn Sketch.is_seen(self, view: View, tally: Tally, probe: Probe) -> Bool {
  opaque

  (cell, point) = (probe.cell, probe.point)
  cell.holds(point)
    and probe == pixel_probe(probe.vertices, probe.table, cell, point, probe.reserve)
    and @is_drawn(cell, probe.vertices)
    and @is_view(view, column_in(cell, point), row_in(cell, point))
    and @is_tally(tally, view, view.unsure(), point, probe.vertices)
}

// Whether a vertex has a tail for the pixel, and none for the cell, as it's south of that.
spec fn gets_a_tail(view: View, sketch: Sketch, slot: Int) -> Bool {
  has_bit(view.south_of_cell, slot)
    and has_bit(view.sides.west, slot)
    and sketch.column(slot) != before
}

proof fn a_slot_is_counted(sketch: Sketch, view: View, tally: Tally, probe: Probe, slot: Int) {
  spec edges = sketch.slots().edges
  spec tail_before = has_bit(edges, slot - 1) and gets_a_tail(view, sketch, slot)
  spec tail_after = has_bit(edges, slot) and gets_a_tail(view, sketch, slot + 1)

  require sketch.is_seen(view, tally, probe), 0 <= slot < row_size

  claim if has_bit(edges, slot) { sketch.slots().ending(slot) is :nothing }
  claim tally.at(slot).touches == sketch.count(slot, probe).touches
  claim (tally.at(slot).is_odd != (tail_before != tail_after))
    == (sketch.count(slot, probe).is_odd != sketch.parity(slot))

  unfold sketch.is_seen(view, tally, probe)
  (cell, point) = (probe.cell, probe.point)
  the_bits_of_a_view(view, slot)
  an_edge_ends_nothing(sketch.slots(), slot)
  near = near_edge(probe.vertices, sketch.position(slot), view.sides.west, slot, point)
  prove tally.at(slot)
    == plus(view.tally().at(slot), if has_bit(view.unsure(), slot) { near } else { no_crossings })

  prove has_bit(view.south_of_cell, slot) == (sketch.row(slot) == before)
  prove if sketch.column(slot) == before { has_bit(view.sides.west, slot) }
  if has_bit(edges, slot) {
    prove sketch.position(slot + 1) == sketch.position(slot) + 1
    an_edge_is_seen(sketch, view, probe, slot)
  }
}

proof fn an_edge_is_seen(sketch: Sketch, view: View, probe: Probe, slot: Int) {
  spec (cell, point) = (probe.cell, probe.point)
  spec at = sketch.position(slot)
  spec near = near_edge(probe.vertices, at, view.sides.west, slot, point)

  require 0 <= slot < row_size - 1, cell.holds(point), sketch.position(slot + 1) == at + 1
  require sketch.has_pixel(slot, cell, probe.vertices),
    sketch.has_pixel(slot + 1, cell, probe.vertices)
  require probe == pixel_probe(probe.vertices, probe.table, cell, point, probe.reserve)
  require sketch.is_view(view, column_in(cell, point), row_in(cell, point))

  claim near.touches == probe.edge(at).touches
  claim (near.is_odd != probe.edge(at).is_odd)
    == (gets_a_tail(view, sketch, slot) != gets_a_tail(view, sketch, slot + 1))

  claim if view.sides.is_beyond(slot) {
    not near.touches and near.is_odd == view.sides.passes_under(slot)
  }

  a_vertex_is_seen(sketch, view, probe, slot)
  a_vertex_is_seen(sketch, view, probe, slot + 1)
}

proof fn an_edge_ends_nothing(slots: Slots, slot: Int) {
  require slots.is_nested(), 0 <= slot < row_size
  claim if has_bit(slots.edges, slot) { slots.ending(slot) is :nothing }
}

proof fn the_bits_of_a_view(view: View, slot: Int) {
  spec (edges, sides) = (view.slots.edges, view.sides)
  spec is_loose = has_bit(edges, slot) != has_bit(edges, slot - 1)
  spec tail = is_loose and has_bit(view.south_of_cell, slot) and has_bit(sides.west, slot)

  require 0 <= slot < row_size

  claim has_bit(loose_ends(edges), slot) == is_loose
  claim has_bit(view.unsure(), slot) == (has_bit(edges, slot) and not sides.is_beyond(slot))
  claim not view.tally().at(slot).touches
  claim view.tally().at(slot).is_odd
    == (has_bit(view.parities, slot)
      != (tail != (has_bit(edges, slot) and sides.passes_under(slot))))
}

proof fn a_vertex_is_seen(sketch: Sketch, view: View, probe: Probe, slot: Int) {
  spec (cell, point) = (probe.cell, probe.point)
  spec vertex = probe.vertex(sketch.position(slot))
  spec is_west = has_bit(view.sides.west, slot)

  require 0 <= slot < row_size, cell.holds(point), sketch.has_pixel(slot, cell, probe.vertices)
  require probe == pixel_probe(probe.vertices, probe.table, cell, point, probe.reserve)
  require sketch.is_view(view, column_in(cell, point), row_in(cell, point))

  claim if is_west { vertex.x < point.x }
  claim if has_bit(view.sides.east, slot) { vertex.x > point.x and not is_west }
  claim if has_bit(view.sides.south, slot) { vertex.y < point.y }
  claim if has_bit(view.sides.north, slot) { vertex.y > point.y }
  claim probe.has_tail(vertex)
    == ((is_west and vertex.y <= point.y) != gets_a_tail(view, sketch, slot))

  pixels_keep_their_order(vertex.x, point.x, cell.corner.x, cell.scale)
  pixels_keep_their_order(vertex.y, point.y, cell.corner.y, cell.scale)
  prove probe.tails.has(vertex) == (is_west and vertex.y <= point.y)
}

pub proof fn one_more_is_tested(
  sketch: Sketch,
  view: View,
  tally: Tally,
  edge: Tally,
  left: u64,
  point: Point,
  vertices: [Point],
) {
  spec slot = left.trailing_zeros()
  spec near = near_edge(vertices, sketch.position(slot), view.sides.west, slot, point)

  require left != 0, left & ~view.unsure() == 0
  require sketch.is_tally(tally, view, view.unsure() & ~left, point, vertices)
  require every k in 0..row_size {
    edge.at(k) == if k == slot { near } else { no_crossings }
  }

  claim sketch.is_tally(
    tally.plus(edge),
    view,
    view.unsure() & ~all_but_first(left),
    point,
    vertices,
  )

  prove every k in 0..row_size { tally.plus(edge).at(k) == plus(tally.at(k), edge.at(k)) }
  prove not has_bit(view.unsure() & ~left, slot)
  prove every k in 0..row_size {
    has_bit(view.unsure() & ~all_but_first(left), k)
      == (k == slot or has_bit(view.unsure() & ~left, k))
  }
}

pub proof fn one_more_holder(
  sketch: Sketch,
  holders: u64,
  left: u64,
  touched: u64,
  table: [Match],
) {
  spec slot = left.trailing_zeros()

  require left != 0, left & ~holders == 0

  claim every reserve: u32 {
    sketch.verdict_of(holders & ~all_but_first(left), touched, row_size, table, reserve)
      == sketch.verdict_of(holders & ~left, touched, row_size, table, reserve)
        .with_polygon(owns(table, sketch.owners(slot), reserve), has_bit(touched, slot))
  }

  sides.one_bit_is_visited(holders, left, slot)
}

pub proof fn a_drawn_sketch_has_vertices(sketch: Sketch, cell: Cell, vertices: [Point]) {
  require sketch.is_drawn(cell, vertices)
  claim sketch.has_vertices(vertices)
}

proof fn a_polygon_has_a_number(slots: Slots, slot: Slot) {
  require slots.ending(slot) is :polygon
  claim slots.polygon_number(slot) >= 1

  sides.ones_are_counted(slots.polygon_ends(), slot + 1)
}

// So `tag` can read a listed leaf as if it were a sketch, before it finds out.
pub proof fn a_listed_leaf_has_one_entry(sketch: Sketch) {
  require listed.is_listed(sketch.bytes)
  claim sketch.has_entries()
}
