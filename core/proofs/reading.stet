// Why reading a sketch slot by slot gives what reading its runs would.

part of sketch

// Whether a drawing's spans are lists of the table, and each union is of its own polygon.
pub spec fn Drawing.has_lists(self, table: [Match]) -> Bool {
  is_list(table, @covering) and every number, run in @runs {
    polygon = polygon_count(@runs, number)
    is_list(table, run.reserves)
      and if run.ends is :polygon and polygon < @unions.size {
        is_union(table, @unions[polygon], @covering, run.reserves)
      } else {
        true
      }
  }
}

pub proof fn a_sketch_has_its_runs(
  sketch: Sketch,
  drawing: Drawing,
  vertices: [Point],
  table: [Match],
) {
  spec (runs, slots) = (drawing.runs, sketch.slots())

  require drawing.is_in(sketch.bytes, vertices), drawing.has_lists(table)
  require are_in_cell(runs, drawing.cell, vertices, table)

  claim slots.edges.count_ones() == edge_total(runs)
  claim not has_bit(slots.edges, row_size - 1) and sketch.covering() == drawing.covering
  claim sketch.is_drawn(drawing.cell, vertices)
  claim sketch.has_lists(table)

  the_totals_agree(sketch, drawing, vertices)
  the_counts_grow(runs, runs.size)
  each_slot_is_right(sketch, drawing, vertices, table, runs.size)
  prove every slot in 0..row_size { sketch.is_right_at(slot, drawing.cell, vertices, table) }

  prove every slot in 0..row_size {
    has_bit(slots.ring_ends(), slot) or not has_bit(slots.polygon_ends(), slot)
  }

  the_rings_are_nested(slots)
}

pub proof fn a_sketch_reads_as_its_runs(
  sketch: Sketch,
  drawing: Drawing,
  vertices: [Point],
  probe: Probe,
) {
  spec runs = drawing.runs

  require drawing.is_in(sketch.bytes, vertices)

  claim sketch.read(row_size, probe).verdict_with(false)
    == read_runs(runs, runs.size, probe).verdict_with(false)

  the_totals_agree(sketch, drawing, vertices)
  the_runs_are_read(sketch, drawing, vertices, probe, runs.size)
  prove every slot in drawing.slots()..row_size { sketch.slots().ending(slot) is :nothing } by {
    the_bits_of_a_slot(sketch.slots(), slot)
  }

  prove every count in drawing.slots()..row_size + 1 {
    sketch.read(count, probe).verdict_with(false)
      == sketch.read(drawing.slots(), probe).verdict_with(false)
  }
}

// What `is_drawn` and `has_lists` ask of one slot.
spec fn Sketch.is_right_at(self, slot: Int, cell: Cell, vertices: [Point], table: [Match]) -> Bool {
  opaque

  (not has_bit(@slots().edges, slot) or @has_edge(slot, cell, vertices))
    and (not has_bit(@slots().polygon_ends(), slot)
      or (has_bit(@slots().ring_ends(), slot) and @has_polygon(slot, table)))
}

proof fn the_rings_are_nested(slots: Slots) {
  require every slot in 0..64 {
    has_bit(slots.ring_ends(), slot) or not has_bit(slots.polygon_ends(), slot)
  }

  claim slots.is_nested()
}

proof fn each_slot_is_right(
  sketch: Sketch,
  drawing: Drawing,
  vertices: [Point],
  table: [Match],
  count: Int,
) {
  spec runs = drawing.runs

  require drawing.is_in(sketch.bytes, vertices), drawing.has_lists(table), 0 <= count <= runs.size
  require are_in_cell(runs, drawing.cell, vertices, table)
  decreases count

  claim every slot in 0..slot_count(runs, count) {
    sketch.is_right_at(slot, drawing.cell, vertices, table)
  }

  if count > 0 {
    each_slot_is_right(sketch, drawing, vertices, table, count - 1)
    prove every slot in slot_count(runs, count - 1)..slot_count(runs, count) {
      sketch.is_right_at(slot, drawing.cell, vertices, table)
    } by {
      a_slot_has_its_vertex(sketch, drawing, vertices, count - 1, slot)
      if slot + 1 < slot_count(runs, count) {
        a_slot_has_its_vertex(sketch, drawing, vertices, count - 1, slot + 1)
      } else if runs[count - 1].ends is :polygon {
        a_polygon_has_its_lists(sketch, drawing, vertices, table, count - 1)
      }
    }
  }
}

proof fn the_runs_are_read(
  sketch: Sketch,
  drawing: Drawing,
  vertices: [Point],
  probe: Probe,
  count: Int,
) {
  spec runs = drawing.runs

  require drawing.is_in(sketch.bytes, vertices), 0 <= count <= runs.size
  decreases count

  claim sketch.read(slot_count(runs, count), probe) == read_runs(runs, count, probe)

  if count > 0 {
    run = runs[count - 1]
    the_runs_are_read(sketch, drawing, vertices, probe, count - 1)
    the_edges_are_read(sketch, drawing, vertices, probe, count - 1, run.edge_count)
    a_slot_has_its_vertex(sketch, drawing, vertices, count - 1, slot_count(runs, count) - 1)
    if run.ends is :polygon {
      a_polygon_has_its_entries(sketch, drawing, vertices, count - 1)
    }
  }
}

proof fn the_edges_are_read(
  sketch: Sketch,
  drawing: Drawing,
  vertices: [Point],
  probe: Probe,
  number: Int,
  count: Int,
) {
  spec (first, run) = (slot_count(drawing.runs, number), drawing.runs[number])

  require drawing.is_in(sketch.bytes, vertices),
    0 <= number < drawing.runs.size,
    0 <= count <= run.edge_count
  decreases count

  claim sketch.read(first + count, probe)
    == sketch.read(first, probe).add(probe.count_run(run.start, run.start + count))

  if count > 0 {
    the_edges_are_read(sketch, drawing, vertices, probe, number, count - 1)
    a_slot_has_its_vertex(sketch, drawing, vertices, number, first + count - 1)
  }
}

proof fn a_slot_has_its_vertex(
  sketch: Sketch,
  drawing: Drawing,
  vertices: [Point],
  number: Int,
  slot: Int,
) {
  spec (runs, slots) = (drawing.runs, sketch.slots())
  spec (first, last) = (slot_count(runs, number), slot_count(runs, number + 1) - 1)

  require drawing.is_in(sketch.bytes, vertices), 0 <= number < runs.size, first <= slot <= last

  claim 0 <= slot < row_size and has_bit(slots.edges, slot) == (slot < last)
  claim slots.ending(slot) == if slot == last { runs[number].ends } else { :nothing }
  claim has_bit(slots.ring_ends(), slot) or not has_bit(slots.polygon_ends(), slot)
  claim sketch.position(slot) == runs[number].start + slot - first
  claim sketch.has_start(slot) by { unfold sketch.has_start(slot) }
  claim sketch.has_pixel(slot, drawing.cell, vertices)
  claim sketch.parity(slot) == (slot == last and runs[number].parity)

  the_totals_agree(sketch, drawing, vertices)
  the_ends_are_loose(slots, runs, number, slot)
  the_run_ends_are_counted(slots, runs, number, slot)
  prove sketch.position(slot) == runs[number].start + slot - first by {
    unfold sketch.position(slot)
  }

  unfold drawing.has_pixels(sketch.bytes, vertices)
}

proof fn the_run_ends_are_counted(slots: Slots, runs: [Run], number: Int, slot: Int) {
  spec first = slot_count(runs, number)
  spec run_ends = bits_below(~slots.edges, slot)

  require has_runs(slots, runs, runs.size), every run in runs { run.edge_count > 0 }
  require 0 <= number < runs.size, first <= slot < slot_count(runs, number + 1)

  claim run_ends.count_ones() == number and run_ends.bit_width() == first

  the_slots_are_counted(slots, runs, number)
  prove every k in first..slot { not has_bit(~slots.edges, k) }

  if number > 0 { the_ends_are_loose(slots, runs, number - 1, first - 1) }
  sides.ones_add_up(~slots.edges, first, slot)
  sides.ones_are_counted(~slots.edges, slot)

  sides.the_last_bit_gives_the_width(run_ends, first)
}

proof fn the_slots_are_counted(slots: Slots, runs: [Run], count: Int) {
  spec end = slot_count(runs, count)

  require has_runs(slots, runs, runs.size),
    (every run in runs { run.edge_count > 0 }),
    0 <= count <= runs.size
  decreases count

  claim ones_below(~slots.edges, end) == count and ones_below(slots.edges, end) == end - count
  claim ones_below(slots.polygon_ends(), end) == polygon_count(runs, count)

  if count > 0 {
    first = slot_count(runs, count - 1)
    the_slots_are_counted(slots, runs, count - 1)
    prove every slot in first..end - 1 {
      has_bit(slots.edges, slot)
        and not has_bit(~slots.edges, slot)
        and not has_bit(slots.polygon_ends(), slot)
    }

    the_ends_are_loose(slots, runs, count - 1, end - 1)
    sides.ones_add_up(slots.edges, first, end - 1)
    sides.ones_add_up(~slots.edges, first, end - 1)
    sides.ones_add_up(slots.polygon_ends(), first, end - 1)
  }
}

// What a lookup works out from the masks is what the runs add up to.
proof fn the_totals_agree(sketch: Sketch, drawing: Drawing, vertices: [Point]) {
  spec slots = sketch.slots()

  require drawing.is_in(sketch.bytes, vertices)

  claim has_runs(slots, drawing.runs, drawing.runs.size)
  claim slots.count() == drawing.slots() and slots.polygon_ends().count_ones() == drawing.polygons()
  claim slots.count() - slots.edges.count_ones() == drawing.runs.size
  claim every slot in drawing.slots() - 1..row_size { not has_bit(slots.edges, slot) }
  claim every slot in drawing.slots()..row_size { not has_bit(slots.marks, slot) }
  claim sketch.size() == drawing.size() and sketch.numbered_entry(0).size == drawing.covering.count

  the_masks_add_up(slots, drawing.runs)
}

proof fn the_masks_add_up(slots: Slots, runs: [Run]) {
  spec end = slot_count(runs, runs.size)

  require has_runs(slots, runs, runs.size),
    are_closed(runs),
    every run in runs { run.edge_count > 0 }

  claim slots.count() == end and slots.polygon_ends().count_ones() == polygon_count(runs, runs.size)
  claim end - slots.edges.count_ones() == runs.size
  claim every slot in end - 1..row_size { not has_bit(slots.edges, slot) }
  claim every slot in end..row_size { not has_bit(slots.marks, slot) }

  unfold has_runs(slots, runs, runs.size)
  if runs.size > 0 {
    prove has_run(slots, runs[runs.size - 1], slot_count(runs, runs.size - 1))
  }

  sides.the_last_bit_gives_the_width(slots.marks, end)
  the_slots_are_counted(slots, runs, runs.size)
  prove every slot in end..row_size { not has_bit(slots.polygon_ends(), slot) }

  sides.ones_add_up(slots.edges, end, row_size)
  sides.ones_add_up(slots.polygon_ends(), end, row_size)
  sides.ones_are_counted(slots.edges, row_size)
  sides.ones_are_counted(slots.polygon_ends(), row_size)
}

proof fn a_polygon_has_its_entries(
  sketch: Sketch,
  drawing: Drawing,
  vertices: [Point],
  number: Int,
) {
  spec (runs, slots) = (drawing.runs, sketch.slots())
  spec (slot, polygon) = (slot_count(runs, number + 1) - 1, polygon_count(runs, number))
  spec entry = sketch.numbered_entry(slots.polygon_number(slot))

  require drawing.is_in(sketch.bytes, vertices),
    0 <= number < runs.size,
    runs[number].ends is :polygon

  claim sketch.owners(slot) == runs[number].reserves
  claim if drawing.unions.is_empty() {
    is_entry(entry, runs[number].reserves, drawing.covering.count == 0)
  } else {
    polygon < drawing.unions.size and is_entry(entry, drawing.unions[polygon], true)
  }

  the_totals_agree(sketch, drawing, vertices)
  the_slots_are_counted(slots, runs, number + 1)
  sides.ones_are_counted(slots.polygon_ends(), slot + 1)
  prove slots.polygon_number(slot) == polygon + 1
}

proof fn a_polygon_has_its_lists(
  sketch: Sketch,
  drawing: Drawing,
  vertices: [Point],
  table: [Match],
  number: Int,
) {
  require drawing.is_in(sketch.bytes, vertices), drawing.has_lists(table)
  require 0 <= number < drawing.runs.size, drawing.runs[number].ends is :polygon
  claim sketch.has_polygon(slot_count(drawing.runs, number + 1) - 1, table)

  the_totals_agree(sketch, drawing, vertices)
  a_polygon_has_its_entries(sketch, drawing, vertices, number)
  prove every reserve: u32 {
    drawing.covering.count > 0 or not owns(table, drawing.covering, reserve)
  }
}
