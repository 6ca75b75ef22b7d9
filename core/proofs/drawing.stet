// Why each part of a sketch is still where it was put, once the others have been written.

part of sketch

pub proof fn the_counts_grow(runs: [Run], count: Int) {
  require 0 <= count <= runs.size
  decreases count
  claim every number in 0..count + 1 {
    slot_count(runs, number) <= slot_count(runs, count)
      and polygon_count(runs, number) <= polygon_count(runs, count)
  }

  claim every number in 0..count {
    slot_count(runs, number) + runs[number].edge_count < slot_count(runs, count)
  }

  claim every number in 0..count {
    runs[number].ends is not :polygon or polygon_count(runs, number) < polygon_count(runs, count)
  }

  claim slot_count(runs, count) == runs[..count].sum(run => Int(run.edge_count) + 1)
  claim slot_count(runs, count) == edge_total(runs[..count]) + count
  claim polygon_count(runs, count) == runs[..count].count(run => run.ends is :polygon)

  if count > 0 { the_counts_grow(runs, count - 1) }
}

proof fn a_run_is_marked(earlier: Slots, after: Slots, runs: [Run], count: Int) {
  spec (first, run) = (slot_count(runs, count), runs[count])
  spec last = first + run.edge_count

  require 0 <= count < runs.size,
    has_runs(earlier, runs, count),
    last < row_size,
    run.edge_count > 0
  require every slot in 0..row_size {
    has_bit(after.edges, slot) == (has_bit(earlier.edges, slot) or first <= slot < last)
      and has_bit(after.marks, slot)
        == (has_bit(earlier.marks, slot)
          or (slot == last and run.ends is not :nothing)
          or (slot == last - 1 and run.ends is :polygon))
  }

  claim has_runs(after, runs, count + 1)

  unfold has_runs(earlier, runs, count)
  unfold has_runs(after, runs, count + 1)
  the_counts_grow(runs, count)
  prove every number in 0..count { has_run(after, runs[number], slot_count(runs, number)) }
}

proof fn the_entries_are_kept(a: [u8], b: [u8], start: Int, end: Int) {
  require agree(a, b, start, end)
  claim every at in start..end - 3 { word_at(a, at) == word_at(b, at) }
  claim every at in start..end - 4 { entry_at(a, at) == entry_at(b, at) }
}

proof fn the_pixels_are_kept(drawing: Drawing, a: [u8], b: [u8], vertices: [Point]) {
  require agree(a, b, 0, drawing.entries_at()), drawing.has_pixels(a, vertices)
  claim drawing.has_pixels(b, vertices)

  unfold drawing.has_pixels(a, vertices)
  unfold drawing.has_pixels(b, vertices)
  the_counts_grow(drawing.runs, drawing.runs.size)
  prove a.load_le64(edges_at) == b.load_le64(edges_at)
    and a.load_le64(marks_at) == b.load_le64(marks_at)
  prove a.load_le64(parities_at) == b.load_le64(parities_at)
  prove every at in 0..drawing.entries_at() { byte_at(a, at) == byte_at(b, at) }
}

proof fn the_owners_are_kept(
  a: [u8],
  b: [u8],
  start: Int,
  runs: [Run],
  count: Int,
  is_whole: Bool,
) {
  require 0 <= count <= runs.size,
    agree(a, b, start, start + entry_size * polygon_count(runs, count)),
    has_owners(a, start, runs, count, is_whole)
  claim has_owners(b, start, runs, count, is_whole)

  the_counts_grow(runs, count)
  the_entries_are_kept(a, b, start, start + entry_size * polygon_count(runs, count))
}

proof fn the_ends_are_loose(slots: Slots, runs: [Run], number: Int, slot: Int) {
  spec (first, last) = (slot_count(runs, number), slot_count(runs, number + 1) - 1)

  require has_runs(slots, runs, runs.size),
    0 <= number < runs.size,
    runs[number].edge_count > 0,
    first <= slot <= last

  claim 0 <= slot < slot_count(runs, runs.size) <= row_size
  claim has_bit(slots.edges, slot) == (slot < last)
  claim has_bit(loose_ends(slots.edges), slot) == (slot == first or slot == last)
  claim has_bit(slots.ring_ends(), slot) or not has_bit(slots.polygon_ends(), slot)
  claim slots.ending(slot) == if slot == last { runs[number].ends } else { :nothing }

  unfold has_runs(slots, runs, runs.size)
  the_counts_grow(runs, runs.size)
  prove has_run(slots, runs[number], first)
  if number > 0 {
    prove has_run(slots, runs[number - 1], slot_count(runs, number - 1))
  }

  prove has_bit(slots.edges, slot - 1) == (slot > first)
  the_bits_of_a_slot(slots, slot)
}

proof fn the_bits_of_a_slot(slots: Slots, slot: Slot) {
  claim has_bit(loose_ends(slots.edges), slot)
    == (has_bit(slots.edges, slot) != has_bit(slots.edges, slot - 1))
  claim has_bit(slots.ring_ends(), slot)
    == (has_bit(slots.marks, slot) and not has_bit(slots.edges, slot))
  claim has_bit(slots.polygon_ends(), slot)
    == (has_bit(slots.marks, slot - 1) and has_bit(slots.edges, slot - 1))
}
