// Why each part of a sketch is still where it was put, once the others have been written.

part of sketch

pub proof fn the_counts_grow(runs: [Run], count: Int) {
  require 0 <= count <= runs.size
  decreases count
  claim every number in 0..count + 1 {
    slot_count(runs, number) <= slot_count(runs, count)
      and polygon_count(runs, number) <= polygon_count(runs, count)
  }

  claim every number in 0..count {
    slot_count(runs, number) + runs[number].edge_count < slot_count(runs, count)
  }

  claim every number in 0..count {
    runs[number].ends is not :polygon or polygon_count(runs, number) < polygon_count(runs, count)
  }

  claim slot_count(runs, count) == runs[..count].sum(run => Int(run.edge_count) + 1)
  claim slot_count(runs, count) == edge_total(runs[..count]) + count
  claim polygon_count(runs, count) == runs[..count].count(run => run.ends is :polygon)

  if count > 0 { the_counts_grow(runs, count - 1) }
}

proof fn a_run_is_marked(earlier: Slots, after: Slots, runs: [Run], count: Int) {
  spec (first, run) = (slot_count(runs, count), runs[count])
  spec last = first + run.edge_count

  require 0 <= count < runs.size,
    has_runs(earlier, runs, count),
    last < row_size,
    run.edge_count > 0
  require every slot in 0..row_size {
    has_bit(after.edges, slot) == (has_bit(earlier.edges, slot) or first <= slot < last)
      and has_bit(after.marks, slot)
        == (has_bit(earlier.marks, slot)
          or (slot == last and run.ends is not :nothing)
          or (slot == last - 1 and run.ends is :polygon))
  }

  claim has_runs(after, runs, count + 1)
}

proof fn the_entries_are_kept(a: [u8], b: [u8], start: Int, end: Int) {
  require agree(a, b, start, end)
  claim every at in start..end - 3 { word_at(a, at) == word_at(b, at) }
  claim every at in start..end - 4 { entry_at(a, at) == entry_at(b, at) }
}

proof fn the_pixels_are_kept(drawing: Drawing, a: [u8], b: [u8], vertices: [Point]) {
  require agree(a, b, 0, drawing.entries_at()), drawing.has_pixels(a, vertices)
  claim drawing.has_pixels(b, vertices)

  prove a.load_le64(parities_at) == b.load_le64(parities_at)
}

proof fn the_owners_are_kept(
  a: [u8],
  b: [u8],
  start: Int,
  runs: [Run],
  count: Int,
  is_whole: Bool,
) {
  require 0 <= count <= runs.size,
    agree(a, b, start, start + entry_size * polygon_count(runs, count)),
    has_owners(a, start, runs, count, is_whole)
  claim has_owners(b, start, runs, count, is_whole)
}

proof fn the_ends_are_loose(slots: Slots, runs: [Run], number: Int, slot: Int) {
  spec (first, last) = (slot_count(runs, number), slot_count(runs, number + 1) - 1)

  require has_runs(slots, runs, runs.size),
    0 <= number < runs.size,
    runs[number].edge_count > 0,
    first <= slot <= last

  claim 0 <= slot < slot_count(runs, runs.size) <= row_size
  claim has_bit(slots.edges, slot) == (slot < last)
  claim has_bit(loose_ends(slots.edges), slot) == (slot == first or slot == last)
  claim has_bit(slots.ring_ends(), slot) or not has_bit(slots.polygon_ends(), slot)
  claim slots.ending(slot) == if slot == last { runs[number].ends } else { :nothing }
}

proof fn the_bits_of_a_slot(slots: Slots, slot: Slot) {
  claim has_bit(loose_ends(slots.edges), slot)
    == (has_bit(slots.edges, slot) != has_bit(slots.edges, slot - 1))
  claim has_bit(slots.ring_ends(), slot)
    == (has_bit(slots.marks, slot) and not has_bit(slots.edges, slot))
  claim has_bit(slots.polygon_ends(), slot)
    == (has_bit(slots.marks, slot - 1) and has_bit(slots.edges, slot - 1))
}

// `stored` is some or all of the bytes that were drawn on, and `moved` begins the bytes of `leaf`.
pub proof fn a_drawing_is_moved(
  drawing: Drawing,
  stored: [u8],
  moved: [u8],
  leaf: [u8],
  move: Move,
  vertices: [Point],
) {
  require drawing.is_in(stored, vertices),
    has_moved_lists(stored, moved, move),
    moved.is_prefix_of(leaf)
  require every run in drawing.runs { run.reserves.start < move.first_moved }
  claim drawing.moved(move).is_in(leaf, vertices)

  runs = drawing.runs
  the_masks_add_up(
    Slots { edges: stored.load_le64(edges_at), marks: stored.load_le64(marks_at) },
    runs,
  )
  the_counts_grow(runs, runs.size)
  prove are_moved(stored, moved, move, drawing.entries_at(), drawing.polygons() + 1)
  the_pixels_are_kept(drawing, stored, moved, vertices)
  prove drawing.moved(move).has_pixels(moved, vertices)

  the_entries_are_kept(stored, moved, drawing.starts_at(), drawing.size())
  if not drawing.unions.is_empty() {
    the_owners_are_kept(stored, moved, drawing.owners_at(), runs, runs.size, false)
  }

  prove every number, run in runs {
    if drawing.unions.is_empty() and run.ends is :polygon {
      at = drawing.entries_at() + entry_size * (1 + polygon_count(runs, number))
      entry_at(moved, at) == entry_at(stored, at)
    }
  }

  prove drawing.moved(move).has_entries(moved)
  a_drawing_is_kept(drawing.moved(move), moved, leaf, vertices)
}

// What comes after a sketch's own bytes makes no difference to it.
pub proof fn a_drawing_is_kept(drawing: Drawing, a: [u8], b: [u8], vertices: [Point]) {
  require drawing.is_in(a, vertices), agree(a, b, 0, drawing.size())
  claim drawing.is_in(b, vertices)

  the_pixels_are_kept(drawing, a, b, vertices)
  if drawing.unions.is_empty() {
    the_owners_are_kept(
      a,
      b,
      drawing.entries_at() + entry_size,
      drawing.runs,
      drawing.runs.size,
      drawing.covering.count == 0,
    )
  } else {
    the_owners_are_kept(a, b, drawing.owners_at(), drawing.runs, drawing.runs.size, false)
  }
}

pub proof fn a_drawing_is_not_listed(drawing: Drawing, bytes: [u8], vertices: [Point]) {
  require drawing.is_in(bytes, vertices), bytes.size <= max_size
  claim bytes.size >= listed.size and not listed.is_listed(bytes)

  prove not has_bit(bytes.load_le64(0), row_size - 1)
}
