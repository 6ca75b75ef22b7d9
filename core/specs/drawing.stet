// Where `draw` puts each part of a leaf.

part of sketch

// What a sketch is drawn from.
pub spec data Drawing { cell: Cell, runs: List<Run>, covering: Span, unions: List<Span> }

// The number of slots that the first `count` runs take.
pub spec fn slot_count(runs: [Run], count: Int) -> Int {
  claim result >= 0

  if count <= 0 or count > runs.size {
    0
  } else {
    slot_count(runs, count - 1) + runs[count - 1].edge_count + 1
  }
}

// The number of polygons that they end.
pub spec fn polygon_count(runs: [Run], count: Int) -> Int {
  claim result >= 0

  if count <= 0 or count > runs.size {
    0
  } else {
    polygon_count(runs, count - 1) + Int(runs[count - 1].ends is :polygon)
  }
}

spec fn Drawing.slots(self) -> Int { slot_count(@runs, @runs.size) }
spec fn Drawing.polygons(self) -> Int { polygon_count(@runs, @runs.size) }
spec fn Drawing.entries_at(self) -> Int { pixels_at + 2 * @slots() }
spec fn Drawing.starts_at(self) -> Int { @entries_at() + entry_size * (1 + @polygons()) }
spec fn Drawing.owners_at(self) -> Int { @starts_at() + 4 * @runs.size }
pub spec fn Drawing.size(self) -> Int { @owners_at() + entry_size * @unions.size }

// Whether a sketch can hold it.
pub spec fn Drawing.fits(self) -> Bool {
  @slots() <= row_size
    and @size() <= max_size
    and are_closed(@runs)
    and @unions.size == (if has_unions(@covering.count) { @polygons() } else { 0 })
    and @covering.count < partial_bit
    and (every union in @unions { union.count < partial_bit })
    and every run in @runs { run.edge_count > 0 and run.reserves.count < partial_bit }
}

pub spec fn has_room(covering_count: Size, runs: [Run]) -> Bool {
  (slots, polygons) = (slot_count(runs, runs.size), polygon_count(runs, runs.size))
  entries = 1 + if has_unions(covering_count) { 2 * polygons } else { polygons }
  slots <= row_size and pixels_at + 2 * slots + entry_size * entries + 4 * runs.size <= max_size
}

pub spec fn are_nameable(covering_count: Size, runs: [Run]) -> Bool {
  covering_count < partial_bit
    and every run in runs { run.reserves.count + max_repeated < partial_bit }
}

pub spec fn can_be_entry(list: Span) -> Bool { list.count < partial_bit }

// Whether the bytes begin with it.
pub spec fn Drawing.is_in(self, bytes: [u8], vertices: [Point]) -> Bool {
  @fits()
    and @size() <= bytes.size
    and @has_pixels(bytes, vertices)
    and @has_entries(bytes)
    and @has_starts(bytes)
}

spec fn Drawing.has_pixels(self, bytes: [u8], vertices: [Point]) -> Bool {
  opaque

  @entries_at() <= bytes.size
    and has_runs(
      Slots { edges: bytes.load_le64(edges_at), marks: bytes.load_le64(marks_at) },
      @runs,
      @runs.size,
    )
    and every number, run in @runs {
      (first, last) = (slot_count(@runs, number), slot_count(@runs, number + 1) - 1)
      every slot in first..last + 1 {
        (column, row) =
          (byte_at(bytes, pixels_at + slot), byte_at(bytes, pixels_at + @slots() + slot))
        has_tail =
          (slot == first or slot == last) and i8.wrap(column) == before and i8.wrap(row) == before
        is_rounded(column, row, @cell, vertices, run.start + slot - first)
          and has_bit(bytes.load_le64(parities_at), slot)
            == ((slot == last and run.parity) != has_tail)
      }
    }
}

// Whether these are the column and the row of the vertex at a position.
spec fn is_rounded(column: u8, row: u8, cell: Cell, vertices: [Point], at: Int) -> Bool {
  0 <= at < vertices.size
    and i8.wrap(column) == column_in(cell, vertices[at])
    and i8.wrap(row) == row_in(cell, vertices[at])
}

// Whether the masks have the first `count` runs, and nothing after them.
spec fn has_runs(slots: Slots, runs: [Run], count: Int) -> Bool {
  opaque

  0 <= count <= runs.size
    and slot_count(runs, count) <= row_size
    and (every slot in slot_count(runs, count)..row_size {
      not has_bit(slots.edges, slot) and not has_bit(slots.marks, slot)
    })
    and every number in 0..count { has_run(slots, runs[number], slot_count(runs, number)) }
}

spec fn has_run(slots: Slots, run: Run, first: Int) -> Bool {
  last = first + run.edge_count
  every slot in first..last + 1 {
    has_bit(slots.edges, slot) == (slot < last)
      and has_bit(slots.marks, slot)
        == ((slot == last and run.ends is not :nothing)
          or (slot == last - 1 and run.ends is :polygon))
  }
}

spec fn is_entry(entry: Entry, span: Span, is_whole: Bool) -> Bool {
  entry.span() == span and entry.is_whole() == is_whole
}

spec fn Drawing.has_entries(self, bytes: [u8]) -> Bool {
  is_entry(entry_at(bytes, @entries_at()), @covering, true)
    and (every number, union in @unions {
      is_entry(entry_at(bytes, @entries_at() + entry_size * (1 + number)), union, true)
    })
    and if @unions.is_empty() {
      has_owners(bytes, @entries_at() + entry_size, @runs, @runs.size, @covering.count == 0)
    } else {
      has_owners(bytes, @owners_at(), @runs, @runs.size, false)
    }
}

// Whether there's an entry from `start` on for each polygon of the first `count` runs.
spec fn has_owners(bytes: [u8], start: Int, runs: [Run], count: Int, is_whole: Bool) -> Bool {
  count <= runs.size and every number in 0..count {
    if runs[number].ends is :polygon {
      is_entry(
        entry_at(bytes, start + entry_size * polygon_count(runs, number)),
        runs[number].reserves,
        is_whole,
      )
    }
  }
}

spec fn Drawing.has_starts(self, bytes: [u8]) -> Bool {
  every number, run in @runs { word_at(bytes, @starts_at() + 4 * number) == run.start }
}

// Whether two lists of bytes agree from one position up to another.
pub spec fn agree(a: [u8], b: [u8], start: Int, end: Int) -> Bool {
  0 <= start and end <= a.size and end <= b.size and every at in start..end { a[at] == b[at] }
}

pub spec fn has_moved_lists(earlier: [u8], bytes: [u8], move: Move) -> Bool {
  if earlier.size < pixels_at { return false }
  slots = Slots { edges: earlier.load_le64(edges_at), marks: earlier.load_le64(marks_at) }
  are_moved(earlier, bytes, move, slots.entries_at(), slots.polygon_ends().count_ones() + 1)
}

// Whether `count` entries from `start` on are moved, and the other bytes are as they were.
spec fn are_moved(earlier: [u8], bytes: [u8], move: Move, start: Int, count: Int) -> Bool {
  bytes.size == earlier.size
    and (every at in 0..bytes.size {
      start <= at < start + entry_size * count or bytes[at] == earlier[at]
    })
    and every number in 0..count {
      entry = entry_at(earlier, start + entry_size * number)
      entry_at(bytes, start + entry_size * number)
        == Entry { ..entry, start: move.list(entry.span()).start }
    }
}

pub spec fn Drawing.moved(self, move: Move) -> Drawing {
  Drawing { ..self, covering: move.list(@covering), unions: @unions.map(union => move.list(union)) }
}
