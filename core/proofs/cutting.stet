// Why cutting a shape into pieces, and pieces into runs, keeps each point's count.

part of clipping

proof fn a_shape_is_added(outlines: Outlines, shapes: [Shape], shape: Shape) {
  claim every point: Point {
    every reserve: u32 {
      outlines.verdict(shapes + [shape], point, reserve)
        == outlines.verdict(shapes, point, reserve)
          .plus(outlines.shape_verdict(shape, point, reserve))
    }
  }
}

proof fn the_last_piece_is_changed(before: [Piece], after: [Piece]) {
  spec last = before.size - 1

  require last >= 0,
    after == before.with_item_at(last, after[last]),
    after[last].edges == before[last].edges

  claim edges_in(after) == edges_in(before)
  claim every probe: Probe {
    read_pieces(before, probe)
        == read_piece(read_pieces(before[..last], probe), before[last], probe)
      and read_pieces(after, probe)
        == read_piece(read_pieces(before[..last], probe), after[last], probe)
  }
}

proof fn the_tails_of_a_path_cancel(probe: Probe, first: Size, last: Int) {
  spec plain = count_path(probe.vertices, first, last, probe.point)
  spec one_tail = probe.has_tail(probe.vertex(first)) != probe.has_tail(probe.vertex(last))

  require first <= last < probe.vertices.size
  decreases last

  claim probe.count_run(first, last) == plus(plain, Crossings { is_odd: one_tail, touches: false })

  if last > first { the_tails_of_a_path_cancel(probe, first, last - 1) }
}

// Of the slots from `first` up to `count`, those before `end` have edges and the others don't.
proof fn a_row_is_a_run(start: Int, edges: u64, first: Int, end: Int, count: Int, probe: Probe) {
  require 0 <= first <= end,
    first <= count,
    every slot in first..count { has_bit(edges, slot) == (slot < end) }
  decreases count
  claim count_row(start, edges, count, probe) == plus(
    count_row(start, edges, first, probe),
    probe.count_run(start + first, start + min(end, count)),
  )

  if count > first { a_row_is_a_run(start, edges, first, end, count - 1, probe) }
}

proof fn a_row_in_a_cell_is_met(piece: Piece, count: Int, cell: Cell, vertices: [Point]) {
  require 0 < count < row_size, piece.edges == (u64(1) << count) - 1, piece.sides == Sides {}
  require piece.start + count < vertices.size,
    every at in piece.start..piece.start + count + 1 { cell.holds(vertices[at]) }
  claim piece.edges.count_ones() == count
  claim is_row(piece.start, piece.edges, piece.sides, cell, vertices)

  prove every slot in 0..row_size { has_bit(piece.edges, slot) == (slot < count) }
  prove every slot in 0..count { is_met(cell, vertices, piece.start + slot) }
}

// After the slots that are `done` there's a gap, and then a run from `first` up to `end`.
proof fn a_run_is_taken(start: Int, edges: u64, done: Int, first: Int, end: Int) {
  require 0 <= done <= first <= end,
    every slot in done..end { has_bit(edges, slot) == (slot >= first) }
  claim ones_below(edges, end) == ones_below(edges, done) + end - first
  claim every probe: Probe {
    count_row(start, edges, end, probe)
      == plus(count_row(start, edges, done, probe), probe.count_run(start + first, start + end))
  } by {
    a_row_is_a_run(start, edges, done, done, first, probe)
  }
}
