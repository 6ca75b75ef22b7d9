// Why clipping a row of edges to a subcell of its cell keeps the count of each point there.

part of clipping

// The probe of a whole cell that gives its vertices the same tails as a probe of one of its
// subcells.
spec fn widened(probe: Probe, cell: Cell) -> Probe {
  opaque

  claim result == Probe { ..probe, cell, tails: result.tails }
  claim every at in 0..probe.vertices.size {
    result.tails.has(probe.vertices[at]) == probe.has_tail(probe.vertices[at])
  }

  Probe { ..probe, cell, tails: probe.vertices.filter(end => probe.has_tail(end)) }
}

spec fn is_within(subcell: Cell, cell: Cell) -> Bool {
  cell.holds(subcell.corner) and cell.holds(subcell.bounds().high)
}

spec fn gets_a_tail(whole: Sides, subcell: Sides, slot: Int) -> Bool {
  has_bit(whole.south, slot) and has_bit(subcell.west, slot) and not has_bit(whole.west, slot)
}

// `flipping` has the edges that pass under the subcell, and the ends that get a tail.
proof fn the_masks_keep_the_count(
  piece: Piece,
  sides: Sides,
  flipping: u64,
  cell: Cell,
  probe: Probe,
  count: Int,
) {
  spec before = count_row(piece.start, piece.edges, count, widened(probe, cell))
  spec after = count_row(piece.start, piece.edges & ~sides.beyond(), count, probe)

  require is_within(probe.cell, cell), probe.cell.holds(probe.point), 0 <= count <= row_size
  require are_placed(piece.start, piece.edges, piece.sides, cell, probe.vertices)
  require are_placed(piece.start, piece.edges, sides, probe.cell, probe.vertices)
  require flipping
    == (piece.edges & sides.passing_under())
      ^ (loose_ends(piece.edges) & piece.sides.south & sides.west & ~piece.sides.west)
  decreases count

  claim before.touches == after.touches
  claim (before.is_odd != after.is_odd)
    == ((ones_below(flipping, count) % 2 == 1)
      != (has_bit(piece.edges, count - 1) and gets_a_tail(piece.sides, sides, count)))

  unfold count_row(piece.start, piece.edges, count, widened(probe, cell))
  unfold count_row(piece.start, piece.edges & ~sides.beyond(), count, probe)
  if count > 0 {
    slot = count - 1
    the_masks_keep_the_count(piece, sides, flipping, cell, probe, slot)
    the_bits_of_a_clip(piece.edges, piece.sides, sides, slot)
    if has_bit(piece.edges, slot) {
      an_edge_is_clipped(piece.start + slot, piece.sides, sides, slot, cell, probe)
    }
  }
}

proof fn the_bits_of_a_clip(edges: u64, whole: Sides, subcell: Sides, slot: Int) {
  spec flipping = (edges & subcell.passing_under())
    ^ (loose_ends(edges) & whole.south & subcell.west & ~whole.west)
  spec is_loose = has_bit(edges, slot) != has_bit(edges, slot - 1)

  require 0 <= slot < row_size

  claim has_bit(edges & ~subcell.beyond(), slot)
    == (has_bit(edges, slot) and not subcell.is_beyond(slot))
  claim has_bit(flipping, slot)
    == ((has_bit(edges, slot) and subcell.passes_under(slot))
      != (is_loose and gets_a_tail(whole, subcell, slot)))
}

proof fn an_edge_is_clipped(
  at: Int,
  whole: Sides,
  subcell: Sides,
  slot: Int,
  cell: Cell,
  probe: Probe,
) {
  spec (a, b) = (probe.vertex(at), probe.vertex(at + 1))
  spec (before, after) = (widened(probe, cell).edge(at), probe.edge(at))

  require is_within(probe.cell, cell),
    probe.cell.holds(probe.point),
    0 <= at < probe.vertices.size - 1
  require is_placed(whole, slot, cell, a), is_placed(whole, slot + 1, cell, b)
  require is_placed(subcell, slot, probe.cell, a), is_placed(subcell, slot + 1, probe.cell, b)

  claim before.touches == after.touches
  claim (before.is_odd != after.is_odd)
    == (gets_a_tail(whole, subcell, slot) != gets_a_tail(whole, subcell, slot + 1))
  claim if subcell.is_beyond(slot) {
    after == Crossings { is_odd: subcell.passes_under(slot), touches: false }
  }

  if subcell.is_beyond(slot) {
    laws.an_edge_beyond_a_side_counts_by_its_ends(probe.cell, a, b, probe.point)
  }
}

// An edge that misses the cell counts as it does for the corner.
proof fn an_edge_is_left_out(start: Int, edges: u64, slot: Slot, probe: Probe, count: Int) {
  spec (a, b) = (probe.vertex(start + slot), probe.vertex(start + slot + 1))
  spec is_odd = slot < count and flips(probe.cell, a, b, probe.cell.corner)

  require probe.cell.holds(probe.point),
    not probe.cell.meets(a, b),
    has_bit(edges, slot),
    0 <= count <= row_size
  decreases count

  claim count_row(start, edges, count, probe)
    == plus(count_row(start, edges ^ (u64(1) << slot), count, probe), Crossings {
      is_odd,
      touches: false,
    })

  if count > 0 {
    an_edge_is_left_out(start, edges, slot, probe, count - 1)
    a_missed_edge_counts_as_for_the_corner(start + slot, probe)
  }
}

proof fn a_missed_edge_counts_as_for_the_corner(at: Int, probe: Probe) {
  spec (a, b) = (probe.vertex(at), probe.vertex(at + 1))

  require probe.cell.holds(probe.point), not probe.cell.meets(a, b)

  claim probe.edge(at)
    == Crossings { is_odd: flips(probe.cell, a, b, probe.cell.corner), touches: false }

  laws.an_end_in_a_cell_meets_it(probe.cell, a, b)
  laws.no_boundary_is_left_out(probe.cell, a, b, probe.point)
  laws.no_crossing_is_left_out(probe.cell, a, b, probe.point)
}

proof fn an_empty_row_counts_nothing(start: Int, probe: Probe, count: Int) {
  decreases max(count, 0)
  claim count_row(start, 0, count, probe) == no_crossings

  if count > 0 { an_empty_row_counts_nothing(start, probe, count - 1) }
}

proof fn an_edge_with_an_end_inside_is_met(
  start: Int,
  edges: u64,
  sides: Sides,
  cell: Cell,
  vertices: [Point],
) {
  require are_placed(start, edges, sides, cell, vertices)
  claim every slot in 0..row_size {
    if has_bit(edges, slot) and has_bit(sides.inside() | (sides.inside() >> 1), slot) {
      is_met(cell, vertices, start + slot)
    }
  }
}

proof fn a_quarter_has_its_sides(
  piece: Piece,
  halves: Halves,
  cell: Cell,
  quarter: Quarter,
  vertices: [Point],
) {
  require cell.scale > 0, halves.divides(piece.start, cell.quarter(3).corner, vertices)
  require is_row(piece.start, piece.edges, piece.sides, cell, vertices)
  claim are_placed(piece.start, piece.edges, piece.sides, cell, vertices)
  claim are_placed(
    piece.start,
    piece.edges,
    halves.sides_of(quarter, piece.sides),
    cell.quarter(quarter),
    vertices,
  )
}

pub proof fn the_starts_are_counted(clipped: Clipped, cell: Cell, outlines: Outlines) {
  require clipped.is_exact(cell, outlines)
  claim clipped.starts_in(cell, outlines.vertices) == clipped.inside_total()

  prove every piece in clipped.pieces {
    piece.starts_in(cell, outlines.vertices, row_size)
      == (piece.edges & piece.sides.inside()).count_ones()
  } by {
    unfold is_row(piece.start, piece.edges, piece.sides, cell, outlines.vertices)
    ones_are_counted(piece.edges & piece.sides.inside(), row_size)
    the_inside_bits_are_counted(piece, cell, outlines.vertices, row_size)
  }
}

pub spec fn Clipped.inside_total(self) -> Int {
  @shapes.sum(shape => Int(shape.edge_count))
    + @pieces.sum(piece => (piece.edges & piece.sides.inside()).count_ones())
}

proof fn the_inside_bits_are_counted(piece: Piece, cell: Cell, vertices: [Point], count: Int) {
  require are_placed(piece.start, piece.edges, piece.sides, cell, vertices), 0 <= count <= row_size
  decreases count
  claim piece.starts_in(cell, vertices, count)
    == ones_below(piece.edges & piece.sides.inside(), count)

  if count > 0 {
    the_inside_bits_are_counted(piece, cell, vertices, count - 1)
  }
}
