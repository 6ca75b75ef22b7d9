// Works out what's in one quarter of a cell, from what's in the whole.

part specs/clipping, proofs/rows, proofs/pieces, proofs/cutting

import masks
import ./counting { Probe, Reading, is_met, no_crossings, plus }
import ./exact
import ./geometry { Cell, Point, Quarter }
import ./ids { Span }
import ./laws
import ./lists { are_owners }
import ./matching { Match, is_plain, is_unflagged, names }
import ./outlines { Outlines, Shape, a_shape_is_in_its_bounds, count_path, is_ring }
import ./runs { Crossings, Ending, Run, are_closed, are_in_cell, edge_total, flips, read_runs }
import ./sides {
  Bits, Sides, Slot, all_but_first, bits_below, is_odd, loose_ends, one_bit_is_visited,
  ones_are_counted, ones_below, row_size,
}
import ./verdicts { Verdict }

// The polygons that reach into a cell.
pub data Clipped {
  // The reserves with a polygon that covers all of the cell, in order.
  covering: List<Match> = [],
  // Polygons that are wholly in the cell. Most go down many levels before their edges are read.
  shapes: List<Shape> = [],
  // The edges in the cell, of the other polygons whose boundary it's on.
  pieces: List<Piece> = [],
}

// The edges of one row of a ring that meet a cell. The last three fields are as in a Run.
pub data Piece {
  start: u32,
  edges: u64,
  sides: Sides = Sides {},
  reserves: Span,
  parity: Bool = false,
  ends: Ending = :nothing,
}

// The vertices of a piece that are west and south of its cell's middle.
pub data Halves { west: u64, south: u64 }

// Returns what's in a cell that has all of the outlines in it.
pub fn Clipped.whole(outlines: Outlines) -> Clipped {
  claim every cell: Cell {
    if outlines.is_valid() and outlines.is_within(cell) { result.is_exact(cell, outlines) }
  }

  Clipped { shapes: outlines.shapes }
}

pub fn Clipped.edge_count(self) -> Int {
  claim result == @edge_total()

  @shapes.sum(shape => Int(shape.edge_count)) + @pieces.sum(piece => piece.edges.count_ones())
}

// Whether over half of the edges start in the cell.
pub fn Clipped.most_start_inside(self) -> Bool { 2 * @count_starting_inside() > @edge_count() }

fn Clipped.count_starting_inside(self) -> Int {
  claim result == @inside_total()

  @shapes.sum(shape => Int(shape.edge_count))
    + @pieces.sum(piece => (piece.edges & piece.sides.inside()).count_ones())
}

inline fn is_cut(shape: Shape, middle: Point?) -> Bool {
  if middle is some(point) { shape.bounds.straddles(point) } else { true }
}

// Turns the shapes that straddle the cell's middle into pieces, or with no middle, all of them.
inline fn Clipped.cut_up(edit self, cell: ProofOnly<Cell>, outlines: Outlines, middle: Point?) {
  proved require @is_sound(cell, outlines)
  claim every shape in @shapes { not is_cut(shape, middle) }
  claim @is_like(old self, cell, outlines)

  for i, shape in @shapes {
    invariant are_sound(@pieces, cell, outlines)
      and is_closed(@pieces)
      and edges_in(@pieces) + @shapes[..i]
          .filter(other => not is_cut(other, middle))
          .sum(other => Int(other.edge_count))
        == edges_in(old @pieces) + @shapes[..i].sum(other => Int(other.edge_count))

    invariant every probe: Probe {
      if probe.is_in(cell, outlines.vertices, outlines.lists) {
        Clipped { ..self, shapes: @shapes[..i].filter(other => not is_cut(other, middle)) }.verdict(
          outlines, probe,
        ) == Clipped { ..old self, shapes: @shapes[..i] }.verdict(outlines, probe)
      }
    }

    spec kept = @shapes[..i].filter(other => not is_cut(other, middle))
    prove @shapes[..i + 1].filter(other => not is_cut(other, middle))
      == if is_cut(shape, middle) { kept } else { kept + [shape] }
    proof {
      a_shape_is_added(outlines, @shapes[..i], shape)
      a_shape_is_added(outlines, kept, shape)
    }

    if is_cut(shape, middle) { add_pieces(shape, cell, outlines, edit @pieces) }
  }

  @shapes.retain(shape => not is_cut(shape, middle))
}

fn add_pieces(shape: Shape, cell: ProofOnly<Cell>, outlines: Outlines, edit pieces: List<Piece>) {
  proved require outlines.has_shape(shape)
    and cell.holds(shape.bounds.low)
    and cell.holds(shape.bounds.high)
    and are_sound(pieces, cell, outlines)
    and is_closed(pieces)
  claim are_sound(pieces, cell, outlines)
    and is_closed(pieces)
    and edges_in(pieces) == edges_in(old pieces) + shape.edge_count

  claim every probe: Probe {
    if probe.is_in(cell, outlines.vertices, outlines.lists) {
      read_pieces(pieces, probe).verdict_with(false)
        == read_pieces(old pieces, probe)
          .verdict_with(false)
          .plus(outlines.shape_verdict(shape, probe.point, probe.reserve))
    }
  } by {
    lists.a_list_is_kept(outlines.lists, probe.table, shape.reserves)
  }

  for number, ring in shape.rings.of(outlines.rings) {
    invariant are_sound(pieces, cell, outlines)
      and edges_in(pieces) == edges_in(old pieces) + outlines.edge_count(shape, number)
      and if number == 0 {
        is_closed(pieces)
      } else {
        pieces.last() is some(last) and last.ends is :ring and last.reserves == shape.reserves
      }

    invariant every probe: Probe {
      if probe.sees(cell, outlines.vertices) {
        (is_held, touches) = outlines.test(shape, number, probe.point)
        read_pieces(pieces, probe)
          == Reading { ..read_pieces(old pieces, probe), ring: no_crossings, is_held, touches }
      }
    }

    prove ring == outlines.ring(shape, number)
    spec before = pieces
    add_rows(ring, shape.reserves, cell, outlines, edit pieces)

    // A whole ring is crossed an even number of times from a point outside it, which a hole admits.
    spec open = pieces
    end_ring(edit pieces[pieces.size - 1], parity: number > 0)
    proof the_last_piece_is_changed(open, pieces)
    prove every probe: Probe {
      if probe.sees(cell, outlines.vertices) {
        (is_held, touches) = outlines.test(shape, number + 1, probe.point)
        read_pieces(pieces, probe)
          == Reading { ..read_pieces(old pieces, probe), ring: no_crossings, is_held, touches }
      }
    } by {
      the_tails_of_a_path_cancel(probe, ring.start, ring.start + ring.count - 1)
    }
  }

  spec open = pieces
  pieces[pieces.size - 1].ends = :polygon
  proof the_last_piece_is_changed(open, pieces)
}

// Adds a piece for each row of a ring.
inline fn add_rows(
  ring: Span,
  reserves: Span,
  cell: ProofOnly<Cell>,
  outlines: Outlines,
  edit pieces: List<Piece>,
) {
  proved require is_ring(ring, cell.bounds(), outlines.vertices)
    and are_owners(outlines.lists, reserves)
    and are_sound(pieces, cell, outlines)
    and (is_closed(pieces) or pieces[pieces.size - 1].reserves == reserves)
  claim are_sound(pieces, cell, outlines)
    and edges_in(pieces) == edges_in(old pieces) + ring.count - 1
    and pieces.last() is some(last)
    and last.ends is :nothing
    and last.reserves == reserves

  claim every probe: Probe {
    read_pieces(pieces, probe) == read_pieces(old pieces, probe)
      .add(probe.count_run(ring.start, ring.start + ring.count - 1))
  }

  last = Int(ring.start) + ring.count - 1
  for start in Int(ring.start)..last by row_size - 1 {
    invariant are_sound(pieces, cell, outlines)
      and edges_in(pieces) == edges_in(old pieces) + start - ring.start
      and if start == ring.start {
        pieces == old pieces
      } else {
        pieces.last() is some(piece) and piece.ends is :nothing and piece.reserves == reserves
      }

    invariant every probe: Probe {
      read_pieces(pieces, probe)
        == read_pieces(old pieces, probe).add(probe.count_run(ring.start, start))
    }

    count = min(last - start, row_size - 1)
    piece = Piece { start: u32(start), edges: (u64(1) << count) - 1, reserves }
    proof {
      a_piece_is_read(pieces, piece)
      a_row_in_a_cell_is_met(piece, count, cell, outlines.vertices)
    }

    prove every probe: Probe {
      plus(probe.count_run(ring.start, start), piece.count(probe))
        == probe.count_run(ring.start, start + count)
    } by {
      a_row_is_a_run(piece.start, piece.edges, 0, count, row_size, probe)
      counting.runs_join(probe, ring.start, start, start + count)
    }

    pieces.push(piece)
  }
}

fn end_ring(edit last: Piece, parity: Bool) { (last.parity, last.ends) = (parity, :ring) }

// Gets ready to clip each quarter of the cell, and sets `halves` for each piece.
internal simd fn Clipped.halve(
  edit self,
  cell: Cell,
  outlines: Outlines,
  edit halves: List<Halves>,
) {
  proved require @is_exact(cell, outlines)
  claim @is_exact(cell, outlines)
  claim @is_halved(halves, cell, outlines.vertices)

  middle = cell.quarter(3).corner
  @cut_up(proof_only(cell), outlines, middle)
  proof { unfold (old self).is_exact(cell, outlines) }

  halves.clear()
  for piece in @pieces {
    row = outlines.vertices[Int(piece.start)..Int(piece.start) + row_size]
    halves.push(Halves {
      west: masks.bitmask_x64(i => row[i].x < middle.x),
      south: masks.bitmask_x64(i => row[i].y < middle.y),
    })
  }
}

// Replaces the contents with those of one quarter of the cell that `whole` describes.
internal simd fn Clipped.clip(
  edit self,
  whole: Clipped,
  halves: [Halves],
  cell: Cell,
  quarter: Quarter,
  outlines: Outlines,
) {
  proved require whole.is_exact(cell, outlines) and whole.is_halved(halves, cell, outlines.vertices)
  claim @is_exact(cell.quarter(quarter), outlines)

  subcell = cell.quarter(quarter)
  @covering.clear()
  @covering.extend(whole.covering)
  @pieces.clear()
  var open = Open {}
  for i, piece in whole.pieces {
    invariant are_sound(@pieces, subcell, outlines)
      and is_unflagged(@covering)
      and open.fits(@pieces, if i > 0 { whole.pieces[i - 1].reserves } else { Span {} })
      and (not is_closed(whole.pieces[..i])
        or open == Open { ring_start: @pieces.size, polygon_start: @pieces.size })

    invariant every probe: Probe {
      if probe.is_in(subcell, outlines.vertices, outlines.lists) {
        @read(open, probe) == read_pieces(whole.pieces[..i], widened(probe, cell))
          .covered_if(names(whole.covering, probe.reserve))
      }
    }

    proof a_quarter_has_its_sides(piece, halves[i], cell, quarter, outlines.vertices)

    clipped = piece.clip(
      halves[i].sides_of(quarter, piece.sides),
      proof_only(cell),
      subcell,
      outlines.vertices,
    )
    @add_piece(edit open, clipped, piece.ends, proof_only(subcell), outlines)
  }

  spec untidy = self
  if @covering.size > whole.covering.size { matching.tidy(edit @covering) }
  proof matching.tidying_keeps_the_names(untidy.covering, @covering)
  keep_shapes(whole.shapes, cell, quarter, outlines, edit @shapes)

  prove every probe: Probe {
    if probe.is_in(subcell, outlines.vertices, outlines.lists) {
      widened(probe, cell).is_in(cell, outlines.vertices, outlines.lists)
        and @verdict(outlines, probe) == whole.verdict(outlines, widened(probe, cell))
    }
  }
}

// Sets `out` to the shapes that are in one quarter of their cell. None may straddle two.
inline fn keep_shapes(
  shapes: [Shape],
  cell: Cell,
  quarter: Quarter,
  outlines: Outlines,
  edit out: List<Shape>,
) {
  spec subcell = cell.quarter(quarter)

  require cell.scale > 0
  proved require every shape in shapes {
    outlines.has_shape(shape)
      and cell.holds(shape.bounds.low)
      and cell.holds(shape.bounds.high)
      and not shape.bounds.straddles(cell.quarter(3).corner)
  }

  claim every shape in out {
    outlines.has_shape(shape)
      and subcell.holds(shape.bounds.low)
      and subcell.holds(shape.bounds.high)
  }

  claim every point: Point {
    every reserve: u32 {
      if subcell.holds(point) {
        outlines.verdict(out, point, reserve) == outlines.verdict(shapes, point, reserve)
      }
    }
  } by {
    the_other_shapes_are_elsewhere(shapes, out, cell, quarter, outlines, point, reserve)
  }

  out.clear()
  for shape in shapes {
    proof laws.a_point_is_in_the_quarter_of_its_offset(cell, shape.bounds.low, quarter)
    if cell.offset_of(shape.bounds.low).quarter(cell.scale) == quarter { out.push(shape) }
  }
}

// The ring and the polygon that clipping has got to, and where their pieces start.
type Open {
  ring_start: Size = 0,
  parity: Bool = false,
  polygon_start: Size = 0,
  is_ruled_out: Bool = false,
}

// Adds what's left of a piece, and ends the ring or the polygon if that piece did.
inline fn Clipped.add_piece(
  edit self,
  edit open: Open,
  piece: Piece,
  ends: Ending,
  subcell: ProofOnly<Cell>,
  outlines: Outlines,
) {
  proved require are_sound(@pieces, subcell, outlines)
    and is_unflagged(@covering)
    and open.fits(@pieces, piece.reserves)
    and is_row(piece.start, piece.edges, piece.sides, subcell, outlines.vertices)
    and are_owners(outlines.lists, piece.reserves)
    and piece.ends is :nothing
  claim (old @covering).is_prefix_of(@covering)
  claim are_sound(@pieces, subcell, outlines)
    and is_unflagged(@covering)
    and open.fits(@pieces, piece.reserves)

  claim if ends is :polygon {
    open == Open { ring_start: @pieces.size, polygon_start: @pieces.size }
  }

  claim every probe: Probe {
    if outlines.lists.is_prefix_of(probe.table) {
      @read(open, probe)
        == read_piece((old self).read(old open, probe), Piece { ..piece, ends }, probe)
    }
  }

  open.parity = open.parity != piece.parity
  if piece.edges != 0 { @pieces.push(Piece { ..piece, parity: false }) }
  prove every probe: Probe {
    @read(open, probe) == (old self).read(old open, probe).add(piece.count(probe))
  } by {
    an_empty_row_counts_nothing(piece.start, probe, row_size)
  }

  if ends is :nothing { return }

  @end_ring(edit open, proof_only(piece.reserves), subcell, outlines)
  if ends is :polygon { @end_polygon(edit open, piece.reserves, subcell, outlines) }
}

inline fn Clipped.end_ring(
  edit self,
  edit open: Open,
  reserves: ProofOnly<Span>,
  subcell: ProofOnly<Cell>,
  outlines: Outlines,
) {
  proved require are_sound(@pieces, subcell, outlines) and open.fits(@pieces, reserves)
  claim open.ring_start == @pieces.size and not open.parity
  claim are_sound(@pieces, subcell, outlines) and open.fits(@pieces, reserves)
  claim every probe: Probe {
    @read(open, probe) == (old self).read(old open, probe).end_ring()
  }

  // A ring that misses the subcell admits all of it or none of it.
  if @pieces.size > open.ring_start {
    end_ring(edit @pieces[@pieces.size - 1], open.parity)
  } else if not open.parity {
    open.is_ruled_out = true
  }

  (open.ring_start, open.parity) = (@pieces.size, false)
}

inline fn Clipped.end_polygon(
  edit self,
  edit open: Open,
  reserves: Span,
  subcell: ProofOnly<Cell>,
  outlines: Outlines,
) {
  proved require are_sound(@pieces, subcell, outlines)
    and is_unflagged(@covering)
    and open.fits(@pieces, reserves)
    and open.ring_start == @pieces.size
    and not open.parity
    and are_owners(outlines.lists, reserves)
  claim (old @covering).is_prefix_of(@covering)
  claim open == Open { ring_start: @pieces.size, polygon_start: @pieces.size }
  claim are_sound(@pieces, subcell, outlines) and is_unflagged(@covering) and is_closed(@pieces)
  claim every probe: Probe {
    if outlines.lists.is_prefix_of(probe.table) {
      @read(open, probe) == (old self).read(old open, probe).end_polygon(probe.asks_about(reserves))
    }
  } by {
    an_open_polygon_finds_nothing(old @pieces, (old open).polygon_start, probe)
  }

  if open.is_ruled_out {
    @pieces.truncate(open.polygon_start)
  } else if @pieces.size > open.polygon_start {
    @pieces[@pieces.size - 1].ends = :polygon
  } else {
    @covering.extend(reserves.of(outlines.lists))
  }

  open = Open { ring_start: @pieces.size, polygon_start: @pieces.size }
}

// A quarter has two of its sides from the whole cell, and two from the lines through its middle.
inline fn Halves.sides_of(self, quarter: Quarter, whole: Sides) -> Sides {
  (west, east) = if quarter % 2 == 0 { (whole.west, ~@west) } else { (@west, whole.east) }
  (south, north) = if quarter < 2 { (whole.south, ~@south) } else { (@south, whole.north) }
  Sides { west, east, south, north }
}

// Returns what's left of the piece in a subcell of its cell. An edge that's left out counts the
// same for all of the subcell as for its corner, so that count goes into the parity.
inline fn Piece.clip(
  self,
  sides: Sides,
  cell: ProofOnly<Cell>,
  subcell: Cell,
  vertices: [Point],
) -> Piece {
  proved require is_within(subcell, cell)
    and are_placed(@start, @edges, @sides, cell, vertices)
    and are_placed(@start, @edges, sides, subcell, vertices)
  claim result.start == @start and result.reserves == @reserves and result.ends is :nothing
  claim is_row(@start, result.edges, result.sides, subcell, vertices)
  claim every probe: Probe {
    if probe.sees(subcell, vertices) { result.count(probe) == @count(widened(probe, cell)) }
  }

  var edges = @edges & ~sides.beyond()

  // An end that's south of the cell gets a tail once it's west of the subcell.
  new_tails = loose_ends(@edges) & @sides.south & sides.west & ~@sides.west
  flipping = (@edges & sides.passing_under()) ^ new_tails
  var parity = @parity != is_odd(flipping)
  proof ones_are_counted(flipping, row_size)
  prove every probe: Probe {
    if probe.sees(subcell, vertices) {
      Piece { ..self, edges, parity }.count(probe) == @count(widened(probe, cell))
    }
  } by {
    the_masks_keep_the_count(self, sides, flipping, cell, probe, row_size)
  }

  // An edge with neither end in the subcell may still cut across it.
  proof an_edge_with_an_end_inside_is_met(@start, @edges, sides, subcell, vertices)

  outside = edges & ~(sides.inside() | (sides.inside() >> 1))
  spec var left = outside
  for i in Bits(outside) {
    invariant left == _rest.left
    invariant every slot in 0..row_size {
      (has_bit(edges, slot) or not has_bit(left, slot))
        and (has_bit(@edges, slot) or not has_bit(edges, slot))
    }

    invariant every slot in 0..row_size {
      if has_bit(edges, slot) and not has_bit(left, slot) {
        is_met(subcell, vertices, @start + slot)
      }
    }

    proof one_bit_is_visited(left, left, i)
    (a, b) = (vertices[@start + i], vertices[@start + i + 1])
    if not subcell.meets(a, b) {
      prove every probe: Probe {
        if probe.sees(subcell, vertices) {
          count_row(@start, edges, row_size, probe)
            == plus(count_row(@start, edges ^ (u64(1) << i), row_size, probe), Crossings {
              is_odd: flips(subcell, a, b, subcell.corner),
              touches: false,
            })
        }
      } by {
        an_edge_is_left_out(@start, edges, i, probe, row_size)
      }

      prove every slot in 0..row_size {
        has_bit(edges ^ (u64(1) << i), slot) == (has_bit(edges, slot) and slot != i)
      }

      edges ^= u64(1) << i
      parity = parity != flips(subcell, a, b, subcell.corner)
    }

    spec left = all_but_first(left)
  }

  prove every slot in 0..row_size { not has_bit(left, slot) }
  prove are_placed(@start, edges, sides, subcell, vertices)
    and are_met(@start, edges, subcell, vertices)

  Piece { start: @start, edges, sides, reserves: @reserves, parity }
}

// Sets `out` to the runs in the cell.
internal simd fn Clipped.list_runs(
  edit self,
  cell: ProofOnly<Cell>,
  outlines: Outlines,
  edit out: List<Run>,
) {
  proved require @is_exact(cell, outlines)
  claim terminates
  claim @is_exact(cell, outlines) and are_exact(out, @covering, cell, outlines)
  claim edge_total(out) == @edge_total() == (old self).edge_total()

  @cut_up(cell, outlines, none)
  prove @shapes.is_empty()

  out.clear()
  for i, piece in @pieces {
    invariant are_in_cell(out, cell, outlines.vertices, outlines.lists)
      and edge_total(out) == edges_in(@pieces[..i])
      and if i == 0 {
        out.is_empty()
      } else {
        out.last() is some(last)
          and last.ends == @pieces[i - 1].ends
          and is_ready_for(out, @pieces[i - 1].reserves)
      }

    invariant every probe: Probe {
      read_runs(out, out.size, probe) == read_pieces(@pieces[..i], probe)
    }

    piece.add_runs(cell, outlines, edit out)
  }
}

inline fn Piece.add_runs(self, cell: ProofOnly<Cell>, outlines: Outlines, edit out: List<Run>) {
  proved require are_in_cell(out, cell, outlines.vertices, outlines.lists)
    and is_ready_for(out, @reserves)
    and @edges != 0
    and is_row(@start, @edges, @sides, cell, outlines.vertices)
    and are_owners(outlines.lists, @reserves)
  claim are_in_cell(out, cell, outlines.vertices, outlines.lists)
    and edge_total(out) == edge_total(old out) + @edges.count_ones()
    and out.last() is some(last)
    and last.ends == @ends
    and last.parity == @parity
    and last.reserves == @reserves

  claim every probe: Probe {
    read_runs(out, out.size, probe)
      == read_piece(read_runs(old out, (old out).size, probe), self, probe)
  }

  var left = @edges
  spec var done = 0
  while left != 0 {
    invariant 0 <= done <= row_size and left == @edges & ~bits_below(u64.max_value(), done)
    invariant are_in_cell(out, cell, outlines.vertices, outlines.lists)
      and edge_total(out) == edge_total(old out) + ones_below(@edges, done)
      and if done == 0 { out == old out } else { is_open(out, @reserves) }

    invariant every probe: Probe {
      read_runs(out, out.size, probe)
        == read_runs(old out, (old out).size, probe).add(count_row(@start, @edges, done, probe))
    }

    decreases left

    prove every slot in 0..row_size {
      has_bit(left, slot) == (slot >= done and has_bit(@edges, slot))
    }

    spec before = left
    (first, count) = sides.take_run(edit left)
    prove has_bit(before, first) and done <= first
    proof a_run_is_taken(@start, @edges, done, first, first + count)
    prove every at in @start + first..@start + first + count {
      is_met(cell, outlines.vertices, at)
    } by {
      prove has_bit(@edges, at - @start)
    }

    add_run(@start + u32(first), count, @reserves, first == 0, cell, outlines, edit out)
    spec done = first + count
  }

  prove every slot in done..row_size { not has_bit(@edges, slot) }
  proof {
    a_run_is_taken(@start, @edges, done, row_size, row_size)
    ones_are_counted(@edges, row_size)
  }

  spec open = out
  edit last = out[out.size - 1]
  (last.parity, last.ends) = (@parity, @ends)
  prove every probe: Probe {
    read_runs(out, out.size - 1, probe) == read_runs(open, out.size - 1, probe)
  } by {
    runs.later_runs_change_nothing(out, open, out.size - 1, probe)
  }
}

inline fn add_run(
  start: u32,
  count: Int,
  reserves: Span,
  may_join: Bool,
  cell: ProofOnly<Cell>,
  outlines: Outlines,
  edit out: List<Run>,
) {
  require 0 < count <= row_size
  proved require are_in_cell(out, cell, outlines.vertices, outlines.lists)
    and is_ready_for(out, reserves)
    and are_owners(outlines.lists, reserves)
    and every at in start..start + count { is_met(cell, outlines.vertices, at) }
  claim are_in_cell(out, cell, outlines.vertices, outlines.lists) and is_open(out, reserves)
  claim edge_total(out) == edge_total(old out) + count
  claim every probe: Probe {
    read_runs(out, out.size, probe)
      == read_runs(old out, (old out).size, probe).add(probe.count_run(start, start + count))
  } by {
    counting.runs_join(probe, out[out.size - 1].start, start, start + count)
  }

  if may_join and edit out.last() is some(last) and last.can_join(start, count) {
    last.edge_count += u16(count)
  } else {
    out.push(Run { start, edge_count: u16(count), reserves })
  }
}
