// What a cell's shapes and pieces mean.

part of clipping

// Whether they give the exact answer at each point of the cell.
pub spec fn Clipped.is_exact(self, cell: Cell, outlines: Outlines) -> Bool {
  opaque

  @is_sound(cell, outlines) and every probe: Probe {
    if probe.is_in(cell, outlines.vertices, outlines.lists) {
      @verdict(outlines, probe) == exact.verdict(outlines.given, probe.point, probe.reserve)
    }
  }
}

// Whether a cell's runs and its covering reserves give the exact answer at each of its points.
pub spec fn are_exact(runs: [Run], covering: [Match], cell: Cell, outlines: Outlines) -> Bool {
  opaque

  is_plain(covering)
    and are_in_cell(runs, cell, outlines.vertices, outlines.lists)
    and are_closed(runs)
    and every probe: Probe {
      if probe.is_in(cell, outlines.vertices, outlines.lists) {
        read_runs(runs, runs.size, probe).verdict_with(names(covering, probe.reserve))
          == exact.verdict(outlines.given, probe.point, probe.reserve)
      }
    }
}

pub spec fn Clipped.verdict(self, outlines: Outlines, probe: Probe) -> Verdict {
  read_pieces(@pieces, probe)
    .verdict_with(names(@covering, probe.reserve))
    .plus(outlines.verdict(@shapes, probe.point, probe.reserve))
}

pub spec fn Clipped.is_sound(self, cell: Cell, outlines: Outlines) -> Bool {
  is_plain(@covering)
    and (every shape in @shapes {
      outlines.has_shape(shape) and cell.holds(shape.bounds.low) and cell.holds(shape.bounds.high)
    })
    and are_sound(@pieces, cell, outlines)
    and is_closed(@pieces)
}

// Whether two lists of a cell's shapes and pieces have the same answers and as many edges.
spec fn Clipped.is_like(self, other: Clipped, cell: Cell, outlines: Outlines) -> Bool {
  @is_sound(cell, outlines) and @edge_total() == other.edge_total() and every probe: Probe {
    if probe.is_in(cell, outlines.vertices, outlines.lists) {
      @verdict(outlines, probe) == other.verdict(outlines, probe)
    }
  }
}

pub spec fn Clipped.edge_total(self) -> Int {
  @shapes.sum(shape => Int(shape.edge_count)) + edges_in(@pieces)
}

// The number of edges whose first vertex is in the cell.
pub spec fn Clipped.starts_in(self, cell: Cell, vertices: [Point]) -> Int {
  @shapes.sum(shape => Int(shape.edge_count))
    + @pieces.sum(piece => piece.starts_in(cell, vertices, row_size))
}

spec fn Piece.starts_in(self, cell: Cell, vertices: [Point], count: Int) -> Int {
  if count <= 0 { return 0 }
  at = @start + count - 1
  @starts_in(cell, vertices, count - 1)
    + Int(has_bit(@edges, count - 1) and at < vertices.size and cell.holds(vertices[at]))
}

spec fn edges_in(pieces: [Piece]) -> Int { pieces.sum(piece => piece.edges.count_ones()) }

spec fn are_sound(pieces: [Piece], cell: Cell, outlines: Outlines) -> Bool {
  (every piece in pieces {
    piece.edges != 0
      and is_row(piece.start, piece.edges, piece.sides, cell, outlines.vertices)
      and are_owners(outlines.lists, piece.reserves)
      and (piece.ends is not :nothing or not piece.parity)
  })
    and every i in 1..pieces.size {
      pieces[i - 1].ends is :polygon or pieces[i - 1].reserves == pieces[i].reserves
    }
}

// Whether no polygon is left unfinished.
spec fn is_closed(pieces: [Piece]) -> Bool {
  pieces.is_empty() or pieces[pieces.size - 1].ends is :polygon
}

// Whether each of a row's edges meets the cell, and `sides` says where its ends are.
spec fn is_row(start: Int, edges: u64, sides: Sides, cell: Cell, vertices: [Point]) -> Bool {
  opaque

  are_placed(start, edges, sides, cell, vertices) and are_met(start, edges, cell, vertices)
}

spec fn are_placed(start: Int, edges: u64, sides: Sides, cell: Cell, vertices: [Point]) -> Bool {
  every slot in 0..row_size {
    if has_bit(edges, slot) {
      slot < row_size - 1
        and 0 <= start
        and start + slot + 1 < vertices.size
        and is_placed(sides, slot, cell, vertices[start + slot])
        and is_placed(sides, slot + 1, cell, vertices[start + slot + 1])
    }
  }
}

spec fn are_met(start: Int, edges: u64, cell: Cell, vertices: [Point]) -> Bool {
  every slot in 0..row_size {
    if has_bit(edges, slot) { is_met(cell, vertices, start + slot) }
  }
}

spec fn is_placed(sides: Sides, slot: Int, cell: Cell, vertex: Point) -> Bool {
  has_bit(sides.west, slot) == (vertex.x < cell.corner.x)
    and has_bit(sides.east, slot) == (vertex.x > cell.bounds().high.x)
    and has_bit(sides.south, slot) == (vertex.y < cell.corner.y)
    and has_bit(sides.north, slot) == (vertex.y > cell.bounds().high.y)
}

// Whether these say where each piece's vertices are from the middle of the cell.
pub spec fn Clipped.is_halved(self, halves: [Halves], cell: Cell, vertices: [Point]) -> Bool {
  opaque

  cell.scale > 0
    and halves.size == @pieces.size
    and (every shape in @shapes { not shape.bounds.straddles(cell.quarter(3).corner) })
    and every i, piece in @pieces {
      halves[i].divides(piece.start, cell.quarter(3).corner, vertices)
    }
}

spec fn Halves.divides(self, start: Size, middle: Point, vertices: [Point]) -> Bool {
  opaque

  start + row_size <= vertices.size and every slot in 0..row_size {
    has_bit(@west, slot) == (vertices[start + slot].x < middle.x)
      and has_bit(@south, slot) == (vertices[start + slot].y < middle.y)
  }
}

// Counts the edges in the first `count` slots of a row.
spec fn count_row(start: Int, edges: u64, count: Int, probe: Probe) -> Crossings {
  opaque

  if count <= 0 { return no_crossings }
  last = if has_bit(edges, count - 1) { probe.edge(start + count - 1) } else { no_crossings }
  plus(count_row(start, edges, count - 1, probe), last)
}

spec fn Piece.count(self, probe: Probe) -> Crossings {
  plus(count_row(@start, @edges, row_size, probe), Crossings { is_odd: @parity, touches: false })
}

spec fn read_pieces(pieces: [Piece], probe: Probe) -> Reading {
  opaque

  claim if pieces.is_empty() { result == Reading {} }

  piece = pieces.last() else return Reading {}
  read_piece(read_pieces(pieces[..pieces.size - 1], probe), piece, probe)
}

spec fn read_piece(reading: Reading, piece: Piece, probe: Probe) -> Reading {
  reading.add(piece.count(probe)).close(false, piece.ends, probe.asks_about(piece.reserves))
}

// What a probe reads from a quarter that's still being clipped.
spec fn Clipped.read(self, open: Open, probe: Probe) -> Reading {
  reading = read_pieces(@pieces, probe).add(Crossings { is_odd: open.parity, touches: false })
  Reading {
    ..reading,
    is_held: reading.is_held and not open.is_ruled_out,
    is_found: reading.is_found or names(@covering, probe.reserve),
  }
}

// Whether the pieces end with the open polygon, which these reserves have, and its open ring.
spec fn Open.fits(self, pieces: [Piece], reserves: Span) -> Bool {
  @polygon_start <= @ring_start <= pieces.size
    and (@polygon_start == 0 or pieces[@polygon_start - 1].ends is :polygon)
    and (@ring_start == @polygon_start or pieces[@ring_start - 1].ends is :ring)
    and (every i in @polygon_start..pieces.size {
      pieces[i].ends is not :polygon and pieces[i].reserves == reserves
    })
    and every i in @ring_start..pieces.size { pieces[i].ends is :nothing }
}

// Whether the last run is one that a piece with these reserves could carry on from.
spec fn is_open(runs: [Run], reserves: Span) -> Bool {
  runs.last() is some(last)
    and last.ends is :nothing
    and not last.parity
    and last.reserves == reserves
}

spec fn is_ready_for(runs: [Run], reserves: Span) -> Bool {
  is_open(runs, reserves) or runs.is_empty() or runs[runs.size - 1].ends is not :nothing
}
