// How what's read from a list of pieces changes as it's edited.

part of clipping

proof fn a_piece_is_read(pieces: [Piece], piece: Piece) {
  claim every probe: Probe {
    read_pieces(pieces + [piece], probe) == read_piece(read_pieces(pieces, probe), piece, probe)
  }
}

// Nothing is found between the ends of two polygons.
proof fn an_open_polygon_finds_nothing(pieces: [Piece], start: Size, probe: Probe) {
  require start <= pieces.size, every i in start..pieces.size { pieces[i].ends is not :polygon }
  decreases pieces.size
  claim read_pieces(pieces, probe).verdict_with(false)
    == read_pieces(pieces[..start], probe).verdict_with(false)

  if start < pieces.size {
    an_open_polygon_finds_nothing(pieces[..pieces.size - 1], start, probe)
  }
}

proof fn the_other_shapes_are_elsewhere(
  shapes: [Shape],
  kept: [Shape],
  cell: Cell,
  quarter: Quarter,
  outlines: Outlines,
  point: Point,
  reserve: u32,
) {
  spec subcell = cell.quarter(quarter)

  require cell.scale > 0, subcell.holds(point), every shape in kept { shapes.has(shape) }
  require every shape in shapes {
    outlines.has_shape(shape)
      and cell.holds(shape.bounds.low)
      and not shape.bounds.straddles(cell.quarter(3).corner)
      and (kept.has(shape) or not subcell.holds(shape.bounds.low))
  }

  claim outlines.verdict(kept, point, reserve) == outlines.verdict(shapes, point, reserve)

  prove every shape in shapes {
    kept.has(shape)
      or outlines.shape_verdict(shape, point, reserve)
        == Verdict { is_found: false, is_flagged: false }
  } by {
    a_shape_is_in_its_bounds(outlines, shape, point, reserve)
  }
}
