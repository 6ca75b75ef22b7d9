// Works out what's in one quarter of a cell, from what's in the whole.

import masks
import ./geometry { Cell, Point, Quarter }
import ./ids { Span }
import ./lists { Match }
import ./outlines { Outlines, Shape }
import ./runs { Ending, Run, flips }
import ./sides { Bits, Sides, each_run, is_odd, loose_ends, row_size }

// The polygons that a cell has any part of.
pub data Clipped {
  // The reserves with a polygon that covers all of the cell, in order.
  covering: List<Match> = [],
  // Polygons that are wholly in the cell. Most go down many levels before their edges are read.
  shapes: List<Shape> = [],
  // The edges in the cell, of the other polygons whose boundary it's on.
  pieces: List<Piece> = [],
}

// The edges of one row of a ring that meet a cell. The last three fields are as in a Run.
pub data Piece {
  start: u32,
  edges: u64,
  sides: Sides = Sides {},
  reserves: Span,
  parity: Bool = false,
  ends: Ending = :nothing,
}

// The vertices of a piece that are west and south of its cell's middle.
pub data Halves { west: u64, south: u64 }

pub fn Clipped.edge_count(self) -> Int {
  @shapes.sum(shape => Int(shape.edge_count)) + @pieces.sum(piece => piece.edges.count_ones())
}

// The number of edges that start in the cell.
pub fn Clipped.vertex_count(self) -> Int {
  @shapes.sum(shape => Int(shape.edge_count))
    + @pieces.sum(piece => (piece.edges & piece.sides.inside()).count_ones())
}

// Turns the shapes that pass a test into pieces.
inline fn Clipped.cut_up(edit self, outlines: Outlines, should_cut: fn(Shape) -> Bool) {
  @shapes.retain(shape => {
    if not should_cut(shape) { return true }
    add_pieces(shape, outlines, edit @pieces)
    false
  })
}

fn add_pieces(shape: Shape, outlines: Outlines, edit pieces: List<Piece>) {
  for number, ring in shape.rings.of(outlines.rings) {
    last = Int(ring.start) + ring.count - 1
    for start in Int(ring.start)..last by row_size - 1 {
      edges = (u64(1) << min(last - start, row_size - 1)) - 1
      pieces.push(Piece { start: u32(start), edges, reserves: shape.reserves })
    }

    // A whole ring is crossed an even number of times from a point outside it, which a hole admits.
    end_ring(edit pieces[pieces.size - 1], parity: number > 0)
  }

  pieces[pieces.size - 1].ends = :polygon
}

fn end_ring(edit last: Piece, parity: Bool) { (last.parity, last.ends) = (parity, :ring) }

// Gets ready to clip each quarter of the cell, and sets `halves` for each piece.
pub simd fn Clipped.halve(edit self, cell: Cell, outlines: Outlines, edit halves: List<Halves>) {
  middle = cell.quarter(3).corner
  @cut_up(outlines, shape => shape.bounds.straddles(middle))
  halves.clear()
  for piece in @pieces {
    row = outlines.vertices[Int(piece.start)..Int(piece.start) + row_size]
    halves.push(Halves {
      west: masks.bitmask_x64(i => row[i].x < middle.x),
      south: masks.bitmask_x64(i => row[i].y < middle.y),
    })
  }
}

// Replaces the contents with those of one quarter of the cell that `whole` describes.
pub simd fn Clipped.clip(
  edit self,
  whole: Clipped,
  halves: [Halves],
  cell: Cell,
  quarter: Quarter,
  outlines: Outlines,
) {
  part = cell.quarter(quarter)
  @covering.clear()
  @covering.extend(whole.covering)
  @shapes.clear()
  for shape in whole.shapes {
    if cell.offset_of(shape.bounds.low).quarter(cell.scale) == quarter { @shapes.push(shape) }
  }

  @pieces.clear()
  var ring_start = 0, parity = false
  var polygon_start = 0, is_ruled_out = false
  for i, piece in whole.pieces {
    clipped = piece.clip(halves[i].sides_of(quarter, piece.sides), part, outlines.vertices)
    parity = parity != clipped.parity
    if clipped.edges != 0 { @pieces.push(Piece { ..clipped, parity: false }) }
    if piece.ends is :nothing { continue }

    // A ring that misses the part admits all of it or none of it.
    if @pieces.size > ring_start {
      end_ring(edit @pieces[@pieces.size - 1], parity)
    } else if not parity {
      is_ruled_out = true
    }

    if piece.ends is :polygon {
      if is_ruled_out {
        @pieces.truncate(polygon_start)
      } else if @pieces.size > polygon_start {
        @pieces[@pieces.size - 1].ends = :polygon
      } else {
        @covering.extend(piece.reserves.of(outlines.lists))
      }

      (polygon_start, is_ruled_out) = (@pieces.size, false)
    }

    (ring_start, parity) = (@pieces.size, false)
  }

  if @covering.size > whole.covering.size { lists.tidy(edit @covering) }
}

// A quarter has two of its sides from the whole cell, and two from the lines through its middle.
inline fn Halves.sides_of(self, quarter: Quarter, whole: Sides) -> Sides {
  (west, east) = if quarter % 2 == 0 { (whole.west, ~@west) } else { (@west, whole.east) }
  (south, north) = if quarter < 2 { (whole.south, ~@south) } else { (@south, whole.north) }
  Sides { west, east, south, north }
}

// Returns what's left of the piece in a part of its cell. An edge that's left out counts the same
// for all of the part as for its corner, so that count goes into the parity.
inline fn Piece.clip(self, sides: Sides, part: Cell, vertices: [Point]) -> Piece {
  var edges = @edges & ~sides.beyond()

  // An end that's south of the cell gets a tail once it's west of the part.
  new_tails = loose_ends(@edges) & @sides.south & sides.west & ~@sides.west
  var parity = @parity != is_odd((@edges & sides.passing_under()) ^ new_tails)

  // An edge with neither end in the part may still cut across it.
  for i in Bits(edges & ~(sides.inside() | (sides.inside() >> 1))) {
    (a, b) = (vertices[@start + i], vertices[@start + i + 1])
    if not part.meets(a, b) {
      edges ^= u64(1) << i
      parity = parity != flips(part, a, b, part.corner)
    }
  }

  Piece { start: @start, edges, sides, reserves: @reserves, parity }
}

// Sets `out` to the runs in the cell.
pub simd fn Clipped.list_runs(edit self, outlines: Outlines, edit out: List<Run>) {
  @cut_up(outlines, _ => true)
  out.clear()
  for piece in @pieces {
    each_run(piece.edges, (first, count) => {
      start = piece.start + u32(first)
      if first == 0 and edit out.last() is some(last) and last.can_join(start, count) {
        last.edge_count += u16(count)
      } else {
        out.push(Run { start, edge_count: u16(count), reserves: piece.reserves })
      }
    })

    edit last = out[out.size - 1]
    (last.parity, last.ends) = (piece.parity, piece.ends)
  }
}
