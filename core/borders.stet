// The polygons of an index, arranged for looking up rectangles.
//
// The cells can't answer for a rectangle, as they only keep what decides a whole-number point. They
// leave out an edge that passes between two of them, and all of a polygon where one of its rings
// rules it out. Yet a rectangle may touch just those edges.

part specs/borders, proofs/borders

import parallel
import ./arranging { arrange }
import ./exact
import ./geometry { Bounds, Point }
import ./ids { Span, TooLarge }
import ./lists { Match, Verdict, is_list, is_tidy, owns }
import ./outlines { Outlines, Reserve, Shape, is_ring }
import ./piece_tree { PieceTree }
import ./pieces { Piece }
import ./stretches { Relation, Stretches, relation_to }

// It refers to the index's vertices and its table of lists.
pub type Borders {
  // Each of these has a piece at the same position in its tree.
  borders: List<Border>,
  border_tree: PieceTree,
  holes: List<Span>,
  hole_tree: PieceTree,
  stretches: Stretches,
}

// The rings of one polygon, and all of the reserves that have it.
type Border { outline: Span, holes: Span, reserves: Span }

internal fn Borders.new(outlines: Outlines) -> Borders fails TooLarge {
  proved require outlines.answers_rectangles()
  proved require every shape in outlines.shapes { outlines.has_shape(shape) }
  claim if succeeds {
    result.are_exact(outlines.vertices, outlines.lists, outlines.given)
  } by {
    the_borders_are_exact(result, outlines)
  }

  var border_pieces = parallel.filled_by(outlines.shapes.size, i => outline_piece(i, outlines))
  arrange(edit border_pieces, 0)

  var borders = List<Border>(), hole_pieces = List<Piece>()
  borders.reserve_exact(border_pieces.size)
  for i, piece in border_pieces {
    invariant borders.size == i
    invariant every k in 0..i {
      borders[k].is_of(outlines.shapes[border_pieces[k].owner], outlines, hole_pieces)
    }

    borders.push(border_of(outlines.shapes[piece.owner], outlines, edit hole_pieces))
  }

  Borders {
    borders,
    border_tree: PieceTree(border_pieces),
    holes: hole_pieces.map(piece => outlines.rings[piece.owner]),
    hole_tree: PieceTree(hole_pieces),
    stretches: Stretches(outlines.vertices),
  }
}

fn outline_piece(number: Size, outlines: Outlines) -> Piece {
  shape = outlines.shapes[number]
  Piece(number, outlines.vertices, outlines.rings[shape.rings.start], shape.bounds)
}

// Returns a shape's border, after adding its holes to the others.
fn border_of(shape: Shape, outlines: Outlines, edit all_holes: List<Piece>) -> Border
    fails TooLarge {
  proved require outlines.has_shape(shape)
  claim (old all_holes).is_prefix_of(all_holes)
  claim if succeeds { result.is_of(shape, outlines, all_holes) }

  var holes = List<Piece>()
  for number in Int(shape.rings.start) + 1..Int(shape.rings.start) + shape.rings.count {
    ring = outlines.rings[number]
    holes.push(Piece(number, outlines.vertices, ring, Bounds.of_points(ring.of(outlines.vertices))))
  }

  arrange(edit holes, all_holes.size)
  span = Span(all_holes.size, holes.size)
  all_holes.append(holes)
  Border { outline: outlines.rings[shape.rings.start], holes: span, reserves: shape.reserves }
}

// Returns the reserves that a rectangle may be in, in order, and flags the doubtful ones.
internal inline fn Borders.find(
  self,
  vertices: [Point],
  table: [Match],
  area: Bounds,
) -> List<Match> {
  proved require @are_sound(vertices, table) and area.holds(area.low)
  claim never panics
  claim terminates
  claim is_tidy(result)
  claim every reserve: u32 {
    lists.verdict(result, reserve) == @verdict(@borders.size, vertices, table, area, reserve)
  }

  var matches = List<Match>(), next = 0
  while @border_tree.find(next, @borders.size, area) is some(position) {
    invariant every reserve: u32 {
      lists.verdict(matches, reserve) == @verdict(next, vertices, table, area, reserve)
    }

    decreases @borders.size - next

    border = @borders[position]
    relation = @relation(vertices, border, area)
    if relation != :outside {
      lists.add(table, border.reserves, relation == :touching, edit matches)
    }

    next = position + 1
  }

  lists.tidy(edit matches)
  matches
}

// A rectangle is outside a polygon that doesn't count for it, even if it touches one of its rings.
fn Borders.relation(self, vertices: [Point], border: Border, area: Bounds) -> Relation {
  proved require @stretches.are_around(vertices)
    and @has_rings(border, vertices)
    and area.holds(area.low)
  claim never panics
  claim terminates
  claim result == @exact_relation(vertices, border, area)

  var relation = @stretches.relation(vertices, border.outline, area)
  if relation == :outside { return :outside }

  var next = Int(border.holes.start)
  end = next + border.holes.count
  while @hole_tree.find(next, end, area) is some(position) {
    invariant border.holes.start <= next <= end
    invariant not @has_hole(border.holes.start, next, vertices, area, :within)
    invariant relation
      == if @has_hole(border.holes.start, next, vertices, area, :touching) {
        :touching
      } else {
        relation_to(vertices, border.outline, area)
      }

    decreases end - next

    match @stretches.relation(vertices, @holes[position], area) {
      :within => return :outside
      :touching => relation = :touching
      :outside => {}
    }

    next = position + 1
  }

  relation
}
