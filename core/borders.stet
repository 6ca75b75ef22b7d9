// The polygons of an index, arranged for looking up rectangles.
//
// The cells can't answer for a rectangle, as they only keep what decides a whole-number point. They
// leave out an edge that passes between two of them, and all of a polygon where one of its rings
// rules it out. Yet a rectangle may touch just those edges.

part specs/borders, proofs/borders

import ./box_tree { BoxTree, sort_key }
import ./exact
import ./geometry { Bounds, Point }
import ./ids { Span, TooLarge }
import ./lists { Match, Verdict, is_list, is_tidy, owns }
import ./outlines { Outlines, Reserve, Shape, is_ring }
import ./stretches { Relation, Stretches, a_ring_is_in_its_box, relation_to }

// It refers to the index's vertices and its table of lists.
pub type Borders {
  // These are in order of `sort_key`, and so are the holes of each.
  borders: List<Border>,
  border_boxes: BoxTree,
  holes: List<Hole>,
  hole_boxes: BoxTree,
  stretches: Stretches,
}

// The rings of one polygon, and all of the reserves that have it.
type Border { bounds: Bounds, outline: Span, holes: Span, reserves: Span }

type Hole { bounds: Bounds, ring: Span }

fn Hole.new(ring: Span, vertices: [Point]) -> Hole {
  claim result.ring == ring
  claim every at in ring.start..ring.start + ring.count { result.bounds.holds(vertices[at]) }

  Hole { bounds: Bounds.of_points(ring.of(vertices)), ring }
}

internal fn Borders.new(outlines: Outlines) -> Borders fails TooLarge {
  proved require outlines.answers_rectangles()
  proved require every shape in outlines.shapes { outlines.has_shape(shape) }
  claim if succeeds {
    result.are_exact(outlines.vertices, outlines.lists, outlines.given)
  } by {
    the_borders_are_exact(result, outlines)
  }

  var borders = List<Border>(), holes = List<Hole>()
  borders.reserve_exact(outlines.shapes.size)
  for i, shape in outlines.shapes {
    invariant borders.size == i and every hole in holes { hole.is_sound(outlines.vertices) }
    invariant every k in 0..i { borders[k].is_of(outlines.shapes[k], outlines, holes) }

    borders.push(border_of(shape, outlines, edit holes))
  }

  borders.sort_by_int(border => sort_key(border.bounds))
  holes.shrink_to_fit()
  border_boxes = BoxTree(borders.map(border => border.bounds))
  hole_boxes = BoxTree(holes.map(hole => hole.bounds))
  Borders { borders, border_boxes, holes, hole_boxes, stretches: Stretches(outlines.vertices) }
}

// Returns a shape's border, after adding its holes to the others.
fn border_of(shape: Shape, outlines: Outlines, edit all_holes: List<Hole>) -> Border
    fails TooLarge {
  proved require outlines.has_shape(shape)
  proved require every hole in all_holes { hole.is_sound(outlines.vertices) }
  claim (old all_holes).is_prefix_of(all_holes)
  claim every hole in all_holes { hole.is_sound(outlines.vertices) }
  claim if succeeds { result.is_of(shape, outlines, all_holes) }

  rings = shape.rings.of(outlines.rings)
  var holes = rings[1..].map(ring => Hole(ring, outlines.vertices))
  prove every i, hole in holes { hole.ring == outlines.ring(shape, i + 1) }

  holes.sort_by_int(hole => sort_key(hole.bounds))
  span = Span(all_holes.size, holes.size)
  all_holes.extend(holes)
  Border { bounds: shape.bounds, outline: rings[0], holes: span, reserves: shape.reserves }
}

// Returns the reserves that a rectangle may be in, in order, and flags the doubtful ones.
internal inline fn Borders.find(
  self,
  vertices: [Point],
  table: [Match],
  area: Bounds,
) -> List<Match> {
  proved require @are_sound(vertices, table) and area.holds(area.low)
  claim never panics
  claim terminates
  claim is_tidy(result)
  claim every reserve: u32 {
    lists.verdict(result, reserve) == @verdict(@borders.size, vertices, table, area, reserve)
  }

  prove every i, border in @borders {
    @border_boxes.boxes()[i].overlaps(area) or @exact_relation(vertices, border, area) == :outside
  } by {
    if not border.bounds.overlaps(area) {
      a_ring_is_in_its_box(vertices, border.outline, border.bounds, area)
    }
  }

  var matches = List<Match>(), next = 0
  while @border_boxes.find(next, @borders.size, area) is some(position) {
    invariant every reserve: u32 {
      lists.verdict(matches, reserve) == @verdict(next, vertices, table, area, reserve)
    }

    decreases @borders.size - next

    border = @borders[position]
    relation = @relation(vertices, border, area)
    if relation != :outside {
      lists.add(table, border.reserves, relation == :touching, edit matches)
    }

    next = position + 1
  }

  lists.tidy(edit matches)
  matches
}

// A rectangle is outside a polygon that doesn't count for it, even if it touches one of its rings.
fn Borders.relation(self, vertices: [Point], border: Border, area: Bounds) -> Relation {
  proved require @have_boxes(vertices) and @has_rings(border, vertices) and area.holds(area.low)
  claim never panics
  claim terminates
  claim result == @exact_relation(vertices, border, area)

  prove every i, hole in @holes {
    @hole_boxes.boxes()[i].overlaps(area) or relation_to(vertices, hole.ring, area) == :outside
  } by {
    if not hole.bounds.overlaps(area) {
      a_ring_is_in_its_box(vertices, hole.ring, hole.bounds, area)
    }
  }

  var relation = @stretches.relation(vertices, border.outline, area)
  if relation == :outside { return :outside }

  var next = Int(border.holes.start)
  end = next + border.holes.count
  while @hole_boxes.find(next, end, area) is some(position) {
    invariant border.holes.start <= next <= end
    invariant not @has_hole(border.holes.start, next, vertices, area, :within)
    invariant relation
      == if @has_hole(border.holes.start, next, vertices, area, :touching) {
        :touching
      } else {
        relation_to(vertices, border.outline, area)
      }

    decreases end - next

    match @stretches.relation(vertices, @holes[position].ring, area) {
      :within => return :outside
      :touching => relation = :touching
      :outside => {}
    }

    next = position + 1
  }

  relation
}
