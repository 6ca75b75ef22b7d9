// The polygons of an index, arranged for looking up rectangles.
//
// The cells can't answer for a rectangle, as they only keep what decides a whole-number point. They
// leave out an edge that passes between two of them, and all of a polygon where one of its rings
// rules it out. Yet a rectangle may touch just those edges.

import ./box_tree { BoxTree, sort_key }
import ./geometry { Bounds, Point }
import ./ids { Span, TooLarge }
import ./lists { Match }
import ./outlines { Outlines, Shape }
import ./stretches { Relation, Stretches }

// It refers to the index's vertices and its table of lists.
pub type Borders {
  // These are in order of `sort_key`, and so are the holes of each.
  borders: List<Border>,
  border_boxes: BoxTree,
  holes: List<Hole>,
  hole_boxes: BoxTree,
  stretches: Stretches,
}

// The rings of one polygon, and all of the reserves that have it.
type Border { bounds: Bounds, outline: Span, holes: Span, reserves: Span }

type Hole { bounds: Bounds, ring: Span }

internal fn Borders.new(outlines: Outlines) -> Borders fails TooLarge {
  var borders = List<Border>(), holes = List<Hole>()
  borders.reserve_exact(outlines.shapes.size)
  for shape in outlines.shapes { borders.push(border_of(shape, outlines, edit holes)) }

  borders.sort_by_int(border => sort_key(border.bounds))
  holes.shrink_to_fit()
  border_boxes = BoxTree(borders.map(border => border.bounds))
  hole_boxes = BoxTree(holes.map(hole => hole.bounds))
  Borders { borders, border_boxes, holes, hole_boxes, stretches: Stretches(outlines.vertices) }
}

// Returns a shape's border, after adding its holes to the others.
fn border_of(shape: Shape, outlines: Outlines, edit all_holes: List<Hole>) -> Border
    fails TooLarge {
  rings = shape.rings.of(outlines.rings)
  var holes =
    rings[1..].map(ring => Hole { bounds: Bounds.of_points(ring.of(outlines.vertices)), ring })
  holes.sort_by_int(hole => sort_key(hole.bounds))
  span = Span(all_holes.size, holes.size)
  all_holes.extend(holes)
  Border { bounds: shape.bounds, outline: rings[0], holes: span, reserves: shape.reserves }
}

// Returns the reserves that a rectangle may be in, in order, and flags the doubtful ones.
internal fn Borders.find(self, vertices: [Point], table: [Match], area: Bounds) -> List<Match> {
  var matches = List<Match>(), next = 0
  while @border_boxes.find(next, @borders.size, area) is some(position) {
    border = @borders[position]
    relation = @relation(vertices, border, area)
    if relation != :outside {
      lists.add(table, border.reserves, relation == :touching, edit matches)
    }

    next = position + 1
  }

  lists.tidy(edit matches)
  matches
}

// A rectangle is outside a polygon that doesn't count for it, even if it touches one of its rings.
fn Borders.relation(self, vertices: [Point], border: Border, area: Bounds) -> Relation {
  var relation = @stretches.relation(vertices, border.outline, area)
  if relation == :outside { return :outside }

  var next = Int(border.holes.start)
  end = next + border.holes.count
  while @hole_boxes.find(next, end, area) is some(position) {
    match @stretches.relation(vertices, @holes[position].ring, area) {
      :within => return :outside
      :touching => relation = :touching
      :outside => {}
    }

    next = position + 1
  }

  relation
}
