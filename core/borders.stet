// The polygons of an index, arranged for looking up rectangles.
//
// The cells can't answer for a rectangle, as they only keep what decides a whole-number point. They
// leave out an edge that passes between two of them, and all of a polygon where one of its rings
// rules it out. Yet a rectangle may touch just those edges.
//
// The box that's being looked up is the *target*. A rectangle is one, or two if it crosses the
// meridian.

part specs/borders, proofs/borders

import ./arranging { arrange }
import ./exact
import ./geometry { Bounds, Point }
import ./ids { Span, TooLarge }
import ./lists { is_list, owns }
import ./matching { Match, is_tidy }
import ./outlines { Outlines, Reserve, Shape, is_ring }
import ./section_tree { SectionTree }
import ./sections { Section, Source, sections_of }
import ./stretches { Relation, Stretches, relation_to }
import ./verdicts { Verdict }

// It refers to the index's vertices and its table of lists.
pub type Borders {
  // Each of these has a section at the same position in its tree. So a hole that was cut up is here
  // once for each of its sections.
  borders: List<Border>,
  border_tree: SectionTree,
  holes: List<Span>,
  hole_tree: SectionTree,
  stretches: Stretches,
}

// The rings of one polygon, and all of the reserves that have it.
type Border { outline: Span, holes: Span, reserves: Span }

internal fn Borders.new(outlines: Outlines) -> Borders fails TooLarge {
  proved require outlines.answers_boxes()
  proved require every shape in outlines.shapes { outlines.has_shape(shape) }
  claim if succeeds {
    result.are_exact(outlines.vertices, outlines.lists, outlines.given)
  } by {
    the_borders_are_exact(result, outlines)
  }

  var border_sections = outline_sections(outlines)
  arrange(edit border_sections, 0)

  var borders = List<Border>(), holes = List<Section>()
  borders.reserve_exact(border_sections.size)
  for i, section in border_sections {
    invariant borders.size == i
    invariant every k in 0..i {
      borders[k].is_of(outlines.shapes[border_sections[k].source.shape], outlines, holes)
    }

    borders.push(border_of(section.source.shape, outlines, edit holes))
  }

  Borders {
    borders,
    border_tree: SectionTree(border_sections),
    holes: holes.map(section => outlines.rings[section.source.ring]),
    hole_tree: SectionTree(holes),
    stretches: Stretches(outlines.vertices),
  }
}

// An outline isn't cut up, or a wide target would try its polygon again for each section.
fn outline_sections(outlines: Outlines) -> List<Section> {
  sources = List.filled_by(outlines.shapes.size, number => {
    Source { shape: u32(number), ring: outlines.shapes[number].rings.start }
  })

  sections_of(sources, outlines.shapes.map(shape => shape.bounds), outlines)
}

fn hole_sections(shape_number: u32, outlines: Outlines) -> List<Section> {
  require shape_number < outlines.shapes.size
  proved require outlines.has_shape(outlines.shapes[shape_number])
  claim are_holes_of(result, outlines.shapes[shape_number], outlines)

  shape = outlines.shapes[shape_number]
  rings = shape.rings.of(outlines.rings)[1..]
  boxes = rings.map(ring => Bounds.of_points(ring.of(outlines.vertices)))
  prove every i, ring in rings {
    ring == outlines.ring(shape, i + 1) and is_ring(ring, boxes[i], outlines.vertices)
  }

  sources = List.filled_by(rings.size, i => {
    Source { shape: shape_number, ring: shape.rings.start + 1 + u32(i) }
  })

  whole = sections_of(sources, boxes, outlines)
  var all = List<Section>()
  for i, hole in take whole {
    invariant every number in shape.rings.start + 1..shape.rings.start + 1 + i {
      has_sections(all, number, outlines)
    }

    all.append(hole.cut_up())
  }

  all
}

// Returns a shape's border, after adding its holes to the others.
fn border_of(shape_number: u32, outlines: Outlines, edit all_holes: List<Section>) -> Border
    fails TooLarge {
  require shape_number < outlines.shapes.size
  proved require outlines.has_shape(outlines.shapes[shape_number])
  claim (old all_holes).is_prefix_of(all_holes)
  claim if succeeds {
    result.is_of(outlines.shapes[shape_number], outlines, all_holes)
  }

  shape = outlines.shapes[shape_number]
  var holes = hole_sections(shape_number, outlines)
  spec unarranged = holes
  arrange(edit holes, all_holes.size)
  proof more_sections_will_do(unarranged, holes, outlines)
  span = Span(all_holes.size, holes.size)
  all_holes.append(holes)
  Border { outline: outlines.rings[shape.rings.start], holes: span, reserves: shape.reserves }
}

// Returns the reserves that a target may be in, in order, and flags the doubtful ones.
internal inline fn Borders.find(
  self,
  vertices: [Point],
  table: [Match],
  target: Bounds,
) -> List<Match> {
  proved require @are_sound(vertices, table) and target.holds(target.low)
  claim never panics
  claim terminates
  claim is_tidy(result)
  claim every reserve: u32 {
    verdicts.verdict(result, reserve) == @verdict(@borders.size, vertices, table, target, reserve)
  }

  var matches = List<Match>(), next = 0
  while @border_tree.find(next, @borders.size, target) is some(position) {
    invariant every reserve: u32 {
      verdicts.verdict(matches, reserve) == @verdict(next, vertices, table, target, reserve)
    }

    decreases @borders.size - next

    border = @borders[position]
    relation = @relation(vertices, border, target)
    if relation != :outside {
      lists.add(table, border.reserves, relation == :touching, edit matches)
    }

    next = position + 1
  }

  matching.tidy(edit matches)
  matches
}

// A target is outside a polygon that doesn't count for it, even if it touches one of its rings.
fn Borders.relation(self, vertices: [Point], border: Border, target: Bounds) -> Relation {
  proved require @stretches.are_around(vertices)
    and @has_rings(border, vertices)
    and target.holds(target.low)
  claim never panics
  claim terminates
  claim result == @exact_relation(vertices, border, target)

  var relation = @stretches.relation(vertices, border.outline, target)
  if relation == :outside { return :outside }

  // Once it touches a ring, only a hole that's around all of it can change the answer. Such a hole
  // is around its corner, so that's all that's left to search.
  corner = Bounds { low: target.low, high: target.low }
  proof the_corner_will_do(self, vertices, target)

  var next = Int(border.holes.start)
  end = next + border.holes.count
  while @hole_tree.find(next, end, if relation == :touching { corner } else { target })
      is some(position) {
    invariant border.holes.start <= next <= end
    invariant @finds_none(border.holes.start, next, vertices, target, :within, corner)
    invariant relation == :touching
      or @finds_none(border.holes.start, next, vertices, target, :touching, target)
    invariant relation == relation_to(vertices, border.outline, target)
      or (relation == :touching and @has_hole(border.holes.start, end, vertices, target, :touching))

    decreases end - next

    match @stretches.relation(vertices, @holes[position], target) {
      :within => return :outside
      :touching => relation = :touching
      :outside => {}
    }

    next = position + 1
  }

  relation
}
