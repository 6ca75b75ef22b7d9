// What the borders mean.

part of borders

// Whether reading every ring of every border gives the exact answer for each target.
pub spec fn Borders.are_exact(self, vertices: [Point], table: [Match], given: [Reserve]) -> Bool {
  opaque

  @are_sound(vertices, table) and every target: Bounds {
    every reserve: u32 {
      @verdict(@borders.size, vertices, table, target, reserve)
        == exact.box_verdict(given, target, reserve)
    }
  }
}

pub spec fn Borders.are_sound(self, vertices: [Point], table: [Match]) -> Bool {
  @stretches.are_around(vertices)
    and @border_tree.sections.size == @borders.size
    and every i, border in @borders {
      @border_tree.sections[i].stands_for(vertices, border.outline)
        and @has_rings(border, vertices)
        and is_list(table, border.reserves)
    }
}

spec fn Borders.has_rings(self, border: Border, vertices: [Point]) -> Bool {
  (start, end) = (border.holes.start, border.holes.start + border.holes.count)
  is_path(border.outline, vertices)
    and end <= @holes.size
    and @hole_tree.sections.size == @holes.size
    and every i in start..end {
      is_path(@holes[i], vertices) and @can_find(border.holes, vertices, @holes[i])
    }
}

// Whether a search of some holes comes to this ring, for any target that isn't outside it.
spec fn Borders.can_find(self, holes: Span, vertices: [Point], ring: Span) -> Bool {
  opaque

  every target: Bounds {
    if target.holds(target.low) and relation_to(vertices, ring, target) != :outside {
      any i, section in @hole_tree.sections {
        holes.start <= i < holes.start + holes.count
          and @holes.get(i) == ring
          and not section.misses(target)
      }
    }
  }
}

spec fn is_path(ring: Span, vertices: [Point]) -> Bool {
  ring.count > 0 and ring.start + ring.count <= vertices.size
}

// What the first `count` borders say about a reserve.
pub spec fn Borders.verdict(
  self,
  count: Int,
  vertices: [Point],
  table: [Match],
  target: Bounds,
  reserve: u32,
) -> Verdict {
  Verdict {
    is_found: any i, border in @borders {
      i < count
        and owns(table, border.reserves, reserve)
        and @exact_relation(vertices, border, target) != :outside
    },
    is_flagged: any i, border in @borders {
      i < count
        and owns(table, border.reserves, reserve)
        and @exact_relation(vertices, border, target) == :touching
    },
  }
}

spec fn Borders.exact_relation(
  self,
  vertices: [Point],
  border: Border,
  target: Bounds,
) -> Relation {
  opaque

  (start, end) = (border.holes.start, border.holes.start + border.holes.count)
  outline = relation_to(vertices, border.outline, target)
  if outline == :outside or @has_hole(start, end, vertices, target, :within) { return :outside }
  if @has_hole(start, end, vertices, target, :touching) { :touching } else { outline }
}

// Whether a target has this relation to any of the holes from `start` up to `end`.
spec fn Borders.has_hole(
  self,
  start: Int,
  end: Int,
  vertices: [Point],
  target: Bounds,
  relation: Relation,
) -> Bool {
  any i, hole in @holes {
    start <= i < end and relation_to(vertices, hole, target) == relation
  }
}

// Whether a target has this relation to none of those that a search for `searched` comes to.
spec fn Borders.finds_none(
  self,
  start: Int,
  end: Int,
  vertices: [Point],
  target: Bounds,
  relation: Relation,
  searched: Bounds,
) -> Bool {
  every i, section in @hole_tree.sections {
    if start <= i < min(end, @holes.size) {
      section.misses(searched) or relation_to(vertices, @holes[i], target) != relation
    }
  }
}

// Whether it has a shape's rings and reserves, though its holes may be in another order.
spec fn Border.is_of(self, shape: Shape, outlines: Outlines, all_holes: [Section]) -> Bool {
  opaque

  @outline == outlines.ring(shape, 0)
    and @reserves == shape.reserves
    and @holes.start + @holes.count <= all_holes.size
    and are_holes_of(all_holes[@holes.start..@holes.start + @holes.count], shape, outlines)
}

// Whether they're sections of a shape's holes, and of each of them.
spec fn are_holes_of(holes: [Section], shape: Shape, outlines: Outlines) -> Bool {
  opaque

  (first, end) = (shape.rings.start + 1, shape.rings.start + shape.rings.count)
  end <= outlines.rings.size
    and (every hole in holes { first <= hole.source.ring < end })
    and every number in first..end { has_sections(holes, number, outlines) }
}

spec fn has_sections(holes: [Section], ring_number: Int, outlines: Outlines) -> Bool {
  opaque

  0 <= ring_number < outlines.rings.size
    and (any hole in holes { hole.source.ring == ring_number })
    and every target: Bounds {
      if target.holds(target.low)
          and relation_to(outlines.vertices, outlines.rings[ring_number], target) != :outside {
        any hole in holes { hole.source.ring == ring_number and not hole.misses(target) }
      }
    }
}

spec fn Borders.have_holes_of(self, outlines: Outlines) -> Bool {
  @holes.size == @hole_tree.sections.size and every i, section in @hole_tree.sections {
    section.source.ring < outlines.rings.size and @holes[i] == outlines.rings[section.source.ring]
  }
}
