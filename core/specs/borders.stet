// What the borders mean.

part of borders

// Whether reading every ring of every border gives the exact answer for each rectangle.
pub spec fn Borders.are_exact(self, vertices: [Point], table: [Match], given: [Reserve]) -> Bool {
  opaque

  @are_sound(vertices, table) and every area: Bounds {
    every reserve: u32 {
      @verdict(@borders.size, vertices, table, area, reserve)
        == exact.rectangle_verdict(given, area, reserve)
    }
  }
}

pub spec fn Borders.are_sound(self, vertices: [Point], table: [Match]) -> Bool {
  @have_boxes(vertices) and every border in @borders {
    @has_rings(border, vertices) and is_list(table, border.reserves)
  }
}

spec fn Borders.have_boxes(self, vertices: [Point]) -> Bool {
  @stretches.are_around(vertices)
    and @border_boxes.boxes() == @borders.map(border => border.bounds)
    and @hole_boxes.boxes() == @holes.map(hole => hole.bounds)
    and every hole in @holes { hole.is_sound(vertices) }
}

spec fn Borders.has_rings(self, border: Border, vertices: [Point]) -> Bool {
  is_ring(border.outline, border.bounds, vertices)
    and border.holes.start + border.holes.count <= @holes.size
}

spec fn Hole.is_sound(self, vertices: [Point]) -> Bool {
  opaque

  is_ring(@ring, @bounds, vertices)
}

// What the first `count` borders say about a reserve.
pub spec fn Borders.verdict(
  self,
  count: Int,
  vertices: [Point],
  table: [Match],
  area: Bounds,
  reserve: u32,
) -> Verdict {
  Verdict {
    is_found: any i, border in @borders {
      i < count
        and owns(table, border.reserves, reserve)
        and @exact_relation(vertices, border, area) != :outside
    },
    is_flagged: any i, border in @borders {
      i < count
        and owns(table, border.reserves, reserve)
        and @exact_relation(vertices, border, area) == :touching
    },
  }
}

spec fn Borders.exact_relation(self, vertices: [Point], border: Border, area: Bounds) -> Relation {
  opaque

  (start, end) = (border.holes.start, border.holes.start + border.holes.count)
  outline = relation_to(vertices, border.outline, area)
  if outline == :outside or @has_hole(start, end, vertices, area, :within) { return :outside }
  if @has_hole(start, end, vertices, area, :touching) { :touching } else { outline }
}

// Whether a rectangle has this relation to any of the holes from `start` up to `end`.
spec fn Borders.has_hole(
  self,
  start: Int,
  end: Int,
  vertices: [Point],
  area: Bounds,
  relation: Relation,
) -> Bool {
  any i, hole in @holes {
    start <= i < end and relation_to(vertices, hole.ring, area) == relation
  }
}

// Whether it has a shape's rings and reserves, though its holes may be in another order.
spec fn Border.is_of(self, shape: Shape, outlines: Outlines, all_holes: [Hole]) -> Bool {
  opaque

  @bounds == shape.bounds
    and @outline == outlines.ring(shape, 0)
    and @reserves == shape.reserves
    and @holes.start + @holes.count <= all_holes.size
    and are_holes_of(all_holes[@holes.start..@holes.start + @holes.count], shape, outlines)
}

spec fn are_holes_of(holes: [Hole], shape: Shape, outlines: Outlines) -> Bool {
  opaque

  (every hole in holes {
    any number in 1..shape.rings.count { hole.ring == outlines.ring(shape, number) }
  })
    and every number in 1..shape.rings.count {
      any hole in holes { hole.ring == outlines.ring(shape, number) }
    }
}
