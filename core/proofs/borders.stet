// Why the borders give the answers that their shapes do.

part of borders

proof fn more_sections_will_do(some_sections: [Section], more: [Section], outlines: Outlines) {
  require every section in some_sections { more.has(section) }
  claim every ring_number: Int {
    if has_sections(some_sections, ring_number, outlines) {
      has_sections(more, ring_number, outlines)
    }
  }
}

proof fn a_border_has_its_rings(all: Borders, border: Border, shape: Shape, outlines: Outlines) {
  require border.is_of(shape, outlines, all.hole_tree.sections), all.have_holes_of(outlines)
  require outlines.has_shape(shape)
  claim all.has_rings(border, outlines.vertices)

  (start, end) = (border.holes.start, border.holes.start + border.holes.count)

  // All of a hole's sections are among its own border's, so a search of those is enough.
  prove every i in start..end {
    has_sections(
      all.hole_tree.sections[start..end],
      all.hole_tree.sections[i].source.ring,
      outlines,
    )
  }
}

proof fn a_border_is_its_shape(
  all: Borders,
  border: Border,
  shape: Shape,
  outlines: Outlines,
  target: Bounds,
  reserve: u32,
) {
  require border.is_of(shape, outlines, all.hole_tree.sections), all.have_holes_of(outlines)
  claim outlines.relation(shape, target, reserve)
    == if owns(outlines.lists, border.reserves, reserve) {
      all.exact_relation(outlines.vertices, border, target)
    } else {
      :outside
    }

  (start, end) = (border.holes.start, border.holes.start + border.holes.count)

  prove every number in 1..shape.rings.count {
    any i in start..end { all.holes[i] == outlines.ring(shape, number) }
  }
}

proof fn the_borders_are_exact(all: Borders, outlines: Outlines) {
  spec (vertices, table) = (outlines.vertices, outlines.lists)

  require outlines.answers_boxes(), all.stretches.are_around(vertices), all.have_holes_of(outlines)
  require all.border_tree.sections.size == all.borders.size
  require every i, border in all.borders {
    all.border_tree.sections[i].stands_for(vertices, border.outline)
  }

  require every shape in outlines.shapes {
    outlines.has_shape(shape)
      and any border in all.borders { border.is_of(shape, outlines, all.hole_tree.sections) }
  }

  require every border in all.borders {
    any shape in outlines.shapes { border.is_of(shape, outlines, all.hole_tree.sections) }
  }

  claim all.are_exact(vertices, table, outlines.given)

  prove every border in all.borders {
    every shape in outlines.shapes {
      if border.is_of(shape, outlines, all.hole_tree.sections) { all.has_rings(border, vertices) }
    }
  } by {
    a_border_has_its_rings(all, border, shape, outlines)
  }

  prove every target: Bounds {
    every reserve: u32 {
      all.verdict(all.borders.size, vertices, table, target, reserve)
        == outlines.box_verdict(target, reserve)
    }
  } by {
    prove every border in all.borders {
      every shape in outlines.shapes {
        if border.is_of(shape, outlines, all.hole_tree.sections) {
          outlines.relation(shape, target, reserve)
            == if owns(table, border.reserves, reserve) {
              all.exact_relation(vertices, border, target)
            } else {
              :outside
            }
        }
      }
    } by {
      a_border_is_its_shape(all, border, shape, outlines, target, reserve)
    }
  }
}

proof fn the_corner_will_do(all: Borders, vertices: [Point], target: Bounds) {
  spec corner = Bounds { low: target.low, high: target.low }

  require target.holds(target.low)

  claim every section in all.hole_tree.sections {
    if section.misses(target) { section.misses(corner) }
  } by {
    if section.strip is some(strip) { stretches.a_corner_is_clear_too(strip.path, target) }
  }

  claim every hole in all.holes {
    if relation_to(vertices, hole, target) == :within {
      relation_to(vertices, hole, corner) != :outside
    }
  }
}

// The cells add their own lists to the table after the borders are made.
pub proof fn a_longer_table_will_do(
  all: Borders,
  vertices: [Point],
  table: [Match],
  longer: [Match],
  given: [Reserve],
) {
  require all.are_exact(vertices, table, given), table.is_prefix_of(longer)
  claim all.are_exact(vertices, longer, given)

  prove every border in all.borders {
    is_list(longer, border.reserves) and every reserve: u32 {
      owns(longer, border.reserves, reserve) == owns(table, border.reserves, reserve)
    }
  }
}
