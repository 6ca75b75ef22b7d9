// Why the borders give the answers that their shapes do.

part of borders

proof fn a_border_is_its_shape(
  all: Borders,
  border: Border,
  shape: Shape,
  outlines: Outlines,
  area: Bounds,
  reserve: u32,
) {
  require border.is_of(shape, outlines, all.holes)
  claim outlines.relation(shape, area, reserve)
    == if owns(outlines.lists, border.reserves, reserve) {
      all.exact_relation(outlines.vertices, border, area)
    } else {
      :outside
    }
}

proof fn the_borders_are_exact(all: Borders, outlines: Outlines) {
  spec (vertices, table) = (outlines.vertices, outlines.lists)

  require outlines.answers_rectangles(), all.have_boxes(vertices)
  require every shape in outlines.shapes {
    outlines.has_shape(shape)
      and any border in all.borders { border.is_of(shape, outlines, all.holes) }
  }

  require every border in all.borders {
    any shape in outlines.shapes { border.is_of(shape, outlines, all.holes) }
  }

  claim all.are_exact(vertices, table, outlines.given)

  prove every area: Bounds {
    every reserve: u32 {
      all.verdict(all.borders.size, vertices, table, area, reserve)
        == outlines.rectangle_verdict(area, reserve)
    }
  } by {
    prove every border in all.borders {
      every shape in outlines.shapes {
        if border.is_of(shape, outlines, all.holes) {
          outlines.relation(shape, area, reserve)
            == if owns(table, border.reserves, reserve) {
              all.exact_relation(vertices, border, area)
            } else {
              :outside
            }
        }
      }
    } by {
      a_border_is_its_shape(all, border, shape, outlines, area, reserve)
    }
  }
}

// The cells add their own lists to the table after the borders are made.
pub proof fn a_longer_table_will_do(
  all: Borders,
  vertices: [Point],
  table: [Match],
  longer: [Match],
  given: [Reserve],
) {
  require all.are_exact(vertices, table, given), table.is_prefix_of(longer)
  claim all.are_exact(vertices, longer, given)

  prove every border in all.borders {
    is_list(longer, border.reserves) and every reserve: u32 {
      owns(longer, border.reserves, reserve) == owns(table, border.reserves, reserve)
    }
  }
}
