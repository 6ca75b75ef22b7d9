// Why the borders give the answers that their shapes do.

part of borders

proof fn a_border_is_its_shape(
  all: Borders,
  border: Border,
  shape: Shape,
  outlines: Outlines,
  area: Bounds,
  reserve: u32,
) {
  require border.is_of(shape, outlines, all.hole_tree.pieces), all.have_holes_of(outlines)
  claim outlines.relation(shape, area, reserve)
    == if owns(outlines.lists, border.reserves, reserve) {
      all.exact_relation(outlines.vertices, border, area)
    } else {
      :outside
    }

  (start, end) = (border.holes.start, border.holes.start + border.holes.count)
  unfold are_holes_of(all.hole_tree.pieces[start..end], shape, outlines)
  prove every i in start..end {
    number = all.hole_tree.pieces[i].owner - shape.rings.start
    1 <= number < shape.rings.count and all.holes[i] == outlines.ring(shape, number)
  }

  prove every number in 1..shape.rings.count {
    any i in start..end { all.holes[i] == outlines.ring(shape, number) }
  } by {
    owner = shape.rings.start + number
    prove has_piece(all.hole_tree.pieces[start..end], owner)
  }
}

proof fn the_borders_are_exact(all: Borders, outlines: Outlines) {
  spec (vertices, table) = (outlines.vertices, outlines.lists)

  require outlines.answers_rectangles(), all.are_sound(vertices, table), all.have_holes_of(outlines)
  require every shape in outlines.shapes {
    outlines.has_shape(shape)
      and any border in all.borders { border.is_of(shape, outlines, all.hole_tree.pieces) }
  }

  require every border in all.borders {
    any shape in outlines.shapes { border.is_of(shape, outlines, all.hole_tree.pieces) }
  }

  claim all.are_exact(vertices, table, outlines.given)

  prove every area: Bounds {
    every reserve: u32 {
      all.verdict(all.borders.size, vertices, table, area, reserve)
        == outlines.rectangle_verdict(area, reserve)
    }
  } by {
    prove every border in all.borders {
      every shape in outlines.shapes {
        if border.is_of(shape, outlines, all.hole_tree.pieces) {
          outlines.relation(shape, area, reserve)
            == if owns(table, border.reserves, reserve) {
              all.exact_relation(vertices, border, area)
            } else {
              :outside
            }
        }
      }
    } by {
      a_border_is_its_shape(all, border, shape, outlines, area, reserve)
    }
  }
}

// The cells add their own lists to the table after the borders are made.
pub proof fn a_longer_table_will_do(
  all: Borders,
  vertices: [Point],
  table: [Match],
  longer: [Match],
  given: [Reserve],
) {
  require all.are_exact(vertices, table, given), table.is_prefix_of(longer)
  claim all.are_exact(vertices, longer, given)

  prove every border in all.borders {
    is_list(longer, border.reserves) and every reserve: u32 {
      owns(longer, border.reserves, reserve) == owns(table, border.reserves, reserve)
    }
  }
}
