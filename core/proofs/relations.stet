// Why the shapes give a rectangle the answer that the polygons they were copied from do.

part of outlines

spec fn exact_relation(ring: [Point], area: Bounds) -> Relation {
  opaque

  if exact.meets(ring, area) { return :touching }
  if exact.encloses(ring, area.low) { :within } else { :outside }
}

proof fn a_closed_path_has_its_relation(
  vertices: [Point],
  span: Span,
  ring: [Point],
  area: Bounds,
) {
  require not ring.is_empty(),
    has_at(vertices, closed(ring), span.start),
    span.count == closed(ring).size
  claim relation_to(vertices, span, area) == exact_relation(ring, area)

  a_closed_path_is_its_ring(vertices, span.start, ring, area.low)
  prove every i in 0..span.count - 1 {
    edge_meets(vertices, span.start + i, area) == area.meets(ring[i], exact.after(ring, i))
  }

  prove path_meets(vertices, span.start, span.start + span.count - 1, area)
    == exact.meets(ring, area)
}

// What a polygon's rings say together.
spec fn polygon_relation(polygon: Polygon, area: Bounds) -> Relation {
  opaque

  if not exact.counts(polygon, area) { return :outside }
  if exact.is_touched(polygon, area) { :touching } else { :within }
}

proof fn a_copy_has_its_relation(
  outlines: Outlines,
  shape: Shape,
  plan: Plan,
  area: Bounds,
  reserve: u32,
) {
  spec polygon = plan.listing.given(outlines.given)

  require plan.is_right(outlines.given), plan.is_in(outlines.lists)
  require outlines.window().has_copy(shape, plan, outlines.given)

  claim outlines.relation(shape, area, reserve)
    == if lists.names(plan.owners, reserve) { polygon_relation(polygon, area) } else { :outside }

  rings = all_rings(polygon)
  the_rings_are_the_polygons(polygon, polygon.holes.size + 1)
  prove every number in 0..rings.size {
    relation_to(outlines.vertices, outlines.ring(shape, number), area)
      == exact_relation(rings[number], area)
  } by {
    a_closed_path_has_its_relation(
      outlines.vertices,
      outlines.ring(shape, number),
      rings[number],
      area,
    )
  }

  prove relation_to(outlines.vertices, outlines.ring(shape, 0), area)
    == exact_relation(polygon.outline, area)
  prove outlines.has_hole(shape, area, :within)
    == any hole in polygon.holes { exact_relation(hole, area) == :within }
  prove outlines.has_hole(shape, area, :touching)
    == any hole in polygon.holes { exact_relation(hole, area) == :touching }
  the_rings_decide(polygon, area)
}

proof fn the_rings_decide(polygon: Polygon, area: Bounds) {
  spec outline = exact_relation(polygon.outline, area)
  spec is_in_hole = any hole in polygon.holes { exact_relation(hole, area) == :within }
  spec touches_hole = any hole in polygon.holes { exact_relation(hole, area) == :touching }

  claim polygon_relation(polygon, area)
    == if outline == :outside or is_in_hole {
      :outside
    } else if touches_hole {
      :touching
    } else {
      outline
    }
}

proof fn the_outlines_answer_rectangles(outlines: Outlines, plans: [Plan], listings: [Listing]) {
  spec reserves = outlines.given

  require outlines.shapes.size == plans.size, are_listed(listings, reserves, 0, reserves.size)
  require every i, plan in plans {
    plan.is_right(reserves)
      and plan.is_in(outlines.lists)
      and outlines.window().has_copy(outlines.shapes[i], plan, reserves)
  }

  require every listing in listings {
    any plan in plans { plan.serves(listing, reserves) }
  }

  claim outlines.answers_rectangles()

  prove every area: Bounds {
    every reserve: u32 {
      outlines.rectangle_verdict(area, reserve) == exact.rectangle_verdict(reserves, area, reserve)
    }
  } by {
    prove every i, plan in plans {
      outlines.relation(outlines.shapes[i], area, reserve)
        == if lists.names(plan.owners, reserve) {
          polygon_relation(plan.listing.given(reserves), area)
        } else {
          :outside
        }
    } by {
      a_copy_has_its_relation(outlines, outlines.shapes[i], plan, area, reserve)
    }

    the_plans_have_the_polygons(plans, listings, reserves, reserve)
  }
}

// A reserve's polygons are those of the plans that name it, apart from any that are empty.
proof fn the_plans_have_the_polygons(
  plans: [Plan],
  listings: [Listing],
  reserves: [Reserve],
  reserve: u32,
) {
  spec polygons = if reserve < reserves.size { reserves[reserve].polygons } else { [] }

  require are_listed(listings, reserves, 0, reserves.size),
    every plan in plans { plan.is_right(reserves) }
  require every listing in listings {
    any plan in plans { plan.serves(listing, reserves) }
  }

  claim every plan in plans {
    if lists.names(plan.owners, reserve) { polygons.has(plan.listing.given(reserves)) }
  }

  claim every polygon in polygons {
    polygon.outline.is_empty() or any plan in plans {
      lists.names(plan.owners, reserve) and plan.listing.given(reserves) == polygon
    }
  }
}
