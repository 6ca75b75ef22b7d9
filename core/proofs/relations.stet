// Why the shapes give a box the answer that the polygons they were copied from do.

part of outlines

spec fn exact_relation(ring: [Point], box: Bounds) -> Relation {
  opaque

  if exact.meets(ring, box) { return :touching }
  if exact.encloses(ring, box.low) { :within } else { :outside }
}

proof fn a_closed_path_has_its_relation(vertices: [Point], span: Span, ring: [Point], box: Bounds) {
  require not ring.is_empty(),
    has_at(vertices, closed(ring), span.start),
    span.count == closed(ring).size
  claim relation_to(vertices, span, box) == exact_relation(ring, box)

  a_closed_path_is_its_ring(vertices, span.start, ring, box.low)
  prove every i in 0..span.count - 1 {
    edge_meets(vertices, span.start + i, box) == box.meets(ring[i], exact.after(ring, i))
  }

  prove path_meets(vertices, span.start, span.start + span.count - 1, box) == exact.meets(ring, box)
}

// What a polygon's rings say together.
spec fn polygon_relation(polygon: Polygon, box: Bounds) -> Relation {
  opaque

  if not exact.counts(polygon, box) { return :outside }
  if exact.is_touched(polygon, box) { :touching } else { :within }
}

proof fn a_copy_has_its_relation(
  outlines: Outlines,
  shape: Shape,
  plan: Plan,
  box: Bounds,
  reserve: u32,
) {
  spec polygon = plan.listing.given(outlines.given)

  require plan.is_right(outlines.given), plan.is_in(outlines.lists)
  require outlines.window().has_copy(shape, plan, outlines.given)

  claim outlines.relation(shape, box, reserve)
    == if matching.names(plan.owners, reserve) { polygon_relation(polygon, box) } else { :outside }

  rings = all_rings(polygon)
  the_rings_are_the_polygons(polygon, polygon.holes.size + 1)
  prove every number in 0..rings.size {
    relation_to(outlines.vertices, outlines.ring(shape, number), box)
      == exact_relation(rings[number], box)
  } by {
    a_closed_path_has_its_relation(
      outlines.vertices,
      outlines.ring(shape, number),
      rings[number],
      box,
    )
  }

  prove outlines.has_hole(shape, box, :within)
    == any hole in polygon.holes { exact_relation(hole, box) == :within }
  prove outlines.has_hole(shape, box, :touching)
    == any hole in polygon.holes { exact_relation(hole, box) == :touching }
  the_rings_decide(polygon, box)
}

proof fn the_rings_decide(polygon: Polygon, box: Bounds) {
  spec outline = exact_relation(polygon.outline, box)
  spec is_in_hole = any hole in polygon.holes { exact_relation(hole, box) == :within }
  spec touches_hole = any hole in polygon.holes { exact_relation(hole, box) == :touching }

  claim polygon_relation(polygon, box)
    == if outline == :outside or is_in_hole {
      :outside
    } else if touches_hole {
      :touching
    } else {
      outline
    }
}

proof fn the_outlines_answer_boxes(outlines: Outlines, plans: [Plan], listings: [Listing]) {
  spec reserves = outlines.given

  require outlines.shapes.size == plans.size, are_listed(listings, reserves, 0, reserves.size)
  require every i, plan in plans {
    plan.is_right(reserves)
      and plan.is_in(outlines.lists)
      and outlines.window().has_copy(outlines.shapes[i], plan, reserves)
  }

  require every listing in listings {
    any plan in plans { plan.serves(listing, reserves) }
  }

  claim outlines.answers_boxes()

  prove every box: Bounds {
    every reserve: u32 {
      outlines.box_verdict(box, reserve) == exact.box_verdict(reserves, box, reserve)
    }
  } by {
    prove every i, plan in plans {
      outlines.relation(outlines.shapes[i], box, reserve)
        == if matching.names(plan.owners, reserve) {
          polygon_relation(plan.listing.given(reserves), box)
        } else {
          :outside
        }
    } by {
      a_copy_has_its_relation(outlines, outlines.shapes[i], plan, box, reserve)
    }

    the_plans_have_the_polygons(plans, listings, reserves, reserve)
  }
}

// A reserve's polygons are those of the plans that name it, apart from any that are empty.
proof fn the_plans_have_the_polygons(
  plans: [Plan],
  listings: [Listing],
  reserves: [Reserve],
  reserve: u32,
) {
  spec polygons = if reserve < reserves.size { reserves[reserve].polygons } else { [] }

  require are_listed(listings, reserves, 0, reserves.size),
    every plan in plans { plan.is_right(reserves) }
  require every listing in listings {
    any plan in plans { plan.serves(listing, reserves) }
  }

  claim every plan in plans {
    if matching.names(plan.owners, reserve) { polygons.has(plan.listing.given(reserves)) }
  }

  claim every polygon in polygons {
    polygon.outline.is_empty() or any plan in plans {
      matching.names(plan.owners, reserve) and plan.listing.given(reserves) == polygon
    }
  }
}
