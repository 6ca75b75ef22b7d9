// Why the shapes give the answers that the polygons they were copied from do.

part of outlines

proof fn the_rings_are_counted(polygon: Polygon, count: Int) {
  require not polygon.outline.is_empty(), 1 <= count <= polygon.holes.size + 1
  decreases count
  claim rings_of(polygon, count).size
    == 1 + polygon.holes[..count - 1].count(hole => not hole.is_empty())
  claim vertices_in(rings_of(polygon, count))
    == closed(polygon.outline).size + polygon.holes[..count - 1].sum(hole => closed(hole).size)

  if count > 1 { the_rings_are_counted(polygon, count - 1) }
}

proof fn the_rings_are_the_polygons(polygon: Polygon, count: Int) {
  spec rings = rings_of(polygon, count)

  require not polygon.outline.is_empty(), 1 <= count <= polygon.holes.size + 1
  decreases count

  claim rings.size > 0
    and rings[0] == polygon.outline
    and every ring in rings { not ring.is_empty() }
  claim every number in 1..rings.size {
    any i in 0..count - 1 { polygon.holes[i] == rings[number] }
  }

  claim every i in 0..count - 1 {
    polygon.holes[i].is_empty() or any number in 1..rings.size { polygon.holes[i] == rings[number] }
  }

  if count > 1 { the_rings_are_the_polygons(polygon, count - 1) }
}

proof fn a_batch_is_appended(
  all: Copied,
  copied: Copied,
  plans: [Plan],
  batch: Size,
  reserves: [Reserve],
  vertices: [Point],
  start: Size,
  end: Size,
) {
  spec before = Window { rings: all.rings, first_ring: 0, vertices, first_vertex: 0 }
  spec after = Window { ..before, rings: all.rings + copied.rings }

  require start <= end <= vertices.size,
    copied.is_batch(plans, batch, reserves, vertices[start..end], start)
  require all.shapes.size == batch * batch_size <= plans.size,
    all.rings.size == first_ring(plans, all.shapes.size)
  require every i, shape in all.shapes { before.has_copy(shape, plans[i], reserves) }

  claim all.shapes.size + copied.shapes.size == min((batch + 1) * batch_size, plans.size)
  claim after.rings.size == first_ring(plans, all.shapes.size + copied.shapes.size)
  claim every i, shape in all.shapes + copied.shapes { after.has_copy(shape, plans[i], reserves) }
}

proof fn a_copy_is_kept(
  window: Window,
  larger: Window,
  shape: Shape,
  plan: Plan,
  reserves: [Reserve],
) {
  require window.has_copy(shape, plan, reserves), window.is_in(larger)
  claim larger.has_copy(shape, plan, reserves)
}

// Counting along a ring's copy is the exact test of that ring.
proof fn a_closed_path_is_its_ring(vertices: [Point], start: Size, ring: [Point], point: Point) {
  require not ring.is_empty(), has_at(vertices, closed(ring), start)
  claim count_path(vertices, start, start + closed(ring).size - 1, point)
    == Crossings { is_odd: exact.encloses(ring, point), touches: exact.touches(ring, point) }

  a_path_is_counted(vertices, start, ring, point, closed(ring).size - 1)
  if closed(ring).size == ring.size {
    // The edge that would close it again is a single point, which the first edge has too.
    prove not crosses_ray(ring[0], ring[0], point)

    prove range_list(0, ring.size) == range_list(0, ring.size - 1) + [ring.size - 1]
  }
}

proof fn a_path_is_counted(
  vertices: [Point],
  start: Size,
  ring: [Point],
  point: Point,
  count: Int,
) {
  spec crossings = count_path(vertices, start, start + count, point)

  require has_at(vertices, closed(ring), start), 0 <= count < closed(ring).size
  decreases count

  claim crossings.is_odd
    == (range_list(0, count).count(i => crosses_ray(ring[i], exact.after(ring, i), point)) % 2 == 1)
  claim crossings.touches == any i in 0..count { is_on_edge(ring[i], exact.after(ring, i), point) }

  if count > 0 {
    a_path_is_counted(vertices, start, ring, point, count - 1)
    prove closed(ring)[count] == exact.after(ring, count - 1)
  }
}

spec fn Outlines.window(self) -> Window {
  Window { rings: @rings, first_ring: 0, vertices: @vertices, first_vertex: 0 }
}

proof fn the_rings_are_tested(
  outlines: Outlines,
  shape: Shape,
  rings: [List<Point>],
  count: Int,
  point: Point,
) {
  spec is_held = outlines.test(shape, count, point).0
  spec touches = outlines.test(shape, count, point).1

  require 0 <= count <= rings.size,
    every number, ring in rings {
      not ring.is_empty() and outlines.window().has_ring(shape.rings.start + number, ring)
    }

  decreases count

  claim is_held == every number in 0..count {
    exact.touches(rings[number], point) or exact.encloses(rings[number], point) == (number == 0)
  }

  claim touches == any number in 0..count { exact.touches(rings[number], point) }
  claim outlines.edge_count(shape, count) == vertices_in(rings[..count]) - count

  if count > 0 {
    the_rings_are_tested(outlines, shape, rings, count - 1, point)
    a_closed_path_is_its_ring(
      outlines.vertices,
      outlines.ring(shape, count - 1).start,
      rings[count - 1],
      point,
    )
  }
}

proof fn a_copy_is_its_polygon(
  outlines: Outlines,
  shape: Shape,
  plan: Plan,
  reserves: [Reserve],
  point: Point,
) {
  spec polygon = plan.listing.given(reserves)

  require plan.is_right(reserves),
    plan.is_in(outlines.lists),
    outlines.window().has_copy(shape, plan, reserves)

  claim outlines.has_shape(shape)
  claim every reserve: u32 {
    is_found = matching.names(plan.owners, reserve) and exact.holds(polygon, point)
    outlines.shape_verdict(shape, point, reserve)
      == Verdict { is_found, is_flagged: is_found and exact.borders(polygon, point) }
  } by {
    unfold outlines.shape_verdict(shape, point, reserve)
  }

  unfold plan.is_right(reserves)
  rings = all_rings(polygon)
  the_rings_are_the_polygons(polygon, polygon.holes.size + 1)
  the_rings_are_tested(outlines, shape, rings, rings.size, point)
  prove every number in 0..shape.rings.count {
    is_ring(outlines.ring(shape, number), shape.bounds, outlines.vertices)
  }

  prove outlines.window().has_ring(shape.rings.start + rings.size - 1, rings[rings.size - 1])
}

proof fn the_outlines_are_valid(outlines: Outlines, plans: [Plan], listings: [Listing]) {
  spec reserves = outlines.given

  require outlines.has_table(),
    outlines.shapes.size == plans.size,
    are_listed(listings, reserves, 0, reserves.size)
  require every i, plan in plans {
    plan.is_right(reserves)
      and plan.is_in(outlines.lists)
      and outlines.window().has_copy(outlines.shapes[i], plan, reserves)
  }

  require every listing in listings {
    any plan in plans { plan.serves(listing, reserves) }
  }

  claim outlines.is_valid()

  prove every i, shape in outlines.shapes { outlines.has_shape(shape) } by {
    a_copy_is_its_polygon(outlines, shape, plans[i], reserves, Point { x: 0, y: 0 })
  }

  prove every point: Point {
    every reserve: u32 {
      outlines.verdict(outlines.shapes, point, reserve) == exact.verdict(reserves, point, reserve)
    }
  } by {
    (ours, theirs) =
      (outlines.verdict(outlines.shapes, point, reserve), exact.verdict(reserves, point, reserve))

    // No shape says more than the polygons do.
    prove every i, shape in outlines.shapes {
      theirs.plus(outlines.shape_verdict(shape, point, reserve)) == theirs
    } by {
      a_copy_is_its_polygon(outlines, shape, plans[i], reserves, point)
      unfold has_polygon(reserves, reserve, plans[i].listing.given(reserves))
    }

    // Nor does any polygon say more than the shapes.
    if reserve < reserves.size {
      prove every polygon_number, polygon in reserves[reserve].polygons {
        ours.with_polygon(exact.holds(polygon, point), exact.borders(polygon, point)) == ours
      } by {
        a_polygon_has_a_shape(outlines, plans, listings, reserve, polygon_number, point)
      }
    }
  }
}

proof fn a_polygon_has_a_shape(
  outlines: Outlines,
  plans: [Plan],
  listings: [Listing],
  reserve: u32,
  polygon_number: Size,
  point: Point,
) {
  spec reserves = outlines.given
  spec (polygon, ours) =
    (reserves[reserve].polygons[polygon_number], outlines.verdict(outlines.shapes, point, reserve))

  require reserve < reserves.size, polygon_number < reserves[reserve].polygons.size
  require outlines.shapes.size == plans.size, are_listed(listings, reserves, 0, reserves.size)
  require every i, plan in plans {
    plan.is_right(reserves)
      and plan.is_in(outlines.lists)
      and outlines.window().has_copy(outlines.shapes[i], plan, reserves)
  }

  require every listing in listings {
    any plan in plans { plan.serves(listing, reserves) }
  }

  claim ours.with_polygon(exact.holds(polygon, point), exact.borders(polygon, point)) == ours

  if not polygon.outline.is_empty() {
    prove every listing in listings {
      every i, plan in plans {
        if listing.reserve == reserve
            and listing.polygon_number == polygon_number
            and plan.serves(listing, reserves) {
          ours.with_polygon(exact.holds(polygon, point), exact.borders(polygon, point)) == ours
        }
      }
    } by {
      a_copy_is_its_polygon(outlines, outlines.shapes[i], plan, reserves, point)
    }
  }
}
