// Why the exact test for a rectangle agrees with the one for each of its points.

part of exact

pub proof fn the_verdicts_agree(
  reserves: [Reserve],
  rectangle: Rectangle,
  point: Point,
  reserve: u32,
) {
  spec for_rectangle = rectangle_verdict(reserves, rectangle, reserve)
  spec for_point = verdict(reserves, point, reserve)

  require rectangle.holds(point)

  claim if for_point.is_found { for_rectangle.is_found }
  claim for_rectangle.is_flagged or for_point == for_rectangle

  if rectangle.crosses() {
    (west, east) = rectangle.bounds_across()
    a_box_agrees(reserves, if west.holds(point) { west } else { east }, point, reserve)
  } else {
    a_box_agrees(reserves, rectangle.bounds(), point, reserve)
  }
}

proof fn a_box_agrees(reserves: [Reserve], box: Bounds, point: Point, reserve: u32) {
  spec for_box = box_verdict(reserves, box, reserve)
  spec for_point = verdict(reserves, point, reserve)

  require box.holds(point)

  claim if for_point.is_found { for_box.is_found }
  claim for_box.is_flagged or for_point == for_box

  if reserve < reserves.size {
    prove every polygon in reserves[reserve].polygons { agrees(polygon, box, point) } by {
      a_polygon_agrees(polygon, box, point)
    }
  }
}

spec fn agrees(polygon: Polygon, box: Bounds, point: Point) -> Bool {
  if is_touched(polygon, box) {
    counts(polygon, box) or not holds(polygon, point)
  } else {
    counts(polygon, box) == holds(polygon, point) and not borders(polygon, point)
  }
}

proof fn a_polygon_agrees(polygon: Polygon, box: Bounds, point: Point) {
  require box.holds(point)
  claim agrees(polygon, box, point)

  a_ring_is_met_or_missed(polygon.outline, box, point)
  prove every hole in polygon.holes { meets(hole, box) or is_like_corner(hole, box, point) }
}

spec fn is_like_corner(ring: [Point], box: Bounds, point: Point) -> Bool {
  not touches(ring, point) and encloses(ring, point) == encloses(ring, box.low)
}

proof fn a_ring_is_met_or_missed(ring: [Point], box: Bounds, point: Point) {
  require box.holds(point)
  claim meets(ring, box) or is_like_corner(ring, box, point)

  if not meets(ring, box) and not ring.is_empty() {
    prove every i in 0..ring.size { not is_on_edge(ring[i], after(ring, i), point) } by {
      laws.only_the_ends_matter(box, ring[i], after(ring, i), point)
    }

    the_counts_differ_by_the_ends(ring, box, point, ring.size)
  }
}

spec fn is_crossed_oddly(ring: [Point], count: Int, point: Point) -> Bool {
  require count <= ring.size

  range_list(0, count).count(i => crosses_ray(ring[i], after(ring, i), point)) % 2 == 1
}

proof fn the_counts_differ_by_the_ends(ring: [Point], box: Bounds, point: Point, count: Int) {
  require box.holds(point), not meets(ring, box), 0 < count <= ring.size
  decreases count
  claim (is_crossed_oddly(ring, count, point) != is_crossed_oddly(ring, count, box.low))
    == (is_between_rays(box, point, ring[0]) != is_between_rays(box, point, after(ring, count - 1)))

  laws.only_the_ends_matter(box, ring[count - 1], after(ring, count - 1), point)
  if count > 1 { the_counts_differ_by_the_ends(ring, box, point, count - 1) }
}

pub proof fn a_single_point_has_one_verdict(reserves: [Reserve], point: Point, reserve: u32) {
  spec box = Bounds { low: point, high: point }

  claim box_verdict(reserves, box, reserve) == verdict(reserves, point, reserve)

  if reserve < reserves.size {
    prove every polygon in reserves[reserve].polygons {
      counts(polygon, box) == holds(polygon, point)
        and is_touched(polygon, box) == borders(polygon, point)
    }
  }
}
