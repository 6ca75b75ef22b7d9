// How the reserves that were given become shapes.

part of outlines

// A polygon's outline and its first holes, `count` in all, apart from any that are empty.
spec fn rings_of(polygon: Polygon, count: Int) -> [List<Point>] {
  if count <= 0 or count > polygon.holes.size + 1 { return [] }
  ring = if count == 1 { polygon.outline } else { polygon.holes[count - 2] }
  rings_of(polygon, count - 1) + if ring.is_empty() { [] } else { [ring] }
}

spec fn all_rings(polygon: Polygon) -> [List<Point>] {
  opaque

  rings_of(polygon, polygon.holes.size + 1)
}

// A ring's vertices, with the first again at the end unless it's there already.
spec fn closed(ring: [Point]) -> [Point] {
  if ring.size == 1 or (ring.size > 1 and ring[0] != ring[ring.size - 1]) {
    ring + [ring[0]]
  } else {
    ring
  }
}

spec fn vertices_in(rings: [List<Point>]) -> Int { rings.sum(ring => closed(ring).size) }

spec fn polygon_at(reserves: [Reserve], reserve: Int, polygon_number: Int) -> Polygon {
  opaque

  if is_listable(reserves, reserve, polygon_number) {
    reserves[reserve].polygons[polygon_number]
  } else {
    Polygon { outline: [] }
  }
}

spec fn is_listable(reserves: [Reserve], reserve: Int, polygon_number: Int) -> Bool {
  0 <= reserve < reserves.size
    and 0 <= polygon_number < reserves[reserve].polygons.size
    and not reserves[reserve].polygons[polygon_number].outline.is_empty()
}

spec fn Listing.given(self, reserves: [Reserve]) -> Polygon {
  polygon_at(reserves, @reserve, @polygon_number)
}

spec fn Listing.is_right(self, reserves: [Reserve]) -> Bool {
  is_listable(reserves, @reserve, @polygon_number)
    and @ring_count == all_rings(@given(reserves)).size
    and @vertex_count == vertices_in(all_rings(@given(reserves)))
}

spec fn is_among(listings: [Listing], reserve: Int, polygon_number: Int) -> Bool {
  any listing in listings {
    listing.reserve == reserve and listing.polygon_number == polygon_number
  }
}

// Whether the listings are right, and have each polygon of the reserves from `first` up to `end`.
spec fn are_listed(listings: [Listing], reserves: [Reserve], first: Int, end: Int) -> Bool {
  opaque

  (every listing in listings { listing.is_right(reserves) }) and every reserve in first..end {
    every polygon_number: Size {
      if is_listable(reserves, reserve, polygon_number) {
        is_among(listings, reserve, polygon_number)
      }
    }
  }
}

// Whether each listing leads to itself, or to an earlier one that does.
spec fn are_heads(originals: [u32]) -> Bool {
  every i, original in originals { original <= i and originals[original] == original }
}

spec fn are_originals(originals: [u32], listings: [Listing], reserves: [Reserve]) -> Bool {
  originals.size == listings.size and are_heads(originals) and every i, original in originals {
    listings[original].given(reserves) == listings[i].given(reserves)
  }
}

// Whether `next` is the first listing from `first` on that has this original, or 0 if none has.
spec fn is_next(next: Int, original: u32, first: Int, originals: [u32]) -> Bool {
  (next == 0 or (first <= next < originals.size and originals[next] == original))
    and every i in max(first, 0)..originals.size {
      originals[i] != original or (next != 0 and next <= i)
    }
}

spec fn are_chained(next: [u32], originals: [u32]) -> Bool {
  next.size == originals.size
    and every i in 0..next.size { is_next(next[i], originals[i], i + 1, originals) }
}

// A guess at a listing's original, or its own position if that has another polygon.
spec fn checked(guess: u32, own: Int, listings: [Listing], reserves: [Reserve]) -> Int {
  if guess == own { return own }
  if guess < listings.size
      and 0 <= own < listings.size
      and listings[guess].given(reserves) == listings[own].given(reserves) {
    guess
  } else {
    own
  }
}

// Whether a reserve has a listing with this original.
spec fn is_owner(listings: [Listing], originals: [u32], original: Int, reserve: u32) -> Bool {
  any i, listing in listings {
    i < originals.size and originals[i] == original and listing.reserve == reserve
  }
}

// Whether a reserve has a polygon that's the same as this one.
spec fn has_polygon(reserves: [Reserve], reserve: Int, polygon: Polygon) -> Bool {
  opaque

  0 <= reserve < reserves.size and reserves[reserve].polygons.has(polygon)
}

// Whether each of a plan's owners has its polygon.
spec fn Plan.is_right(self, reserves: [Reserve]) -> Bool {
  opaque

  @listing.is_right(reserves)
    and @rings.count == @listing.ring_count
    and @reserves.count > 0
    and matching.is_plain(@owners)
    and every owner in @owners {
      owner.reserve < reserves.size
        and has_polygon(reserves, owner.reserve, @listing.given(reserves))
    }
}

spec fn Plan.serves(self, listing: Listing, reserves: [Reserve]) -> Bool {
  opaque

  @listing.given(reserves) == listing.given(reserves) and matching.names(@owners, listing.reserve)
}

spec fn Plan.is_in(self, table: [Match]) -> Bool {
  lists.is_list(table, @reserves) and lists.list_at(table, @reserves) == @owners
}

// The number of rings before the plan at a position, if they're kept in the same order.
spec fn first_ring(plans: [Plan], position: Int) -> Int {
  claim result >= 0

  if position <= 0 or position > plans.size {
    0
  } else {
    plans[position - 1].rings.start + plans[position - 1].rings.count
  }
}

spec fn are_consecutive(plans: [Plan]) -> Bool {
  every i, plan in plans { plan.rings.start == first_ring(plans, i) }
}

// Some of an index's rings and vertices, and how many of each come before them.
spec data Window { rings: List<Span>, first_ring: Int, vertices: List<Point>, first_vertex: Int }

spec fn Window.has_ring(self, number: Int, ring: [Point]) -> Bool {
  0 <= number - @first_ring < @rings.size
    and @rings[number - @first_ring].count == closed(ring).size
    and has_at(@vertices, closed(ring), @rings[number - @first_ring].start - @first_vertex)
}

// Whether a shape has a copy of a plan's polygon.
spec fn Window.has_copy(self, shape: Shape, plan: Plan, reserves: [Reserve]) -> Bool {
  opaque

  rings = all_rings(plan.listing.given(reserves))
  shape.reserves == plan.reserves
    and shape.rings == plan.rings
    and shape.edge_count == vertices_in(rings) - rings.size
    and every number, ring in rings {
      @has_ring(shape.rings.start + number, ring)
        and every vertex in closed(ring) { shape.bounds.holds(vertex) }
    }
}

spec fn Window.is_in(self, other: Window) -> Bool {
  has_at(other.rings, @rings, @first_ring - other.first_ring)
    and has_at(other.vertices, @vertices, @first_vertex - other.first_vertex)
}

spec fn are_planned(plans: [Plan], reserves: [Reserve]) -> Bool {
  are_consecutive(plans) and every plan in plans { plan.is_right(reserves) }
}

// Whether it has the shapes and rings of a batch of plans, whose vertices are these from `start`
// on.
spec fn Copied.is_batch(
  self,
  plans: [Plan],
  batch: Int,
  reserves: [Reserve],
  vertices: [Point],
  start: Int,
) -> Bool {
  opaque

  (first, end) = (batch * batch_size, min((batch + 1) * batch_size, plans.size))
  window = Window {
    rings: @rings,
    first_ring: first_ring(plans, first),
    vertices,
    first_vertex: start,
  }

  0 <= first
    and @shapes.size == end - first
    and @rings.size == first_ring(plans, end) - first_ring(plans, first)
    and every i, shape in @shapes { window.has_copy(shape, plans[first + i], reserves) }
}
