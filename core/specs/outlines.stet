// What a shape means.

part of outlines

// Whether the shapes give the exact answer for the reserves that they were made from.
pub spec fn Outlines.is_valid(self) -> Bool {
  @has_table() and (every shape in @shapes { @has_shape(shape) }) and every point: Point {
    every reserve: u32 {
      @verdict(@shapes, point, reserve) == exact.verdict(@given, point, reserve)
    }
  }
}

pub spec fn Outlines.has_table(self) -> Bool { lists.is_table(@lists, @given.size) }

// Whether some matches could be a list of its reserves.
pub spec fn Outlines.could_list(self, matches: [Match]) -> Bool {
  matching.is_plain(matches) and every found in matches { found.reserve < @given.size }
}

pub spec fn Outlines.is_within(self, cell: Cell) -> Bool {
  every shape in @shapes {
    cell.holds(shape.bounds.low) and cell.holds(shape.bounds.high)
  }
}

// Whether a shape's rings are closed paths within its bounds, and its reserves are a list.
pub spec fn Outlines.has_shape(self, shape: Shape) -> Bool {
  opaque

  shape.rings.count > 0
    and shape.rings.start + shape.rings.count <= @rings.size
    and shape.edge_count == @edge_count(shape, shape.rings.count)
    and are_owners(@lists, shape.reserves)
    and every number in 0..shape.rings.count {
      is_ring(@ring(shape, number), shape.bounds, @vertices)
    }
}

pub spec fn Outlines.ring(self, shape: Shape, number: Int) -> Span {
  at = shape.rings.start + number
  if 0 <= at < @rings.size { @rings[at] } else { Span {} }
}

// The number of edges in a shape's first `count` rings.
pub spec fn Outlines.edge_count(self, shape: Shape, count: Int) -> Int {
  if count <= 0 {
    0
  } else {
    @edge_count(shape, count - 1) + @ring(shape, count - 1).count - 1
  }
}

pub spec fn is_ring(ring: Span, bounds: Bounds, vertices: [Point]) -> Bool {
  ring.count >= 2
    and ring.start + ring.count <= vertices.size
    and vertices[ring.start] == vertices[ring.start + ring.count - 1]
    and every at in ring.start..ring.start + ring.count { bounds.holds(vertices[at]) }
}

// Counts the edges between the vertices at two positions, with no tails.
pub spec fn count_path(vertices: [Point], first: Int, last: Int, point: Point) -> Crossings {
  opaque

  decreases last - first

  if last <= first or last <= 0 or last >= vertices.size { return no_crossings }
  (a, b) = (vertices[last - 1], vertices[last])
  plus(count_path(vertices, first, last - 1, point), Crossings {
    is_odd: crosses_ray(a, b, point),
    touches: is_on_edge(a, b, point),
  })
}

// Whether the first `count` rings of a shape each admit or touch a point, and whether any touches.
pub spec fn Outlines.test(self, shape: Shape, count: Int, point: Point) -> (Bool, Bool) {
  opaque

  if count <= 0 { return (true, false) }
  (is_held, touches) = @test(shape, count - 1, point)
  ring = @ring(shape, count - 1)
  crossings = count_path(@vertices, ring.start, ring.start + ring.count - 1, point)
  (
    is_held and (crossings.touches or crossings.is_odd == (count == 1)),
    touches or crossings.touches,
  )
}

// What one shape says about a reserve.
pub spec fn Outlines.shape_verdict(self, shape: Shape, point: Point, reserve: u32) -> Verdict {
  opaque

  (is_held, touches) = @test(shape, shape.rings.count, point)
  is_found = is_held and owns(@lists, shape.reserves, reserve)
  Verdict { is_found, is_flagged: is_found and touches }
}

pub spec fn Outlines.verdict(self, shapes: [Shape], point: Point, reserve: u32) -> Verdict {
  opaque

  Verdict {
    is_found: any shape in shapes { @shape_verdict(shape, point, reserve).is_found },
    is_flagged: any shape in shapes { @shape_verdict(shape, point, reserve).is_flagged },
  }
}

// Whether the shapes give the exact answer for each box too.
pub spec fn Outlines.answers_boxes(self) -> Bool {
  opaque

  every box: Bounds {
    every reserve: u32 {
      @box_verdict(box, reserve) == exact.box_verdict(@given, box, reserve)
    }
  }
}

pub spec fn Outlines.box_verdict(self, box: Bounds, reserve: u32) -> Verdict {
  opaque

  Verdict {
    is_found: any shape in @shapes { @relation(shape, box, reserve) != :outside },
    is_flagged: any shape in @shapes { @relation(shape, box, reserve) == :touching },
  }
}

// A box is outside a shape that doesn't count for it, or that isn't this reserve's.
pub spec fn Outlines.relation(self, shape: Shape, box: Bounds, reserve: u32) -> Relation {
  opaque

  outline = relation_to(@vertices, @ring(shape, 0), box)
  if outline == :outside or not owns(@lists, shape.reserves, reserve) { return :outside }
  if @has_hole(shape, box, :within) { return :outside }
  if @has_hole(shape, box, :touching) { :touching } else { outline }
}

// Whether a box has this relation to any of a shape's holes.
pub spec fn Outlines.has_hole(self, shape: Shape, box: Bounds, relation: Relation) -> Bool {
  any number in 1..shape.rings.count {
    relation_to(@vertices, @ring(shape, number), box) == relation
  }
}

// A shape has no point that's out of its bounds.
pub proof fn a_shape_is_in_its_bounds(
  outlines: Outlines,
  shape: Shape,
  point: Point,
  reserve: u32,
) {
  require outlines.has_shape(shape), not shape.bounds.holds(point)
  claim outlines.shape_verdict(shape, point, reserve)
    == Verdict { is_found: false, is_flagged: false }

  ring = outlines.ring(shape, 0)
  a_path_is_in_its_bounds(
    outlines.vertices,
    ring.start,
    ring.start + ring.count - 1,
    shape.bounds,
    point,
  )
  prove every count in 1..shape.rings.count + 1 { not outlines.test(shape, count, point).0 }
}

proof fn a_path_is_in_its_bounds(
  vertices: [Point],
  first: Size,
  last: Int,
  bounds: Bounds,
  point: Point,
) {
  require first <= last < vertices.size, not bounds.holds(point)
  require every at in first..last + 1 { bounds.holds(vertices[at]) }
  decreases last
  claim count_path(vertices, first, last, point) == Crossings {
    is_odd: point.x > bounds.high.x
      and (vertices[first].y <= point.y) != (vertices[last].y <= point.y),
    touches: false,
  }

  if last > first {
    a_path_is_in_its_bounds(vertices, first, last - 1, bounds, point)
  }
}
