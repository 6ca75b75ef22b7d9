// The laws that let a lookup ignore most of the map. This file is only here for its proofs.

import ./geometry { Bounds, Cell, Offset, Point, Quarter, Scale, crosses_ray, is_on_edge, side }
import ./runs { flips }

// The bits of a point's offset pick the quarter that holds it.
pub proof fn a_point_is_in_the_quarter_of_its_offset(cell: Cell, point: Point, quarter: Quarter) {
  require cell.scale > 0
  claim cell.quarter(quarter).holds(point)
    == (cell.holds(point) and cell.offset_of(point).quarter(cell.scale) == quarter)
}

pub proof fn a_cell_is_its_own_subcell(cell: Cell) { claim cell.has_subcell(cell) }

pub proof fn a_quarter_is_a_subcell(whole: Cell, subcell: Cell, quarter: Quarter) {
  require whole.has_subcell(subcell), subcell.scale > 0
  claim whole.has_subcell(subcell.quarter(quarter))
}

pub proof fn a_subcell_holds_its_points(whole: Cell, subcell: Cell, point: Point) {
  require whole.has_subcell(subcell), subcell.holds(point)
  claim subcell.scale <= whole.scale
    and whole.holds(point)
    and whole.subcell_at(point, subcell.scale) == subcell

  a_multiple_leaves_room(subcell.corner.x - whole.corner.x, subcell.scale, whole.scale)
  a_multiple_leaves_room(subcell.corner.y - whole.corner.y, subcell.scale, whole.scale)
}

pub proof fn a_subcell_of_a_subcell(whole: Cell, subcell: Cell, smaller: Cell) {
  require whole.has_subcell(subcell), subcell.has_subcell(smaller)
  claim whole.has_subcell(smaller)

  a_subcell_holds_its_points(whole, subcell, smaller.corner)
  a_multiple_is_one_of_less(subcell.corner.x - whole.corner.x, smaller.scale, subcell.scale)
  a_multiple_is_one_of_less(subcell.corner.y - whole.corner.y, smaller.scale, subcell.scale)
}

proof fn a_multiple_leaves_room(distance: Int, small: Scale, large: Scale) {
  require small <= large, 0 <= distance < 1 << large, distance % (1 << small) == 0
  claim distance + (1 << small) <= 1 << large
}

pub proof fn a_multiple_is_one_of_less(distance: Int, small: Scale, large: Scale) {
  require small <= large, 0 <= distance <= 1 << 32, distance % (1 << large) == 0
  claim distance % (1 << small) == 0 by bits
}

// A point's offset in the root picks its quarter at every level.
pub proof fn an_offset_leads_down(root: Cell, subcell: Cell, point: Point) {
  require root.has_subcell(subcell), subcell.holds(point), subcell.scale > 0
  claim subcell.quarter(root.offset_of(point).quarter(subcell.scale)).holds(point)

  a_subcell_holds_its_points(root, subcell, point)
  a_point_is_in_the_quarter_of_its_offset(
    subcell,
    point,
    subcell.offset_of(point).quarter(subcell.scale),
  )
  (outer, inner) = (root.offset_of(point), subcell.offset_of(point))
  only_the_low_bits_pick(outer, inner, subcell.scale)
}

proof fn only_the_low_bits_pick(outer: Offset, inner: Offset, scale: Scale) {
  require inner.x == outer.x % (1 << scale), inner.y == outer.y % (1 << scale)
  claim outer.quarter(scale) == inner.quarter(scale)
}

pub proof fn near_offsets_share_a_cell(root: Cell, known: Point, point: Point, scale: Scale) {
  spec (ours, theirs) = (root.offset_of(known), root.offset_of(point))

  require root.holds(known), scale <= root.scale, theirs.apart(ours) >> scale == 0

  claim root.holds(point) and root.subcell_at(point, scale) == root.subcell_at(known, scale)

  prove Int(ours.x) >> scale == Int(theirs.x) >> scale
    and Int(ours.y) >> scale == Int(theirs.y) >> scale
  prove root.reaches(theirs)
}

pub proof fn an_end_in_a_cell_meets_it(cell: Cell, a: Point, b: Point) {
  claim if cell.holds(a) or cell.holds(b) { cell.meets(a, b) }
}

// No point of a cell is on an edge that the cell leaves out.
pub proof fn no_boundary_is_left_out(cell: Cell, a: Point, b: Point, point: Point) {
  require cell.holds(point), not cell.meets(a, b)
  claim not is_on_edge(a, b, point)

  only_the_ends_matter(cell.bounds(), a, b, point)
}

// An edge that a cell leaves out counts the same for each of its points as for its corner.
pub proof fn no_crossing_is_left_out(cell: Cell, a: Point, b: Point, point: Point) {
  require cell.holds(point), not cell.meets(a, b)
  claim flips(cell, a, b, point) == flips(cell, a, b, cell.corner)

  only_the_ends_matter(cell.bounds(), a, b, point)
}

// Whether a vertex is west of a box, between the rays from its corner and from one of its points.
pub spec fn is_between_rays(box: Bounds, point: Point, vertex: Point) -> Bool {
  vertex.x < box.low.x and box.low.y < vertex.y <= point.y
}

// An edge that misses a box crosses just one of those rays only if it ends between them.
pub proof fn only_the_ends_matter(box: Bounds, a: Point, b: Point, point: Point) {
  require box.holds(point), not box.meets(a, b)
  claim not is_on_edge(a, b, point)
  claim (crosses_ray(a, b, point) != crosses_ray(a, b, box.low))
    == (is_between_rays(box, point, a) != is_between_rays(box, point, b))

  is_on_the_corners_side(box, a, b, point)

  // The other ray starts from the corner, so the same goes for that.
  is_on_the_corners_side(box, a, b, box.low)
  if is_beside(box, a, b) {
    // The box is all on one side of the edge. So if the ray passes an end on its way north from
    // the corner, that side says whether the end has a tail.
    passing_an_end(box, a, b, a)
    passing_an_end(box, a, b, b)
  } else {
    // Neither ray can reach an edge to the east, and the tails cancel a crossing to the west.
    is_clear_of(a, b, point)
  }
}

// The masks in sides.stet go by this: an edge that's wholly beyond one side of a cell misses
// it, and flips the count of each of its points just if it passes under the corner.
pub proof fn an_edge_beyond_a_side_counts_by_its_ends(
  cell: Cell,
  a: Point,
  b: Point,
  point: Point,
) {
  require cell.holds(point), not is_beside(cell.bounds(), a, b)
  claim not cell.meets(a, b)
  claim flips(cell, a, b, point)
    == (max(a.y, b.y) < cell.corner.y and (a.x < cell.corner.x) != (b.x < cell.corner.x))
}

// Whether a box overlaps the smallest one around an edge.
spec fn is_beside(box: Bounds, a: Point, b: Point) -> Bool {
  max(a.x, b.x) >= box.low.x
    and min(a.x, b.x) <= box.high.x
    and max(a.y, b.y) >= box.low.y
    and min(a.y, b.y) <= box.high.y
}

proof fn is_on_the_corners_side(box: Bounds, a: Point, b: Point, point: Point) {
  require box.holds(point), not box.meets(a, b)
  claim if is_beside(box, a, b) {
    side(a, b, point) != 0 and (side(a, b, point) > 0) == (side(a, b, box.low) > 0)
  }

  spec low = box.low
  spec high = box.high
  spec left = Point {
    x: if a.y < b.y { low.x } else { high.x },
    y: if a.x < b.x { high.y } else { low.y },
  }

  spec right = Point {
    x: if a.y < b.y { high.x } else { low.x },
    y: if a.x < b.x { low.y } else { high.y },
  }

  // `meets` found these two corners on the same side of the edge, and the point is between them.
  is_no_farther_left(a, b, point, left)

  // This is the other half of being between them.
  is_no_farther_left(a, b, right, point)
}

proof fn is_no_farther_left(a: Point, b: Point, point: Point, other: Point) {
  require if a.y < b.y { other.x <= point.x } else { point.x <= other.x }
  require if a.x < b.x { point.y <= other.y } else { other.y <= point.y }
  claim side(a, b, point) <= side(a, b, other)
}

proof fn passing_an_end(box: Bounds, a: Point, b: Point, end: Point) {
  require box.holds(box.low), is_beside(box, a, b), not box.meets(a, b), end == a or end == b
  claim if box.low.y <= end.y <= box.high.y {
    a.y != b.y and (end.x < box.low.x) == ((side(a, b, box.low) < 0) == (a.y < b.y))
  }

  if box.low.y <= end.y <= box.high.y {
    spec level = Point { x: box.low.x, y: end.y }
    is_on_the_corners_side(box, a, b, level)
    level_with_an_end(a, b, end, level)
  }
}

proof fn level_with_an_end(a: Point, b: Point, end: Point, point: Point) {
  require end == a or end == b, point.y == end.y, side(a, b, point) != 0
  claim a.y != b.y and (end.x < point.x) == ((side(a, b, point) < 0) == (a.y < b.y))

  // One of the two products is gone, so the sign can be read off.
  prove side(a, b, point) == (b.y - a.y) * (end.x - point.x)
}

pub proof fn is_clear_of(a: Point, b: Point, point: Point) {
  claim if point.x < min(a.x, b.x) { not crosses_ray(a, b, point) }
  claim if point.x > max(a.x, b.x) {
    crosses_ray(a, b, point) == ((a.y <= point.y) != (b.y <= point.y))
  }
}

// Whether an edge misses a box, and is west of its corner wherever the two are level, or else
// east of it. That's so of every edge that one straight line keeps apart from the box.
pub spec fn passes_by(box: Bounds, a: Point, b: Point, is_west: Bool) -> Bool {
  opaque

  not box.meets(a, b)
    and crosses_ray(a, b, box.low) == (is_west and (a.y <= box.low.y) != (b.y <= box.low.y))
}

pub proof fn a_box_keeps_an_edge_apart(around: Bounds, box: Bounds, a: Point, b: Point) {
  require box.holds(box.low), not around.overlaps(box), around.holds(a), around.holds(b)
  claim passes_by(box, a, b, around.high.x < box.low.x)
}

// A direction on the map, of any length.
pub spec data Direction { x: Int, y: Int }

// Positive if a point is farther in this direction than another.
pub spec fn Direction.lead(self, point: Point, x: Int, y: Int) -> Int {
  @x * (point.x - x) + @y * (point.y - y)
}

pub spec fn Direction.is_past(self, point: Point, box: Bounds) -> Bool {
  @lead(point, box.low.x, box.low.y) > 0
    and @lead(point, box.high.x, box.low.y) > 0
    and @lead(point, box.high.x, box.high.y) > 0
    and @lead(point, box.low.x, box.high.y) > 0
}

pub proof fn a_line_keeps_an_edge_apart(away: Direction, box: Bounds, a: Point, b: Point) {
  require box.holds(box.low), away.is_past(a, box), away.is_past(b, box)
  claim passes_by(box, a, b, away.x < 0)

  // The edge is past the box's farthest corner, which is one of the two that `meets` tries.
  farthest = Point {
    x: if away.x > 0 { box.high.x } else { box.low.x },
    y: if away.y > 0 { box.high.y } else { box.low.y },
  }

  passing_a_point(away, a, b, farthest)
  prove not box.meets(a, b)
  passing_a_point(away, a, b, box.low)
}

// An edge that's past a point in some direction goes by it on that side.
proof fn passing_a_point(away: Direction, a: Point, b: Point, point: Point) {
  spec (to_a, to_b) = (away.lead(a, point.x, point.y), away.lead(b, point.x, point.y))
  spec turn = side(a, b, point)

  require to_a > 0, to_b > 0

  claim if a.y != b.y and min(a.y, b.y) <= point.y <= max(a.y, b.y) {
    away.x != 0 and turn != 0 and (turn > 0) == ((away.x > 0) == (a.y < b.y))
  }

  prove away.x * turn == to_a * (b.y - point.y) + to_b * (point.y - a.y)
}
