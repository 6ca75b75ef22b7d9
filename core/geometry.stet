// Exact tests on points, edges and square cells. North is up and east is right.

must not panic

pub data Point { x: i32, y: i32 }

// How far it is from a to b, going along the axes.
pub fn distance(a: Point, b: Point) -> Int { (Int(a.x) - b.x).abs() + (Int(a.y) - b.y).abs() }

// A *box*, from its southwest corner to its northeast one. Unlike the Rectangle that a caller looks
// up, it can't cross the meridian.
pub data Bounds { low: Point, high: Point }

// Returns the smallest box that holds all of the points.
pub simd fn Bounds.of_points(points: [Point]) -> Bounds {
  require not points.is_empty()
  claim every point in points { result.holds(point) }

  var west = points[0].x, south = points[0].y
  var east = west, north = south
  for point in points {
    (west, east) = (min(west, point.x), max(east, point.x))
    (south, north) = (min(south, point.y), max(north, point.y))
  }

  Bounds { low: Point { x: west, y: south }, high: Point { x: east, y: north } }
}

pub fn Bounds.holds(self, point: Point) -> Bool {
  @low.x <= point.x <= @high.x and @low.y <= point.y <= @high.y
}

pub spec fn Bounds.covers(self, other: Bounds) -> Bool {
  @low.x <= other.low.x
    and @low.y <= other.low.y
    and other.high.x <= @high.x
    and other.high.y <= @high.y
}

pub inline fn Bounds.overlaps(self, other: Bounds) -> Bool {
  (@low.x <= other.high.x)
    & (other.low.x <= @high.x)
    & (@low.y <= other.high.y)
    & (other.low.y <= @high.y)
}

// Whether it's in more than one of the quarters that meet just southwest of a point.
pub fn Bounds.straddles(self, middle: Point) -> Bool {
  ((@low.x < middle.x) != (@high.x < middle.x)) | ((@low.y < middle.y) != (@high.y < middle.y))
}

pub fn Bounds.joined(self, other: Bounds) -> Bounds {
  Bounds {
    low: Point { x: min(@low.x, other.low.x), y: min(@low.y, other.low.y) },
    high: Point { x: max(@high.x, other.high.x), y: max(@high.y, other.high.y) },
  }
}

// Whether any point of the edge from a to b is in the box.
pub inline fn Bounds.meets(self, a: Point, b: Point) -> Bool {
  Bounds { low, high } = self
  if max(a.x, b.x) < low.x or min(a.x, b.x) > high.x { return false }
  if max(a.y, b.y) < low.y or min(a.y, b.y) > high.y { return false }
  if @holds(a) { return true }

  // The edge misses if even the corner that's farthest to its left is on its right, or vice versa.
  (left_x, right_x) = if a.y < b.y { (low.x, high.x) } else { (high.x, low.x) }
  (left_y, right_y) = if a.x < b.x { (high.y, low.y) } else { (low.y, high.y) }
  side(a, b, Point { x: left_x, y: left_y }) >= 0
    and side(a, b, Point { x: right_x, y: right_y }) <= 0
}

// A cell is 2^scale points wide.
pub type Scale = Int where 0 <= it <= 32

// A square of points, which includes all four of its sides. Its corner is the southwest one.
pub data Cell { corner: Point, scale: Scale }
  where corner.x + (1 << scale) <= 1 << 31 and corner.y + (1 << scale) <= 1 << 31

// Bit 0 is set for the eastern quarters of a cell, and bit 1 for the northern ones.
pub type Quarter = Int where 0 <= it < 4

// Returns the smallest cell that holds both points.
pub fn Cell.around(low: Point, high: Point) -> Cell {
  require low.x <= high.x, low.y <= high.y
  claim result.holds(low) and result.holds(high)

  scale = max(Int(high.x) - low.x, Int(high.y) - low.y).bit_width()

  // Near the end of the range, the cell grows to the southwest so that all of its points exist.
  last_corner = (1 << 31) - (1 << scale)
  x = min(Int(low.x), last_corner)
  y = min(Int(low.y), last_corner)
  Cell { corner: Point { x: i32(x), y: i32(y) }, scale }
}

pub fn Cell.bounds(self) -> Bounds {
  reach = (1 << @scale) - 1
  Bounds { low: @corner, high: Point { x: i32(@corner.x + reach), y: i32(@corner.y + reach) } }
}

pub fn Cell.holds(self, point: Point) -> Bool { @bounds().holds(point) }

// How far a point is east and north of a cell's corner.
pub data Offset { x: u32, y: u32 }

// Returns the offset of a point of the cell. For any other point, `reaches` is false of the result.
pub inline fn Cell.offset_of(self, point: Point) -> Offset {
  claim @reaches(result) == @holds(point)
  claim if @holds(point) {
    result.x == point.x - @corner.x and result.y == point.y - @corner.y
  }

  Offset { x: u32.wrap(point.x -% @corner.x), y: u32.wrap(point.y -% @corner.y) }
}

pub inline fn Cell.reaches(self, offset: Offset) -> Bool { max(offset.x, offset.y) < 1 << @scale }

// Its bit width is the scale of the smallest cell that holds both points, of those that splitting
// makes.
pub inline fn Offset.apart(self, other: Offset) -> Int { (@x ^ other.x) | (@y ^ other.y) }

// Returns which quarter a point is in, of the cell of this scale that holds it.
pub inline fn Offset.quarter(self, scale: Scale) -> Quarter {
  // The offsets are doubled so that a scale of 0 needs no test.
  (((2 * Int(@x)) >> scale) & 1) + (((4 * Int(@y)) >> scale) & 2)
}

pub fn Cell.quarter(self, quarter: Quarter) -> Cell {
  require @scale > 0

  half = 1 << (@scale - 1)
  x = @corner.x + if quarter % 2 == 1 { half } else { 0 }
  y = @corner.y + if quarter >= 2 { half } else { 0 }
  Cell { corner: Point { x: i32(x), y: i32(y) }, scale: @scale - 1 }
}

// Returns the subcell of the given scale that holds a point. A *subcell* is any cell that splitting
// this one can make, by any number of splits or none.
pub fn Cell.subcell_holding(self, point: Point, scale: Scale) -> Cell {
  require @holds(point), scale <= @scale
  claim result == @subcell_at(point, scale)

  x = @corner.x + (((Int(point.x) - @corner.x) >> scale) << scale)
  y = @corner.y + (((Int(point.y) - @corner.y) >> scale) << scale)
  Cell { corner: Point { x: i32(x), y: i32(y) }, scale }
}

// The same for proofs, which need it to have a value for any point and scale.
pub spec fn Cell.subcell_at(self, point: Point, scale: Scale) -> Cell {
  opaque

  claim if @holds(point) and scale <= @scale {
    result.holds(point)
      and result.scale == scale
      and point.x - result.corner.x == (point.x - @corner.x) % (1 << scale)
      and point.y - result.corner.y == (point.y - @corner.y) % (1 << scale)
  } by {
    cases scale
  }

  if not @holds(point) or scale > @scale { return self }
  x = @corner.x + (((Int(point.x) - @corner.x) >> scale) << scale)
  y = @corner.y + (((Int(point.y) - @corner.y) >> scale) << scale)
  Cell { corner: Point { x: i32(x), y: i32(y) }, scale }
}

// Whether one of its first `count` quarters holds a point.
pub spec fn Cell.has_in_quarters(self, point: Point, count: Int) -> Bool {
  @scale > 0
    and ((count > 0 and @quarter(0).holds(point))
      or (count > 1 and @quarter(1).holds(point))
      or (count > 2 and @quarter(2).holds(point))
      or (count > 3 and @quarter(3).holds(point)))
}

pub spec fn Cell.has_subcell(self, subcell: Cell) -> Bool {
  opaque

  subcell.scale <= @scale
    and @holds(subcell.corner)
    and (subcell.corner.x - @corner.x) % (1 << subcell.scale) == 0
    and (subcell.corner.y - @corner.y) % (1 << subcell.scale) == 0
}

pub inline fn Cell.meets(self, a: Point, b: Point) -> Bool { @bounds().meets(a, b) }

// Positive if the point is left of the line from a to b, negative if it's right, and 0 if it's on
// it.
pub fn side(a: Point, b: Point, point: Point) -> i128 {
  i128(Int(b.x) - a.x) * (Int(point.y) - a.y) - i128(Int(b.y) - a.y) * (Int(point.x) - a.x)
}

pub fn is_on_edge(a: Point, b: Point, point: Point) -> Bool {
  min(a.x, b.x) <= point.x <= max(a.x, b.x)
    and min(a.y, b.y) <= point.y <= max(a.y, b.y)
    and side(a, b, point) == 0
}

// Whether the edge crosses the ray that goes west from the point. A vertex that's level with the
// ray counts as south of it, so the ray never runs along an edge or through a vertex.
pub fn crosses_ray(a: Point, b: Point, point: Point) -> Bool {
  if a.y <= point.y {
    point.y < b.y and side(a, b, point) < 0
  } else {
    b.y <= point.y and side(a, b, point) > 0
  }
}

// Returns what `crosses_ray` and `is_on_edge` do, with one `side` and no branch that's hard to
// predict.
pub inline fn test_edge(a: Point, b: Point, point: Point) -> (Bool, Bool) {
  claim result == (crosses_ray(a, b, point), is_on_edge(a, b, point))

  turn = side(a, b, point)
  if turn == 0 { return (false, is_on_edge(a, b, point)) }
  (((a.y <= point.y) != (b.y <= point.y)) & ((turn < 0) == (a.y <= point.y)), false)
}
