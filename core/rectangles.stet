// An observation whose position is inexact.

must not panic

import ./geometry { Bounds, Point }

// It runs along the axes, and includes its sides and everything between them. It may have no width
// or no height.
pub type Rectangle {
  pub readonly southwest: Point,
  pub readonly northeast: Point,
  // This is 0 unless it crosses. An optional would make every rectangle 4 bytes larger.
  meridian: i32 = 0,
}
  where southwest.y <= northeast.y
    and if southwest.x <= northeast.x {
      meridian == 0
    } else {
      -Int(meridian) <= northeast.x and southwest.x <= meridian
    }

Rectangle is Equal

// The x of the 180th meridian. The world runs from `-meridian` to `meridian`.
type Meridian = i32 where it > 0

pub type BadRectangle =
  | corners_out_of_order
  | negative_margin
  | meridian_not_positive
  | outside_world

BadRectangle is Shown {
  fn text(self) -> Text {
    match self {
      :corners_out_of_order => "the southwest corner is east or north of the northeast one"
      :negative_margin => "a margin is negative"
      :meridian_not_positive => "the x of the 180th meridian isn't positive"
      :outside_world => "a point or a corner is beyond the 180th meridian"
    }
  }
}

// Given the x of the 180th meridian, the rectangle crosses it if the southwest x is the greater.
pub fn Rectangle.new(southwest: Point, northeast: Point, meridian: i32? = none) -> Rectangle
    fails BadRectangle {
  claim fails
    == (southwest.y > northeast.y or match meridian {
      some(end) => end <= 0 or not (-end <= southwest.x <= end and -end <= northeast.x <= end)
      none => southwest.x > northeast.x
    })

  claim if succeeds {
    result.southwest == southwest and result.northeast == northeast
  }

  claim if succeeds and result.crossing() is some(end) { meridian == end }

  if meridian is some(x) {
    checked = check_world(x, [southwest, northeast])
    if southwest.x > northeast.x and southwest.y <= northeast.y {
      return Rectangle { southwest, northeast, meridian: checked }
    }
  }

  if southwest.x > northeast.x or southwest.y > northeast.y { fail :corners_out_of_order }
  Rectangle { southwest, northeast }
}

// Refuses a meridian unless it's positive, and its world has all of the points.
fn check_world(meridian: i32, points: [Point]) -> Meridian fails BadRectangle {
  if meridian <= 0 { fail :meridian_not_positive }
  if not points.all(point => -meridian <= point.x <= meridian) { fail :outside_world }
  meridian
}

// Each margin reaches both ways from the middle. What would pass the range of coordinates is cut
// off. But given the x of the 180th meridian, what passes that goes on from the world's other end.
pub fn Rectangle.around(
  middle: Point,
  east_west: Int,
  north_south: Int,
  meridian: i32? = none,
) -> Rectangle fails BadRectangle {
  claim fails
    == (east_west < 0
      or north_south < 0
      or (meridian is some(end) and not (end > 0 and -end <= middle.x <= end)))

  claim every point: Point {
    if succeeds {
      result.holds(point)
        == (reaches(middle.x, east_west, meridian, point.x)
          and -north_south <= point.y - middle.y <= north_south)
    }
  }

  claim if succeeds and result.crossing() is some(end) {
    meridian == end and east_west < end < Int(middle.x).abs() + east_west
  }

  if east_west < 0 or north_south < 0 { fail :negative_margin }
  (west, east) = match meridian {
    some(x) => wrapped_reach(middle.x, east_west, check_world(x, [middle]))
    none => reach(middle.x, east_west)
  }

  (south, north) = reach(middle.y, north_south)
  Rectangle(Point { x: west, y: south }, Point { x: east, y: north }, meridian)
}

// Whether an east-west margin reaches an x, either directly or by passing the meridian.
pub spec fn reaches(middle: Int, margin: Int, meridian: i32?, x: Int) -> Bool {
  distance = (x - middle).abs()
  end = meridian else return distance <= margin
  passes = middle.abs() + margin > end
  -end <= x <= end and (distance <= margin or (passes and 2 * end - distance <= margin))
}

// Returns the least and the greatest coordinates that are within a margin of another.
fn reach(middle: i32, margin: Int) -> (i32, i32) {
  require margin >= 0

  below = min(margin, Int(middle) - i32.min_value())
  above = min(margin, i32.max_value() - Int(middle))
  (i32(middle - below), i32(middle + above))
}

// Returns the west and east ends of a margin, in a world that wraps around.
fn wrapped_reach(middle: i32, margin: Int, meridian: Meridian) -> (i32, i32) {
  require margin >= 0, -meridian <= middle <= meridian

  if margin >= meridian { return (-meridian, meridian) }
  world_width = 2 * Int(meridian)
  var west = middle - margin, east = middle + margin
  if west < -meridian { west += world_width }
  if east > meridian { east -= world_width }
  (i32(west), i32(east))
}

internal fn Rectangle.crosses(self) -> Bool { @southwest.x > @northeast.x }

// Returns the x of the 180th meridian, if the rectangle crosses it.
pub fn Rectangle.crossing(self) -> i32? {
  if @crosses() { @meridian } else { none }
}

internal fn Rectangle.bounds(self) -> Bounds {
  require not @crosses()

  Bounds { low: @southwest, high: @northeast }
}

// Returns the box that ends at the meridian, and the one that goes on from the world's other end.
internal fn Rectangle.bounds_across(self) -> (Bounds, Bounds) {
  require @crosses()

  (
    Bounds { low: @southwest, high: Point { ..@northeast, x: @meridian } },
    Bounds { low: Point { ..@southwest, x: -@meridian }, high: @northeast },
  )
}

// This doesn't use `bounds_across`, so that claims about a rectangle's points catch a slip there.
pub spec fn Rectangle.holds(self, point: Point) -> Bool {
  @southwest.y <= point.y <= @northeast.y and match @crossing() {
    some(meridian) => @southwest.x <= point.x <= meridian or -meridian <= point.x <= @northeast.x
    none => @southwest.x <= point.x <= @northeast.x
  }
}
