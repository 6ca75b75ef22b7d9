// An observation whose position is inexact.

must not panic

import ./geometry { Bounds, Point }

// It runs along the axes, and includes its sides and everything between them. It may have no width
// or no height.
pub type Rectangle { pub readonly southwest: Point, pub readonly northeast: Point }
  where southwest.x <= northeast.x and southwest.y <= northeast.y

Rectangle is Equal

pub type BadRectangle = corners_out_of_order | negative_margin

BadRectangle is Shown {
  fn text(self) -> Text {
    match self {
      :corners_out_of_order => "the southwest corner is east or north of the northeast one"
      :negative_margin => "a margin is negative"
    }
  }
}

pub fn Rectangle.new(southwest: Point, northeast: Point) -> Rectangle fails BadRectangle {
  claim fails == (southwest.x > northeast.x or southwest.y > northeast.y)
  claim if succeeds {
    result.southwest == southwest and result.northeast == northeast
  }

  if southwest.x > northeast.x or southwest.y > northeast.y { fail :corners_out_of_order }
  Rectangle { southwest, northeast }
}

// Each margin reaches both ways from the middle. What would pass the range of coordinates is cut
// off.
pub fn Rectangle.around(middle: Point, east_west: Int, north_south: Int) -> Rectangle
    fails BadRectangle {
  claim fails == (east_west < 0 or north_south < 0)
  claim every point: Point {
    if succeeds {
      result.holds(point)
        == (-east_west <= point.x - middle.x <= east_west
          and -north_south <= point.y - middle.y <= north_south)
    }
  }

  if east_west < 0 or north_south < 0 { fail :negative_margin }
  (west, east) = reach(middle.x, east_west)
  (south, north) = reach(middle.y, north_south)
  Rectangle { southwest: Point { x: west, y: south }, northeast: Point { x: east, y: north } }
}

// Returns the least and the greatest coordinates that are within a margin of another.
fn reach(middle: i32, margin: Int) -> (i32, i32) {
  require margin >= 0

  below = min(margin, Int(middle) - i32.min_value())
  above = min(margin, i32.max_value() - Int(middle))
  (i32(middle - below), i32(middle + above))
}

internal fn Rectangle.bounds(self) -> Bounds { Bounds { low: @southwest, high: @northeast } }

pub spec fn Rectangle.holds(self, point: Point) -> Bool { @bounds().holds(point) }
