// Rectangles that are given the 180th meridian, and may cross it.

import random
import reserves { Index, Polygon, Rectangle, Reserve }
import ../support/checks { check_rectangle_agrees }
import ../support/plain
import ../support/shapes {
  all_options, at, box, doubtful, least, most, near, rectangle, scribbles, sure,
}

fn corners(west: Int, south: Int, east: Int, north: Int) -> Rectangle {
  Rectangle(at(west, south), at(east, north), meridian: 180)
}

fn around(x: Int, y: Int, east_west: Int, north_south: Int, meridian: i32 = 180) -> Rectangle {
  Rectangle.around(at(x, y), east_west, north_south, meridian)
}

fn islands() -> List<Reserve> {
  [Reserve(box(-178, 0, -170, 10)), Reserve(box(170, 0, 179, 10)), Reserve(box(-10, 0, 10, 10))]
}

test "corners cross the meridian if the southwest x is the greater" {
  index = Index(islands(), each(all_options))
  expect index.find_rectangle(corners(175, 4, -175, 6)) == [doubtful(0), doubtful(1)]
  expect index.find_rectangle(corners(172, 4, 174, 6)) == [sure(1)]
  expect index.find_rectangle(corners(175, 11, -175, 12)) == []
  expect index.find_rectangle(corners(-175, 4, 175, 6)) == [doubtful(0), doubtful(1), doubtful(2)]
}

test "corners that don't cross make an ordinary rectangle, even on the meridian" {
  (west, east) = each((-180, 180), (180, 180), (-180, -180), (5, 5))
  expect corners(west, 4, east, 6) == rectangle(west, 4, east, 6)
  expect corners(180, 4, -180, 6).crossing() == 180
}

test "a rectangle that crosses takes one position among the tags of ordinary ones" {
  tags = Index(islands(), each(all_options)).tag_rectangles([
    corners(175, 4, -175, 6),
    corners(172, 4, 174, 6),
    corners(175, 11, -175, 12),
    corners(-175, 4, 175, 6),
    rectangle(-1, 4, 1, 6),
  ])

  expect tags.size == 5
  expect tags.at(0) == [doubtful(0), doubtful(1)] and tags.at(1) == [sure(1)] and tags.at(2) == []
  expect tags.at(3) == [doubtful(0), doubtful(1), doubtful(2)] and tags.at(4) == [sure(2)]
}

test "a reserve is named once, and is only sure if it's sure on both sides of the meridian" {
  (west, east) = (box(170, 0, 190, 10), box(-190, 0, -170, 10))
  (cut_west, cut_east) = (box(170, 0, 180, 10), box(-180, 0, -170, 10))
  pairs = [[west, east], [west, cut_east], [cut_west, east], [cut_west, cut_east]]
  in_two = pairs.map(pair => Reserve { polygons: pair.map(outline => Polygon { outline }) })
  index = Index(in_two + [Reserve(west), Reserve(east)], each(all_options))
  expect index.find_rectangle(corners(175, 4, -175, 6))
    == [sure(0), doubtful(1), doubtful(2), doubtful(3), doubtful(4), doubtful(5)]
}

test "a reserve that's drawn beyond the meridian doesn't wrap, and isn't reached" {
  index = Index([Reserve(box(181, 0, 190, 10)), Reserve(box(-190, 0, -181, 10))])
  expect index.find_rectangle(corners(175, 4, -175, 6)) == []
}

test "corners outside the world or upside down are refused, as is a world with no width" {
  beyond = each(181, -181, least)
  expect corners(175, 4, beyond, 6) fails :outside_world
  expect corners(beyond, 4, 175, 6) fails :outside_world
  expect corners(175, 6, -175, 4) fails :corners_out_of_order
  expect corners(-175, 6, 175, 4) fails :corners_out_of_order
  expect Rectangle(at(175, 4), at(-175, 6)) fails :corners_out_of_order
  expect Rectangle(at(0, 0), at(0, 0), each(0, -180, i32.min_value())) fails :meridian_not_positive
}

// The reserves may stick out of the world, or none would be sure for a rectangle that crosses.
test "corners anywhere in a small world get the exact answer, which agrees with their points" (
  seed: Int,
) {
  var rng = random.new(seed)
  meridian = rng.between(1, 6)
  reach = meridian + rng.below(20)
  map = scribbles(edit rng, (edit dice) => near(edit dice, at(0, 0), reach))
  index = Index(map, all_options[rng.below(all_options.size)])
  areas = List.filled_by(100, _ => {
    southwest = near(edit rng, at(0, 0), meridian)
    northeast = at(rng.between(-meridian, meridian), southwest.y + rng.below(3))
    Rectangle(southwest, northeast, i32(meridian))
  })

  tags = index.tag_rectangles(areas)
  for i, area in areas {
    found = index.find_rectangle(area)
    expect found == plain.find_rectangle(map, area) and tags.at(i) == found

    (west, east) = (area.southwest.x, area.northeast.x)
    for x in -meridian..=meridian {
      is_reached = if west <= east { west <= x <= east } else { west <= x or x <= east }
      if not is_reached { continue }
      for y in Int(area.southwest.y)..=area.northeast.y {
        check_rectangle_agrees(found, index.find(at(x, y)))
      }
    }
  }
}

test "a margin that passes the meridian going east goes on from the west" {
  index = Index(islands(), each(all_options))
  expect index.find_rectangle(around(179, 5, 3, 1)) == [doubtful(0), doubtful(1)]
  expect index.find_rectangle(around(179, 5, 2, 1)) == [doubtful(1)]
  expect index.find_rectangle(Rectangle.around(at(179, 5), 3, 1)) == [doubtful(1)]
}

test "a margin that passes the meridian going west goes on from the east" {
  index = Index(islands(), each(all_options))
  expect index.find_rectangle(around(-179, 5, 2, 1)) == [doubtful(0), doubtful(1)]
  expect index.find_rectangle(around(-179, 5, 1, 1)) == [doubtful(0)]
}

test "a wide margin reaches around the world, and at most covers it once" {
  index = Index(islands(), each(all_options))
  expect index.find_rectangle(around(175, 5, 164, 1)) == [doubtful(0), doubtful(1)]
  for margin in [165, 180, 10_000_000_000, Int.max_value()] {
    area = around(175, 5, margin, 1)
    expect index.find_rectangle(area) == [doubtful(0), doubtful(1), doubtful(2)]
    expect (area == rectangle(-180, 4, 180, 6)) == (margin >= 180)
  }
}

test "a margin that ends on the meridian doesn't cross it" {
  sign = each(1, -1)
  index = Index([Reserve(box(-180 * sign, 0, -170 * sign, 10))], each(all_options))
  expect index.find_rectangle(around(178 * sign, 5, 2, 1)) == []
  expect index.find_rectangle(around(178 * sign, 5, 3, 1)) == [doubtful(0)]
  expect index.find_rectangle(around(180 * sign, 5, 0, 0)) == []
}

test "margins wrap in real units, where the world is wider than a coordinate can say" {
  fiji = Reserve(box(-1_799_980_000, -168_100_000, -1_799_000_000, -167_900_000))
  index = Index([fiji, Reserve(box(-1_300_000_000, 0, -1_200_000_000, 10))], each(all_options))
  meridian: i32 = 1_800_000_000
  fix = around(1_799_990_000, -168_000_000, 47_000, 45_000, meridian)
  expect index.find_rectangle(fix) == [doubtful(0)]
  expect index.find_rectangle(around(1_700_000_000, 5, 600_000_000, 0, meridian)) == [doubtful(1)]
  expect index.find_rectangle(around(1_700_000_000, 5, 599_999_999, 0, meridian)) == []
}

test "in the widest world, east and west wrap while north and south are cut off" {
  meridian = i32(most)
  expect around(most, most, most - 1, 5, meridian)
    == Rectangle(at(1, most - 5), at(-1, most), meridian)
  expect around(-most, 0, 3, Int.max_value(), meridian)
    == Rectangle(at(most - 3, least), at(3 - most, most), meridian)
}

test "a caller goes on past each bad record, and is told why" {
  records = [
    (181, 1, 1, 180),
    (-181, 1, 1, 180),
    (179, -1, 1, 180),
    (179, 1, -1, 180),
    (0, 1, 1, 0),
    (179, 3, 1, 180),
  ]
  var kept = List<Rectangle>(), reasons = List<Text>()
  for (x, east_west, north_south, meridian) in records {
    made = around(x, 0, east_west, north_south, i32(meridian)) catch reason {
      reasons.push("{reason}")
      continue
    }

    kept.push(made)
  }

  expect kept == [corners(176, -1, -178, 1)]
  expect reasons == [
    "a point or a corner is beyond the 180th meridian",
    "a point or a corner is beyond the 180th meridian",
    "a margin is negative",
    "a margin is negative",
    "the x of the 180th meridian isn't positive",
  ]
}
