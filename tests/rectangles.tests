// Examples of rectangles, and of their answers.

import reserves { Point, Rectangle }
import ./shapes { at, rectangle }

const least = Int(i32.min_value())
const most = Int(i32.max_value())

test "a rectangle has the corners that it was given, even with no width or no height" {
  northeast = at(each(3, 9), each(4, 9))
  made = Rectangle(at(3, 4), northeast)
  expect made.southwest == at(3, 4) and made.northeast == northeast
}

test "margins reach both ways, as far as the range of coordinates goes" {
  expect Rectangle.around(at(23, 6), 2, 1) == rectangle(21, 5, 25, 7)
  expect Rectangle.around(at(24, 6), 0, 0) == rectangle(24, 6, 24, 6)
  expect Rectangle.around(at(most - 1, 0), 5, 5) == rectangle(most - 6, -5, most, 5)
  expect Rectangle.around(at(0, least + 1), 5, 5) == rectangle(-5, least, 5, least + 6)

  corner = at(each(least, most), each(least, most))
  margin = each(most - least, Int.max_value())
  expect Rectangle.around(corner, margin, margin) == rectangle(least, least, most, most)
}

test "corners in the wrong order and negative margins are refused" {
  expect Rectangle(at(5, 0), at(4, 9)) fails :corners_out_of_order
  expect Rectangle(at(0, 5), at(9, 4)) fails :corners_out_of_order

  margin = each(-1, Int.min_value())
  expect Rectangle.around(at(0, 0), margin, 0) fails :negative_margin
  expect Rectangle.around(at(0, 0), 0, margin) fails :negative_margin
}

test "a caller goes on past a bad record" {
  var kept = List<Rectangle>(), reasons = List<Text>()
  for margin in [1, -1, 2] {
    made = Rectangle.around(at(0, 0), margin, margin) catch reason {
      reasons.push("{reason}")
      continue
    }

    kept.push(made)
  }

  expect kept == [rectangle(-1, -1, 1, 1), rectangle(-2, -2, 2, 2)]
  expect reasons == ["a margin is negative"]
}
