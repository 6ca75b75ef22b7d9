// Says which of many overlapping reserves contain a point, or may contain an inexact position.

pub module

import ./core/answers { Answers }
import ./core/building
import ./core/exact { is_answer, is_rectangle_answer }
import ./core/geometry
import ./core/ids
import ./core/lookup { Contents }
import ./core/matching
import ./core/outlines
import ./core/rectangles
import ./core/tagging

pub type Point = geometry.Point
pub type Rectangle = rectangles.Rectangle
pub type BadRectangle = rectangles.BadRectangle
pub type Polygon = outlines.Polygon
pub type Reserve = outlines.Reserve
pub type Match = matching.Match
pub type Options = building.Options
pub type TooLarge = ids.TooLarge

// A tree of cells over some reserves, with its own copy of their outlines. It never changes.
pub type Index { contents: Contents }

// For proofs, the reserves and the options that it was built from.
pub spec fn Index.reserves(self) -> [Reserve] { @contents.given }
pub spec fn Index.options(self) -> Options { @contents.options }

// Builds an index. Any outlines are accepted, even ones that are flat, tangled or overlapping.
pub fn Index.new(reserves: [Reserve], options: Options = Options {}) -> Index fails TooLarge {
  claim if succeeds {
    result.reserves() == reserves and result.options() == options
  }

  // So every reserve has a number that a Match can hold.
  claim if succeeds { reserves.size <= u32.max_value() }

  Index { contents: building.build(reserves, options) }
}

// Returns the reserves that contain a point, in the order that they were given.
pub simd fn Index.find(self, point: Point) -> List<Match> {
  claim is_answer(result, @reserves(), point)
  claim never panics
  claim terminates

  @contents.find(point)
}

// Finds the reserves of many points at once, on all cores.
pub fn Index.tag(self, points: [Point]) -> Tags {
  claim never panics
  claim terminates
  claim result.size == points.size
  claim every i, point in points {
    result.matches(i) is some(matches) and is_answer(matches, @reserves(), point)
  }

  Tags { size: points.size, answers: tagging.tag(@contents, points) }
}

// Returns the reserves that a rectangle may be in, in the order that they were given. Each is
// doubtful if the rectangle `is_on_boundary`, however slightly, and is otherwise sure.
pub fn Index.find_rectangle(self, rectangle: Rectangle) -> List<Match> {
  claim is_rectangle_answer(result, @reserves(), rectangle)
  claim never panics
  claim terminates

  @contents.find_rectangle(rectangle)
}

// Finds the reserves of many rectangles at once, on all cores.
pub fn Index.tag_rectangles(self, areas: [Rectangle]) -> Tags {
  claim never panics
  claim terminates
  claim result.size == areas.size
  claim every i, area in areas {
    result.matches(i) is some(matches) and is_rectangle_answer(matches, @reserves(), area)
  }

  Tags { size: areas.size, answers: tagging.tag_rectangles(@contents, areas) }
}

// The reserves of each of a list of points or rectangles.
pub type Tags { pub readonly size: Size, answers: Answers }
  claim @size == @answers.size()

// For proofs, what `at` returns.
pub spec fn Tags.matches(self, position: Int) -> [Match]? { @answers.list(position) }

// Returns what `find` or `find_rectangle` does for the observation at this position.
pub inline fn Tags.at(self, position: Int) -> [Match] {
  require 0 <= position < @size
  claim @matches(position) == result
  claim never panics

  @answers.at(position)
}
