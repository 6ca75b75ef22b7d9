// Says which of many overlapping reserves contain a point.

pub module

import ./core/answers { Answers }
import ./core/building
import ./core/geometry
import ./core/ids
import ./core/lists
import ./core/lookup { Contents }
import ./core/outlines { Outlines }
import ./core/tagging

pub type Point = geometry.Point
pub type Polygon = outlines.Polygon
pub type Reserve = outlines.Reserve
pub type Match = lists.Match
pub type Options = building.Options
pub type TooLarge = ids.TooLarge

// A tree of cells over some reserves, with its own copy of their outlines. It never changes.
pub type Index { contents: Contents }

// Builds an index. Any outlines are accepted, even ones that are flat, tangled or overlapping.
pub fn Index.new(reserves: [Reserve], options: Options = Options {}) -> Index fails TooLarge {
  Index { contents: building.build(Outlines.new(reserves), options) }
}

// Returns the reserves that contain a point, in the order that they were given.
pub simd fn Index.find(self, point: Point) -> List<Match> { @contents.find(point) }

// Finds the reserves of many points at once, on all cores.
pub fn Index.tag(self, points: [Point]) -> Tags {
  Tags { size: points.size, answers: tagging.tag(@contents, points) }
}

// The reserves of each of a list of points.
pub type Tags { pub readonly size: Size, answers: Answers }

// Returns what `find` does for the point at this position.
pub inline fn Tags.at(self, position: Int) -> [Match] {
  require 0 <= position < @size

  @answers.at(position)
}
