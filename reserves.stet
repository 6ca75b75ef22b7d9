// Says which of many overlapping reserves contain a point.

pub module

import parallel
import ./core/building
import ./core/geometry
import ./core/ids
import ./core/lists
import ./core/lookup { Contents }
import ./core/outlines { Outlines }

pub type Point = geometry.Point
pub type Polygon = outlines.Polygon
pub type Reserve = outlines.Reserve
pub type Match = lists.Match
pub type Options = building.Options
pub type TooLarge = ids.TooLarge

// A tree of cells over some reserves, with its own copy of their outlines. It never changes.
pub type Index { contents: Contents }

// Builds an index. Any outlines are accepted, even ones that are flat, tangled or overlapping.
pub fn Index.new(reserves: [Reserve], options: Options = Options {}) -> Index fails TooLarge {
  Index { contents: building.build(Outlines.new(reserves), options) }
}

// Returns the reserves that contain a point, in the order that they were given.
pub simd fn Index.find(self, point: Point) -> List<Match> {
  var matches = List<Match>()
  @contents.find(point, edit matches)
  matches
}

// Finds the reserves of many points at once, on all cores.
pub fn Index.tag(self, points: [Point]) -> Tags {
  batches = parallel.map(points.chunks(batch_size).list(), batch => @tag_batch(batch))
  Tags { size: points.size, batches }
}

simd fn Index.tag_batch(self, points: [Point]) -> Batch {
  var batch = Batch { bounds: [0], matches: [] }, matches = List<Match>()
  batch.bounds.reserve_exact(points.size)
  for group in points.chunks(group_size) {
    for point in group { @contents.prefetch(point) }
    for point in group {
      matches.clear()
      @contents.find(point, edit matches)
      batch.matches.extend(matches)
      batch.bounds.push(batch.matches.size)
    }
  }

  batch
}

// A lookup mostly waits for its leaf, so this many are asked for before any is needed.
const group_size = 128

// The reserves of each of a list of points.
pub type Tags { pub readonly size: Size, batches: List<Batch> }

const batch_size = 4096

// The matches of point i are those from bounds[i] up to bounds[i + 1].
type Batch { bounds: List<Size>, matches: List<Match> }

// Returns what `find` does for the point at this position.
pub fn Tags.at(self, position: Int) -> [Match] {
  require 0 <= position < @size

  batch = @batches[position / batch_size]
  within = position % batch_size
  batch.matches[batch.bounds[within]..batch.bounds[within + 1]]
}
