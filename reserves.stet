// Says which of many overlapping reserves contain a point.

pub module

import parallel
import ./core/building
import ./core/cell_tree { CellTree }
import ./core/contents { Contents, Leaf }
import ./core/geometry
import ./core/ids
import ./core/outlines { Outlines }

pub type Point = geometry.Point
pub type Polygon = outlines.Polygon
pub type Reserve = outlines.Reserve
pub type Match = contents.Match
pub type Options = building.Options
pub type TooLarge = ids.TooLarge

pub type Index { tree: CellTree<Leaf>, contents: Contents }

pub fn Index.new(reserves: [Reserve], options: Options = Options {}) -> Index fails TooLarge {
  (tree, lists) = building.build(Outlines.new(reserves), options)
  Index { tree, contents: lists }
}

// Returns the reserves that contain a point, in the order that they were given.
pub fn Index.find(self, point: Point) -> List<Match> {
  var matches = List<Match>()
  if @tree.root.holds(point) {
    (cell, position) = @tree.locate(point)
    @contents.add_matches(@tree.leaves[position], cell, point, edit matches)
  }

  matches
}

// Finds the reserves of many points at once, on all cores.
pub fn Index.tag(self, points: [Point]) -> Tags {
  batches = parallel.map(points.chunks(batch_size).list(), batch => @tag_batch(batch))
  Tags { size: points.size, batches }
}

fn Index.tag_batch(self, points: [Point]) -> Batch {
  var batch = Batch { bounds: [0], matches: [] }
  batch.bounds.reserve_exact(points.size)
  for point in points {
    if @tree.root.holds(point) {
      (cell, position) = @tree.locate(point)
      @contents.add_matches(@tree.leaves[position], cell, point, edit batch.matches)
    }

    batch.bounds.push(batch.matches.size)
  }

  batch
}

// The reserves of each of a list of points.
pub type Tags { pub readonly size: Size, batches: List<Batch> }

const batch_size = 4096

// The matches of point i are those from bounds[i] up to bounds[i + 1].
type Batch { bounds: List<Size>, matches: List<Match> }

// Returns what `find` does for the point at this position.
pub fn Tags.at(self, position: Int) -> [Match] {
  require 0 <= position < @size

  batch = @batches[position / batch_size]
  within = position % batch_size
  batch.matches[batch.bounds[within]..batch.bounds[within + 1]]
}
