// Says which of many overlapping reserves contain a point.

pub module

import ./core/building
import ./core/cell_tree { CellTree }
import ./core/contents { Contents, Leaf }
import ./core/geometry
import ./core/ids
import ./core/outlines { Outlines }

pub type Point = geometry.Point
pub type Polygon = outlines.Polygon
pub type Reserve = outlines.Reserve
pub type Match = contents.Match
pub type Options = building.Options
pub type TooLarge = ids.TooLarge

pub type Index { tree: CellTree<Leaf>, contents: Contents }

pub fn Index.new(reserves: [Reserve], options: Options = Options {}) -> Index fails TooLarge {
  (tree, lists) = building.build(Outlines.new(reserves), options)
  Index { tree, contents: lists }
}

// Returns the reserves that contain a point, in the order that they were given.
pub fn Index.find(self, point: Point) -> List<Match> {
  var matches = List<Match>()
  if @tree.root.holds(point) {
    (cell, position) = @tree.locate(point)
    @contents.add_matches(@tree.leaves[position], cell, point, edit matches)
  }

  matches
}
