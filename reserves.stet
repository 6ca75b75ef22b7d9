// Says which of many overlapping reserves contain a point.

pub module

import ./core/geometry { Cell }
import ./core/ids
import ./core/outlines { Outlines }
import ./core/runs { Run }

pub type Point = geometry.Point
pub type Polygon = outlines.Polygon
pub type Reserve = outlines.Reserve
pub type TooLarge = ids.TooLarge

// A reserve that contains a point. It's named by its position in the list that the index was given.
pub data Match { reserve: u32, is_on_boundary: Bool }

pub type Index { root: Cell, vertices: List<Point>, runs: List<Run> }

pub fn Index.new(reserves: [Reserve]) -> Index fails TooLarge {
  all = Outlines.new(reserves)
  Index { root: all.extent(), vertices: all.vertices, runs: all.runs }
}

// Returns the reserves that contain a point, in the order that they were given.
pub fn Index.find(self, point: Point) -> List<Match> {
  var matches = List<Match>()
  if not @root.holds(point) { return matches }

  runs.each_holder(@runs, @vertices, @root, point, (reserve, is_on_boundary) => {
    if edit matches.last() is some(last) and last.reserve == reserve {
      last.is_on_boundary = last.is_on_boundary or is_on_boundary
    } else {
      matches.push(Match { reserve, is_on_boundary })
    }
  })

  matches
}
