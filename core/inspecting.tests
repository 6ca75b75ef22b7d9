// Looks inside an index, for the tests of its shape.

import ./geometry { Cell, Point }
import ./listed { Listed, is_listed }
import ./lookup { Contents }
import ./sides { Bits }
import ./sketch { Sketch }

// Returns the leaf that holds a point, and the edges that a lookup there tests.
pub fn leaf_at(contents: Contents, point: Point) -> (Cell, List<(Point, Point)>) {
  tree = contents.tree
  leaf = tree.locate(tree.root.offset_of(point))
  bytes = tree.bytes[tree.start_of(leaf)..]
  var starts = List<Int>()
  if is_listed(bytes) {
    for run in Listed.read(bytes).runs.of(contents.runs) {
      for i in 0..Int(run.edge_count) { starts.push(run.start + i) }
    }
  } else {
    drawn = Sketch.at(bytes, 0)
    for slot in Bits(drawn.slots().edges) { starts.push(drawn.vertex(slot)) }
  }

  edges = starts.map(start => (contents.vertices[start], contents.vertices[start + 1]))
  (tree.root.subcell_holding(point, leaf.scale), edges)
}
