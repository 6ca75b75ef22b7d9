// Tests of the tree's shape. Those in tests/ are of its answers.

import random
import ./core/geometry { Cell }
import ./core/ids { no_id }
import ./core/runs { Run }
import ./tests/plain
import ./tests/shapes { at, box, scribbles }

// Returns the leaf that holds a point, and the runs that a lookup there goes through.
fn Index.leaf_at(self, point: Point) -> (Cell, List<Run>) {
  location = @tree.locate(point) else panic("the point is off the map")
  cell = @tree.root.part_holding(point, location.scale)
  first = @tree.leaves[location.position].first_run
  if first == no_id { return (cell, []) }
  rest = @contents.runs[first..]
  (cell, rest[..(rest.find_where(run => run.ends is :cell) else panic("no last run")) + 1].list())
}

test "a leaf has only its own edges, and few of them unless it's at the depth limit" (seed: Int) {
  var rng = random.new(seed)
  options = Options { max_edges: rng.below(12), max_depth: rng.below(7) }
  index = Index(scribbles(edit rng, (edit dice) => at(dice.below(200), dice.below(200))), options)
  root = index.tree.root
  for _ in 0..200 {
    point =
      at(root.corner.x + rng.below(1 << root.scale), root.corner.y + rng.below(1 << root.scale))
    (cell, tested) = index.leaf_at(point)
    depth = root.scale - cell.scale
    expect depth <= options.max_depth
    if depth < min(options.max_depth, root.scale) {
      expect tested.sum(run => Int(run.edge_count)) <= options.max_edges
    }

    for run in tested {
      path = run.path(index.contents.vertices)
      for i in 1..path.size { expect cell.meets(path[i - 1], path[i]) }
    }
  }
}

test "a cell that has few edges isn't split" {
  map = [Reserve(box(0, 0, 100, 100))]
  expect Index(map, Options { max_edges: 4 }).tree.leaves.size == 1
  expect Index(map, Options { max_edges: 3 }).tree.leaves.size == 4
}

test "splitting stops at the depth limit where forty reserves meet" {
  hub = at(123_456_789, 987_654_321)
  rim = List.filled_by(41, i => at((i - 20) * 100_000_000, -2_000_000_000))
  map = List.filled_by(40, i => Reserve([hub, rim[i], rim[i + 1]]))
  index = Index(map)
  (cell, _) = index.leaf_at(hub)
  expect index.tree.root.scale - cell.scale == 16
  expect index.find(hub).count(found => found.is_on_boundary) == 40
  for x in -9..=9 {
    for y in -9..=9 {
      point = at(hub.x + x, hub.y + y)
      expect index.find(point) == plain.find(map, point)
    }
  }
}

test "leaves that are covered by the same reserves share one list" {
  map = [Reserve(box(0, 0, 600, 600)), Reserve([]), Reserve(box(300, 300, 1000, 1000))]
  index = Index(map, Options { max_edges: 0, max_depth: 6 })
  expect index.tree.leaves.size > 500

  // The table begins with each reserve by itself.
  expect index.contents.lists.map(found => found.reserve) == [0, 1, 2, 0, 2]
}

test "the leaves along a border that many reserves have in common share their runs" {
  // Each has a hole of its own, or they'd be kept as one polygon.
  map = List.filled_by(20, i => Reserve(box(0, 0, 1_000_000, 1_000_000), [
    [at(500_000, 500_000 + i)],
  ]))
  index = Index(map, Options { max_depth: 7 })
  expect index.tree.leaves.size > 1000

  // There's a list for each side and each corner, and the one at the ring's start is in two pieces.
  // The holes have one too.
  expect index.contents.runs.size == 20 * 10
}
