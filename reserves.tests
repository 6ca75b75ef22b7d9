// Tests of the tree's shape. Those in test/ are of its answers.

import random
import ./core/geometry { Cell }
import ./core/inspecting
import ./support/checks { check_points }
import ./support/measuring { memory_size }
import ./support/plain
import ./support/shapes {
  at, box, inexact_sightings, landscape, near, rectangle, scribbles, sightings, wander, whole_range,
}

fn Index.leaf_at(self, point: Point) -> (Cell, List<(Point, Point)>) {
  inspecting.leaf_at(@contents, point)
}

fn Index.depth_at(self, point: Point) -> Int { @contents.tree.root.scale - @leaf_at(point).0.scale }

// Counts the leaves in a cell, by looking up their corners.
fn Index.leaves_in(self, cell: Cell) -> Int {
  decreases cell.scale

  if @leaf_at(cell.corner).0 == cell { return 1 }
  List.filled_by(4, quarter => @leaves_in(cell.quarter(quarter))).sum()
}

fn Index.leaf_count(self) -> Int { @leaves_in(@contents.tree.root) }

test "a leaf has only its own edges, and few of them unless it's at the depth limit" (seed: Int) {
  var rng = random.new(seed)
  options = Options { max_edges: rng.below(12), max_depth: rng.below(7) }
  index = Index(scribbles(edit rng, (edit dice) => at(dice.below(200), dice.below(200))), options)
  root = index.contents.tree.root
  for _ in 0..200 {
    point =
      at(root.corner.x + rng.below(1 << root.scale), root.corner.y + rng.below(1 << root.scale))
    (cell, tested) = index.leaf_at(point)
    depth = root.scale - cell.scale
    expect depth <= options.max_depth
    if depth < min(options.max_depth, root.scale) { expect tested.size <= options.max_edges }

    for (a, b) in tested { expect cell.meets(a, b) }
  }
}

// Returns the edges of a map that has no holes, no repeated polygon and no ring that's closed
// already.
fn edges_of(map: [Reserve]) -> List<(Point, Point)> {
  map.flat_map(reserve => {
    ring = reserve.polygons[0].outline
    List.filled_by(ring.size, i => (ring[i], ring[(i + 1) % ring.size]))
  })
}

// Goes down to a point's leaf, and works out from the outlines whether each cell should be split.
fn Index.check_splits(self, all_edges: [(Point, Point)], options: Options, point: Point) {
  root = @contents.tree.root
  (leaf, tested) = @leaf_at(point)
  var edges = copy all_edges
  for depth in 0..=root.scale - leaf.scale {
    cell = root.subcell_holding(point, root.scale - depth)
    had = edges.size
    edges.retain(((a, b)) => cell.meets(a, b))
    most_start_inside = 2 * edges.count(((a, _)) => cell.holds(a)) > edges.size
    is_at_limit = cell.scale == 0
      or depth >= options.max_depth
      or (depth >= options.long_edge_depth and not most_start_inside)

    if cell == leaf {
      expect is_at_limit or edges.size <= options.max_edges
      expect tested.size == edges.size and edges.all(edge => tested.has(edge))
    } else {
      may_help = depth == 0 or edges.size < had or most_start_inside
      expect not is_at_limit
      expect edges.size > options.max_edges
        or (options.max_edges < 64 and edges.size > 16 and may_help)
    }
  }
}

// There are knots of every size at one place, and long edges that end there. The largest of these
// maps have several tiles.
test "a cell is split just as the options say, at any depth" (seed: Int) {
  var rng = random.new(seed)
  hub = near(edit rng, at(0, 0), 1 << 30)
  rings = List.filled_by(rng.between(2, 12), _ => {
    stride = 1 << rng.below(28)
    var ring = wander(edit rng, hub, stride, rng.between(2, 1 << rng.between(2, 10)))
    ring.push(near(edit rng, hub, stride << rng.below(9)))
    if ring[0] == ring[ring.size - 1] { ring[0].x ^= 1 }
    ring
  })

  map = rings.map(ring => Reserve(ring))
  options = Options {
    max_edges: rng.between(4, 80),
    max_depth: rng.below(40),
    long_edge_depth: rng.below(10),
  }

  index = Index(map, options)
  edges = edges_of(map)
  for point in sightings(edit rng, map, 30) + [hub] {
    if index.contents.tree.root.holds(point) { index.check_splits(edges, options, point) }
  }
}

test "a cell that has few edges isn't split" {
  map = [Reserve(box(0, 0, 100, 100))]
  expect Index(map, Options { max_edges: 4 }).leaf_count() == 1
  expect Index(map, Options { max_edges: 3 }).leaf_count() == 4
}

test "a border that a few reserves have in common isn't split along its whole length" {
  map = List.filled_by(17, i => Reserve([at(0, 0), at(1_000_000, 700_000), at(i, 1_000_000)]))
  expect Index(map).depth_at(at(500_000, 350_000)) <= 4
}

// Each reserve is another survey of the same outline, which may be of any size and shape. Following
// one of its sides down to the depth limit would take thousands of leaves.
test "a map that has few edges has few leaves, however its borders run" (seed: Int) {
  var rng = random.new(seed)
  reach = 1 << rng.below(32)
  corners = List.filled_by(rng.between(1, 7), _ => near(edit rng, at(0, 0), reach))
  error = reach >> rng.between(4, 32)
  options = Options { max_edges: rng.between(17, 70), long_edge_depth: 11 }
  map = List.filled_by(options.max_edges / corners.size, _ => {
    Reserve(corners.map(corner => near(edit rng, corner, error)))
  })

  expect Index(map, options).leaf_count() < 500
}

test "a huddle of small sites is split until each leaf can be tested all at once" {
  sites = List.filled_by(18, i => Reserve([at(10 * i, 0), at(10 * i + 5, 0), at(10 * i, 5)]))
  index = Index(sites + [Reserve([at(1_000_000, 1_000_000)])])
  expect index.contents.runs.is_empty()
}

test "half of a cell's edges aren't most of them" {
  // Each quarter has two edges, one of which starts in it.
  options = Options { max_edges: 1, long_edge_depth: 0 }
  expect Index([Reserve(box(0, 0, 100, 100))], options).leaf_count() == 4
}

test "splitting stops at the depth limit where forty reserves meet" {
  hub = at(123_456_789, 987_654_321)
  rim = List.filled_by(41, i => at((i - 20) * 100_000_000, -2_000_000_000))
  map = List.filled_by(40, i => Reserve([hub, rim[i], rim[i + 1]]))
  index = Index(map)
  expect index.depth_at(hub) == 16
  expect index.find(hub).count(found => found.is_on_boundary) == 40
  for x in -9..=9 {
    for y in -9..=9 {
      point = at(hub.x + x, hub.y + y)
      expect index.find(point) == plain.find(map, point)
    }
  }
}

test "a finely surveyed site is split until its leaves have few edges, or to the greatest depth" {
  world = Reserve(box(-2_000_000_000, -2_000_000_000, 2_000_000_000, 2_000_000_000))
  fence = List.filled_by(500, i => at(100 * i, 100 * (i % 2)))
  knot = List.filled_by(500, i => at(-1_000_000 + i % 3, i % 5))
  map = [world, Reserve(fence), Reserve(knot)]
  index = Index(map)
  expect index.depth_at(fence[250]) > 16 and index.leaf_at(fence[250]).1.size <= 56
  expect index.depth_at(knot[0]) == 24
  for vertex in fence[240..260] + knot[..15] {
    for point in [vertex, at(vertex.x + 1, vertex.y), at(vertex.x, vertex.y + 1)] {
      expect index.find(point) == plain.find(map, point)
    }
  }
}

test "leaves that are covered by the same reserves share one list" {
  map = [Reserve(box(0, 0, 600, 600)), Reserve([]), Reserve(box(300, 300, 1000, 1000))]
  index = Index(map, Options { max_edges: 0, max_depth: 6 })
  expect index.leaf_count() > 500

  // The table begins with each reserve by itself.
  expect index.contents.lists.map(found => found.reserve) == [0, 1, 2, 0, 2]
}

test "the leaves along a border that many reserves have in common share their runs" {
  // Each has a hole of its own, or they'd be kept as one polygon.
  map = List.filled_by(60, i => Reserve(box(0, 0, 1_000_000, 1_000_000), [
    [at(500_000, 500_000 + i)],
  ]))
  index = Index(map, Options { max_depth: 7 })
  expect index.leaf_count() > 1000

  // There's a list for each side and each corner, and the one at the ring's start is in two pieces.
  // The holes have one too.
  expect index.contents.runs.size == 60 * 10
}

test "a map of many tiles gets the exact answers, from lists that each tile made for itself" {
  // Each row of sites is under a sea of its own, and the reserves that overlap aren't consecutive.
  seas = List.filled_by(4, row => Reserve(box(-9, 900 * row - 9, 3600, 900 * row + 880)))
  sites = List.filled_by(16, i => {
    (x, y) = (900 * (i % 4), 900 * (i / 4))
    Reserve(
      List.filled_by(700, k => at(x + k, y + 9 * (k % 2))) + [at(x + 700, y + 700), at(x, y + 700)]
    )
  })

  map = seas + [Reserve([])] + sites

  // The second of these makes leaves that have too many edges to be sketched.
  index = Index(map, Options { max_edges: each(8, 200) })

  var rng = random.new(1)
  points = List.filled_by(300, _ => at(rng.between(-20, 3620), rng.between(-20, 3620)))
  check_points(index, map, points)
}

test "long rings in several tiles get the exact answer, from `find` and from `tag`" (seed: Int) {
  var rng = random.new(seed)
  map = landscape(edit rng, 2200)
  options = Options {
    max_edges: [12, 30, 56, 56, 63, 64, 200][rng.below(7)],
    max_depth: rng.between(1, 32),
    long_edge_depth: rng.between(1, 8),
  }

  index = Index(map, options)
  expect index.contents.tree.tile_count() > 1

  // The exact test reads every vertex, so it only gets a sample.
  points = sightings(edit rng, map, 1000)
  tags = index.tag(points)
  for i, point in points {
    expect tags.at(i) == index.find(point)
    if i % 5 == 0 { expect tags.at(i) == plain.find(map, point) }
  }
}

// The first height is the least that a tag's word can't name. Under the second, each point is in
// too many of its leaf's polygons to be given a union.
test "the tags of points that are all in the same reserves take a word each" {
  height = each(63, 4)
  map = List.filled_by(height, i => Reserve(box(-1 - i, -1 - i, 64 + i, 64 + i)))
  tags = Index(map).tag(List.filled_by(4096, i => at(i % 64, i / 64)))
  expect tags.at(0).size == height
  expect memory_size(tags) < 5 * tags.size
}

test "the tags of rectangles that have the same few answers take a word each" {
  height = each(63, 4)
  map = List.filled_by(height, i => Reserve(box(-1 - i, -1, 64, 99)))
  tags = Index(map).tag_rectangles(List.filled_by(4096, i => rectangle(0, 0, 32 + i % 64, i / 64)))
  expect tags.at(0).count(found => not found.is_on_boundary) == height
  expect tags.at(63).count(found => found.is_on_boundary) == height
  expect memory_size(tags) < 5 * tags.size
}

// The allowance in docs/costs.md for the worst case, and a little for the empty tables.
fn Tags.allowance(self, bytes_each: Int) -> Int {
  List.filled_by(@size, i => bytes_each + 12 * @at(i).size).sum() + 300
}

fn check_allowance(seed: Int) {
  var rng = random.new(seed)
  sites = landscape(edit rng, 300)
  wide = List.filled(rng.below(1 << rng.below(8)), Reserve(whole_range()))
  index = Index(wide + sites, Options { long_edge_depth: 6 })
  count = 1 << rng.below(9)

  for_points = index.tag(sightings(edit rng, sites, count))
  expect memory_size(for_points) <= for_points.allowance(48)

  for_rectangles = index.tag_rectangles(inexact_sightings(edit rng, sites, count))
  expect memory_size(for_rectangles) <= for_rectangles.allowance(6)
}

test "tags stay within their allowance, under any number of wide reserves" (seed: Int) {
  check_allowance(seed)
}

test "the allowance covers a table whose memory is rounded up by a third" { check_allowance(-88) }
