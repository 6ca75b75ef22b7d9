# reserves
Says which overlapping reserves contain a point, exactly, and fast enough to tag tens of millions of field observations in a second. It uses no files and no network.

Add it to a Stet program with `stet add PATH/TO/THIS/FOLDER field/reserves`, and then:

```stet
import field/reserves { Index, Point, Reserve }

fn at(x: i32, y: i32) -> Point { Point { x, y } }

fn main() {
  village = [at(4, 4), at(10, 4), at(10, 8), at(4, 8)]
  marsh = Reserve([at(0, 0), at(24, 0), at(24, 12), at(0, 12)], holes: [village])
  ridge = Reserve([at(14, 6), at(30, 0), at(30, 12)])
  index = Index([marsh, ridge])

  tags = index.tag([at(7, 6), at(24, 6)])
  for i in 0..tags.size {
    for found in tags.at(i) {
      Console.print("point {i}: reserve {found.reserve}, on its boundary: {found.is_on_boundary}")
    }
  }
}
```
```text
point 1: reserve 0, on its boundary: true
point 1: reserve 1, on its boundary: false
```
Point 0 is in the village, which is a hole, so it's in no reserve. demo/main.stet is a longer example, which draws its map.

| Call | What it does |
|-|-|
| `Reserve(outline, holes)` | Makes a reserve in one piece. For several, write `Reserve { polygons: [Polygon { outline, holes }, …] }`. |
| `Index(reserves)` | Builds the index. It fails only with `TooLarge`, at about 2^32 reserves, vertices or cells. |
| `index.find(point)` | Returns a `Match` for each reserve that contains the point, in the order that the reserves were given. `reserve` is its position in that list, and `is_on_boundary` flags a point on its outline or on the edge of a hole. |
| `index.tag(points)` | Does the same for many points, much faster and on all cores. `at(i)` gives point i's matches. |

Coordinates are any i32s on a flat map, such as degrees times 10,000,000. Cut a reserve that crosses the 180th meridian into two polygons. A ring may go either way round, and needn't repeat its first point. NOTES.md says what tangled rings and overlapping holes mean.

## How it works
A polygon that several reserves have is kept once. The map is quartered until each cell has at most 56 edges, or has reached a depth limit. The tree's shape is three bits for each cell, which also say where its leaf is, and its top levels are flattened into a grid (core/cell_tree.stet). Leaves name their reserves by lists in one table. Each part of the map is built on its own core, and adds one copy of each list that it needs.

A lookup descends to its leaf, and counts crossings on just the edges that pass through it, starting from the known status of the leaf's corner (core/runs.stet). A leaf has each of its vertices rounded to a byte each way, so all of its edges are tested at once, and only one that's too near the point to tell has its real vertices read (core/sketch.stet). All of the arithmetic is in whole numbers, and no answer is rounded.

`Index(reserves, Options { max_edges: 200, max_depth: 12 })` changes the limits, which never changes an answer.

| Option | Default | What it does |
|-|-:|-|
| `max_edges` | 56 | A cell with more edges is split. A leaf with more than about 60 has them tested one by one, which is slower. |
| `max_depth` | 24 | No cell is quartered more often than this. On a map of the world, that's a cell 3 m wide. |
| `long_edge_depth` | 16 | Nor is a cell split at this depth or below it, unless most of its edges start inside it. |

Where more than 16 borders of different polygons run together, their whole length may be split to `long_edge_depth`. So if a build is slow or large, lower that, or raise `max_edges` above their number and above 63. With the defaults, 100 triangles that share a side across the whole map take a second to build.

## Speed
bench/main.stet makes up the job in TICKET.md: 100,000 reserves with 15 million vertices, and observations of which half follow tracks and a tenth are beside a border. These times are from a shared four-core Xeon, which takes up to half as long again when it's busy.

| Step | Time | Memory |
|-|-:|-:|
| Building the index | 0.18 s | 160 MB, of which 91 MB is the vertices |
| `tag` on 50 million points | 0.7 s, or 2.2 s on one core | 220 MB |
| Reading all of their tags | 0.35 s | |
| `find` on 5 million more | 0.9 s | |

`find` mostly waits for memory, so use `tag` wherever the points are known in advance.

To build the benchmark, run `stet build bench/main.stet -o tmp/bench`. bench/unusual.stet times tiny maps, deep overlaps and borders that run together.

## What's proved
- The tests of a point against an edge or a cell never overflow, for any coordinates.
- Each point of a cell is in exactly one of its quarters.
- If the test of an edge against a cell says that it misses, then no point of the cell is on that edge, and the edge counts the same for each of them as for the corner. So leaving it out changes no answer. An edge that's wholly beyond one side of a cell is such an edge, and where its ends are says how it counts (proved.stet).
- The quick test of one edge against a point gives the same crossing and touch as the plain formulas.
- A vertex in a leaf is rounded just as a point there is, and is marked as west or south of the leaf exactly when it is.
- In the few leaves whose edges are tested one by one, the loop over a stretch of boundary gives the result of counting each of its edges, and notices a touch exactly when one of them has the point on it.

## What's only tested
That a whole answer is right is tested, not proved. That covers the formulas for a touch and a crossing, finding repeated polygons, building and descending the tree, carrying each corner's status down it, testing many edges at once by their rounded vertices, sharing lists, combining outlines and holes, and the stages of `tag`. Answers are compared with a separate exact test against the full outlines (tests/plain.stet) at every point of small random maps, beside edges that span the whole range, under piles of up to 300 reserves, and at 300 of three million points that are tagged against two million vertices. The limits on depth and on a leaf's edges are tested too. Positions in the index's lists are checked at run time.
