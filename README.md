# reserves
Says which overlapping reserves contain a point, exactly, and fast enough to tag millions of field observations in a second or so. It uses no files and no network.

Add it to a Stet program with `stet add PATH/TO/THIS/FOLDER field/reserves`, and then:

```stet
import field/reserves { Index, Point, Reserve }

fn at(x: i32, y: i32) -> Point { Point { x, y } }

fn main() {
  village = [at(4, 4), at(10, 4), at(10, 8), at(4, 8)]
  marsh = Reserve([at(0, 0), at(24, 0), at(24, 12), at(0, 12)], holes: [village])
  ridge = Reserve([at(14, 6), at(30, 0), at(30, 12)])
  index = Index([marsh, ridge])

  tags = index.tag([at(7, 6), at(24, 6)])
  for i in 0..tags.size {
    for found in tags.at(i) {
      Console.print("point {i}: reserve {found.reserve}, on its boundary: {found.is_on_boundary}")
    }
  }
}
```
```text
point 1: reserve 0, on its boundary: true
point 1: reserve 1, on its boundary: false
```
Point 0 is in the village, which is a hole, so it's in no reserve. demo/main.stet is a longer example, which draws its map.

| Call | What it does |
|-|-|
| `Reserve(outline, holes)` | Makes a reserve in one piece. For several, write `Reserve { polygons: [Polygon { outline, holes }, …] }`. |
| `Index(reserves)` | Builds the index. It fails only with `TooLarge`, at about 2^32 reserves, vertices or cells. |
| `index.find(point)` | Returns a `Match` for each reserve that contains the point, in the order that the reserves were given. `reserve` is its position in that list, and `is_on_boundary` flags a point on its outline or on the edge of a hole. |
| `index.tag(points)` | Does the same for many points, much faster and on all cores. `at(i)` gives point i's matches. |

Coordinates are any i32s on a flat map, such as degrees times 10,000,000. Cut a reserve that crosses the 180th meridian into two polygons. A ring may go either way round, and needn't repeat its first point. NOTES.md says what tangled rings and overlapping holes mean.

## How it works
The map is quartered until each cell has at most 16 edges, or has been quartered 16 times. The tree's shape is one bit for each cell. A leaf points to a list of the reserves that cover it and a list of the stretches of boundary that pass through it, and leaves with the same list share one copy. A lookup descends to its leaf, and counts crossings on just those stretches, starting from the known status of the leaf's corner (core/runs.stet). All of the arithmetic is in whole numbers.

`Index(reserves, Options { max_edges: 64, max_depth: 12 })` changes the two limits, which never changes an answer. Where more than `max_edges` borders run together, the whole length is split to `max_depth`. So if a build is slow or large, raise the first or lower the second: with the defaults, 20 copies of a border around the whole map take a second to build, and 1,000 take nearly a minute.

## Speed
bench/main.stet makes up 50,000 reserves with 5 million vertices. On a four-core Xeon, their index builds in 1.6 s and takes 62 MB, of which 40 MB is the vertices. Ten million points, in random order, then take:

| Points | `tag` | `tag` on one core | `find` on each |
|-|-:|-:|-:|
| Scattered among the reserves | 0.4 s | 1.6 s | 4.5 s |
| All beside a border | 1.1 s | 3.7 s | 11 s |

To build the benchmark, run `stet build bench/main.stet -o tmp/bench`.

## What's proved
- The tests of a point against an edge or a cell never overflow, for any coordinates.
- Each point of a cell is in exactly one of its quarters.
- If the test of an edge against a cell says that it misses, then no point of the cell is on that edge, and the edge counts the same for each of them as for the corner. So leaving it out changes no answer (proved.stet).
- The loop over a stretch of boundary gives the result of counting each of its edges, and notices a touch exactly when one of them has the point on it.

## What's only tested
That a whole answer is right is tested, not proved. That covers the formulas for a touch and a crossing, building and descending the tree, carrying each corner's status down it, sharing lists, and combining outlines and holes. Answers are compared with a separate exact test against the full outlines (tests/plain.stet) at every point of small random maps, beside edges that span the whole range, and at 300 of three million points that are tagged against two million vertices. The limits on depth and on a leaf's edges are tested too. Positions in the index's lists are checked at run time.
