# reserves
Says which overlapping reserves contain a point, exactly, and fast enough to tag tens of millions of field observations in a second. For an inexact position, it says which reserves are sure and which are doubtful. It uses no files and no network.

Add it to a Stet program with `stet add PATH/TO/THIS/FOLDER field/reserves`, and then:

```stet
import field/reserves { Index, Point, Reserve }

fn at(x: i32, y: i32) -> Point { Point { x, y } }

fn main() {
  village = [at(4, 4), at(10, 4), at(10, 8), at(4, 8)]
  marsh = Reserve([at(0, 0), at(24, 0), at(24, 12), at(0, 12)], holes: [village])
  ridge = Reserve([at(14, 6), at(30, 0), at(30, 12)])
  index = Index([marsh, ridge])

  tags = index.tag([at(7, 6), at(24, 6)])
  for i in 0..tags.size {
    for found in tags.at(i) {
      Console.print("point {i}: reserve {found.reserve}, on its boundary: {found.is_on_boundary}")
    }
  }
}
```
```text
point 1: reserve 0, on its boundary: true
point 1: reserve 1, on its boundary: false
```
Point 0 is in the village, which is a hole, so it's in no reserve. demo/main.stet is a longer example, which draws its map.

| Call | What it does |
|-|-|
| `Reserve(outline, holes)` | Makes a reserve in one piece. For several, write `Reserve { polygons: [Polygon { outline, holes }, …] }`. |
| `Index(reserves)` | Builds the index. It fails only with `TooLarge`, at about 2^32 reserves, vertices or cells. |
| `index.find(point)` | Returns a `Match` for each reserve that contains the point, in the order that the reserves were given. `reserve` is its position in that list, and `is_on_boundary` flags a point on its outline or on the edge of a hole. |
| `index.tag(points)` | Does the same for many points, much faster and on all cores. `at(i)` gives point i's matches. The tags take from 4 bytes a point to hundreds, so see "Memory for tags" before a large job. |

## Giving outlines
Coordinates are any i32s on a flat map, such as degrees times 10,000,000. Cut a reserve that crosses the 180th meridian into two polygons. A ring may go either way round, and needn't repeat its first point. NOTES.md says what tangled rings and overlapping holes mean.

**Some exported outlines lose land.** They're accepted with no error, and an observation on that land gets no tag for the reserve. So check an export for these four:

| What loses its land | How to draw it |
|-|-|
| An island that's given as one more hole in its lake. Whatever is within any hole is outside. | Keep the lake as a hole, and give the island as another `Polygon` of the reserve. |
| A second piece that's given as a hole, as when all of a shapefile's rings after the first are taken for holes. | Give each piece as a `Polygon` of the reserve, with its own holes. |
| An outline whose vertices are listed twice over. A ring that goes around twice encloses nothing. | List them once. Repeating just the first, at the end, is fine. |
| A polar cap that's drawn as just its parallel, which is a line on a flat map. | Close it along the pole. In degrees, the cap south of 60° S is (-180, -60), (180, -60), (180, -90), (-180, -90). |

## Inexact positions
A GPS fix has an error, and many records give only a grid square. Look those up as rectangles, in the same index. A reserve is **doubtful** if the rectangle `is_on_boundary`, however slightly, and otherwise it's **sure**: all of the rectangle is inside it. NOTES.md has the exact rule.

```stet
import field/reserves { Index, Point, Rectangle, Reserve }

fn at(x: i32, y: i32) -> Point { Point { x, y } }

fn main() {
  marsh = Reserve([at(0, 0), at(24, 0), at(24, 12), at(0, 12)])
  ridge = Reserve([at(14, 6), at(30, 0), at(30, 12)])
  index = Index([marsh, ridge])

  for (animal, fix, error) in [("otter", at(2, 2), -1), ("lynx", at(23, 6), 1)] {
    area = Rectangle.around(fix, error, error) catch reason {
      Console.print("{animal}: skipped, as {reason}")
      continue
    }

    for found in index.find_rectangle(area) {
      verdict = if found.is_on_boundary { "doubtful" } else { "sure" }
      Console.print("{animal}: reserve {found.reserve} is {verdict}")
    }
  }
}
```
```text
otter: skipped, as a margin is negative
lynx: reserve 0 is doubtful
lynx: reserve 1 is sure
```

| Call | What it does |
|-|-|
| `Rectangle(southwest, northeast)` | Makes a rectangle, which includes its sides and may have no width or no height. It fails with `BadRectangle` if the corners are in the wrong order. |
| `Rectangle.around(point, east_west, north_south)` | Makes one whose margins reach both ways from a point, and are cut off at the ends of the range of coordinates. It fails with `BadRectangle` if either is negative. |
| `index.find_rectangle(rectangle)` | Returns a `Match` for each reserve that's sure or doubtful, in the order that the reserves were given. |
| `index.tag_rectangles(rectangles)` | Does the same for many, of any sizes, on all cores. Its tags are read and stored like those of points, and outlive the index too. |

### From meters to margins
A degree of latitude is at least 110,574 m, and a degree of longitude is at least that times the cosine of the latitude. Round up, since a margin that's too small can make a doubtful reserve sure. On a map in degrees times 10,000,000:

```stet
const units_per_degree = 10_000_000.0

// Returns the east-west and north-south margins, or none if the error isn't a usable number.
fn margins(fix: Point, meters: F64) -> (Int, Int)? {
  north_south = meters / 110_574.0

  // A degree of longitude is shortest on the side that's nearer the pole.
  latitude = F64(fix.y).abs() / units_per_degree + north_south
  east_west = if latitude < 90.0 { north_south / latitude.to_radians().cos() } else { 360.0 }
  (try in_units(east_west), try in_units(north_south))
}

fn in_units(degrees: F64) -> Int? { (degrees * units_per_degree).ceil().to_int() }
```
So 30 m at 60° north is 5,427 east-west and 2,714 north-south.

### Across the 180th meridian
Give either call `meridian`, the x of the 180th meridian. The world then runs from `-meridian` to `meridian`, and the rectangle may cross from one end to the other. It's still one record with one answer, whether it's looked up alone or tagged among others, and the index needn't be told.

```stet
import field/reserves { Index, Point, Rectangle, Reserve }

const meridian: i32 = 1_800_000_000

fn at(x: i32, y: i32) -> Point { Point { x, y } }

fn main() {
  reef = Reserve([
    at(-1_799_980_000, -168_100_000),
    at(-1_799_000_000, -168_000_000),
    at(-1_799_980_000, -167_900_000),
  ])

  // This fix is 100 m short of the meridian, with an error of 500 m. The reef is 200 m beyond it.
  area = Rectangle.around(at(1_799_990_000, -168_000_000), 47_000, 45_000, meridian)
  for found in Index([reef]).find_rectangle(area) {
    Console.print("reserve {found.reserve}, doubtful: {found.is_on_boundary}")
  }
}
```
```text
reserve 0, doubtful: true
```

| Call | What it does |
|-|-|
| `Rectangle(southwest, northeast, meridian)` | Crosses if the southwest x is greater than the northeast x. |
| `Rectangle.around(point, east_west, north_south, meridian)` | Crosses if the east-west margin passes the meridian, and not if it just ends there. A margin of `meridian` or more gives the ordinary rectangle that's as wide as the world. |
| `rectangle.crossing()` | Returns the meridian if the rectangle crosses it, in which case `southwest.x` is greater than `northeast.x`. Otherwise it returns none. |

The first two also fail with `BadRectangle` if `meridian` isn't positive, or if the point or a corner is outside the world.

A reserve is only sure if it's sure on both sides, so one that was cut at the meridian is doubtful. Reserves don't wrap: whatever is drawn beyond the meridian is outside the world, and such a rectangle never reaches it.

## How it works
A polygon that several reserves have, vertex for vertex, is kept once. The map is quartered until each cell has at most 56 edges, or has reached a depth limit. The tree's shape is three bits for each cell, which also say where its leaf is, and its top levels are flattened into a grid (core/cell_tree.stet). Leaves name their reserves by lists in one table. Each part of the map is built on its own core, and adds one copy of each list that it needs.

A lookup descends to its leaf, and counts crossings on just the edges that pass through it, starting from the known status of the leaf's corner (core/runs.stet). A leaf has each of its vertices rounded to a byte each way, so all of its edges are tested at once, and only one that's too near the point to tell has its real vertices read (core/sketch.stet). All of the arithmetic is in whole numbers, and no answer is rounded.

The cells only keep what decides a whole-number point, so rectangles go by trees of boxes over the same vertices (core/borders.stet). Those find the polygons and the holes that are near a rectangle, and then the stretches of 16 edges that are. The rest of a ring is passed over in long pieces, of which only the ends are read (core/stretches.stet). Once a rectangle has touched one of a polygon's rings, only the holes at its corner are tried, in case one holds all of it. The options have no effect on any of that.

Where long, thin rings crowd together, their boxes overlap and say little (core/crowds.stet). Those rings are grouped with the ones that run beside them, and each group gets a slanting band as well (core/section_tree.stet). A hole among them that bends is first cut into as many as 32 straighter sections (core/sections.stet).

## Options
Keep the defaults unless an index is too large, or too slow to build. Then start with `Index(reserves, Options { long_edge_depth: 14 })`. The options never change an answer, or the time for a rectangle, but whatever they save makes points slower.

| Option | Default | What it does |
|-|-:|-|
| `max_edges` | 56 | A cell with more edges is split. A leaf with more than about 60, or with over a dozen separate borders, has them tested one by one, which is ten times as slow or more. |
| `max_depth` | 24 | No cell is quartered more often than this. On a map of the world, that's a cell 3 m wide. |
| `long_edge_depth` | 16 | Nor is a cell split at this depth or below it, unless most of its edges start inside it. |

Where more than `max_edges` borders of different polygons run together, their whole length is split to `long_edge_depth`. With the defaults, 100 triangles that share a side across the whole map take a second to build.

An index also grows with the square of the number of long borders that lie side by side, or of reserves that are nested. 20,000 strips across a map take 2.5 GB, and 3,000 nested circles 1.5 GB. Nothing checks for it, so memory runs out long before `TooLarge`.

Try the options in this order, one at a time, and time some of your own points after each change:
1. **Lower `long_edge_depth`,** a step at a time, until the index is small enough. That only slows the points where long borders crowd together, and saves nothing on a map that has no such place.
2. **Raise `max_edges`,** to 100 and then 200, or above the number of borders that run together. That shrinks most indexes, and slows most points.
3. **Lower `max_depth`** last. It bounds the number of cells, but not the edges that a point has to test, so it can make tagging thousands of times slower and save little.

Here are the index's size and the time to `tag` a million points, from bench/options.stet. The first map is the large one under Speed. The second adds 10,000 long strips to it, and has all of its points on them.

| Options | Large map | Time | With strips | Time |
|-|-:|-:|-:|-:|
| The defaults | 180 MB | 0.01 s | 596 MB | 0.01 s |
| `long_edge_depth: 14` | 180 MB | 0.01 s | 191 MB | 0.25 s |
| `long_edge_depth: 12` | 180 MB | 0.01 s | 187 MB | 0.6 s |
| `long_edge_depth: 10` | 180 MB | 0.01 s | 188 MB | 2 s |
| `max_edges: 100` | 150 MB | 0.15 s | 160 MB | 0.2 s |
| `max_edges: 200` | 130 MB | 0.25 s | 137 MB | 0.35 s |
| `max_depth: 16` | 163 MB | 0.03 s | 579 MB | 0.01 s |
| `max_depth: 14` | 129 MB | 0.45 s | 139 MB | 0.25 s |
| `max_depth: 12` | 117 MB | 3 s | 123 MB | 0.6 s |
| `max_depth: 10` | 115 MB | 30 s | 120 MB | 2 s |

A depth counts from the square around all of the reserves, and these maps span the world. On a map that's half as wide, the same cells are one level less deep.

## Speed
bench/main.stet makes up a large job: 100,000 reserves with 15 million vertices, and observations of which half follow tracks and a tenth are beside a border. These times are from a shared four-core Xeon, which takes up to half as long again when it's busy.

| Step | Time | Memory |
|-|-:|-:|
| Building the index | 0.23 s | 180 MB, of which 91 MB is the vertices and 20 MB is for rectangles |
| `tag` on 50 million points | 0.7 s, or 2.2 s on one core | 220 MB |
| Reading all of their tags | 0.35 s | |
| `find` on 5 million more | 0.9 s | |
| `tag_rectangles` on a million, up to 1 km wide (bench/inexact.stet) | 0.7 s | |
| The same beside one outline of a million vertices | 0.1 s | |
| A million that cross the meridian, on the large map | 0.8 s | |
| A million 10 m or 1 km squares, among 2,000 slanting canals that are holes | 0.1 s | |
| A million 10 km or 50 km squares, among 90,000 ponds that are holes | 0.3 s | |

`find` mostly waits for memory, so use `tag` wherever the points are known in advance.

A rectangle doesn't pay for each hole that's far from it, or for each small one that it covers. These do make it slow:
- **Many polygons.** It pays for each one whose box it overlaps, even if it only lies within the polygon's bend. A crowd of straight, thin strips is the exception, where it pays for those that are near.
- **Many holes that it only just misses,** or that overlap at its southwest corner.
- **Long holes that cross each other at every angle.** Among 2,000 of them, a million rectangles take 1 to 2 s.
- **Holes that are nested in each other's bends, with dozens of bends each.** It pays for every hole whose zigzags it's among. With 2,000 canals that are 50 m apart, and swing 1 km each way 50 times, a million take 4 s. If they swing 10 km, a million take a minute.
- **One ring that winds around it.** Within a spiral of 1,000 turns and a million vertices, one rectangle takes 18 µs. Within a square coil of 250,000 turns, it has to read every edge, and takes 7 ms.
- **One ring with very many long edges that slant in different directions,** even if they're far from it. Beside an outline of 160,000 nested chevrons, a million take three minutes. Holes that are joined to the outline by lines, to make a single ring, do that too, so give them as holes.

To build the benchmark, run `stet build bench/main.stet -o tmp/bench`. bench/unusual.stet times tiny maps, deep overlaps and borders that run together.

## Memory for tags
Tags hold three things:
- 4 bytes for each point or rectangle.
- The lists of matches, at 8 bytes a match. A large job is done in 16 batches or more, and each batch keeps its own copy of every different answer that it had to put together. Those are all of the answers for rectangles. For points, they're mostly those on a boundary, in overlapping sites, or in a site that over 12 wider reserves cover.
- For many points, a copy of the index's table of lists, which has their other answers. It never comes to more than about 32 bytes a point.

So their size depends on how many different answers there are, and how long those are. These are bytes for each observation, from bench/tag_sizes.stet. The rectangles are up to 1 km wide, and wider ones have more matches.

| Map | A million points | 10 million | A million rectangles | 10 million |
|-|-:|-:|-:|-:|
| The large map above | 8 | 5 | 21 | 12 |
| 100,000 adjoining sites, each 1 km wide | 5 | 4 | 21 | 14 |
| The same under 12 wide reserves | 18 | 6 | 114 | 68 |
| Under 13 | 100 | 26 | 121 | 72 |
| Under 50 | 352 | 82 | 406 | 238 |

At worst, when no two answers are alike, allow 48 bytes for each point or 6 for each rectangle, and 12 for each of their matches. That covers the third by which a block of memory may be rounded up, though not the spare room that a list has as it grows. If it's too much, tag a batch at a time, and drop its tags once you've read them.

## What's proved
These hold for any reserves, options, points and rectangles, once `Index(…)` has returned an index. The proofs go through the code that runs, from the outlines to the tags. They take the outlines as they're drawn on a flat map, so cutting a reserve at the 180th meridian is up to you. They also rest on three formulas for one edge, which are only tested (see below).

- **Every answer for a point is exact** (reserves.stet). `find` and `tag` name the same reserves as the exact test, which tries every edge of every outline and hole (core/exact.stet). Each comes once, in order, and is flagged just if the point is on its boundary.
- **So is every answer for a rectangle.** `find_rectangle` and `tag_rectangles` give the same sure and doubtful reserves as the exact test, each once and in order. A rectangle that crosses the meridian gets the reserves of both sides, and a reserve is sure just if it's sure on both.
- **`tag` and `find` always agree,** as do `tag_rectangles` and `find_rectangle`, and the options never change an answer (proved.stet).
- **A rectangle agrees with its points** (proved.stet). If a reserve is sure, a point lookup anywhere in the rectangle names it, unflagged. If such a lookup names a reserve, on either side of the meridian, the rectangle never leaves it out. A rectangle that's a single point gets that point's answer.
- **A rectangle is the one that you asked for** (core/rectangles.stet). It has your corners, or just the points within your margins, which wrap if you gave a meridian and they pass it.
- **Bad rectangles are refused, and no others** (core/rectangles.stet). A rectangle is bad if it has a negative margin or its corners are in the wrong order. With a meridian, east and west may be in either order, but the meridian has to be positive, and the point or the corners inside the world.
- **Giving the meridian changes nothing for a rectangle that doesn't pass it** (proved.stet).
- **Three plain facts hold for points,** as a check on the exact test itself (proved.stet). No answer repeats a reserve, or names one that wasn't given. A point on the outline of a polygon with no holes is always found and flagged. A map of one box-shaped reserve with a box-shaped hole gives just the answers that you'd expect.
- **Lookups and tagging always end, and never panic or overflow,** for points or rectangles, unless memory runs out. Nor does `tags.at` panic, given a position that's in range.
- **Splitting stops at the limits.** A cell is never split if it's at `max_depth`, or is one point wide, or has reached `long_edge_depth` and at most half of its edges start inside it. Any other is split if it has more than `max_edges` edges.
- **A leaf keeps few edges, short of those limits.** A leaf is a cell that wasn't split, and it keeps only edges that pass through it. There are at most `max_edges`, unless it's one point wide, or is as deep as `max_depth` or `long_edge_depth`. Then there may be any number. How much work a lookup does isn't proved.

## What's only tested
- **The three formulas for one edge:** whether a point is on it, whether a ray crosses it, and whether it passes through a cell or a rectangle. They're proved never to overflow. But the exact test shares them with the code, so the proofs could miss a mistake in one. It's only tested that they're right for a slanting edge, that a sliver between a rectangle's whole-number points makes a reserve doubtful, and that a near miss doesn't.
- **That building succeeds.** It isn't proved to end, or to fail with `TooLarge` only when it must. Its positions and sums are checked at run time, so a slip there would be a panic, and never a wrong answer.
- **The sizes of the index and the tags.** A map with few edges has few leaves, a repeated polygon is kept once, leaves and tags share their lists, and tags stay within the allowance above.
- **That the example of options above is safe to copy,** on a map like the large one (test/readme_options.stet).
- **That a rectangle doesn't read a ring's distant edges,** and that it's quick among many holes. test/many_holes.stet times it among ponds, lakes and eight layouts of canals, against a reserve with no holes.
- **That tags outlive their index,** and that either can be a constant.

Other times and sizes are measured by hand. The sample above that turns meters into margins isn't part of the package, and has no proof or test.

The tests compare answers with a second exact test, which shares no formula with the first (support/plain.stet). They do so at every point of small random maps, beside long rings and edges that span the whole range, on maps that are built on several cores, under piles of up to 300 reserves, and at 300 of three million points that are tagged against two million vertices. Rectangles are compared with it on small random maps, beside the longest edges, among many holes, canals and long slanting edges, and at 100 of two million on the large map. So are those that cross the meridian, in small random worlds and at 20 of 400,000 on the large map. A model of the limits checks each split on the way to a leaf.

`stet add` counts a few calls of `panic`, some unproved guards and one loop that may not end in this package. The claims above rule out all that a lookup can reach, and the rest are in building. A program that imports the package doesn't redo its proofs.

## Where the proofs are
| Files | What they have |
|-|-|
| core/exact.stet | What a right answer is. |
| core/leaves.stet, core/specs/borders.stet | What a right index is, for points and for rectangles. Building claims to make one, and a lookup relies on nothing else. |
| core/counting.stet | What it means to count a cell's edges, which each step of building claims to keep. |
| core/laws.stet | The geometry that lets a lookup ignore most of the map. |
| core/specs/ | What each of the other structures means. |
| core/proofs/ | Lemmas. |

`stet doc FILE --code` shows a file without its claims and proofs.
