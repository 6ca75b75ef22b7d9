# reserves
This Stet package tags field observations with the nature reserves that they fall in. You give it the reserves' outlines, which may have holes and may overlap, and it tells you exactly which reserves contain each observation. If a position is inexact, it tells you which reserves are sure and which are doubtful. It tags tens of millions of points in a second, and uses no files and no network.

## Tagging your observations
Create a program, and add the package to it:

```sh
stet new survey tool empty
cd survey
stet add PATH/TO/THIS/FOLDER field/reserves
```

Put this in src/main.stet. It builds an index of two reserves, and then tags three sightings.

```stet
import field/reserves { Index, Point, Reserve }

fn at(x: i32, y: i32) -> Point { Point { x, y } }

fn main() {
  village = [at(4, 4), at(10, 4), at(10, 8), at(4, 8)]
  marsh = Reserve([at(0, 0), at(24, 0), at(24, 12), at(0, 12)], holes: [village])
  ridge = Reserve([at(14, 6), at(30, 0), at(30, 12)])
  index = Index([marsh, ridge])
  names = ["marsh", "ridge"]

  animals = ["otter", "cat", "lynx"]
  tags = index.tag([at(2, 2), at(7, 6), at(24, 6)])
  for i, animal in animals {
    if tags.at(i).is_empty() { Console.print("The {animal} is in no reserve.") }
    for found in tags.at(i) {
      place = if found.is_on_boundary { "on the boundary of" } else { "inside" }
      Console.print("The {animal} is {place} the {names[found.reserve]}.")
    }
  }
}
```

`stet run` then prints:

```text
The otter is inside the marsh.
The cat is in no reserve.
The lynx is on the boundary of the marsh.
The lynx is inside the ridge.
```

The cat is in the village, which is a hole in the marsh. A point on a boundary counts as inside, and is flagged. Coordinates are whole numbers, so for real places, multiply longitude and latitude by 10,000,000.

Before you use a real map, read the warnings under [Giving outlines](#giving-outlines) and [Memory and speed](#memory-and-speed). A GPS fix with an error, or a grid square, is looked up as a rectangle, as [Inexact positions](#inexact-positions) shows.

## What's proved
Once an index has been built, these hold for any reserves, options, points and rectangles. The proofs cover the code that runs, from the outlines to the tags. They take the outlines as they're drawn on a flat map, so cutting a reserve at the 180th meridian is up to you. They also rest on three formulas for a single edge, which are only tested.

- **Every answer for a point is exact.** It names the same reserves as the exact test, which tries every edge of every outline and hole. Each comes once, in order, and is flagged just if the point is on its boundary.
- **Every answer for a rectangle is exact too.** It has the same sure and doubtful reserves as the exact test, each once and in order. A rectangle that crosses the meridian gets the reserves of both sides, and a reserve is sure just if it's sure on both.
- **An observation gets the same answer whether it's tagged or looked up alone,** and the options never change an answer.
- **A rectangle agrees with its points.** If a reserve is sure, a point lookup anywhere in the rectangle names it, unflagged. If such a lookup names a reserve, on either side of the meridian, the rectangle never leaves it out. A rectangle that's a single point gets that point's answer.
- **A rectangle is the one that you asked for.** It has your corners, or just the points within your margins, which wrap if you gave a meridian and they pass it. Giving the meridian changes nothing for a rectangle that doesn't pass it.
- **Bad rectangles are refused, and no others are.** A rectangle is bad if it has a negative margin or its corners are in the wrong order. With a meridian, east and west may be in either order, but the meridian has to be positive, and the point or the corners have to be inside the world.
- **Three plain facts hold for points,** as a check on the exact test itself. No answer repeats a reserve, or names one that wasn't given. A point on the outline of a polygon with no holes is always found and flagged. A map of one box-shaped reserve with a box-shaped hole gives just the answers that you'd expect.
- **Lookups and tagging always end, and never panic or overflow,** unless memory runs out. Nor does `tags.at` panic, given a position that's in range.
- **The index keeps to its limits.** It splits the map into cells, and each keeps only edges that pass through it. A cell is never split if it's at the option `max_depth`, or is one point wide, or has reached `long_edge_depth` and at most half of its edges start inside it. Such a cell may keep any number of edges, but any other is split if it has more than `max_edges`.

## What's only tested
The tests compare answers with a second exact test, which shares no formula with the first. They try every point of small random maps, edges that span the whole range, piles of up to 300 reserves and crowds of holes. On a map of two million vertices, they compare a sample of 300 points and 120 rectangles. These things rest on tests alone:

- **The three formulas for a single edge are right.** They say whether a point is on the edge, whether a ray meets it, and whether it passes through a cell or a rectangle. They're proved never to overflow, but the exact test shares them with the code, so the proofs could miss a mistake in one. The tests cover slanting edges, near misses, and slivers between a rectangle's whole-number points.
- **Building an index succeeds.** It isn't proved to end, or to fail with `TooLarge` only when it must. Its positions and sums are checked as it runs, so a slip there would be a panic, and never a wrong answer.
- **The index and the tags are compact.** A map with few edges has few cells, a repeated polygon is kept once, repeated lists of reserves are shared, and tags stay within [their allowance](docs/costs.md#memory-for-tags).
- **A rectangle is quick among many holes,** and doesn't read a ring's distant edges. How much work a lookup does isn't proved.
- **Tags outlive their index,** and either can be a constant.
- **The programs on this page print what's shown,** and the example of options is safe to copy on a map like the benchmark's.

Other times and sizes are measured by hand. The sample below that turns meters into margins isn't part of the package, and has no proof or test.

`stet add` reports that the package has a few calls of `panic`, unproved guards and loops that may not end. The proofs rule out all that a lookup can reach, and the rest are in building. Your program doesn't have to redo the package's proofs.

## The calls for points
| Call | What it does |
|-|-|
| `Reserve(outline, holes)` | Makes a reserve in one piece. For several, write `Reserve { polygons: [Polygon { outline, holes }, …] }`. |
| `Index(reserves)` | Builds the index. It fails only with `TooLarge`, at about 2^32 reserves, vertices or cells. |
| `index.find(point)` | Returns a `Match` for each reserve that contains the point, in the order that the reserves were given. `reserve` is its position in that list, and `is_on_boundary` flags a point on its outline or on the edge of a hole. |
| `index.tag(points)` | Does the same for many points, much faster and on all cores. `at(i)` gives point i's matches. The tags take from 4 bytes a point to hundreds, so read [Memory and speed](#memory-and-speed) before a large job. |

demo/main.stet is a longer example, which draws its map.

## Giving outlines
Coordinates are any i32s on a flat map, such as degrees times 10,000,000. Cut a reserve that spans the 180th meridian into two polygons, or it goes the long way around the world. A ring may go either way round, and needn't repeat its first point. NOTES.md says what tangled rings and overlapping holes mean.

**Some exported outlines lose land.** They're accepted with no error, and an observation on that land gets no tag for the reserve. So check an export for these four:

| What loses its land | How to draw it |
|-|-|
| An island that's given as one more hole in its lake. Whatever is within any hole is outside. | Keep the lake as a hole, and give the island as another `Polygon` of the reserve. |
| A second piece that's given as a hole, as when all of a shapefile's rings after the first are taken for holes. | Give each piece as a `Polygon` of the reserve, with its own holes. |
| An outline whose vertices are listed twice over. A ring that goes around twice encloses nothing. | List them once. Repeating just the first, at the end, is fine. |
| A polar cap that's drawn as just its parallel, which is a line on a flat map. | Close it along the pole. In degrees, the cap south of 60° S is (-180, -60), (180, -60), (180, -90), (-180, -90). |

## Memory and speed
An ordinary map of 100,000 reserves makes a 180 MB index, in a quarter of a second.

**Some maps make a very large index.** Building has no limit on memory, so memory runs out long before `TooLarge`. Watch for these four kinds:
- Many long borders lie side by side. 20,000 strips across a map make a 2.5 GB index.
- Many reserves are nested. 3,000 nested circles make 1.5 GB.
- Large reserves overlap deeply, as species' ranges do. 4,000 of them make 1.4 GB.
- Holes are joined to their outline by lines, so that all are one ring. One ring that joins 5,625 holes makes 458 MB, so give them as holes.

If an index is too large, or too slow to build, start with `Index(reserves, Options { long_edge_depth: 14 })`. Whatever an option saves makes points slower, and a low `max_depth` can make them thousands of times slower, so read [the price of each](docs/costs.md#options) before you go further.

**Tags take from 4 bytes an observation to hundreds,** depending on [how many different answers there are](docs/costs.md#memory-for-tags). If that's too much, tag some of your observations at a time.

**A few contrived maps make rectangles slow,** such as thousands of holes that zigzag within each other's bends. [The table of times](docs/costs.md#speed) is followed by a list of them.

## Inexact positions
A GPS fix has an error, and many records give only a grid square. Look those up as rectangles, in the same index. A reserve is **doubtful** if the rectangle `is_on_boundary`, however slightly, and otherwise it's **sure**: all of the rectangle is inside it. NOTES.md has the exact rule.

```stet
import field/reserves { Index, Point, Rectangle, Reserve }

fn at(x: i32, y: i32) -> Point { Point { x, y } }

fn main() {
  marsh = Reserve([at(0, 0), at(24, 0), at(24, 12), at(0, 12)])
  ridge = Reserve([at(14, 6), at(30, 0), at(30, 12)])
  index = Index([marsh, ridge])

  for (animal, fix, error) in [("otter", at(2, 2), -1), ("lynx", at(23, 6), 1)] {
    area = Rectangle.around(fix, error, error) catch reason {
      Console.print("{animal}: skipped, as {reason}")
      continue
    }

    for found in index.find_rectangle(area) {
      verdict = if found.is_on_boundary { "doubtful" } else { "sure" }
      Console.print("{animal}: reserve {found.reserve} is {verdict}")
    }
  }
}
```
```text
otter: skipped, as a margin is negative
lynx: reserve 0 is doubtful
lynx: reserve 1 is sure
```

| Call | What it does |
|-|-|
| `Rectangle(southwest, northeast)` | Makes a rectangle, which includes its sides and may have no width or no height. It fails with `BadRectangle` if the corners are in the wrong order. |
| `Rectangle.around(point, east_west, north_south)` | Makes one whose margins reach both ways from a point, and are cut off at the ends of the range of coordinates. It fails with `BadRectangle` if either is negative. |
| `index.find_rectangle(rectangle)` | Returns a `Match` for each reserve that's sure or doubtful, in the order that the reserves were given. |
| `index.tag_rectangles(rectangles)` | Does the same for many, of any sizes, on all cores. Its tags are read and stored like those of points, and outlive the index too. |

### From meters to margins
A degree of latitude is at least 110,574 m, and a degree of longitude is at least that times the cosine of the latitude. Round up, since a margin that's too small can make a doubtful reserve sure. On a map in degrees times 10,000,000:

```stet
const units_per_degree = 10_000_000.0

// Returns the east-west and north-south margins, or none if the error isn't a usable number.
fn margins(fix: Point, meters: F64) -> (Int, Int)? {
  north_south = meters / 110_574.0

  // A degree of longitude is shortest on the side that's nearer the pole.
  latitude = F64(fix.y).abs() / units_per_degree + north_south
  east_west = if latitude < 90.0 { north_south / latitude.to_radians().cos() } else { 360.0 }
  (try in_units(east_west), try in_units(north_south))
}

fn in_units(degrees: F64) -> Int? { (degrees * units_per_degree).ceil().to_int() }
```
So 30 m at 60° north is 5,427 east-west and 2,714 north-south.

### Across the 180th meridian
Give either call `meridian`, the x of the 180th meridian, which is an i32 like any coordinate. The world then runs from `-meridian` to `meridian`, and the rectangle may cross from one end to the other. It's still one record with one answer, whether it's looked up alone or tagged among others, and the index needn't be told.

```stet
import field/reserves { Index, Point, Rectangle, Reserve }

const meridian: i32 = 1_800_000_000

fn at(x: i32, y: i32) -> Point { Point { x, y } }

fn main() {
  reef = Reserve([
    at(-1_799_980_000, -168_100_000),
    at(-1_799_000_000, -168_000_000),
    at(-1_799_980_000, -167_900_000),
  ])

  // This fix is 100 m short of the meridian, with an error of 500 m. The reef is 200 m beyond it.
  area = Rectangle.around(at(1_799_990_000, -168_000_000), 47_000, 45_000, meridian)
  for found in Index([reef]).find_rectangle(area) {
    Console.print("reserve {found.reserve}, doubtful: {found.is_on_boundary}")
  }
}
```
```text
reserve 0, doubtful: true
```

| Call | What it does |
|-|-|
| `Rectangle(southwest, northeast, meridian)` | Crosses if the southwest x is greater than the northeast x. |
| `Rectangle.around(point, east_west, north_south, meridian)` | Crosses if the east-west margin passes the meridian and is less than `meridian`. Ending there isn't passing it. A margin of `meridian` or more gives the ordinary rectangle that's as wide as the world, which doesn't cross. |
| `rectangle.crossing()` | Returns the meridian if the rectangle crosses it, in which case `southwest.x` is greater than `northeast.x`. Otherwise it returns none. |

The first two also fail with `BadRectangle` if `meridian` isn't positive, or if the point or a corner is outside the world.

A reserve is only sure if it's sure on both sides, so one that was cut at the meridian is doubtful. Reserves don't wrap: whatever is drawn beyond the meridian is outside the world, and such a rectangle never reaches it.

## Where to read more
- [docs/costs.md](docs/costs.md) has the options, and the measured times and sizes.
- [docs/design.md](docs/design.md) says how the index works, and where the proofs are.
- [NOTES.md](NOTES.md) has the exact rules for odd outlines.
