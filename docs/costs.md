# Time and memory
This page gives the measured price of each option, the times for a large job, the maps that are slow, and the size of tags. [README.md](../README.md) says how to use the package.

## Options
Keep the defaults unless an index is too large, or too slow to build. Then start with `Index(reserves, Options { long_edge_depth: 14 })`. The options never change an answer, or the time for a rectangle, but whatever they save makes points slower.

| Option | Default | What it does |
|-|-:|-|
| `max_edges` | 56 | A cell with more edges is split. A leaf with more than about 60, or with over a dozen separate borders, has them tested one by one, which is ten times as slow or more. |
| `max_depth` | 24 | No cell is quartered more often than this. On a map of the world, that's a cell 3 m wide. |
| `long_edge_depth` | 16 | Nor is a cell split at this depth or below it, unless most of its edges start inside it. |

Where more than `max_edges` borders of different polygons run together, their whole length is split to `long_edge_depth`. With the defaults, 100 triangles that share a side across the whole map take a second to build.

Building has no limit on memory, and these maps need a lot. bench/index_sizes.stet draws the last two.

| Map | Index | How it grows |
|-|-:|-|
| 20,000 strips across the map | 2.5 GB | It grows with the square of their number. |
| 3,000 nested circles | 1.5 GB | It grows with the square of their number. |
| 4,000 large reserves that overlap deeply | 1.4 GB | It grows with nearly the cube of their number. Building 8,000 was stopped at 12 GB. |
| One ring that joins 5,625 holes to its outline | 458 MB | With four times as many holes, building took 8.8 GB. |

Try the options in this order, one at a time, and time some of your own points after each change:
1. **Lower `long_edge_depth`,** a step at a time, until the index is small enough. That only slows the points where long borders crowd together, and saves nothing on a map that has no such place.
2. **Raise `max_edges`,** to 100 and then 200, or above the number of borders that run together. That shrinks most indexes, and slows most points.
3. **Lower `max_depth`** last. It bounds the number of cells, but not the edges that a point has to test, so it can make tagging thousands of times slower and save little.

Here are the index's size and the time to `tag` a million points, from bench/options.stet. The first map is the large one under Speed. The second adds 10,000 long strips to it, and has all of its points on them.

| Options | Large map | Time | With strips | Time |
|-|-:|-:|-:|-:|
| The defaults | 180 MB | 0.01 s | 596 MB | 0.01 s |
| `long_edge_depth: 14` | 180 MB | 0.01 s | 191 MB | 0.25 s |
| `long_edge_depth: 12` | 180 MB | 0.01 s | 187 MB | 0.6 s |
| `long_edge_depth: 10` | 180 MB | 0.01 s | 188 MB | 2 s |
| `max_edges: 100` | 150 MB | 0.15 s | 160 MB | 0.2 s |
| `max_edges: 200` | 130 MB | 0.25 s | 137 MB | 0.35 s |
| `max_depth: 16` | 163 MB | 0.03 s | 579 MB | 0.01 s |
| `max_depth: 14` | 129 MB | 0.45 s | 139 MB | 0.25 s |
| `max_depth: 12` | 117 MB | 3 s | 123 MB | 0.6 s |
| `max_depth: 10` | 115 MB | 30 s | 120 MB | 2 s |

A depth counts from the square around all of the reserves, and these maps span the world. On a map that's half as wide, the same cells are one level less deep.

## Speed
bench/main.stet makes up a large job: 100,000 reserves with 15 million vertices, and observations of which half follow tracks and a tenth are beside a border. These times are from a shared four-core Xeon, which takes up to half as long again when it's busy.

| Step | Time | Memory |
|-|-:|-:|
| Building the index | 0.23 s | 180 MB, of which 91 MB is the vertices and 20 MB is for rectangles |
| `tag` on 50 million points | 0.7 s, or 2.2 s on one core | 220 MB |
| Reading all of their tags | 0.35 s | |
| `find` on 5 million more | 0.9 s | |
| `tag_rectangles` on a million, up to 1 km wide (bench/inexact.stet) | 0.7 s | |
| The same beside one outline of a million vertices | 0.1 s | |
| A million that cross the meridian, on the large map | 0.8 s | |
| A million 10 m or 1 km squares, among 2,000 slanting canals that are holes | 0.1 s | |
| A million 10 km or 50 km squares, among 90,000 ponds that are holes | 0.3 s | |

`find` mostly waits for memory, so use `tag` wherever the points are known in advance.

A rectangle doesn't pay for each hole that's far from it, or for each small one that it covers. These do make it slow:
- **Many polygons.** It pays for each one whose box it overlaps, even if it only lies within the polygon's bend. A crowd of straight, thin strips is the exception, where it pays for those that are near.
- **Many holes that it only just misses,** or that overlap at its southwest corner.
- **Long holes that cross each other at every angle.** Among 2,000 of them, a million rectangles take 1 to 2 s.
- **Holes that are nested in each other's bends, with dozens of bends each.** It pays for every hole whose zigzags it's among. With 2,000 canals that are 50 m apart, and swing 1 km each way 50 times, a million take 4 s. If they swing 10 km, a million take a minute.
- **One ring that winds around it.** Within a spiral of 1,000 turns and a million vertices, one rectangle takes 18 µs. Within a square coil of 250,000 turns, it has to read every edge, and takes 7 ms.
- **One ring with very many long edges that slant in different directions,** even if they're far from it. Beside an outline of 160,000 nested chevrons, a million take three minutes. Holes that are joined to the outline by lines, to make a single ring, do that too, so give them as holes.

To build the benchmark, run `stet build bench/main.stet -o tmp/bench`. bench/unusual.stet times tiny maps, deep overlaps and borders that run together.

## Memory for tags
Tags hold three things:
- 4 bytes for each point or rectangle.
- The lists of matches, at 8 bytes a match. A large job is done in 16 batches or more, and each batch keeps its own copy of every different answer that it had to put together. Those are all of the answers for rectangles. For points, they're mostly those on a boundary, in overlapping sites, or in a site that over 12 wider reserves cover.
- For many points, a copy of the index's table of lists, which has their other answers. It never comes to more than about 32 bytes a point.

So their size depends on how many different answers there are, and how long those are. These are bytes for each observation, from bench/tag_sizes.stet. The rectangles are up to 1 km wide, and wider ones have more matches.

| Map | A million points | 10 million | A million rectangles | 10 million |
|-|-:|-:|-:|-:|
| The large map above | 8 | 5 | 21 | 12 |
| 100,000 adjoining sites, each 1 km wide | 5 | 4 | 21 | 14 |
| The same under 12 wide reserves | 18 | 6 | 114 | 68 |
| Under 13 | 100 | 26 | 121 | 72 |
| Under 50 | 352 | 82 | 406 | 238 |

At worst, when no two answers are alike, allow 48 bytes for each point or 6 for each rectangle, and 12 for each of their matches. That covers the third by which a block of memory may be rounded up, though not the spare room that a list has as it grows. If it's too much, tag some of your observations at a time, and drop their tags once you've read them.
