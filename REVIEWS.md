# Reviews
Each is of the commit that it names. Both bugs have since been fixed, and README.md now covers the second review's first three points.

## 2027-01-08, of commit 8117965
No wrong answer or panic was found. There's one bug, of speed. Below, "(a, b)–(c, d)" is a box with those corners.

### Bug: a wide rectangle takes time for every hole that it covers
- **Input.** One reserve, (0, 0)–(9,000,000, 9,000,000), which is 100 km wide. It has 90,000 square holes, as a wetland traced from a satellite picture might: for each i and j from 0 to 299, one that's 10,000 wide, with its southwest corner at (30,000 i + 10,000, 30,000 j + 10,000). Give `tag_rectangles` two million 50 km squares, with margins of 2,250,000 around random points within the outline.
- **Right answer.** Reserve 0, doubtful, for each, within seconds. Each square touches a hole, and no hole is large enough to hold it. README.md says that a rectangle takes longer for each polygon and each winding, and here there's one of each.
- **What it did.** It took 137 s on four cores, against 0.03 s without the holes. The answers that were sampled are right.
- **How far it goes.** It takes both wide rectangles and many holes. On this map a million 10 km squares take 4.8 s, and a million 1 km squares 0.3 s, which meets the owner's target. Among 10,000 holes, a square that's half as wide as the reserve takes 13 µs, or 13 s a million.

### For the owner to decide
These follow the rules in NOTES.md, but could hurt a user. M is 180.

1. **A reserve that wasn't cut at the meridian is missed, with no warning.** Should the package offer a way to cut one, or to check for it?
   - Drawn beyond it, as on a map from 0° to 360°: the point (179, 5) with margins of 3 and 1 finds the reserve (181, 0)–(185, 10) without M, and gets nothing with M.
   - Drawn across it, as (170, 0), (-170, 0), (-170, 10), (170, 10): the same record gets nothing with M, while the point (0, 5), half a world away, is inside.
2. **A point on the meridian has two answers.** The reserve (-180, 0)–(-170, 10) is found at (-180, 5), but not at (180, 5), which is the same place. The ticket asks for that of rectangles, but `find` can't be given M at all.
3. **Large reserves that merely overlap can use up the memory too.** The owner accepted having no limit because README.md warns of such maps, but it names only strips and nesting, and says that they grow with the square. Take regular 40-sided reserves of radius 4,000,000, with their middles scattered over a square 18,000,000 wide. A run with 2,000 of them peaks at 0.26 GB, and one with 4,000 at 1.8 GB, which is nearer the cube. Building 8,000 was stopped at 12 GB. Those lie 1,000 deep, which is more like species' ranges than reserves, and `max_depth: 6` brings them to 0.14 GB. Should the warning name them?

The settled rules for seams and holes were tried too, and hold. One result is that a rectangle which crosses is never sure of a reserve that's drawn within the world.

### What was tried
All of it was from a separate, optimized program that added the package with `stet add`.

- README.md's three examples, which print what it says. Its sample for margins, from the equator to the pole, with errors that are zero, negative, huge or infinite.
- 31,000 random maps, with 4.6 million points and as many rectangles, through all four lookups and against tests/plain.stet. They had vertices on coarse grids for ties, both ends of the range, empty, tangled and repeated rings, piles of up to 256 copies, options from 0 to 2^56, and margins up to the largest Int, with and without M. A thousand of the maps ran on one core.
- Every point, with every east-west margin up to 3 M, for each M from 1 to 9, against walking the margin a step at a time.
- 300 million points in one `tag`, and eight calls of `tag` in parallel on one index, with every seventh tag compared with `find`.
- Times, and a sample of answers, for a million adjoining reserves, one reserve in a million pieces, an outline of ten million vertices, a spiky one of a million, 100,000 copies of a reserve, a vertex that's repeated 100,000 times, 20,000 wedges that meet at a point, up to 1,000 near copies of an outline, and 130 wide reserves over 100,000 sites. No build or tagging took over 6 s. The wedges took 3.6 GB.

## 2027-01-08, a second review, of commit 8cdae67
The code is the same, and this looked where the first review didn't. No wrong answer or panic was found. There's one more bug, of speed. Times are on four cores.

### Bug: a small rectangle is slow among long slanting holes, even far from them
- **Input.** One reserve, (-9,000, -9,000)–(18,009,000, 9,009,000), which is 200 km by 100 km. It has 2,000 thin slanting holes, like cut lines or canals: for each i from 0 to 1,999, with x = 4,500 i, the ring (x, 0), (x + 450, 0), (x + 9,000,450, 9,000,000), (x + 9,000,000, 9,000,000). That's only 8,004 vertices. Give `tag_rectangles` ten million GPS fixes from anywhere within the outline, with margins of 450, which is 5 m.
- **Right answer.** Reserve 0 for each, doubtful just if it touches a hole, within seconds. The owner's target is a few seconds for a million rectangles up to 1 km wide. README.md says that a lookup finds the holes that are near a rectangle, and warns only of many polygons or windings.
- **What it did.** It took 151 s, against 0.5 s if the holes run due north. Ten million points among the slanting holes take 0.8 s. The answers that were sampled are right.
- **How far it goes.** Unlike the bug above, it needs no wide rectangle and no hole that's touched: a million fixes at (4,500,000, 8,900,000), which is 35 km from any hole, take 14 s. A million 1 km squares take 18 s. It does need very many long holes, as 200 of them take 1.5 s a million.
- **A single ring can do it too,** though it has to be contrived. Draw 160,000 nested chevrons as one outline: with x = 56 i, go through (x, 0), (x + 4,500,000, 4,500,000) and (x, 9,000,000), and back 28 further east, and at the end close it through (9,000,000, -9,000) and (0, -9,000). Build it with `long_edge_depth: 4`. Ten thousand 20 m squares in (0, 4,000,000)–(1,000,000, 5,000,000) take 1.7 s, or three minutes a million. They're outside the ring and over 20 km from it, and it never winds around them.

### For the owner to decide
1. **README.md's cure for a large index can make tagging a thousand times slower.** It advises a lower `max_depth`, and says only that a crowded leaf is "slower". On the map of bench/main.stet, 5 million points take 0.1 s with the defaults, 19 s with README.md's own example, `Options { max_edges: 200, max_depth: 12 }`, 122 s with `max_depth: 10`, and 270 s with 8. With `long_edge_depth: 8` they still take 0.1 s. Should it give the price?
2. **"The tags take 4 bytes a point" is the least that they take.** On that map a million points take 8 bytes each, and a million rectangles 20. A million points on 100,000 adjoining sites take 17 bytes each under 12 wide reserves, 100 under 13, and 914 under 130. It falls as the job grows: under 13, 50 million take 9 each. Should README.md say that the distinct answers are extra?
3. **Some ways of exporting an outline lose land, with no warning.** Each follows the rules in NOTES.md, and gives nothing for the point, or for a rectangle with margins of 1 around it. Should README.md name them, or the package offer a check?
   - An island in a lake, given as one more hole: (0, 0)–(10, 10) with the holes (1, 1)–(9, 9) and (3, 3)–(7, 7), at (5, 5). As a polygon of its own, it's found.
   - A second piece that's given as a hole, as when a shapefile's rings are taken in order: (0, 0)–(10, 10) with the hole (20, 0)–(30, 10), at (25, 5).
   - An outline whose vertices are listed twice over: (0, 0)–(10, 10), at (5, 5).
   - A cap around a pole that's drawn as just its parallel, from (-180, -60) to (180, -60), at (0, -75).
4. **One reserve alone can use up a laptop's memory, if its holes are joined to its outline.** Take (0, 0)–(9,000,000, 9,000,000) with 150 by 150 square holes, 10,000 wide and 60,000 apart, and draw it as a single ring that returns to (0, 0) after each hole. Its 135,000 vertices take 18 s and 8.8 GB to build, against 6 ms with real holes. A million 20 m squares then take 10 s, or 40 s if the holes are in no order, against 0.1 s. README.md's "long borders that lie side by side" covers the memory, but a user may not see that it means this.

### What was tried
- 1,500 random maps, with 150,000 points and as many rectangles, against a third exact test, in Python with fractions. They had rings of about 16, 64, 128, 1,024, 65,536 and 131,072 vertices, staircases, and copies that were reversed, rotated, closed or changed in one vertex. Many points were on a slanting edge, or as near to it as whole numbers allow.
- All of those in five builds, which agreed: optimized, without AVX-512 as on most laptops, development, JavaScript and Wasm. ARM, Mac and Windows couldn't be built here.
- An index as a constant, against one that's built at run time, with points and crossing rectangles. It agrees for up to 200,000 vertices. At two million, the compiler refuses it and says why.
- Building and tagging that were stopped by a CPU limit at five stages, and then run to the end. Every whole-number point of a grid of 100,000 squares gave the known total of matches.
- `stet release` of README.md's first example, with and without `must only panic explicitly`. Both pass in under a second.
- The three benchmarks, which are within README.md's allowance for a busy machine, but for `find`, at 1.5 s against 0.9 s.
- Times for a snowflake, a random walk and combs, upright and turned by 45°, and for narrow parcels with and without distant reserves, 300 copies of an outline with different holes, 5,000 sites with a stray vertex at (0, 0), and up to 57 versions of a map. No build or tagging took over 8 s.
