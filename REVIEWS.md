# Reviews

## 2027-01-08, of commit 8117965
No wrong answer or panic was found. There's one bug, of speed. Below, "(a, b)–(c, d)" is a box with those corners.

### Bug: a wide rectangle takes time for every hole that it covers
- **Input.** One reserve, (0, 0)–(9,000,000, 9,000,000), which is 100 km wide. It has 90,000 square holes, as a wetland traced from a satellite picture might: for each i and j from 0 to 299, one that's 10,000 wide, with its southwest corner at (30,000 i + 10,000, 30,000 j + 10,000). Give `tag_rectangles` two million 50 km squares, with margins of 2,250,000 around random points within the outline.
- **Right answer.** Reserve 0, doubtful, for each, within seconds. Each square touches a hole, and no hole is large enough to hold it. README.md says that a rectangle takes longer for each polygon and each winding, and here there's one of each.
- **What it did.** It took 137 s on four cores, against 0.03 s without the holes. The answers that were sampled are right.
- **How far it goes.** It takes both wide rectangles and many holes. On this map a million 10 km squares take 4.8 s, and a million 1 km squares 0.3 s, which meets the owner's target. Among 10,000 holes, a square that's half as wide as the reserve takes 13 µs, or 13 s a million.

### For the owner to decide
These follow the rules in NOTES.md, but could hurt a user. M is 180.

1. **A reserve that wasn't cut at the meridian is missed, with no warning.** Should the package offer a way to cut one, or to check for it?
   - Drawn beyond it, as on a map from 0° to 360°: the point (179, 5) with margins of 3 and 1 finds the reserve (181, 0)–(185, 10) without M, and gets nothing with M.
   - Drawn across it, as (170, 0), (-170, 0), (-170, 10), (170, 10): the same record gets nothing with M, while the point (0, 5), half a world away, is inside.
2. **A point on the meridian has two answers.** The reserve (-180, 0)–(-170, 10) is found at (-180, 5), but not at (180, 5), which is the same place. The ticket asks for that of rectangles, but `find` can't be given M at all.
3. **Large reserves that merely overlap can use up the memory too.** The owner accepted having no limit because README.md warns of such maps, but it names only strips and nesting, and says that they grow with the square. Take regular 40-sided reserves of radius 4,000,000, with their middles scattered over a square 18,000,000 wide. A run with 2,000 of them peaks at 0.26 GB, and one with 4,000 at 1.8 GB, which is nearer the cube. Building 8,000 was stopped at 12 GB. Those lie 1,000 deep, which is more like species' ranges than reserves, and `max_depth: 6` brings them to 0.14 GB. Should the warning name them?

The settled rules for seams and holes were tried too, and hold. One result is that a rectangle which crosses is never sure of a reserve that's drawn within the world.

### What was tried
All of it was from a separate, optimized program that added the package with `stet add`.

- README.md's three examples, which print what it says. Its sample for margins, from the equator to the pole, with errors that are zero, negative, huge or infinite.
- 31,000 random maps, with 4.6 million points and as many rectangles, through all four lookups and against tests/plain.stet. They had vertices on coarse grids for ties, both ends of the range, empty, tangled and repeated rings, piles of up to 256 copies, options from 0 to 2^56, and margins up to the largest Int, with and without M. A thousand of the maps ran on one core.
- Every point, with every east-west margin up to 3 M, for each M from 1 to 9, against walking the margin a step at a time.
- 300 million points in one `tag`, and eight calls of `tag` in parallel on one index, with every seventh tag compared with `find`.
- Times, and a sample of answers, for a million adjoining reserves, one reserve in a million pieces, an outline of ten million vertices, a spiky one of a million, 100,000 copies of a reserve, a vertex that's repeated 100,000 times, 20,000 wedges that meet at a point, up to 1,000 near copies of an outline, and 130 wide reserves over 100,000 sites. No build or tagging took over 6 s. The wedges took 3.6 GB.
