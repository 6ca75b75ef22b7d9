# Notes

## Open questions
SPEC.md leaves these open. Each has the answer that the package gives today.
- **How large is a coordinate?** Any 32-bit signed number. That holds the whole world in ten-millionths of a degree, which is about a centimeter.
- **What if a hole overlaps another hole, or sticks out of its outline?** The hole wins. A point strictly within any hole is outside that polygon, even if it lies on another of the polygon's rings, and the part of a hole's edge that's outside the outline is no boundary.
- **What if two polygons of one reserve overlap?** A point in either is in the reserve. It's flagged if it's on the boundary of either, even where the other covers it. So is a point on the seam where a reserve was cut in two, as at the 180th meridian.
- **Should a map that makes a huge index be refused, or get slower lookups?** Neither: the build takes what memory it needs. With the default options, 29 different layers over the same 10,000 parcels take 14 s and 2.7 GB to build, since their common borders have more than `max_edges` edges. README.md has the other such maps, and the options that help. The alternative is a limit on memory, at which building would fail or stop splitting.

## Rules that must always hold
1. An observation is tagged with exactly the reserves that an exact test against the full outlines gives, each of them once.
2. A point on a boundary counts as inside and is flagged, and no other point is flagged.
3. A point within a hole is outside.
4. No coordinate is so large, and no point so near an edge, that the answer is rounded or overflows.
5. Splitting stops at `max_depth` however many borders meet, and the answers there are still exact. Unless most of a cell's edges start inside it, the limit is `long_edge_depth` if that's less. A cell that's one point wide is never split.
6. Short of those limits, a lookup tests only a few edges, all of which pass through its cell.

## Other rules
- Tags stay valid after their index is dropped, and an index or its tags can be a constant.
- A ring that crosses itself encloses the points from which a ray crosses it an odd number of times.
- A ring with no area, such as a single point or a line, is all boundary. An empty ring encloses nothing.
