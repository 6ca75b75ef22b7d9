# Notes

## Open questions
None.

## Rules that must always hold
1. An observation, whether a point or a rectangle, is tagged with exactly the reserves that an exact test against the full outlines gives, each of them once.
2. A point on a boundary counts as inside and is flagged, and no other point is flagged.
3. A point within a hole is outside.
4. No coordinate is so large, and no point or rectangle so near an edge, that the answer is rounded or overflows.
5. Splitting stops at `max_depth` however many borders meet, and the answers there are still exact. Unless most of a cell's edges start inside it, the limit is `long_edge_depth` if that's less. A cell that's one point wide is never split.
6. Short of those limits, a point lookup tests only a few edges, all of which pass through its cell.
7. If a reserve is sure for a rectangle, a point lookup anywhere in the rectangle names it, unflagged.
8. If a point lookup anywhere in a rectangle names a reserve, the rectangle never leaves it out.
9. A rectangle that's a single point gets that point's reserves, and just the flagged ones are doubtful.
10. A reserve that a rectangle reaches, on either side of the 180th meridian, is never left out.
11. Giving the meridian never changes the answer for a rectangle that doesn't cross it.
12. A rectangle doesn't pay for each hole that's far from it, or for each small hole that it covers, except on the contrived maps that README.md names.

## Other rules
- A coordinate is any 32-bit signed number. That holds the whole world in ten-millionths of a degree, which is about a centimeter.
- A hole wins where it overlaps another hole, or sticks out of its outline. A point strictly within any hole is outside that polygon, even if it lies on another of the polygon's rings, and so is a point on the part of a hole's edge that's outside the outline.
- A point in any of a reserve's polygons is in the reserve. A seam or an overlap between them is still boundary, as where a reserve was cut at the 180th meridian. So a point on it is flagged, and a rectangle on it is doubtful.
- A ring that crosses itself encloses the points from which a ray crosses it an odd number of times.
- A ring with no area, such as a single point or a line, is all boundary. An empty ring encloses nothing.
- A rectangle runs along the axes, and includes its sides and everything between them, not just whole-number points. It may have no width or no height.
- A polygon counts for a rectangle unless the rectangle is wholly outside its outline, or wholly within a single hole, without touching that ring. So it counts for one that takes two overlapping holes to cover, though it holds none of its points.
- A reserve is left out if none of its polygons counts, doubtful if the rectangle touches any ring of one that counts, and otherwise sure.
- A rectangle may be given M, the x of the 180th meridian, and its world then runs from -M to M. M is a coordinate like any other. It's refused unless it's positive, and so is a point or a corner whose x is outside that world.
- Such a rectangle crosses if its southwest x is greater than its northeast x, or if its east-west margin passes M or -M. Ending on the meridian isn't crossing it. A margin of M or more gives the ordinary rectangle from -M to M.
- A rectangle that crosses has two parts, from its west side to M and from -M to its east side, and one answer. A reserve is left out if both parts leave it out, sure if it's sure for both, and otherwise doubtful. So one that's sure for one part and left out of the other is doubtful, as rule 7 demands.
- Reserves don't wrap. A rectangle that's given M never reaches what's drawn beyond M or -M.
- Building has no limit on memory. README.md warns of the maps that need a lot, and names the options that help.
- Tags stay valid after their index is dropped, and an index or its tags can be a constant.
