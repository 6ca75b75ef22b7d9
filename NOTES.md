# Notes

## Open questions
None.

## Rules that must always hold
M is the x of the 180th meridian, which a rectangle may be given.

1. An observation, whether a point or a rectangle, is tagged with exactly the reserves that an exact test against the full outlines gives, each of them once. No coordinate is so large, and no observation so near an edge, that the answer is rounded or overflows.
2. A point on a boundary counts as inside and is flagged, and no other point is flagged.
3. A point within a hole is outside.
4. Splitting stops at `max_depth` however many borders meet, and the answers there are still exact. Unless most of a cell's edges start inside it, the limit is `long_edge_depth` if that's less. A cell that's one point wide is never split.
5. Short of those limits, a point lookup tests only a few edges, all of which pass through its cell.
6. If a reserve is sure for a rectangle, a point lookup anywhere in the rectangle names it, unflagged.
7. A rectangle never leaves out a reserve that it reaches, on either side of the 180th meridian. So it has each one that a point lookup anywhere in it names.
8. A rectangle that's a single point gets that point's reserves, and just the flagged ones are doubtful.
9. Giving M never changes the answer for a rectangle that, without M, would pass neither M nor -M.
10. A rectangle doesn't pay for each hole that's far from it, or for each small hole that it covers, except on the contrived maps that docs/costs.md names.

## Other rules
- A hole wins where it overlaps another hole, or sticks out of its outline. A point strictly within any hole is outside that polygon, even if it lies on another of the polygon's rings, and so is a point on the part of a hole's edge that's outside the outline.
- A point in any of a reserve's polygons is in the reserve. Their rings are boundary even at a seam or an overlap between them, so a point there is flagged, and a rectangle there is doubtful.
- A tangled ring encloses the points from which a ray passes through it an odd number of times.
- A ring with no area, such as a single point or a line, is all boundary. An empty ring encloses nothing.
- A rectangle runs along the axes, and includes everything between its sides, not just whole-number points.
- A polygon counts for a rectangle unless the rectangle is wholly outside its outline, or wholly within a single hole, without touching that ring. So it counts for one that takes two overlapping holes to cover, though it holds none of its points.
- A reserve is left out if none of its polygons counts, doubtful if the rectangle touches any ring of one that counts, and otherwise sure.
- A rectangle *crosses* just if its southwest x is greater than its northeast x, which is when `crossing()` returns M. An east-west margin makes one that crosses if it passes M or -M, and is less than M. A margin of M or more gives the ordinary rectangle from -M to M, which doesn't cross.
- A rectangle that crosses is looked up on each side of the meridian: from its southwest x to M, and from -M to its northeast x. A reserve is left out if both sides leave it out, sure if it's sure on both, and otherwise doubtful.
