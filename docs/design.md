# Design
This page is for someone who will change the package. [README.md](../README.md) says how to use it.

## How it works
A polygon that several reserves have, vertex for vertex, is kept once. The map is quartered until each cell has at most 56 edges, or has reached a depth limit. The tree's shape is three bits for each cell, which also say where its leaf is, and its top levels are flattened into a grid (core/cell_tree.stet). Leaves name their reserves by lists in one table. Each tile of the map is built on its own core, and adds one copy of each list that it needs.

A lookup descends to its leaf, and counts crossings on just the edges that pass through it, starting from the known status of the leaf's corner (core/runs.stet). A leaf has each of its vertices rounded to a byte each way, so all of its edges are tested at once, and only one that's too near the point to tell has its real vertices read (core/sketch.stet). All of the arithmetic is in whole numbers, and no answer is rounded.

Tagging divides its observations into batches, which the cores share (core/batches.stet). A batch of points goes through the lookup in groups, a stage at a time, so that their waits for memory overlap (core/stages.stet).

The cells only keep what decides a whole-number point, so rectangles go by trees of boxes over the same vertices (core/borders.stet). Those find the polygons and the holes that are near a rectangle, and then the stretches of 16 edges that are. The rest of a ring is passed over in long pieces, of which only the ends are read (core/stretches.stet). Once a rectangle has touched one of a polygon's rings, only the holes at its corner are tried, in case one holds all of it. The options have no effect on any of that.

Where long, thin rings crowd together, their boxes overlap and say little (core/crowds.stet). Those rings are clustered with the ones that run beside them, and each cluster gets a slanting band as well (core/section_tree.stet). A hole among them that bends is first cut into as many as 32 straighter sections (core/sections.stet).

## Where the proofs are
| Files | What they have |
|-|-|
| reserves.stet, proved.stet, core/rectangles.stet | The claims that a caller relies on. |
| core/exact.stet | What a right answer is. |
| core/leaves.stet, core/specs/borders.stet | What a right index is, for points and for rectangles. Building claims to make one, and a lookup relies on nothing else. |
| core/counting.stet | What it means to count a cell's edges, which each step of building claims to keep. |
| core/laws.stet | The geometry that lets a lookup ignore most of the map. |
| core/specs/ | What each of the other structures means. |
| core/proofs/ | Lemmas. |

`stet doc FILE --code` shows a file without its claims and proofs.
