// Reserves as callers give them, and the flat form in which an index keeps them.

part specs/outlines

import parallel
import ./counting { no_crossings, plus }
import ./exact
import ./geometry { Bounds, Cell, Point, crosses_ray, is_on_edge }
import ./ids { Span, TooLarge, to_id }
import ./laws
import ./lists { Match, NewLists, Verdict, are_owners, owns }
import ./runs { Crossings }
import ./sides { row_size }

// Each ring is closed for you, may go in either direction, and may repeat its first point at its
// end.
pub data Polygon { outline: List<Point>, holes: List<List<Point>> = [] }

// A reserve is all the land in any of its polygons.
pub data Reserve { polygons: List<Polygon> }

// Returns a reserve that's in one piece.
pub fn Reserve.new(take outline: List<Point>, take holes: List<List<Point>> = []) -> Reserve {
  Reserve { polygons: [Polygon { outline, holes }] }
}

// A polygon, and all of the reserves that have it. Its first ring is its outline.
pub data Shape { bounds: Bounds, reserves: Span, rings: Span, edge_count: u32 }

pub data Outlines {
  shapes: List<Shape>,
  // Each ring's vertices, the last of which repeats the first.
  rings: List<Span>,
  // There's room at the end to read a whole row from any vertex.
  vertices: List<Point>,
  lists: List<Match>,
  given: ProofOnly<List<Reserve>>,
}

// How many reserves or polygons a core takes at a time.
const batch_size = 256

pub fn Outlines.new(reserves: [Reserve]) -> Outlines fails TooLarge {
  var table = lists.new_table(reserves.size)
  listings = parallel
    .filled_by(reserves.size.ceil_div(batch_size), batch => list_polygons(reserves, batch))
    .flatten()

  var new_lists = NewLists(table.size)
  plans = plan_shapes(listings, find_originals(listings, reserves), edit new_lists)
  table.append(new_lists.finish())

  batches = plans.chunks(batch_size).list()
  var starts: List<Int> = [0]
  for i, batch in batches {
    starts.push(starts[i] + batch.sum(plan => plan.listing.vertex_count))
  }

  var vertices = List.filled(to_id(starts[batches.size]) + row_size, Point { x: 0, y: 0 })
  copied = parallel.map_parts(edit vertices, starts, (i, edit part) => {
    copy_shapes(batches[i], reserves, starts[i], edit part)
  })

  Outlines {
    shapes: copied.flat_map(part => part.shapes),
    rings: copied.flat_map(part => part.rings),
    vertices,
    lists: table,
    given: proof_only(reserves),
  }
}

// Returns a cell that holds every vertex.
pub fn Outlines.extent(self) -> Cell {
  claim if @is_valid() { @is_within(result) }

  if @shapes.is_empty() { return Cell { corner: Point { x: 0, y: 0 }, scale: 0 } }
  var bounds = @shapes[0].bounds
  for i, shape in @shapes {
    invariant every k in 0..i {
      if @is_valid() {
        bounds.holds(@shapes[k].bounds.low) and bounds.holds(@shapes[k].bounds.high)
      }
    }

    proof if @is_valid() { a_shape_has_bounds(self, shape) }
    bounds = bounds.joined(shape.bounds)
  }

  Cell.around(bounds.low, bounds.high)
}

// One polygon of one reserve.
type Listing { reserve: u32, part: Size, fingerprint: u64, ring_count: Size, vertex_count: Size }

fn Listing.polygon(self, reserves: [Reserve]) -> read Polygon {
  from reserves

  reserves[@reserve].polygons[@part]
}

fn list_polygons(reserves: [Reserve], batch: Size) -> List<Listing> {
  var listings = List<Listing>()
  for i, reserve in reserves.chunk_up_to(batch, batch_size) {
    for part, polygon in reserve.polygons {
      if polygon.outline.is_empty() { continue }
      vertex_count = closed_size(polygon.outline) + polygon.holes.sum(hole => closed_size(hole))
      listings.push(Listing {
        reserve: u32(batch * batch_size + i),
        part,
        fingerprint: fingerprint(polygon.outline, vertex_count),
        ring_count: 1 + polygon.holes.count(hole => not hole.is_empty()),
        vertex_count,
      })
    }
  }

  listings
}

fn closed_size(ring: [Point]) -> Size {
  if ring.is_empty() { return 0 }
  ring.size + Int(ring.size == 1 or ring[0] != ring[ring.size - 1])
}

// This only samples the outline, so a match is no more than a reason to compare two polygons.
fn fingerprint(outline: [Point], vertex_count: Size) -> u64 {
  var hash = u64(vertex_count)
  for vertex in [outline[0], outline[outline.size / 2], outline[outline.size - 1]] {
    both = (u64(u32.wrap(vertex.x)) << 32) | u64(u32.wrap(vertex.y))
    hash = (hash.rotate_left(29) ^ both) *% 0x9e37_79b9_7f4a_7c15
  }

  hash
}

// Returns, for each listing, an earlier one with the same polygon, or else its own position. Only
// the first with its fingerprint is tried, since a repeat that's missed changes no answer.
fn find_originals(listings: [Listing], reserves: [Reserve]) -> List<u32> fails TooLarge {
  var firsts = Map<u64, u32>()
  firsts.reserve(listings.size)
  var originals =
    List.filled_by(listings.size, i => { firsts.get_or_insert(listings[i].fingerprint, to_id(i)) })

  originals.parallel_chunks(batch_size, (start, edit batch) => {
    for i, edit original in batch {
      own = start + i
      if original == own { continue }
      if listings[original].polygon(reserves) != listings[own].polygon(reserves) {
        original = u32(own)
      }
    }
  })

  originals
}

// A shape whose vertices haven't been copied yet.
type Plan { listing: Listing, reserves: Span, rings: Span }

fn plan_shapes(listings: [Listing], originals: [u32], edit new_lists: NewLists) -> List<Plan>
    fails TooLarge {
  // Each original heads a chain of its repeats, in order. The first listing can't be a repeat, so 0
  // ends a chain.
  var next = List.filled(listings.size, u32(0))
  for i, original in reverse originals {
    if original != i { (next[i], next[original]) = (next[original], u32(i)) }
  }

  var plans = List<Plan>(), owners = List<Match>(), ring_count = 0
  plans.reserve_exact(listings.size)
  for i, listing in listings {
    if originals[i] != i { continue }
    owners.clear()
    owners.push(lists.inside(listing.reserve))
    var repeat = next[i]
    while repeat != 0 {
      owners.push(lists.inside(listings[repeat].reserve))
      repeat = next[repeat]
    }

    owners.dedup()
    rings = Span(ring_count, listing.ring_count)
    plans.push(Plan { listing, reserves: new_lists.add(owners), rings })
    ring_count += listing.ring_count
  }

  plans
}

type Copied { shapes: List<Shape> = [], rings: List<Span> = [] }

// Fills the part of the vertices that begins at `start`.
fn copy_shapes(plans: [Plan], reserves: [Reserve], start: Size, edit part: [Point]) -> Copied {
  var copied = Copied {}, at = 0
  for plan in plans {
    polygon = plan.listing.polygon(reserves)
    first = at
    for number in 0..=polygon.holes.size {
      ring = if number == 0 { polygon.outline[..] } else { polygon.holes[number - 1][..] }
      if ring.is_empty() { continue }
      size = closed_size(ring)
      part[at..at + ring.size].copy_from(ring)
      part[at + size - 1] = ring[0]
      copied.rings.push(Span { start: u32(start + at), count: u32(size) })
      at += size
    }

    edge_count = u32(plan.listing.vertex_count - plan.listing.ring_count)
    bounds = Bounds.of_points(part[first..at])
    copied.shapes.push(Shape { bounds, reserves: plan.reserves, rings: plan.rings, edge_count })
  }

  copied
}
