// Reserves as callers give them, and the flat form in which an index keeps them.

part specs/outlines, specs/shapes, proofs/copying, proofs/relations

import parallel
import ./counting { no_crossings, plus }
import ./exact
import ./geometry { Bounds, Cell, Point, crosses_ray, is_on_edge }
import ./ids { Span, TooLarge, has_at, to_id }
import ./lists { NewLists, are_owners, owns }
import ./matching { Match }
import ./moving { Move }
import ./runs { Crossings }
import ./sides { row_size }
import ./stretches { Relation, edge_meets, path_meets, relation_to }
import ./verdicts { Verdict }

// Each ring is closed for you, may go in either direction, and may repeat its first point at its
// end.
pub data Polygon { outline: List<Point>, holes: List<List<Point>> = [] }

// A reserve is all the land in any of its polygons.
pub data Reserve { polygons: List<Polygon> }

// Returns a reserve that's in one piece.
pub fn Reserve.new(take outline: List<Point>, take holes: List<List<Point>> = []) -> Reserve {
  Reserve { polygons: [Polygon { outline, holes }] }
}

// A polygon, and all of the reserves that have it. Its first ring is its outline.
pub data Shape { bounds: Bounds, reserves: Span, rings: Span, edge_count: u32 }

pub data Outlines {
  shapes: List<Shape>,
  // Each ring's vertices, the last of which repeats the first.
  rings: List<Span>,
  // There's room at the end to read a whole row from any vertex.
  vertices: List<Point>,
  lists: List<Match>,
  // The reserves that it was made from.
  given: ProofOnly<List<Reserve>>,
}

// How many reserves or polygons a core takes at a time.
const batch_size = 256

pub fn Outlines.new(reserves: [Reserve]) -> Outlines fails TooLarge {
  claim if succeeds { result.given == reserves and result.is_valid() }
  claim if succeeds { result.answers_boxes() }

  var table = lists.new_table(reserves.size)
  listings = list_all(reserves)
  var new_lists = NewLists(table.size)
  plans =
    plan_shapes(listings, find_originals(listings, reserves), proof_only(reserves), edit new_lists)
  table.append(new_lists.finish())
  _ = to_id(table.size)

  var vertices = List<Point>()
  Copied { shapes, rings } = copy_all(plans, reserves, edit vertices)
  outlines = Outlines { shapes, rings, vertices, lists: table, given: proof_only(reserves) }
  proof the_outlines_are_valid(outlines, plans, listings)
  proof the_outlines_answer_boxes(outlines, plans, listings)
  outlines
}

// Returns a cell that holds every vertex.
pub fn Outlines.extent(self) -> Cell {
  claim if @is_valid() { @is_within(result) }

  if @shapes.is_empty() { return Cell { corner: Point { x: 0, y: 0 }, scale: 0 } }
  var bounds = @shapes[0].bounds
  for i, shape in @shapes {
    invariant every k in 0..i {
      if @is_valid() {
        bounds.holds(@shapes[k].bounds.low) and bounds.holds(@shapes[k].bounds.high)
      }
    }

    bounds = bounds.joined(shape.bounds)
  }

  Cell.around(bounds.low, bounds.high)
}

// One polygon of one reserve.
type Listing {
  reserve: u32,
  polygon_number: Size,
  fingerprint: u64,
  ring_count: Size,
  vertex_count: Size,
}

fn Listing.polygon(self, reserves: [Reserve]) -> read Polygon {
  from reserves
  claim if is_listable(reserves, @reserve, @polygon_number) { result == @given(reserves) }

  reserves[@reserve].polygons[@polygon_number]
}

fn list_all(reserves: [Reserve]) -> List<Listing> {
  claim are_listed(result, reserves, 0, reserves.size)

  batches =
    parallel.filled_by(reserves.size.ceil_div(batch_size), batch => list_polygons(reserves, batch))
  var listings = List<Listing>()
  listings.reserve_exact(batches.sum(batch => batch.size))
  for i, batch in batches {
    invariant are_listed(listings, reserves, 0, min(i * batch_size, reserves.size))

    listings.extend(batch)
  }

  listings
}

fn list_polygons(reserves: [Reserve], batch: Size) -> List<Listing> {
  spec first = batch * batch_size
  spec end = min((batch + 1) * batch_size, reserves.size)

  claim are_listed(result, reserves, first, end)

  var listings = List<Listing>()
  for reserve in batch * batch_size..min((batch + 1) * batch_size, reserves.size) {
    invariant every done in first..reserve {
      every polygon_number: Size {
        if is_listable(reserves, done, polygon_number) { is_among(listings, done, polygon_number) }
      }
    }

    spec before = listings
    for polygon_number, polygon in reserves[reserve].polygons {
      invariant before.is_prefix_of(listings)
        and every listing in listings { listing.is_right(reserves) }

      if polygon.outline.is_empty() { continue }
      vertex_count = closed_size(polygon.outline) + polygon.holes.sum(hole => closed_size(hole))
      proof {
        unfold polygon_at(reserves, reserve, polygon_number)
        unfold all_rings(polygon)
        the_rings_are_counted(polygon, polygon.holes.size + 1)
      }

      listings.push(Listing {
        reserve: u32(reserve),
        polygon_number,
        fingerprint: fingerprint(polygon.outline, vertex_count),
        ring_count: 1 + polygon.holes.count(hole => not hole.is_empty()),
        vertex_count,
      })
    }
  }

  listings
}

fn closed_size(ring: [Point]) -> Size {
  claim result == closed(ring).size

  if ring.is_empty() { return 0 }
  ring.size + Int(ring.size == 1 or ring[0] != ring[ring.size - 1])
}

// This only samples the outline, so a match is no more than a reason to compare two polygons.
fn fingerprint(outline: [Point], vertex_count: Size) -> u64 {
  var hash = u64(vertex_count)
  for vertex in [outline[0], outline[outline.size / 2], outline[outline.size - 1]] {
    both = (u64(u32.wrap(vertex.x)) << 32) | u64(u32.wrap(vertex.y))
    hash = (hash.rotate_left(29) ^ both) *% 0x9e37_79b9_7f4a_7c15
  }

  hash
}

// Returns, for each listing, the first one that has the same polygon. That's usually the first with
// its fingerprint.
fn find_originals(listings: [Listing], reserves: [Reserve]) -> List<u32> fails TooLarge {
  proved require are_listed(listings, reserves, 0, reserves.size)
  claim if succeeds { are_originals(result, listings, reserves) }

  var firsts = Map<u64, u32>(), originals = List<u32>()
  firsts.reserve(listings.size)
  originals.reserve_exact(listings.size)
  for i, listing in listings {
    invariant originals.size == i and are_heads(originals)
    invariant every _, first in firsts { first < i and originals[first] == first }

    originals.push(firsts.get_or_insert(listing.fingerprint, to_id(i)))
  }

  guesses = originals
  originals.parallel_chunks(batch_size, (start, edit batch) => {
    invariant every i in 0..originals.size {
      if i < start {
        originals[i] == checked(guesses[i], i, listings, reserves)
      } else {
        originals[i] == guesses[i]
      }
    }

    check_guesses(edit batch, start, listings, reserves)
  })

  match_lookalikes(edit originals, guesses, listings, reserves)
  originals
}

// The listings whose guess was wrong may still repeat each other, as the copies of a revised
// polygon do. They're looked up by all of their vertices.
fn match_lookalikes(
  edit originals: [u32],
  guesses: [u32],
  listings: [Listing],
  reserves: [Reserve],
) {
  proved require are_listed(listings, reserves, 0, reserves.size)
  proved require are_originals(originals, listings, reserves)
  proved require guesses.size == originals.size and are_heads(guesses)
  proved require every i, original in originals { original == i or original == guesses[i] }
  claim are_originals(originals, listings, reserves)

  var firsts = Map<Polygon, u32>()
  for i, listing in listings {
    invariant every polygon, first in firsts {
      first < i and originals[first] == first and listings[first].given(reserves) == polygon
    }

    if originals[i] == guesses[i] { continue }
    originals[i] = firsts.get_or_insert(listing.polygon(reserves), originals[i])
  }
}

inline fn check_guesses(
  edit guesses: [u32],
  start: Size,
  listings: [Listing],
  reserves: [Reserve],
) {
  spec are_right = every listing in listings { listing.is_right(reserves) }

  claim every i in 0..guesses.size {
    if are_right {
      guesses[i] == checked((old guesses)[i], start + i, listings, reserves)
    }
  }

  for i in 0..guesses.size {
    own = start + i
    if guesses[i] == own { continue }
    if listings[guesses[i]].polygon(reserves) != listings[own].polygon(reserves) {
      guesses[i] = u32(own)
    }
  }
}

// A shape whose vertices haven't been copied yet.
type Plan { listing: Listing, reserves: Span, rings: Span, owners: ProofOnly<List<Match>> }

fn plan_shapes(
  listings: [Listing],
  originals: [u32],
  reserves: ProofOnly<List<Reserve>>,
  edit new_lists: NewLists,
) -> List<Plan> fails TooLarge {
  spec move = Move { first_moved: reserves.size }

  proved require are_listed(listings, reserves, 0, reserves.size)
    and are_originals(originals, listings, reserves)
  proved require new_lists.table_size == reserves.size and new_lists.items().is_empty()
  claim every found in new_lists.items() { found.reserve < reserves.size }
  claim if succeeds {
    are_planned(result, reserves) and every listing in listings {
      any plan in result { plan.serves(listing, reserves) }
    }
  }

  claim every table: List<Match> {
    if succeeds and lists.is_table(table, reserves.size) and new_lists.are_in(table, move) {
      every plan in result { plan.is_in(table) }
    }
  }

  next = chain_repeats(originals)
  var plans = List<Plan>(), owners = List<Match>(), ring_count = 0
  plans.reserve_exact(listings.size)
  for i, listing in listings {
    invariant are_planned(plans, reserves) and ring_count == first_ring(plans, plans.size)
    invariant every k, other in listings {
      if originals[k] < i {
        any plan in plans { plan.serves(other, reserves) }
      }
    }

    if originals[i] != i { continue }
    list_owners(i, next, listings, proof_only(originals), edit owners)
    prove every owner in owners {
      owner.reserve < reserves.size
        and has_polygon(reserves, owner.reserve, listing.given(reserves))
    }

    rings = Span(ring_count, listing.ring_count)
    plan = Plan { listing, reserves: new_lists.add(owners), rings, owners: proof_only(owners) }

    plans.push(plan)
    ring_count += listing.ring_count
  }

  plans
}

// Returns the next repeat after each listing, so that each original heads a chain of its repeats,
// in order. The first listing can't be a repeat, so 0 ends a chain.
inline fn chain_repeats(originals: [u32]) -> List<u32> {
  proved require are_heads(originals)
  claim are_chained(result, originals)

  var next = List.filled(originals.size, u32(0))
  for i in reverse 0..originals.size {
    invariant every k in 0..next.size {
      if k >= i or originals[k] == k { is_next(next[k], originals[k], max(k + 1, i), originals) }
    }

    original = originals[i]
    if original != i { (next[i], next[original]) = (next[original], u32(i)) }
  }

  next
}

// Sets `owners` to the reserves of an original listing and its repeats.
inline fn list_owners(
  original: Size,
  next: [u32],
  listings: [Listing],
  originals: ProofOnly<List<u32>>,
  edit owners: List<Match>,
) {
  proved require are_heads(originals)
    and are_chained(next, originals)
    and listings.size == originals.size
  proved require original < originals.size and originals[original] == original
  claim matching.is_plain(owners) and not owners.is_empty()
  claim every k, listing in listings {
    if originals[k] == original { matching.names(owners, listing.reserve) }
  }

  claim every owner in owners { is_owner(listings, originals, original, owner.reserve) } by {
    prove matching.names(owners, owner.reserve)
  }

  claim terminates

  owners.clear()
  var at = original
  loop {
    invariant at < listings.size and originals[at] == original and matching.is_unflagged(owners)
    invariant every k in 0..at {
      if originals[k] == original { matching.names(owners, listings[k].reserve) }
    }

    decreases listings.size - at

    owners.push(matching.inside(listings[at].reserve))
    if next[at] <= at { break }  // That's only so of the 0 that ends a chain.
    at = next[at]
  }

  spec untidy = owners
  matching.tidy(edit owners)
  proof matching.tidying_keeps_the_names(untidy, owners)
  prove matching.names(owners, listings[original].reserve)
}

type Copied { shapes: List<Shape> = [], rings: List<Span> = [] }

// Sets `vertices` to those of all of the plans, on all cores.
fn copy_all(plans: [Plan], reserves: [Reserve], edit vertices: List<Point>) -> Copied
    fails TooLarge {
  proved require are_planned(plans, reserves)
  claim if succeeds { result.shapes.size == plans.size }
  claim every i, plan in plans {
    if succeeds {
      Window { rings: result.rings, first_ring: 0, vertices, first_vertex: 0 }.has_copy(
        result.shapes[i],
        plan,
        reserves,
      )
    }
  }

  batch_count = plans.size.ceil_div(batch_size)
  var starts: List<Int> = [0]
  for batch in 0..batch_count {
    starts.push(
      starts[batch] + plans.chunk_up_to(batch, batch_size).sum(plan => plan.listing.vertex_count)
    )
  }

  vertices = List.filled(Int(to_id(starts[batch_count])) + row_size, Point { x: 0, y: 0 })
  spec var made: List<Copied> = []
  batches = parallel.map_parts(edit vertices, starts, (batch, edit out) => {
    invariant made.size == batch
    invariant every k in 0..batch {
      if are_planned(plans, reserves) {
        made[k].is_batch(plans, k, reserves, vertices[starts[k]..starts[k + 1]], starts[k])
      }
    }

    copied = copy_batch(plans, batch, reserves, starts[batch], edit out)
    spec made = made + [copied]
    copied
  })

  prove batches == made
  var all = Copied {}
  all.shapes.reserve_exact(plans.size)
  for batch, copied in batches {
    invariant all.shapes.size == min(batch * batch_size, plans.size)
      and all.rings.size == first_ring(plans, all.shapes.size)

    proof a_batch_is_appended(
      all,
      copied,
      plans,
      batch,
      reserves,
      vertices,
      starts[batch],
      starts[batch + 1],
    )
    all.shapes.extend(copied.shapes)
    all.rings.extend(copied.rings)
  }

  all
}

// Fills `out`, which is the vertices from `start` on.
fn copy_batch(
  plans: [Plan],
  batch: Size,
  reserves: [Reserve],
  start: Size,
  edit out: [Point],
) -> Copied {
  spec first = batch * batch_size
  spec is_ready = are_planned(plans, reserves) and first <= plans.size

  claim if is_ready { result.is_batch(plans, batch, reserves, out, start) } by {
    unfold result.is_batch(plans, batch, reserves, out, start)
  }

  var copied = Copied {}, at: Size = 0
  for i in batch * batch_size..min((batch + 1) * batch_size, plans.size) {
    invariant at <= out.size and copied.shapes.size == i - first
    invariant if is_ready {
      copied.rings.size == first_ring(plans, i) - first_ring(plans, first)
    }

    spec before = Window {
      rings: copied.rings,
      first_ring: first_ring(plans, first),
      vertices: out[..at],
      first_vertex: start,
    }

    shape = copy_shape(plans[i], reserves, start, edit out, edit at, edit copied.rings)
    spec after = Window { ..before, rings: copied.rings, vertices: out[..at] }
    prove every k, other in copied.shapes {
      if is_ready { after.has_copy(other, plans[first + k], reserves) }
    } by {
      a_copy_is_kept(before, after, other, plans[first + k], reserves)
    }

    copied.shapes.push(shape)
  }

  copied
}

// Copies a polygon's rings to `out`, from `at` on, and moves that past them.
inline fn copy_shape(
  plan: Plan,
  reserves: [Reserve],
  start: Size,
  edit out: [Point],
  edit at: Size,
  edit rings: List<Span>,
) -> Shape {
  spec earlier = plan.rings.start - (old rings).size

  proved require at <= out.size
  claim old at <= at <= out.size
    and (old out)[..old at].is_prefix_of(out[..at])
    and (old rings).is_prefix_of(rings)
  claim if plan.is_right(reserves) {
    rings.size == (old rings).size + plan.rings.count
      and Window { rings, first_ring: earlier, vertices: out[..at], first_vertex: start }.has_copy(
        result, plan, reserves,
      )
  } by {
    unfold all_rings(plan.listing.given(reserves))
  }

  polygon = plan.listing.polygon(reserves)
  first = at
  for number in 0..polygon.holes.size + 1 {
    invariant rings.size == (old rings).size + rings_of(polygon, number).size
    invariant every k, done in rings_of(polygon, number) {
      span = rings[(old rings).size + k]
      span.count == closed(done).size
        and span.start - start >= first
        and has_at(out[..at], closed(done), span.start - start)
    }

    ring = if number == 0 { polygon.outline[..] } else { polygon.holes[number - 1][..] }
    if ring.is_empty() { continue }
    size = closed_size(ring)
    out[at..at + ring.size].copy_from(ring)
    out[at + size - 1] = ring[0]
    rings.push(Span { start: u32(start + at), count: u32(size) })
    at += size
  }

  edge_count = u32(plan.listing.vertex_count - plan.listing.ring_count)
  bounds = Bounds.of_points(out[first..at])

  Shape { bounds, reserves: plan.reserves, rings: plan.rings, edge_count }
}
