// Why the edges that are passed over needn't be read.

part of stretches

// Whether every edge between any two of the vertices from `first` to `last` would pass a target on
// the same side.
spec fn is_apart(vertices: [Point], first: Int, last: Int, target: Bounds) -> Bool {
  is_to_one_side(vertices, first, last, target, true)
    or is_to_one_side(vertices, first, last, target, false)
}

spec fn is_to_one_side(
  vertices: [Point],
  first: Int,
  last: Int,
  target: Bounds,
  is_west: Bool,
) -> Bool {
  every i, a in vertices {
    every j, b in vertices {
      if first <= i <= j <= last { passes_by(target, a, b, is_west) }
    }
  }
}

proof fn a_boxed_path_is_apart(
  vertices: [Point],
  first: Int,
  last: Int,
  box: Bounds,
  target: Bounds,
) {
  require target.holds(target.low), not box.overlaps(target)
  require every at, vertex in vertices {
    if first <= at <= last { box.holds(vertex) }
  }

  claim is_apart(vertices, first, last, target)

  prove every i, a in vertices {
    every j, b in vertices {
      if first <= i <= j <= last { passes_by(target, a, b, box.high.x < target.low.x) }
    }
  } by {
    // One of the box's sides is the line between them.
    laws.a_box_keeps_an_edge_apart(box, target, a, b)
  }
}

proof fn a_banded_path_is_apart(vertices: [Point], number: Size, around: Band, target: Bounds) {
  spec (first, last) = (number * band_edges, (number + 1) * band_edges)

  require target.holds(target.low), around.misses(target), is_band_around(around, vertices, number)

  claim is_apart(vertices, first, last, target)

  prove every i, a in vertices {
    every j, b in vertices {
      if first <= i <= j <= last { passes_by(target, a, b, around.is_west_of(target)) }
    }
  } by {
    band.a_band_keeps_an_edge_apart(around, target, a, b)
  }
}

proof fn skipped_stretches_are_apart(
  all: Stretches,
  vertices: [Point],
  start: Size,
  end: Size,
  target: Bounds,
) {
  spec (first, last) = (start * stretch_edges, end * stretch_edges)
  spec are_boxed = any box: Bounds {
    not box.overlaps(target) and all.boxes.are_within(start, end, box)
  }

  spec number = start / band_stretches

  require all.are_around(vertices), target.holds(target.low), start < end
  require are_boxed
    or (start % band_stretches == 0
      and end == start + band_stretches
      and number < all.bands.size
      and all.bands[number].misses(target))

  claim is_apart(vertices, first, last, target)

  if not are_boxed {
    a_banded_path_is_apart(vertices, number, all.bands[number], target)
  }

  prove every box: Bounds {
    if not box.overlaps(target) and all.boxes.are_within(start, end, box) {
      is_apart(vertices, first, last, target)
    }
  } by {
    prove every at, vertex in vertices {
      if first <= at <= last { box.holds(vertex) }
    } by {
      stretch = min(at / stretch_edges, end - 1)
      prove is_box_around(all.boxes.boxes()[stretch], vertices, stretch)
    }

    // A box around the stretches' boxes is around their whole path.
    a_boxed_path_is_apart(vertices, first, last, box, target)
  }
}

proof fn a_path_apart_is_like_one_edge(
  vertices: [Point],
  start: Size,
  first: Size,
  last: Size,
  target: Bounds,
) {
  require start <= first <= last < vertices.size, is_apart(vertices, first, last, target)
  decreases last
  claim not path_meets(vertices, first, last, target)
  claim count_path(vertices, start, last, target.low).is_odd
    == (count_path(vertices, start, first, target.low).is_odd
      != crosses_ray(vertices[first], vertices[last], target.low))

  if last > first {
    a_path_apart_is_like_one_edge(vertices, start, first, last - 1, target)
    is_west = is_to_one_side(vertices, first, last, target, true)
    (a, b, c) = (vertices[first], vertices[last - 1], vertices[last])
    prove passes_by(target, a, b, is_west)
      and passes_by(target, b, c, is_west)
      and passes_by(target, a, c, is_west)
  }
}

pub proof fn a_ring_is_in_its_box(vertices: [Point], ring: Span, box: Bounds, target: Bounds) {
  require is_ring(ring, box, vertices), target.holds(target.low), not box.overlaps(target)
  claim relation_to(vertices, ring, target) == :outside

  last = ring.start + ring.count - 1
  a_boxed_path_is_apart(vertices, ring.start, last, box, target)
  a_path_apart_is_like_one_edge(vertices, ring.start, ring.start, last, target)
}

pub proof fn a_ring_is_in_its_band(path: [Point], around: Band, target: Bounds) {
  require not path.is_empty(), path[0] == path[path.size - 1]
  require target.holds(target.low),
    around.misses(target),
    every vertex in path { around.holds(vertex) }
  claim is_clear(path, target)

  prove every a in path {
    every b in path { passes_by(target, a, b, around.is_west_of(target)) }
  } by {
    band.a_band_keeps_an_edge_apart(around, target, a, b)
  }

  a_path_apart_is_like_one_edge(path, 0, 0, path.size - 1, target)
}

pub proof fn a_clear_ring_is_outside(vertices: [Point], ring: Span, path: [Point], target: Bounds) {
  require path.size == ring.count, ring.count > 0, has_at(vertices, path, ring.start)
  claim is_clear(path, target) == (relation_to(vertices, ring, target) == :outside)

  a_copy_counts_the_same(vertices, ring.start, path, 0, path.size - 1, target)
  a_count_is_a_difference(vertices, ring.start, ring.start + ring.count - 1, target.low)
}

pub proof fn a_corner_is_clear_too(path: [Point], target: Bounds) {
  spec corner = Bounds { low: target.low, high: target.low }

  require target.holds(target.low)

  claim if is_clear(path, target) { is_clear(path, corner) }

  prove every at in 0..path.size - 1 {
    if not edge_meets(path, at, target) { not edge_meets(path, at, corner) }
  } by {
    laws.only_the_ends_matter(target, path[at], path[at + 1], target.low)
  }
}

// The line between the halves is an edge of each, so their crossings of it cancel.
pub proof fn a_ring_is_in_its_halves(
  path: [Point],
  i: Size,
  j: Size,
  inner: [Point],
  outer: [Point],
  target: Bounds,
) {
  require i < j < path.size
  require inner == path[i..j + 1] + [path[i]], outer == path[..i + 1] + path[j..]
  require is_clear(inner, target), is_clear(outer, target)
  claim is_clear(path, target)

  a_copy_counts_the_same(path, 0, outer, 0, i, target)
  a_copy_counts_the_same(path, i, inner, 0, j - i, target)
  a_copy_counts_the_same(path, j, outer, i + 1, path.size - 1 - j, target)
  prove crosses_ray(path[i], path[j], target.low) == crosses_ray(path[j], path[i], target.low)
  prove is_odd_up_to(outer, i + 1, target.low)
    == (is_odd_up_to(outer, i, target.low) != crosses_ray(path[i], path[j], target.low))
  prove is_odd_up_to(inner, j - i + 1, target.low)
    == (is_odd_up_to(inner, j - i, target.low) != crosses_ray(path[j], path[i], target.low))
}

spec fn is_odd_up_to(path: [Point], last: Int, point: Point) -> Bool {
  count_path(path, 0, last, point).is_odd
}

proof fn a_count_is_a_difference(path: [Point], first: Int, last: Int, point: Point) {
  require 0 <= first <= last < path.size
  decreases last
  claim count_path(path, first, last, point).is_odd
    == (is_odd_up_to(path, first, point) != is_odd_up_to(path, last, point))

  if last > first { a_count_is_a_difference(path, first, last - 1, point) }
}

// Two paths have `count` edges in common, from the positions i and j.
proof fn a_copy_counts_the_same(
  a: [Point],
  i: Int,
  b: [Point],
  j: Int,
  count: Int,
  target: Bounds,
) {
  require 0 <= i <= i + count < a.size, 0 <= j <= j + count < b.size
  require every k in 0..count + 1 { a[i + k] == b[j + k] }
  decreases count
  claim path_meets(a, i, i + count, target) == path_meets(b, j, j + count, target)
  claim (is_odd_up_to(a, i, target.low) != is_odd_up_to(a, i + count, target.low))
    == (is_odd_up_to(b, j, target.low) != is_odd_up_to(b, j + count, target.low))

  if count > 0 { a_copy_counts_the_same(a, i, b, j, count - 1, target) }
}
