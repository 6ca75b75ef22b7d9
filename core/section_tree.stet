// Finds the sections of a list that may reach a target, without reading most of the others.
//
// It's a tree of boxes in which a cluster has a band around it as well, if all of its sections need
// one.

import parallel
import ./axis { Axis }
import ./band { Band }
import ./box_tree { BoxTree }
import ./clusters { max_levels }
import ./geometry { Bounds }
import ./sections { Section }
import ./stretches { a_ring_is_in_its_band }

pub type SectionTree {
  pub readonly sections: ProofOnly<List<Section>>,
  boxes: BoxTree,
  // Each level's clusters, as far as the last section that needs a band.
  bands: List<List<Band?>>,
}
  claim @boxes.boxes() == @sections.map(section => section.bounds)
  claim @bands.size <= max_levels
    and every number, level in @bands { is_level(level, number, @sections) }

spec fn is_level(level: [Band?], number: Size, all: [Section]) -> Bool {
  every i, section in all {
    if i >> (2 * number) < level.size and level[i >> (2 * number)] is some(around) {
      is_around(around, section)
    }
  }
}

spec fn is_around(around: Band, section: Section) -> Bool {
  section.strip is some(strip) and every vertex in strip.path { around.holds(vertex) }
}

pub fn SectionTree.new(all: [Section]) -> SectionTree {
  claim result.sections == all

  end = (all.find_last_where(section => section.needs_band()) else -1) + 1
  bands = List.filled_by(end.bit_width().ceil_div(2), level => make_level(all, end, level))
  SectionTree {
    sections: proof_only(all),
    boxes: BoxTree(all.map(section => section.bounds)),
    bands,
  }
}

fn make_level(all: [Section], end: Size, level: Size) -> List<Band?> {
  require level < max_levels
  claim is_level(result, level, all)

  whole_count = clusters.number_at(end, level)
  parallel.filled_by(whole_count, number => {
    band_around(all[clusters.start_of(number, level)..clusters.start_of(number + 1, level)])
  })
}

fn band_around(cluster: [Section]) -> Band? {
  claim if result is some(around) {
    every section in cluster { is_around(around, section) }
  }

  if not cluster.all(section => section.needs_band()) { return none }
  Axis { from, to } = Axis.mean(cluster.map(section => section.require_strip().axis))
  var around = Band.along(from, to)
  for section in cluster { around.widen(section.require_strip().path) }

  around
}

// Passes over as many sections from a position on as one box or band can rule out, and returns the
// position after them.
inline fn SectionTree.skip(self, position: Size, target: Bounds) -> Size {
  proved require position < @sections.size and target.holds(target.low)
  claim never panics
  claim result >= position
  claim every i in position..min(result, @sections.size) { @sections[i].misses(target) }

  next = @boxes.skip(position, target)
  for level in reverse 0..clusters.levels_starting_at(position, @bands.size) {
    number = clusters.number_at(position, level)
    proof clusters.a_cluster_has_its_positions(position, level)
    end = clusters.start_of(number + 1, level)
    if end <= next { break }
    if number < @bands[level].size
        and @bands[level][number] is some(around)
        and around.misses(target) {
      prove every i in position..min(end, @sections.size) { @sections[i].misses(target) } by {
        if @sections[i].strip is some(strip) { a_ring_is_in_its_band(strip.path, around, target) }
      }

      return end
    }
  }

  next
}

// Returns the position of the first section from `start` up to `end` that may reach the target.
internal fn SectionTree.find(self, start: Size, end: Size, target: Bounds) -> Size? {
  proved require end <= @sections.size and target.holds(target.low)
  claim never panics
  claim terminates
  claim if result is some(found) { start <= found < end }
  claim every i in start..(result else end) { @sections[i].misses(target) }

  var position = start
  while position < end {
    invariant every i in start..min(position, end) { @sections[i].misses(target) }
    decreases max(end - position, 0)

    next = @skip(position, target)
    if next == position { return position }
    position = next
  }

  none
}
