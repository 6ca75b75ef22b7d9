// What a search needs to know of a ring, to pass over it unread.
//
// A box will do for most rings. But the box around a long, thin one may be nearly empty, and
// thousands of those can overlap where none of the rings do. One that bends is cut into sections
// that are nearly straight, so that a narrow band will go around each.

import ./axis { Axis, Extremes }
import ./crowds { find_crowded, rough_area }
import ./geometry { Bounds, Point, distance }
import ./ids { Span }
import ./outlines { Outlines, is_ring }
import ./stretches { is_clear, relation_to }

// Where a section came from, as positions among all of the outlines' shapes and all of their rings.
pub data Source { shape: u32 = 0, ring: u32 = 0 }

pub type Section {
  pub readonly source: Source,
  pub readonly bounds: Bounds,
  // It only has this if it needs a band. Few do, and the Box keeps the rest small to sort.
  pub readonly strip: Box<Strip>?,
}

// A thin, closed path, and the line along which it runs.
pub data Strip { path: List<Point>, axis: Axis }
  where not path.is_empty() and path[0] == path[path.size - 1]

pub fn Section.needs_band(self) -> Bool { @strip is not none }

pub inline fn Section.require_strip(self) -> read Strip { @strip else panic("it needs a band") }

pub spec fn Section.misses(self, target: Bounds) -> Bool {
  opaque

  not @bounds.overlaps(target) or (@strip is some(strip) and is_clear(strip.path, target))
}

// Whether a ring needn't be read for any target that the section misses.
pub spec fn Section.stands_for(self, vertices: [Point], ring: Span) -> Bool {
  opaque

  every target: Bounds {
    if target.holds(target.low) and @misses(target) {
      relation_to(vertices, ring, target) == :outside
    }
  }
}

// Returns a section for the whole of each source's ring, given the box around each.
internal fn sections_of(sources: [Source], boxes: [Bounds], outlines: Outlines) -> List<Section> {
  require boxes.size == sources.size
  claim result.size == sources.size
  claim every i, section in result {
    section.source == sources[i]
      and if outlines.rings.get(sources[i].ring) is some(ring)
          and is_ring(ring, boxes[i], outlines.vertices) {
            section.stands_for(outlines.vertices, ring)
          }
  }

  rings = sources.map(source => outlines.rings[source.ring])
  crowded = find_crowded(rings, boxes, outlines.vertices)
  List.filled_by(rings.size, i => {
    Section(sources[i], outlines.vertices, rings[i], boxes[i], crowded[i])
  })
}

internal fn Section.new(
  source: Source,
  vertices: [Point],
  ring: Span,
  bounds: Bounds,
  needs_band: Bool,
) -> Section {
  claim result.source == source
  claim if is_ring(ring, bounds, vertices) { result.stands_for(vertices, ring) } by {
    prove every target: Bounds {
      if target.holds(target.low) and result.misses(target) {
        relation_to(vertices, ring, target) == :outside
      }
    } by {
      if bounds.overlaps(target) and result.strip is some(strip) {
        stretches.a_clear_ring_is_outside(vertices, ring, strip.path, target)
      } else {
        stretches.a_ring_is_in_its_box(vertices, ring, bounds, target)
      }
    }
  }

  if needs_band {
    path = ring.of(vertices)
    Section { source, bounds, strip: Box.of(Strip { path, axis: Axis.of_path(path) }) }
  } else {
    Section { source, bounds, strip: none }
  }
}

// A section is straight enough if the band around it has at most this many times its area.
const straightness = 8.0

// So a ring has at most 32 sections.
const max_cut_depth = 5

// Returns nearly straight sections, one of which reaches each target that this one does.
internal fn Section.cut_up(take self, depth: Size = max_cut_depth) -> List<Section> {
  claim not result.is_empty() and every section in result { section.source == (old self).source }
  claim every target: Bounds {
    if target.holds(target.low) and every section in result { section.misses(target) } {
      (old self).misses(target)
    }
  }

  decreases depth

  if depth == 0 or not @needs_band() { return [self] }
  (i, j) = @require_strip().find_cut() else return [self]
  (inner, outer) = @cut(i, j)

  // allow(deep-input): it starts from `max_cut_depth`.
  inner.cut_up(depth - 1) + outer.cut_up(depth - 1)
}

// Cuts it along the line between two of its vertices. Any two give the right answers.
fn Section.cut(self, i: Size, j: Size) -> (Section, Section) {
  require @strip is some(strip) and i < j < strip.path.size
  claim result.0.source == @source and result.1.source == @source
  claim every target: Bounds {
    if target.holds(target.low) and result.0.misses(target) and result.1.misses(target) {
      @misses(target)
    }
  }

  path = @require_strip().path[..]
  inner = path[i..j + 1] + [path[i]]
  outer = path[..i + 1] + path[j..]
  prove every target: Bounds {
    if is_clear(inner, target) and is_clear(outer, target) { is_clear(path, target) }
  } by {
    stretches.a_ring_is_in_its_halves(path, i, j, inner, outer, target)
  }

  (Section.of_path(@source, inner), Section.of_path(@source, outer))
}

fn Section.of_path(source: Source, path: [Point]) -> Section {
  require path.size >= 2, path[0] == path[path.size - 1]
  claim result.source == source
  claim every target: Bounds {
    if target.holds(target.low) and result.misses(target) { is_clear(path, target) }
  }

  Section(source, path, Span { count: u32(path.size) }, Bounds.of_points(path), needs_band: true)
}

// Returns the positions of two vertices that face each other across a bend, if it has one.
fn Strip.find_cut(self) -> (Size, Size)? {
  Extremes { left, right, ahead, behind } = @axis.find_extremes(@path)
  band_area = @axis.aside(@path[left]) - @axis.aside(@path[right])
  if F64(band_area) <= straightness * rough_area(@path) { return none }

  // Two of the extremes may be its tips, where there's no shortcut.
  shortcuts = [left, right, ahead, behind].map(from => best_shortcut(@path, from))
  best = shortcuts.max_by(shortcut => shortcut.gain) else panic("there are four")
  if best.gain < straightness { return none }
  (min(best.from, best.to), max(best.from, best.to))
}

// Going around a ring, either way, is at least `gain` times as far.
type Shortcut { from: Size, to: Size, gain: F64 }

fn best_shortcut(path: [Point], from: Size) -> Shortcut {
  var walked: List<F64> = [0.0]
  for i in 1..path.size {
    walked.push(walked[i - 1] + F64(distance(path[i - 1], path[i])))
  }

  var best = Shortcut { from, to: from, gain: 0.0 }
  for to, vertex in path {
    one_way = (walked[to] - walked[from]).abs()
    around = min(one_way, walked[path.size - 1] - one_way)
    gain = around / F64(distance(path[from], vertex) + 1)
    if gain > best.gain { best = Shortcut { from, to, gain } }
  }

  best
}
