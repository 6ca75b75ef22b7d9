// Finds the pieces of a list that may reach an area, without reading most of the others.
//
// It's a tree of boxes in which a group has a band around it as well, if all of its pieces need
// one.

import parallel
import ./axis { Axis }
import ./band { Band }
import ./box_tree { BoxTree, a_box_has_its_positions }
import ./geometry { Bounds }
import ./pieces { Piece }
import ./stretches { a_ring_is_in_its_band }

pub type PieceTree {
  pub readonly pieces: ProofOnly<List<Piece>>,
  boxes: BoxTree,
  // A band at level n is around 4^n pieces. No level goes past the last that needs one.
  bands: List<List<Band?>>,
}
  claim @boxes.boxes() == @pieces.map(piece => piece.bounds)
  claim @bands.size <= 28 and every number, level in @bands { is_level(level, number, @pieces) }

spec fn is_level(level: [Band?], number: Size, all: [Piece]) -> Bool {
  every i, piece in all {
    if i >> (2 * number) < level.size and level[i >> (2 * number)] is some(around) {
      is_around(around, piece)
    }
  }
}

spec fn is_around(around: Band, piece: Piece) -> Bool {
  piece.needs_band() and every vertex in piece.path { around.holds(vertex) }
}

pub fn PieceTree.new(all: [Piece]) -> PieceTree {
  claim result.pieces == all

  end = (all.find_last_where(piece => piece.needs_band()) else -1) + 1
  bands = List.filled_by(end.bit_width().ceil_div(2), level => make_level(all, end, level))
  PieceTree { pieces: proof_only(all), boxes: BoxTree(all.map(piece => piece.bounds)), bands }
}

fn make_level(all: [Piece], end: Size, level: Size) -> List<Band?> {
  require level < 28
  claim is_level(result, level, all)

  shift = 2 * level
  parallel.filled_by(
    end >> shift,
    number => band_around(all[number << shift..(number + 1) << shift]),
  )
}

fn band_around(group: [Piece]) -> Band? {
  claim if result is some(around) {
    every piece in group { is_around(around, piece) }
  }

  if not group.all(piece => piece.needs_band()) { return none }
  Axis { from, to } = Axis.mean(group.map(piece => piece.axis))
  var around = Band.along(from, to)
  for piece in group { around.widen(piece.path) }

  around
}

// Passes over as many pieces from a position on as one box or band can rule out, and returns the
// position after them.
inline fn PieceTree.skip(self, position: Size, area: Bounds) -> Size {
  proved require position < @pieces.size and area.holds(area.low)
  claim never panics
  claim result >= position
  claim every i in position..min(result, @pieces.size) { @pieces[i].misses(area) }

  next = @boxes.skip(position, area)
  for level in reverse 0..min(position.trailing_zeros() / 2 + 1, @bands.size) {
    number = position >> (2 * level)
    proof a_box_has_its_positions(position, level)
    end = (number + 1) << (2 * level)
    if end <= next { break }
    if number < @bands[level].size
        and @bands[level][number] is some(around)
        and around.misses(area) {
      prove every i in position..min(end, @pieces.size) { @pieces[i].misses(area) } by {
        a_ring_is_in_its_band(@pieces[i].path, around, area)
      }

      return end
    }
  }

  next
}

// Returns the position of the first piece from `start` up to `end` that may reach the area.
internal fn PieceTree.find(self, start: Size, end: Size, area: Bounds) -> Size? {
  proved require end <= @pieces.size and area.holds(area.low)
  claim never panics
  claim terminates
  claim if result is some(found) { start <= found < end }
  claim every i in start..(result else end) { @pieces[i].misses(area) }

  var position = start
  while position < end {
    invariant every i in start..min(position, end) { @pieces[i].misses(area) }
    decreases max(end - position, 0)

    next = @skip(position, area)
    if next == position { return position }
    position = next
  }

  none
}
