// The layout that a BoxTree and a SectionTree share.
//
// Each puts the items of a list in *clusters*. At level 0 each item is a cluster, and each four
// consecutive clusters make one at the next level. So a cluster at level n has 4^n items, and
// starts at a multiple of that.

// A list has at most 2^56 items, which is 4^28, and a tree's top level may have four clusters.
pub const max_levels = 28

// Returns the number of the cluster that has the item at a position.
pub inline fn number_at(position: Size, level: Size) -> Size { position >> (2 * level) }

// Returns the position of a cluster's first item.
pub inline fn start_of(number: Int, level: Size) -> Int { number << (2 * level) }

// Returns how many of a tree's levels, from 0 up, have a cluster that starts at a position. A
// search tries just those, since it tried any higher one where that started.
pub inline fn levels_starting_at(position: Size, level_count: Size) -> Size {
  min(position.trailing_zeros() / 2 + 1, level_count)
}

// Returns where to divide some positions in two, so that the largest clusters stay whole. Of those
// after `start` and before `end`, it's the multiple of the greatest power of two.
pub fn dividing_position(start: Size, end: Size) -> Size {
  require start + 1 < end

  var step = 1
  while (start + 1).round_up(2 * step) < end { step *= 2 }
  (start + 1).round_up(step)
}

pub proof fn a_cluster_has_its_positions(position: Size, level: Size) {
  spec number = position >> (2 * level)
  spec end = (number + 1) << (2 * level)

  require level < max_levels

  claim position < end <= position + (1 << (2 * (max_levels - 1)))
  claim every i in position..end { i >> (2 * level) == number }
}
