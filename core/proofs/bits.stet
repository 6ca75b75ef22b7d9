// Facts about counting a mask's bits, and visiting them.

part of sides

pub proof fn ones_are_counted(mask: u64, end: Int) {
  require 0 <= end <= row_size
  decreases end
  claim bits_below(mask, end).count_ones() == ones_below(mask, end)

  if end > 0 {
    ones_are_counted(mask, end - 1)
    one_more_is_counted(mask, end - 1)
  }
}

proof fn one_more_is_counted(mask: u64, slot: Int) {
  require 0 <= slot < row_size
  claim bits_below(mask, slot + 1).count_ones()
    == bits_below(mask, slot).count_ones() + Int(has_bit(mask, slot))
}

pub proof fn ones_add_up(mask: u64, first: Int, end: Int) {
  require 0 <= first <= end
  decreases end
  claim ones_below(mask, first) <= ones_below(mask, end) <= ones_below(mask, first) + end - first
  claim if every k in first..end { has_bit(mask, k) } {
    ones_below(mask, end) == ones_below(mask, first) + end - first
  }

  claim if every k in first..end { not has_bit(mask, k) } {
    ones_below(mask, end) == ones_below(mask, first)
  }

  if end > first { ones_add_up(mask, first, end - 1) }
}

pub proof fn the_last_bit_gives_the_width(mask: u64, end: Int) {
  require 0 <= end <= row_size,
    end == 0 or has_bit(mask, end - 1),
    every k in end..row_size { not has_bit(mask, k) }
  claim mask.bit_width() == end
}

// What one step of `Bits` does, if `left` has the bits of a mask that it hasn't visited.
pub proof fn one_bit_is_visited(mask: u64, left: u64, slot: Int) {
  require left != 0, left & ~mask == 0, slot == left.trailing_zeros()
  claim has_bit(mask, slot) and has_bit(left, slot) and all_but_first(left) & ~mask == 0
  claim every k in 0..slot { not has_bit(left, k) }
  claim every k in 0..row_size {
    has_bit(all_but_first(left), k) == (k != slot and has_bit(left, k))
  }

  claim every k in 0..row_size {
    has_bit(mask & ~all_but_first(left), k) == (k == slot or has_bit(mask & ~left, k))
  }
}

pub proof fn one_bit_is_taken(mask: u64, left: u64, slot: Slot) {
  require left != 0, slot == left.trailing_zeros()
  claim mask ^ all_but_first(left) == (mask ^ left) ^ (u64(1) << slot)
}
