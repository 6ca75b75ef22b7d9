// Why a few additions join all of a sketch's edges into rings, and its rings into polygons.

part of sketch

// Whether a mask has any bit from the start of a slot's group up to that slot.
spec fn has_any(mask: u64, ends: u64, slot: Int) -> Bool {
  slot >= 0
    and (has_bit(mask, slot) or (not has_bit(ends, slot - 1) and has_any(mask, ends, slot - 1)))
}

// Whether it has an odd number of them.
spec fn has_odd(mask: u64, ends: u64, slot: Int) -> Bool {
  slot >= 0
    and has_bit(mask, slot) != (not has_bit(ends, slot - 1) and has_odd(mask, ends, slot - 1))
}

proof fn any_is_carried(mask: u64, ends: u64, so_far: u64, slot: Int) {
  require so_far == mask | ((so_far & ~ends) <<% 1), 0 <= slot < 64
  decreases slot
  claim has_bit(so_far, slot) == has_any(mask, ends, slot)

  if slot > 0 { any_is_carried(mask, ends, so_far, slot - 1) }
}

proof fn odd_is_carried(mask: u64, ends: u64, odd_so_far: u64, before_group: u64, slot: Int) {
  require odd_so_far ^ (odd_so_far <<% 1) == mask, 0 <= slot < 64
  require before_group == ((odd_so_far & ends) | (before_group & ~ends)) <<% 1
  decreases slot
  claim (has_bit(odd_so_far, slot) != has_bit(before_group, slot)) == has_odd(mask, ends, slot)

  prove has_bit(mask, slot) == (has_bit(odd_so_far, slot) != has_bit(odd_so_far, slot - 1))
  prove has_bit(before_group, slot)
    == has_bit(if has_bit(ends, slot - 1) { odd_so_far } else { before_group }, slot - 1)

  if slot > 0 {
    odd_is_carried(mask, ends, odd_so_far, before_group, slot - 1)
  }
}

proof fn odd_at_the_ends(mask: u64, ends: u64, odd_so_far: u64, carried: u64) {
  spec before_group = carried ^ ~ends

  require odd_so_far ^ (odd_so_far <<% 1) == mask
  require before_group == ((odd_so_far & ends) | (before_group & ~ends)) <<% 1

  claim every slot in 0..64 {
    has_bit((odd_so_far ^ carried) & ends, slot)
      == (has_bit(ends, slot) and has_odd(mask, ends, slot))
  } by {
    odd_is_carried(mask, ends, odd_so_far, before_group, slot)
  }
}

// `refusing` has the end of each ring that neither admits nor touches the point.
proof fn rings_are_groups(slots: Slots, tally: Tally, refusing: u64, slot: Int) {
  spec rings = slots.ring_ends()
  spec reading = slots.read(tally, slot).add(tally.at(slot))

  require slots.is_nested(), 0 <= slot < 64
  require every k in 0..64 {
    has_bit(refusing, k)
      == (has_bit(rings, k)
        and not has_odd(tally.flips, rings, k)
        and not has_any(tally.touches, rings, k))
  }

  decreases slot

  claim reading.ring.is_odd == has_odd(tally.flips, rings, slot)
  claim reading.ring.touches == has_any(tally.touches, rings, slot)
  claim (reading.is_held and not has_bit(refusing, slot))
    != has_any(refusing, slots.polygon_ends(), slot)

  if slot > 0 { rings_are_groups(slots, tally, refusing, slot - 1) }
}
