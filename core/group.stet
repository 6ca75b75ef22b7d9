// Room for working on a group of points, a stage at a time.

import masks
import ./sides { Bits, all_but_first }

// A point's position in its group is a byte, so indexing by one needs no guard.
pub const group_size = 256

pub type GroupSize = Int where 0 <= it <= group_size

// Something about each of a group's points.
pub type Each<T> = [T; group_size]

// The positions of some of a group's points.
pub data Chosen { positions: Each<u8> = [0; group_size], count: GroupSize = 0 }

pub inline fn Chosen.all(self) -> [u8] { @positions[..@count] }

pub spec fn Chosen.has(self, position: Int) -> Bool {
  any k in 0..@count { @positions[k] == position }
}

// Whether the positions are in order, and so each is there once.
pub spec fn Chosen.is_ordered(self) -> Bool {
  every j in 0..@count {
    every k in 0..j { @positions[k] < @positions[j] }
  }
}

// Chooses those of the first `size` points whose flag is set.
pub inline fn Chosen.set(edit self, flags: Each<u8>, size: GroupSize) {
  claim every i in 0..group_size { @has(i) == (i < size and flags[i] != 0) }
  claim @is_ordered() and @count <= size
  claim never panics

  var count = 0
  spec var next = 0
  for start in 0..size by 64 {
    invariant next <= start and are_chosen(@positions, count, flags, size, next, start)

    row = flags[start..start + 64]
    in_group = u64.max_value() >> max(start + 64 - size, 0)
    flagged = masks.bitmask_x64(i => row[i] != 0) & in_group

    spec var left = flagged
    for i in Bits(flagged) {
      invariant left == _rest.left and left & ~flagged == 0
      invariant every k in 0..64 {
        has_bit(left, k) == (start + k >= next and has_bit(flagged, k))
      }

      invariant next <= start + 64
        and are_chosen(@positions, count, flags, size, next, max(next, start))

      proof sides.one_bit_is_visited(flagged, left, i)
      prove every k in max(next, start)..start + i { flags[k] == 0 } by {
        prove not has_bit(left, k - start)
      }

      @positions[count] = u8(start + i)
      count += 1
      spec left = all_but_first(left)
      spec next = start + i + 1
    }
  }

  @count = count
}

// Whether the first `count` positions are those that are flagged before `end`, and are before
// `next`.
spec fn are_chosen(
  positions: Each<u8>,
  count: Int,
  flags: Each<u8>,
  size: Int,
  next: Int,
  end: Int,
) -> Bool {
  0 <= count <= next <= min(size, group_size)
    and (every j in 0..count {
      positions[j] < next and positions[j] < size and flags[positions[j]] != 0
    })
    and (every j in 0..count {
      every k in 0..j { positions[k] < positions[j] }
    })
    and every i in 0..min(end, min(size, group_size)) {
      flags[i] == 0 or any k in 0..count { positions[k] == i }
    }
}

// For a loop that thins them out. It keeps a position as the next of `kept` if `is_kept`, and
// doesn't branch on that.
pub inline fn Chosen.keep_if(edit self, edit kept: Int, position: u8, is_kept: Bool) {
  @positions[kept] = position
  kept += Int(is_kept)
}
