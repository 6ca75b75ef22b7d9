// Room for working on a group of points, a stage at a time.

import masks
import ./sides { Bits }

// A point's position in its group is a byte, so indexing by one needs no guard.
pub const group_size = 256

pub type GroupSize = Int where 0 <= it <= group_size

// Something about each of a group's points.
pub type Each<T> = [T; group_size]

// The positions of some of a group's points.
pub data Chosen { positions: Each<u8> = [0; group_size], count: GroupSize = 0 }

pub inline fn Chosen.all(self) -> [u8] { @positions[..@count] }

// Chooses those of the first `size` points whose flag is set.
pub inline fn Chosen.set(edit self, flags: Each<u8>, size: GroupSize) {
  var count = 0
  for start in 0..size by 64 {
    row = flags[start..start + 64]
    in_group = u64.max_value() >> max(start + 64 - size, 0)
    for i in Bits(masks.bitmask_x64(i => row[i] != 0) & in_group) {
      @positions[count] = u8(start + i)
      count += 1
    }
  }

  @count = count
}

// Visits each chosen point, and keeps those for which `visit` returns true. It doesn't branch on
// that.
pub inline fn Chosen.retain(edit self, visit: fn(u8) -> Bool) {
  var kept = 0
  for k in 0..@count {
    position = @positions[k]
    @positions[kept] = position
    kept += Int(visit(position))
  }

  @count = kept
}
