// Finds the boxes of a list that overlap an area, without reading most of the others.
//
// Each four consecutive boxes have a box around them, each four of those have another, and so on.
// Any order gives the right answers, but they're only quick if boxes that are near each other in
// the list are near each other on the map.

import ./geometry { Bounds }

// The first level is the boxes themselves. A box at level n is around 4^n of them.
pub type BoxTree { levels: List<List<Bounds>> }

pub fn BoxTree.new(take boxes: List<Bounds>) -> BoxTree {
  var levels: List<List<Bounds>> = [boxes]
  while levels[levels.size - 1].size > 4 { levels.push(join_fours(levels[levels.size - 1])) }

  BoxTree { levels }
}

fn join_fours(boxes: [Bounds]) -> List<Bounds> {
  List.filled_by(boxes.size.ceil_div(4), i => join_all(boxes.chunk_up_to(i, 4)))
}

fn join_all(boxes: [Bounds]) -> Bounds {
  var joined = boxes[0]
  for box in boxes { joined = joined.joined(box) }

  joined
}

// Passes over as many boxes from a position on as one test can rule out, and returns the position
// after them. They're all beyond the same side of the area. There are none if the first overlaps
// it.
pub inline fn BoxTree.skip(self, position: Size, area: Bounds) -> Size {
  // A higher box would start before the position, so a search from there has tried it already.
  highest = min(position.trailing_zeros() / 2, @levels.size - 1)
  for level in reverse 0..highest + 1 {
    number = position >> (2 * level)
    if not @levels[level][number].overlaps(area) { return (number + 1) << (2 * level) }
  }

  position
}

// Returns the position of the first box from `start` up to `end` that overlaps the area.
pub fn BoxTree.find(self, start: Size, end: Size, area: Bounds) -> Size? {
  var position = start
  while position < end {
    next = @skip(position, area)
    if next == position { return position }
    position = next
  }

  none
}

// Sorting boxes by this puts most of them near their neighbors on the map. It's the place of a
// box's middle along a Z-order curve.
pub fn sort_key(box: Bounds) -> Int {
  spread(coarse_middle(box.low.x, box.high.x)) + 2 * spread(coarse_middle(box.low.y, box.high.y))
}

// It has 31 bits, so that two fit in an Int.
fn coarse_middle(low: i32, high: i32) -> Int { (Int(low) + high + (1 << 32)) >> 2 }

// Moves each bit to twice its position.
fn spread(number: Int) -> Int {
  require 0 <= number < 1 << 31

  var bits = (number | (number << 16)) & 0x0000_ffff_0000_ffff
  bits = (bits | (bits << 8)) & 0x00ff_00ff_00ff_00ff
  bits = (bits | (bits << 4)) & 0x0f0f_0f0f_0f0f_0f0f
  bits = (bits | (bits << 2)) & 0x3333_3333_3333_3333
  (bits | (bits << 1)) & 0x1555_5555_5555_5555
}
