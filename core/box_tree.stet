// Passes over the boxes of a list that miss a target, without reading most of them.
//
// Each four consecutive boxes have a box around them, each four of those have another, and so on.
// Any order gives the right answers, but they're only quick if boxes that are near each other in
// the list are near each other on the map.

import ./clusters { max_levels }
import ./geometry { Bounds }

// Each level has a box around each of its clusters, so the first is the boxes themselves.
pub type BoxTree { levels: List<List<Bounds>> }
  claim 1 <= @levels.size <= max_levels
  claim every number, level in @levels { is_level(level, number, @levels[0]) }

pub spec fn BoxTree.boxes(self) -> [Bounds] {
  if @levels.is_empty() { [] } else { @levels[0] }
}

pub fn BoxTree.size(self) -> Size { @levels[0].size }

spec fn is_level(level: [Bounds], number: Size, boxes: [Bounds]) -> Bool {
  every i, box in boxes {
    i >> (2 * number) < level.size and level[i >> (2 * number)].covers(box)
  }
}

// Whether a box is around all of the tree's from `start` up to `end`.
pub spec fn BoxTree.are_within(self, start: Int, end: Int, around: Bounds) -> Bool {
  every i, box in @boxes() {
    if start <= i < end { around.covers(box) }
  }
}

pub fn BoxTree.new(take boxes: List<Bounds>) -> BoxTree {
  claim result.boxes() == old boxes

  var levels: List<List<Bounds>> = [boxes]
  while levels[levels.size - 1].size > 4 {
    invariant levels[levels.size - 1].size <= 1 << (2 * (max_levels - levels.size))

    above = join_fours(levels[levels.size - 1])
    proof levels_stack(above, levels[levels.size - 1], levels.size - 1, levels[0])
    levels.push(above)
  }

  BoxTree { levels }
}

proof fn levels_stack(above: [Bounds], level: [Bounds], number: Size, boxes: [Bounds]) {
  require number < max_levels, is_level(level, number, boxes), is_level(above, 1, level)
  claim is_level(above, number + 1, boxes)
}

fn join_fours(boxes: [Bounds]) -> List<Bounds> {
  claim result.size == boxes.size.ceil_div(4) and is_level(result, 1, boxes)

  List.filled_by(boxes.size.ceil_div(4), i => join_all(boxes.chunk_up_to(i, 4)))
}

fn join_all(boxes: [Bounds]) -> Bounds {
  claim every box in boxes { result.covers(box) }

  var joined = boxes[0]
  for box in boxes { joined = joined.joined(box) }

  joined
}

// Passes over as many boxes from a position on as one test can rule out, and returns the position
// after them. They're all beyond the same side of the target. There are none if the first overlaps
// it.
internal inline fn BoxTree.skip(self, position: Size, target: Bounds) -> Size {
  proved require position < @boxes().size
  claim never panics
  claim result >= position
  claim result == position or any around: Bounds {
    not around.overlaps(target) and @are_within(position, result, around)
  }

  for level in reverse 0..clusters.levels_starting_at(position, @levels.size) {
    number = clusters.number_at(position, level)
    proof clusters.a_cluster_has_its_positions(position, level)
    if not @levels[level][number].overlaps(target) { return clusters.start_of(number + 1, level) }
  }

  position
}

// Sorting boxes by this puts most of them near their neighbors on the map. It's the place of a
// box's middle along a Z-order curve.
pub fn sort_key(box: Bounds) -> Int {
  spread(coarse_middle(box.low.x, box.high.x)) + 2 * spread(coarse_middle(box.low.y, box.high.y))
}

// It has 31 bits, so that two fit in an Int.
fn coarse_middle(low: i32, high: i32) -> Int { (Int(low) + high + (1 << 32)) >> 2 }

// Moves each bit to twice its position.
fn spread(number: Int) -> Int {
  require 0 <= number < 1 << 31

  var bits = (number | (number << 16)) & 0x0000_ffff_0000_ffff
  bits = (bits | (bits << 8)) & 0x00ff_00ff_00ff_00ff
  bits = (bits | (bits << 4)) & 0x0f0f_0f0f_0f0f_0f0f
  bits = (bits | (bits << 2)) & 0x3333_3333_3333_3333
  (bits | (bits << 1)) & 0x1555_5555_5555_5555
}
