// Picks the rings that are worth a band, which takes much longer to build than a box. The choice
// changes no answer.

import parallel
import ./box_tree { BoxTree, sort_key }
import ./geometry { Bounds, Point }
import ./ids { Span }

// A search of a million scattered boxes takes fewer steps than this.
const max_steps = 128

// Reading even a short ring takes as long as this many.
const steps_to_read = 4

// Says of each ring whether it's thin, and among so many thin ones that their boxes are slow.
pub fn find_crowded(rings: [Span], boxes: [Bounds], vertices: [Point]) -> List<Bool> {
  require boxes.size == rings.size

  if rings.size * steps_to_read <= max_steps { return List.filled(rings.size, false) }

  are_thin = parallel.filled_by(rings.size, i => is_thin(rings[i].of(vertices), boxes[i]))
  var thin_boxes = List<Bounds>()
  for i, box in boxes {
    if are_thin[i] { thin_boxes.push(box) }
  }

  parallel.sort_by_int(edit thin_boxes, sort_key)
  tree = BoxTree(thin_boxes)
  parallel.filled_by(rings.size, i => are_thin[i] and is_slow_at(tree, middle_of(boxes[i])))
}

// A ring is thin if the square around it has over this many times its area.
const thinness = 32.0

fn is_thin(path: [Point], box: Bounds) -> Bool {
  width = F64(max(Int(box.high.x) - box.low.x, Int(box.high.y) - box.low.y))
  thinness * rough_area(path) < width * width
}

// Where a ring crosses itself, the areas of its loops may cancel.
pub fn rough_area(path: [Point]) -> F64 {
  var doubled: i128 = 0
  for i in 1..path.size {
    (a, b) = (path[i - 1], path[i])
    doubled += i128(Int(a.x) * b.y - Int(b.x) * a.y)
  }

  F64(doubled).abs() / 2.0
}

fn middle_of(box: Bounds) -> Point {
  Point { x: i32((Int(box.low.x) + box.high.x) / 2), y: i32((Int(box.low.y) + box.high.y) / 2) }
}

fn is_slow_at(tree: BoxTree, point: Point) -> Bool {
  var position = 0, steps = 0
  while position < tree.size() and steps <= max_steps {
    next = tree.skip(position, Bounds { low: point, high: point })
    steps += if next == position { steps_to_read } else { 1 }
    position = max(next, position + 1)
  }

  steps > max_steps
}
