import random { Rng }

// Splits cells at random, and stores each leaf as its own value.
fn grow(edit draft: Draft<Cell>, cell: Cell, edit rng: Rng) {
  if cell.scale == 0 or rng.below(4) == 0 { return draft.add_leaf(cell, cell) }
  draft.add_split(cell)
  for quarter in 0..4 { grow(edit draft, cell.quarter(quarter), edit rng) }
}

test "every point is led to the leaf that holds it, alone or in a group" (seed: Int) {
  root = Cell { corner: Point { x: -5, y: 3 }, scale: 5 }
  var draft = Draft<Cell>.new(root), rng = random.new(seed)
  grow(edit draft, root, edit rng)
  tree = draft.finish()
  for x in -6..28 {
    column = List.filled_by(34, i => Point { x: i32(x), y: i32(2 + i) })
    together = tree.locate_group(column)
    for i, point in column {
      expect together[i] == tree.locate(point)
      expect (together[i] is none) == not root.holds(point)
      if together[i] is some(location) {
        cell = tree.leaves[location.position]
        expect cell.holds(point) and cell == root.part_holding(point, location.scale)
      }
    }
  }
}

test "the bits, worked by hand" {
  root = Cell { corner: Point { x: 0, y: 0 }, scale: 2 }
  var draft = Draft<Int>.new(root)
  draft.add_split(root)
  draft.add_leaf(root.quarter(0), 10)
  draft.add_split(root.quarter(1))
  for quarter in 0..4 {
    draft.add_leaf(root.quarter(1).quarter(quarter), 20 + quarter)
  }

  draft.add_leaf(root.quarter(2), 12)
  draft.add_leaf(root.quarter(3), 13)
  tree = draft.finish()
  expect tree.blocks == [Block { bits: 0b0000_0010_1, splits_before: 0 }]
  expect tree.leaves == [10, 12, 13, 20, 21, 22, 23]
}
