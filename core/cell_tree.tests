import random { Rng }
import ./geometry { Point }
import ./ids { Span }
import ./listed { Listed }

// Splits cells at random, and fills each leaf with its position in `leaves`. Each begins as a
// listed leaf does, so that moving it shows which tile it was in.
fn grow(edit draft: Draft, cell: Cell, edit leaves: List<(Cell, Size)>, edit rng: Rng) {
  if cell.scale == 0 or rng.below(4) == 0 {
    size = 2 * rng.between(listed.size / 2 + 1, max_leaf_size / 2)
    var bytes = [u8(0); max_leaf_size]
    for at in 0..size by 2 { bytes.store_le16(at, u16(leaves.size)) }
    Listed { covering: Span { count: u32(leaves.size) }, runs: Span {} }.write(edit bytes)
    leaves.push((cell, size))
    return draft.add_leaf(cell, bytes, size)
  }

  draft.add_split(cell)
  for quarter in 0..4 {
    grow(edit draft, cell.quarter(quarter), edit leaves, edit rng)
  }
}

test "every point is led to the leaf that holds it, and to all of that leaf's bytes" (seed: Int) {
  root = Cell { corner: Point { x: -5, y: 3 }, scale: 5 }
  var leaves = List<(Cell, Size)>(), rng = random.new(seed)
  tiles =
    List.filled_by(3, i => root.quarter(i)) + List.filled_by(4, i => root.quarter(3).quarter(i))
  subtrees = tiles.map(tile => {
    var draft = Draft(tile)
    grow(edit draft, tile, edit leaves, edit rng)
    draft.finish()
  })

  tree = CellTree(root, 2, subtrees, List.filled_by(7, i => Move { runs_by: u32(i) }))
  for x in -5..27 {
    for y in 3..35 {
      point = Point { x: i32(x), y: i32(y) }
      place = tree.locate(root.offset_of(point))
      bytes = tree.bytes[tree.start_of(place)..]
      spans = Listed.read(bytes)
      (cell, size) = leaves[spans.covering.count]
      expect cell.holds(point) and cell == root.subcell_holding(point, place.scale)
      expect tiles[spans.runs.start].holds(point)
      expect bytes.size >= max_leaf_size and bytes.load_le16(size - 2) == spans.covering.count
    }
  }
}

fn Draft.add_filled(edit self, cell: Cell, byte: u8, size: Size) {
  @add_leaf(cell, [byte; max_leaf_size], size)
}

test "the bits, worked by hand" {
  root = Cell { corner: Point { x: 0, y: 0 }, scale: 2 }
  var draft = Draft(root)
  draft.add_split(root)
  draft.add_filled(root.quarter(0), 10, 1)
  draft.add_split(root.quarter(1))
  for quarter in 0..4 {
    draft.add_filled(root.quarter(1).quarter(quarter), u8(20 + quarter), 32)
  }

  draft.add_filled(root.quarter(2), 12, 33)
  draft.add_filled(root.quarter(3), 13, 160)
  tree = draft.finish()
  expect tree.blocks == [
    Block { ones: 0b1111_1001_0, twos: 0b0100_0, fours: 0b1000_0, first_quarter: 1, first_unit: 0 },
  ]

  expect tree.bytes.chunks(32).map(chunk => chunk[0])[..12]
    == [10, 12, 12, 13, 13, 13, 13, 13, 20, 21, 22, 23]
}
