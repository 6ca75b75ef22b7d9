test "the flagged points are chosen in order, and then thinned" (flags: Each<u8>, size: GroupSize) {
  var chosen = Chosen {}
  chosen.set(flags, size)
  expected = List.filled_by(size, i => u8(i)).filter(i => flags[i] != 0)
  expect chosen.all() == expected
  var kept = 0
  for k in 0..chosen.count {
    i = chosen.positions[k]
    chosen.keep_if(edit kept, i, i % 3 != 0)
  }

  chosen.count = kept
  expect chosen.all() == expected.filter(i => i % 3 != 0)
}
