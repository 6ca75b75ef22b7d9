test "a union is stored once, and found again after the table has grown" {
  var known = Unions(), stored = 0
  for round in 0..2 {
    for i in 1..500 {
      known.make_room(1)
      union = Union { first: u32(i % 7 + 1), second: u32(i / 7 % 9), third: u32(i / 63) }
      if known.get(union) is none {
        stored += 1
        known.add(union, u32(1000 * round + i))
      }

      expect known.get(union) == u32(i)
    }
  }

  expect stored == 499
}
