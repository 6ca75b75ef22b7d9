test "a tidy list has each reserve once and in order, flagged if it ever was" (
  given: List<(u8, Bool)>,
) {
  var matches =
    given.map(((number, is_on_boundary)) => Match { reserve: number % 32, is_on_boundary })
  var expected = List<Match>()
  for reserve in 0..32 {
    own = matches.filter(found => found.reserve == reserve)
    is_on_boundary = own.any(found => found.is_on_boundary)
    if not own.is_empty() {
      expected.push(Match { reserve: u32(reserve), is_on_boundary })
    }
  }

  tidy(edit matches)
  expect matches == expected
}
