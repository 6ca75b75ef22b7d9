test "each list is found again at its span, and only new ones that have gaps are stored" {
  var lists = NewLists(5)
  given: List<List<u32>> = [[], [3], [1, 2, 3], [0, 4], [1, 2, 4], [0, 4]]
  spans = given.map(reserves => lists.add(reserves.map(inside)))
  table = new_table(5) + lists.finish()
  expect spans.map(span => span.of(table).map(found => found.reserve)) == given
  expect table.size == 5 + 2 + 3
}

test "a tidy list has each reserve once and in order, flagged if it ever was" (
  given: List<(u8, Bool)>,
) {
  var matches =
    given.map(((number, is_on_boundary)) => Match { reserve: number % 32, is_on_boundary })
  var expected = List<Match>()
  for reserve in 0..32 {
    own = matches.filter(found => found.reserve == reserve)
    is_on_boundary = own.any(found => found.is_on_boundary)
    if not own.is_empty() {
      expected.push(Match { reserve: u32(reserve), is_on_boundary })
    }
  }

  tidy(edit matches)
  expect matches == expected
}

test "a reserve on either side of the meridian is named, and is sure just if it's sure on both" (
  given: List<(Bool?, Bool?)>,
) {
  var a = List<Match>(), b = List<Match>(), expected = List<Match>()
  for number, (in_a, in_b) in given {
    reserve = u32(number)
    if in_a is some(is_on_boundary) { a.push(Match { reserve, is_on_boundary }) }
    if in_b is some(is_on_boundary) { b.push(Match { reserve, is_on_boundary }) }
    match (in_a, in_b) {
      (none, none) => {}
      (some(false), some(false)) => expected.push(inside(reserve))
      else => expected.push(Match { reserve, is_on_boundary: true })
    }
  }

  expect join_across(a, b) == expected
}
