import ./matching { inside }

test "a reserve on either side of the meridian is named, and is sure just if it's sure on both" (
  given: List<(Bool?, Bool?)>,
) {
  var a = List<Match>(), b = List<Match>(), expected = List<Match>()
  for number, (in_a, in_b) in given {
    reserve = u32(number)
    if in_a is some(is_on_boundary) { a.push(Match { reserve, is_on_boundary }) }
    if in_b is some(is_on_boundary) { b.push(Match { reserve, is_on_boundary }) }
    match (in_a, in_b) {
      (none, none) => {}
      (some(false), some(false)) => expected.push(inside(reserve))
      else => expected.push(Match { reserve, is_on_boundary: true })
    }
  }

  expect join_across(a, b) == expected
}
