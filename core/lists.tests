test "each list is found again at its span, and only new ones that have gaps are stored" {
  var lists = NewLists(5)
  given: List<List<u32>> = [[], [3], [1, 2, 3], [0, 4], [1, 2, 4], [0, 4]]
  spans = given.map(reserves => lists.add(reserves.map(inside)))
  table = new_table(5) + lists.finish()
  expect spans.map(span => span.of(table).map(found => found.reserve)) == given
  expect table.size == 5 + 2 + 3
}
