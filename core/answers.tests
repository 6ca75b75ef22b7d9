test "a word leads to its list, in the index's table or its own part's, however long it is" {
  shared = lists.new_table(5)
  given = [0, 1, 62, 63, 200].map(size => lists.new_table(size).reversed())
  var words = List<Word>(), parts = List<OwnLists>(), expected = List<List<Match>>()
  for list in given {
    var own = OwnLists()
    words.extend([own.add(given[3]), own.add(list), ids.pack(2, 3) else panic("it's short"), 0])
    expected.extend([given[3], list, shared[2..].list(), []])
    parts.push(own)
  }

  answers = Answers(words, 2, shared, parts)
  for i, list in expected { expect answers.at(i) == list }
}
