import random
import ./building { Options }
import ./lists
import ./outlines { Reserve }
import ./tagging
import ../support/shapes { landscape, sightings }

test "a word leads to its list, in the index's table or its own batch's, however long it is" {
  shared = lists.new_table(5)
  given = [0, 1, 62, 63, 200].map(size => lists.new_table(size).reversed())
  var words = List<Word>(), batches = List<OwnLists>(), expected = List<List<Match>>()
  for list in given {
    var own = OwnLists()
    words.extend([own.add(given[3]), own.add(list), ids.pack(2, 3) else panic("it's short"), 0])
    expected.extend([given[3], list, shared[2..].list(), []])
    batches.push(own)
  }

  answers = Answers(words, 2, shared, batches)
  for i, list in expected { expect answers.at(i) == list }
}

test "lists that have only a hash in common stay apart" {
  (a, b) = (lists.new_table(2), lists.new_table(3))
  var own = OwnLists()
  first = own.add(a)
  own.words.put(hash(b), first)
  second = own.add(b)
  expect own.stored(first) == a and own.stored(second) == b
}

// These have points on boundaries, under piles of any height and in leaves of every kind. They're
// few enough to be one batch of `tag`, and most are there several times.
test "tagging stores at most one copy of each different answer" (seed: Int) {
  var rng = random.new(seed)
  var map = landscape(edit rng, 200)
  places = sightings(edit rng, map, 1 << rng.below(7))
  map += List.filled(rng.below(1 << rng.below(8)), map[rng.below(map.size)])
  rng.shuffle(edit map)

  // These make the index's table so long that the tags don't copy it.
  map.grow_by(rng.below(2) * 4000, Reserve([]))

  options = Options { max_edges: rng.between(12, 100), long_edge_depth: rng.below(6) }
  contents = building.build(map, options)
  points = List.filled_by(rng.between(1, 800), _ => places[rng.below(places.size)])
  answers = tagging.tag(contents, points)
  found = points.map(point => contents.find(point))
  for i, list in found { expect answers.at(i) == list }

  different = Set.of(found).keys()
  expect answers.tables[1..].sum(table => table.size) <= different.sum(list => list.size)
  expect answers.unpacked.sum(spans => spans.size) <= different.size
}
