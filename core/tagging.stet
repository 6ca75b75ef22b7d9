// Looks up many points or rectangles at once.

import parallel
import ./answers { Answers, OwnLists, Word, max_batch_size }
import ./exact { is_answer, is_rectangle_answer }
import ./geometry { Point }
import ./lookup { Contents }
import ./matching { Match }
import ./rectangles { Rectangle }
import ./stages

// There are enough batches to keep the cores evenly busy. More would each store the same unions
// again.
const batch_count = 16
const min_batch_bits = 12

// Divides some observations into batches of 2^n each. Returns n, and where the batches start and
// end.
fn divide(count: Size) -> (Size, List<Int>) {
  claim result.0 <= answers.max_batch_bits and result.1.first() == 0 and result.1.last() == count
  claim every batch in 0..result.1.size - 1 {
    (start, end) = (result.1[batch], result.1[batch + 1])
    0 <= start <= end <= min(start + max_batch_size, count)
      and every i in start..end { i >> result.0 == batch }
  }

  bits = (count / batch_count / 2).bit_width().clamp(min_batch_bits, answers.max_batch_bits)
  (bits, List.filled_by(count.ceil_div(1 << bits) + 1, batch => min(batch << bits, count)))
}

pub fn tag_rectangles(contents: Contents, areas: [Rectangle]) -> Answers {
  claim never panics
  claim result.size() == areas.size
  claim every i, area in areas {
    result.list(i) is some(list) and is_rectangle_answer(list, contents.given, area)
  }

  (batch_bits, bounds) = divide(areas.size)
  var words = List.filled(areas.size, Word(0))
  spec var made: List<OwnLists> = []
  batches = parallel.map_parts(edit words, bounds, (batch, edit batch_words) => {
    // Each word of the earlier batches stands for its answer, in its own batch's lists.
    invariant made.size == batch
    invariant every i in 0..bounds[batch] {
      i >> batch_bits < batch
        and is_rectangle_tag(words[i], made[i >> batch_bits], contents, areas[i])
    }

    prove every i in bounds[batch]..bounds[batch + 1] { i >> batch_bits == batch }
    own = tag_each(contents, areas[bounds[batch]..bounds[batch + 1]], edit batch_words)
    spec made = made + [own]
    prove every i in bounds[batch]..bounds[batch + 1] {
      is_rectangle_tag(batch_words[i - bounds[batch]], own, contents, areas[i])
    }

    own
  })

  // These keep the proof quick and steady.
  proof {
    prove batches == made
    prove every i, area in areas {
      i >> batch_bits < batches.size
        and batches[i >> batch_bits].list(words[i], []) is some(list)
        and is_rectangle_answer(list, contents.given, area)
    } by {
      unfold is_rectangle_tag(words[i], made[i >> batch_bits], contents, area)
    }
  }

  Answers(words, batch_bits, [], batches)
}

fn tag_each(contents: Contents, areas: [Rectangle], edit words: [Word]) -> OwnLists {
  require words.size == areas.size
  proved require areas.size <= max_batch_size
  claim never panics
  claim every i, area in areas { is_rectangle_tag(words[i], result, contents, area) }

  var own = OwnLists()
  for i, area in areas {
    invariant own.count() <= i
    invariant every k in 0..i {
      own.list(words[k], []) is some(list) and is_rectangle_answer(list, contents.given, areas[k])
    }

    spec before = own
    words[i] = own.add(contents.find_rectangle(area))
    prove every k in 0..i { own.list(words[k], []) == before.list(words[k], []) }
  }

  own
}

pub fn tag(contents: Contents, points: [Point]) -> Answers {
  claim never panics
  claim result.size() == points.size
  claim every i, point in points {
    result.list(i) is some(list) and is_answer(list, contents.given, point)
  }

  (batch_bits, bounds) = divide(points.size)
  var words = List.filled(points.size, Word(0))

  // The answers outlive the index, so they copy its table, or for a few points just their own
  // lists. Sharing it as a Frozen would keep callers from making an index a constant.
  copies_table = points.size >= contents.lists.size / 4
  spec shared = if copies_table { contents.lists } else { [] }
  spec var made: List<OwnLists> = []
  batches = parallel.map_parts(edit words, bounds, (batch, edit batch_words) => {
    // Each word of the earlier batches stands for its answer, in its own batch's lists.
    invariant made.size == batch
    invariant every i in 0..bounds[batch] {
      i >> batch_bits < batch
        and is_final_tag(words[i], made[i >> batch_bits], shared, contents, points[i])
    }

    prove every i in bounds[batch]..bounds[batch + 1] { i >> batch_bits == batch }
    own = tag_and_adopt(
      contents,
      points[bounds[batch]..bounds[batch + 1]],
      copies_table,
      edit batch_words,
    )
    spec made = made + [own]
    prove every i in bounds[batch]..bounds[batch + 1] {
      is_final_tag(batch_words[i - bounds[batch]], own, shared, contents, points[i])
    }

    own
  })

  // These keep the proof quick and steady.
  proof {
    prove batches == made
    prove every i, point in points {
      i >> batch_bits < batches.size
        and batches[i >> batch_bits].list(words[i], shared) is some(list)
        and is_answer(list, contents.given, point)
    } by {
      unfold is_final_tag(words[i], made[i >> batch_bits], shared, contents, point)
    }
  }

  Answers(words, batch_bits, if copies_table { contents.lists } else { [] }, batches)
}

fn tag_and_adopt(
  contents: Contents,
  points: [Point],
  copies_table: Bool,
  edit words: [Word],
) -> OwnLists {
  require words.size == points.size
  proved require points.size <= max_batch_size
  claim never panics
  claim every i, point in points {
    is_final_tag(words[i], result, if copies_table { contents.lists } else { [] }, contents, point)
  }

  var own = stages.tag_points(contents, points, edit words)

  if not copies_table { own.adopt(contents.lists, edit words) }
  own
}

// Whether a word stands for a point's answer, given the table that the tags will keep.
spec fn is_final_tag(
  word: Word,
  own: OwnLists,
  shared: [Match],
  contents: Contents,
  point: Point,
) -> Bool {
  opaque

  own.list(word, shared) is some(list) and is_answer(list, contents.given, point)
}

spec fn is_rectangle_tag(word: Word, own: OwnLists, contents: Contents, area: Rectangle) -> Bool {
  opaque

  own.list(word, []) is some(list) and is_rectangle_answer(list, contents.given, area)
}
