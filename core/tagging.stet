// Looks up many points or rectangles at once.

import ./answers { Answers, OwnLists, Word }
import ./batches { Tagger }
import ./exact
import ./geometry { Point }
import ./lookup { Contents }
import ./matching { Match }
import ./rectangles { Rectangle }
import ./stages

pub fn tag(contents: Contents, points: [Point]) -> Answers {
  claim never panics
  claim result.size() == points.size
  claim every i, point in points {
    result.list(i) is some(list) and exact.is_answer(list, contents.given, point)
  }

  // The answers outlive the index, so they copy its table, or for a few points just their own
  // lists. Sharing it as a Frozen would keep callers from making an index a constant.
  copies_table = points.size >= contents.lists.size / 4
  batches.tag_all(PointTagger { contents, copies_table }, points)
}

type PointTagger { contents: read Contents, copies_table: Bool }

PointTagger is Tagger {
  spec fn is_answer(self, list: [Match], point: Point) -> Bool {
    exact.is_answer(list, @contents.given, point)
  }

  fn shared_table(self) -> [Match] {
    if @copies_table { @contents.lists } else { [] }
  }

  fn tag_batch(self, points: [Point], edit words: [Word]) -> OwnLists {
    var own = stages.tag_points(@contents, points, edit words)
    if not @copies_table { own.adopt(@contents.lists, edit words) }
    own
  }
}

pub fn tag_rectangles(contents: Contents, rectangles: [Rectangle]) -> Answers {
  claim never panics
  claim result.size() == rectangles.size
  claim every i, rectangle in rectangles {
    result.list(i) is some(list) and exact.is_rectangle_answer(list, contents.given, rectangle)
  }

  batches.tag_all(RectangleTagger { contents }, rectangles)
}

type RectangleTagger { contents: read Contents }

RectangleTagger is Tagger {
  spec fn is_answer(self, list: [Match], rectangle: Rectangle) -> Bool {
    exact.is_rectangle_answer(list, @contents.given, rectangle)
  }

  fn shared_table(self) -> [Match] { [] }

  fn tag_batch(self, rectangles: [Rectangle], edit words: [Word]) -> OwnLists {
    claim every i, rectangle in rectangles {
      result.list(words[i], []) is some(list) and @is_answer(list, rectangle)
    }

    var own = OwnLists()
    for i, rectangle in rectangles {
      invariant own.count() <= i
      invariant every k in 0..i {
        own.list(words[k], []) is some(list) and @is_answer(list, rectangles[k])
      }

      spec before = own
      words[i] = own.add(@contents.find_rectangle(rectangle))
      prove every k in 0..i { own.list(words[k], []) == before.list(words[k], []) }
    }

    own
  }
}
