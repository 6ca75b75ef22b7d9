// Looks up many points at once.
//
// A lookup mostly waits for memory, and takes branches that can't be predicted. So a group of
// points goes through each stage together: their loads overlap, and the points that need a later
// stage are gathered into a list with no branch.

import parallel
import ./answers { Answers, OwnLists, Word }
import ./cell_tree { CellTree, Place }
import ./geometry { Point }
import ./ids { Span }
import ./listed { is_listed }
import ./lists { Match }
import ./lookup { Contents }
import ./sketch { Sketch, Tally }
import ./unions { Union, Unions }

// There are enough parts to keep the cores evenly busy. More would each store the same unions
// again.
const part_count = 16
const min_part_bits = 12

pub fn tag(contents: Contents, points: [Point]) -> Answers {
  part_bits = (points.size / part_count / 2).bit_width().clamp(min_part_bits, answers.max_part_bits)
  bounds = List.filled_by(
    points.size.ceil_div(1 << part_bits) + 1,
    part => min(part << part_bits, points.size),
  )
  var words = List.filled(points.size, Word(0))
  parts = parallel.map_parts(edit words, bounds, (part, edit part_words) => {
    tag_part(contents, points[bounds[part]..bounds[part + 1]], edit part_words)
  })

  Answers(words, part_bits, contents.lists, parts)
}

const group_size = 512

// How many points ahead of the one being tested a leaf is asked for.
const lead = 16

// One of a group's points, and the cell that it has reached.
type Descent { which: u32 = 0, number: u32 = 0, scale: u32 = 0 }

// One of a group's points, and its leaf.
type Visit { which: u32 = 0, scale: u32 = 0, start: Size = 0 }

// A point that needs real vertices.
type Doubt { visit: Visit = Visit {}, tally: Tally = Tally { flips: 0, unsure: 0, west: 0 } }

// A point that's in more than one list of reserves.
type Overlap { visit: Visit = Visit {}, holders: u64 = 0 }

type Tagger {
  own: OwnLists = OwnLists(),
  unions: Unions = Unions(),
  // The rest is scratch space for a group.
  descents: List<Descent>,
  leaves: List<Descent>,
  visits: List<Visit>,
  doubts: List<Doubt>,
  overlaps: List<Overlap>,
  keys: List<Union>,
  matches: List<Match> = [],
}

fn tag_part(contents: Contents, points: [Point], edit words: [Word]) -> OwnLists {
  room = min(points.size, group_size)
  var tagger = Tagger {
    descents: List.filled(room, Descent {}),
    leaves: List.filled(room, Descent {}),
    visits: List.filled(room, Visit {}),
    doubts: List.filled(room, Doubt {}),
    overlaps: List.filled(room + 1, Overlap {}),
    keys: List.filled(room, Union { first: 0, second: 0, third: 0 }),
  }

  for start in 0..points.size by group_size {
    end = min(start + group_size, points.size)
    tagger.tag_group(contents, points[start..end], edit words[start..end])
  }

  tagger.own
}

fn Tagger.tag_group(edit self, contents: Contents, points: [Point], edit words: [Word]) {
  count = descend(contents.tree, points, edit @descents, edit @leaves, edit @visits)
  (doubt_count, sure_overlaps) =
    test_leaves(contents, points, @visits[..count], edit words, edit @doubts, edit @overlaps)
  overlap_count = @settle(contents, points, doubt_count, sure_overlaps, edit words)
  @unite(contents, points, overlap_count, edit words)
}

// Sets a visit for each point that's on the map, and returns how many there are.
simd fn descend(
  tree: CellTree,
  points: [Point],
  edit descents: [Descent],
  edit leaves: [Descent],
  edit visits: [Visit],
) -> Size {
  var count = 0
  for which, point in points {
    if not tree.root.holds(point) { continue }
    place = tree.shortcut(point)
    descents[count] = Descent {
      which: u32(which),
      number: u32(place.number),
      scale: u32(place.scale),
    }

    count += 1
  }

  var left = count, done = 0
  while left > 0 {
    var kept = 0
    for i in 0..left {
      descent = descents[i]
      place = Place { number: descent.number, scale: descent.scale }
      is_split = tree.is_split(place)
      next = tree.quarter(place, points[descent.which])
      leaves[done] = descent
      descents[kept] = Descent {
        ..descent,
        number: u32.wrap(next.number),
        scale: u32.wrap(next.scale),
      }

      kept += Int(is_split)
      done += Int(not is_split)
    }

    left = kept
  }

  for i, leaf in leaves[..count] {
    visits[i] = Visit {
      which: leaf.which,
      scale: leaf.scale,
      start: tree.start_of(Place { number: leaf.number, scale: leaf.scale }),
    }
  }

  count
}

simd fn test_leaves(
  contents: Contents,
  points: [Point],
  visits: [Visit],
  edit words: [Word],
  edit doubts: [Doubt],
  edit overlaps: [Overlap],
) -> (Size, Size) {
  bytes = contents.tree.bytes[..]
  root = contents.tree.root
  for visit in visits.first_items(lead) { sketch.prefetch(bytes, visit.start) }

  var doubt_count = 0, overlap_count = 0
  for i, visit in visits {
    sketch.prefetch(bytes, visits[min(i + lead, visits.size - 1)].start)
    point = points[visit.which]
    drawn = Sketch { bytes: bytes[visit.start..visit.start + sketch.max_size] }
    tally = drawn.tally(root.part_holding(point, visit.scale), point)
    is_sure = (tally.unsure == 0)
      & (not is_listed(drawn.bytes))
      & (drawn.covering().start < ids.max_packed_start)
    doubts[doubt_count] = Doubt { visit, tally }
    doubt_count += Int(not is_sure)

    holders = drawn.holders(tally)
    (word, is_single) = single_word(drawn, holders)
    words[visit.which] = word
    overlaps[overlap_count] = Overlap { visit, holders }
    overlap_count += Int(is_sure & (not is_single))
  }

  (doubt_count, overlap_count)
}

// Returns a point's word, and whether that's right, which it is unless the point is in two lists.
inline fn single_word(drawn: Sketch, holders: u64) -> (Word, Bool) {
  covering = drawn.packed_covering()
  first = drawn.first_reserves(holders)
  (covering | first, (holders & (holders -% 1) == 0) & ((covering == 0) | (holders == 0)))
}

simd fn Tagger.settle(
  edit self,
  contents: Contents,
  points: [Point],
  doubt_count: Size,
  sure_overlaps: Size,
  edit words: [Word],
) -> Size {
  bytes = contents.tree.bytes[..]
  vertices = contents.vertices[..]
  for doubt in @doubts[..doubt_count] {
    drawn = Sketch { bytes: bytes[doubt.visit.start..doubt.visit.start + sketch.max_size] }
    if is_listed(drawn.bytes) or doubt.tally.unsure == 0 { continue }
    vertices.prefetch(drawn.vertex(doubt.tally.unsure.trailing_zeros()) + 1)
    vertices.prefetch(drawn.vertex(doubt.tally.unsure.bit_width() - 1))
  }

  var overlap_count = sure_overlaps
  for i in 0..doubt_count {
    visit = @doubts[i].visit
    var tally = copy @doubts[i].tally
    point = points[visit.which]
    drawn = Sketch { bytes: bytes[visit.start..visit.start + sketch.max_size] }
    if is_listed(drawn.bytes) or drawn.covering().start >= ids.max_packed_start {
      words[visit.which] = @find_alone(contents, point)
      continue
    }

    drawn.settle(edit tally, point, vertices)
    if tally.touches != 0 {
      words[visit.which] = @find_alone(contents, point)
      continue
    }

    holders = drawn.holders(tally)
    (word, is_single) = single_word(drawn, holders)
    words[visit.which] = word
    @overlaps[overlap_count] = Overlap { visit, holders }
    overlap_count += Int(not is_single)
  }

  overlap_count
}

simd fn Tagger.unite(
  edit self,
  contents: Contents,
  points: [Point],
  count: Size,
  edit words: [Word],
) {
  if count == 0 { return }

  bytes = contents.tree.bytes[..]
  @unions.make_room(count)
  var kept = 0
  for i in 0..count {
    Overlap { visit, holders } = @overlaps[i]
    drawn = Sketch { bytes: bytes[visit.start..visit.start + sketch.max_size] }
    others = holders & (holders - 1)
    if others & (others -% 1) != 0 {
      words[visit.which] = @find_alone(contents, points[visit.which])
      continue
    }

    union = Union {
      first: drawn.packed_covering(),
      second: drawn.first_reserves(holders),
      third: drawn.first_reserves(others),
    }

    @unions.prefetch(union)
    (@keys[kept], @overlaps[kept].visit.which) = (union, visit.which)
    kept += 1
  }

  for i in 0..kept {
    union = @keys[i]
    words[@overlaps[i].visit.which] = @unions.get_or_add(union, () => {
      @matches.clear()
      for list in [union.first, union.second, union.third] {
        contents.add(Span.unpack(list), false, edit @matches)
      }

      lists.tidy(edit @matches)
      @own.add(@matches)
    })
  }
}

simd fn Tagger.find_alone(edit self, contents: Contents, point: Point) -> Word {
  @matches.clear()
  contents.find(point, edit @matches)
  @own.add(@matches)
}
