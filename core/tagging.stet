// Looks up many points at once.
//
// A lookup mostly waits for memory, and takes branches that can't be predicted. So a group of
// points goes through each stage together: their loads overlap, and the points that need a later
// stage are gathered into a list with no branch.

import parallel
import cpu/simd512
import ./answers { Answers, OwnLists, Word }
import ./geometry { Point }
import ./group { Chosen, Each, GroupSize, group_size }
import ./ids { Span }
import ./listed { is_listed }
import ./lists { Match }
import ./locating { Located }
import ./lookup { Contents }
import ./sides { Bits, Sides, Slot, all_but_first }
import ./sketch { Entry, Pixel, Sketch, Slots, View, pixel_at }
import ./unions { Union, Unions }

// There are enough parts to keep the cores evenly busy. More would each store the same unions
// again.
const part_count = 16
const min_part_bits = 12

pub fn tag(contents: Contents, points: [Point]) -> Answers {
  part_bits = (points.size / part_count / 2).bit_width().clamp(min_part_bits, answers.max_part_bits)
  bounds = List.filled_by(
    points.size.ceil_div(1 << part_bits) + 1,
    part => min(part << part_bits, points.size),
  )
  var words = List.filled(points.size, Word(0))

  // The answers outlive the index, so they copy its table, or for a few points just their own
  // lists. Sharing it as a Frozen would keep callers from making an index a constant.
  copies_table = points.size >= contents.lists.size / 4
  parts = parallel.map_parts(edit words, bounds, (part, edit part_words) => {
    var own = tag_part(contents, points[bounds[part]..bounds[part + 1]], edit part_words)
    if not copies_table { own.adopt(contents.lists, edit part_words) }
    own
  })

  Answers(words, part_bits, if copies_table { contents.lists } else { [] }, parts)
}

// Fewer points than this aren't worth setting up a group for.
const min_group_size = 16

fn tag_part(contents: Contents, points: [Point], edit words: [Word]) -> OwnLists {
  var own = OwnLists()
  if points.size < min_group_size {
    for i, point in points { words[i] = find_alone(contents, point, edit own) }
    return own
  }

  var stages = Stages {}, chosen = Chosen {}, unions = Unions()
  for start in 0..points.size by group_size {
    end = min(start + group_size, points.size)
    some_points = points[start..end]
    edit some_words = words[start..end]
    stages.located.set(contents.tree, some_points)
    stages.view_leaves(contents.tree.bytes, some_points.size, points[end..])
    stages.find_doubts(contents, some_points.size, edit chosen)
    stages.find_holders(contents.vertices, some_points)
    stages.set_words(contents.tree.bytes, edit some_words, edit chosen)
    stages.unite(contents, edit chosen, edit unions, edit own, edit some_words)
    stages.find_rare(contents, some_points, edit chosen, edit own, edit some_words)
  }

  own
}

simd fn find_alone(contents: Contents, point: Point, edit own: OwnLists) -> Word {
  own.add(contents.find(point))
}

// What the stages have found out about each of a group's points. Each fact has an array of its own,
// so that the loops over them are vectorized.
type Stages {
  located: Located = Located(),
  columns: Each<Pixel> = [0; group_size],
  rows: Each<Pixel> = [0; group_size],
  views: Views = Views {},
  // Where the leaf's entries start, among all of the tree's bytes.
  entries_at: Each<Size> = [0; group_size],
  unsure: Each<u64> = [0; group_size],
  doubts: List<Doubt> = [],
  holders: Each<u64> = [0; group_size],
  // The polygons up to the first holder, and the two parts of that holder's entry.
  through: Each<u64> = [0; group_size],
  entry_starts: Each<u32> = [0; group_size],
  entry_sizes: Each<u8> = [0; group_size],
  unions: Each<Union> = [Union {}; group_size],
  // The points that are to be chosen for the next stage.
  flags: Each<u8> = [0; group_size],
  // The points that no stage handles, such as those on a boundary.
  is_rare: Each<u8> = [0; group_size],
}

// An unsure edge of the point at a position.
type Doubt { vertex: Int, slot: Slot, position: u8 }

type Views {
  edges: Each<u64> = [0; group_size],
  marks: Each<u64> = [0; group_size],
  parities: Each<u64> = [0; group_size],
  west: Each<u64> = [0; group_size],
  east: Each<u64> = [0; group_size],
  south: Each<u64> = [0; group_size],
  north: Each<u64> = [0; group_size],
  south_of_cell: Each<u64> = [0; group_size],
}

inline fn Views.set(edit self, i: Int, view: View) {
  (@edges[i], @marks[i]) = (view.slots.edges, view.slots.marks)
  (@west[i], @east[i]) = (view.sides.west, view.sides.east)
  (@south[i], @north[i]) = (view.sides.south, view.sides.north)
  (@parities[i], @south_of_cell[i]) = (view.parities, view.south_of_cell)
}

inline fn Views.at(self, i: Int) -> View {
  View {
    slots: Slots { edges: @edges[i], marks: @marks[i] },
    parities: @parities[i],
    sides: Sides { west: @west[i], east: @east[i], south: @south[i], north: @north[i] },
    south_of_cell: @south_of_cell[i],
  }
}

// How many points ahead of the one being viewed a leaf is asked for.
const lead = 16

// Reads each point's leaf. Meanwhile it asks for the next group's points.
simd fn Stages.view_leaves(edit self, bytes: [u8], size: GroupSize, next_points: [Point]) {
  for i in 0..lead { sketch.prefetch(bytes, @located.starts[i]) }
  for i in 0..size {
    @columns[i] = pixel_at(@located.offsets[i].x, @located.leaves[i].scale)
    @rows[i] = pixel_at(@located.offsets[i].y, @located.leaves[i].scale)
  }

  for i in 0..size {
    sketch.prefetch(bytes, @located.starts[(i + lead) % group_size])
    next_points.prefetch(i)
    drawn = Sketch.at(bytes, @located.starts[i])
    @views.set(i, drawn.view(@columns[i], @rows[i]))
    @entries_at[i] = @located.starts[i] + drawn.slots().entries_at()
  }
}

// Lists the unsure edges, and asks for their vertices.
simd fn Stages.find_doubts(edit self, contents: Contents, size: GroupSize, edit chosen: Chosen) {
  simd512.enable()
  for i in 0..size {
    @unsure[i] = @views.at(i).unsure()
    @flags[i] = u8(@unsure[i] != 0)
  }

  chosen.set(@flags, size)
  @doubts.clear()
  (bytes, vertices) = (contents.tree.bytes[..], contents.vertices[..])
  for i in chosen.all() {
    drawn = Sketch.at(bytes, @located.starts[i])
    if is_listed(drawn.bytes) {
      @is_rare[i] = 1
      continue
    }

    for slot in Bits(@unsure[i]) {
      vertex = drawn.vertex(slot)
      vertices.prefetch(vertex)
      vertices.prefetch(vertex + 1)
      @doubts.push(Doubt { vertex, slot, position: i })
    }
  }
}

// Counts the unsure edges into the views' parities, and then finds who holds each point.
simd fn Stages.find_holders(edit self, vertices: [Point], points: [Point]) {
  require points.size <= group_size

  simd512.enable()
  for doubt in @doubts {
    i = doubt.position
    edge = sketch.test_unsure_edge(vertices, doubt.vertex, @views.west[i], doubt.slot, points[i])
    @views.parities[i] ^= edge.flips
    if edge.touches != 0 { @is_rare[i] = 1 }
  }

  for i in 0..points.size {
    view = @views.at(i)
    @holders[i] = view.slots.holders(view.tally())
    @through[i] = view.slots.polygons_through(@holders[i])
  }
}

// Returns an entry as a word, or none if it isn't a whole answer or can't be packed.
inline fn word_of(entry: Entry) -> Word? { ids.pack(entry.start, entry.size) }

// Sets the word of each point that has one entry for its answer, and chooses the others.
simd fn Stages.set_words(edit self, bytes: [u8], edit words: [Word], edit chosen: Chosen) {
  require words.size <= group_size

  simd512.enable()
  for i in 0..words.size {
    entry = Entry.read(bytes, @entries_at[i] + sketch.entry_size * @through[i].count_ones())
    (@entry_starts[i], @entry_sizes[i]) = (entry.start, entry.size)
  }

  for i in 0..words.size {
    word = word_of(Entry { start: @entry_starts[i], size: @entry_sizes[i] })
    words[i] = word else 0
    @flags[i] = u8((word is none) | (all_but_first(@holders[i]) != 0))
  }

  chosen.set(@flags, words.size)
}

// Sets the word of each chosen point that's in two or three polygons. With two, the third list is
// the covering one, which the others have already.
simd fn Stages.unite(
  edit self,
  contents: Contents,
  edit chosen: Chosen,
  edit known: Unions,
  edit own: OwnLists,
  edit words: [Word],
) {
  if chosen.count == 0 { return }

  bytes = contents.tree.bytes[..]
  known.make_room(chosen.count)
  var kept = 0
  for k in 0..chosen.count {
    i = chosen.positions[k]
    drawn = Sketch.at(bytes, @located.starts[i])
    second = all_but_first(@holders[i])
    third = all_but_first(second)
    words_of =
      (word_of(drawn.entry(@holders[i])), word_of(drawn.entry(second)), word_of(drawn.entry(third)))

    if second != 0 and all_but_first(third) == 0 and words_of is (some(a), some(b), some(c)) {
      @unions[i] = Union { first: a, second: b, third: c }
      known.prefetch(@unions[i])
      chosen.keep_if(edit kept, i, true)
    } else {
      @is_rare[i] = 1
    }
  }

  chosen.count = kept
  var matches = List<Match>()
  for i in chosen.all() {
    union = @unions[i]
    words[i] = known.get(union) else {
      matches.clear()
      for list in [union.first, union.second, union.third] {
        lists.add(contents.lists, Span.unpack(list), false, edit matches)
      }

      lists.tidy(edit matches)
      word = own.add(matches)
      known.add(union, word)
      word
    }
  }
}

simd fn Stages.find_rare(
  edit self,
  contents: Contents,
  points: [Point],
  edit chosen: Chosen,
  edit own: OwnLists,
  edit words: [Word],
) {
  chosen.set(@is_rare, points.size)
  for i in chosen.all() {
    (words[i], @is_rare[i]) = (find_alone(contents, points[i], edit own), 0)
  }
}
