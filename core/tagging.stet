// Looks up many points at once.
//
// A lookup mostly waits for memory, and takes branches that can't be predicted. So a group of
// points goes through each stage together: their loads overlap, and the points that need a later
// stage are gathered into a list with no branch.

import parallel
import parallel
import cpu/simd512
import ./answers { Answers, OwnLists, Word }
import ./geometry { Point }
import ./group { Chosen, Each, GroupSize, group_size }
import ./ids { Packed, Span }
import ./listed { is_listed }
import ./lists { Match }
import ./locating { Located }
import ./lookup { Contents }
import ./sides { Sides, Slot, each_bit }
import ./sketch { Pixel, Sketch, Slots, View, pixel_at }
import ./unions { Union, Unions }

// There are enough parts to keep the cores evenly busy. More would each store the same unions
// again.
const part_count = 16
const min_part_bits = 12

pub fn tag(contents: Contents, points: [Point]) -> Answers {
  part_bits = (points.size / part_count / 2).bit_width().clamp(min_part_bits, answers.max_part_bits)
  bounds = List.filled_by(
    points.size.ceil_div(1 << part_bits) + 1,
    part => min(part << part_bits, points.size),
  )
  var words = List.filled(points.size, Word(0))
  parts = parallel.map_parts(edit words, bounds, (part, edit part_words) => {
    tag_part(contents, points[bounds[part]..bounds[part + 1]], edit part_words)
  })

  Answers(words, part_bits, contents.lists, parts)
}

// Fewer points than this aren't worth setting up a group for.
const min_group_size = 16

fn tag_part(contents: Contents, points: [Point], edit words: [Word]) -> OwnLists {
  var own = OwnLists()
  if points.size < min_group_size {
    for i, point in points { words[i] = find_alone(contents, point, edit own) }
    return own
  }

  var stages = Stages {}, chosen = Chosen {}, unions = Unions()
  for start in 0..points.size by group_size {
    end = min(start + group_size, points.size)
    some_points = points[start..end]
    edit some_words = words[start..end]
    stages.located.set(contents.tree, some_points)
    stages.view_leaves(contents.tree.bytes, some_points.size, points[end..])
    stages.find_doubts(contents, some_points.size, edit chosen)
    stages.find_holders(contents.vertices, some_points)
    stages.set_words(contents.tree.bytes, edit some_words, edit chosen)
    stages.unite(contents, edit chosen, edit unions, edit own, edit some_words)
    for i in stages.rare {
      some_words[i] = find_alone(contents, some_points[i], edit own)
    }

    stages.rare.clear()
  }

  own
}

simd fn find_alone(contents: Contents, point: Point, edit own: OwnLists) -> Word {
  own.add(contents.find(point))
}

// What the stages have found out about each of a group's points. Each fact has an array of its own,
// so that the loops over them are vectorized.
type Stages {
  located: Located = Located(),
  columns: Each<Pixel> = [0; group_size],
  rows: Each<Pixel> = [0; group_size],
  views: Views = Views {},
  covering_starts: Each<u32> = [0; group_size],
  covering_counts: Each<u32> = [0; group_size],
  // Where the leaf has its polygons' reserves, among all of the tree's bytes.
  reserves_at: Each<Size> = [0; group_size],
  unsure: Each<u64> = [0; group_size],
  doubts: List<Doubt> = [],
  holders: Each<u64> = [0; group_size],
  // The polygons that come before the first holder, and that holder's reserves.
  passed: Each<u64> = [0; group_size],
  first_reserves: Each<Packed> = [0; group_size],
  unions: Each<Union> = [Union {}; group_size],
  // The points that are to be chosen for the next stage.
  flags: Each<u8> = [0; group_size],
  // The points that no stage handles, such as those on a boundary.
  rare: List<u8> = [],
}

// An unsure edge of the point at a position.
type Doubt { vertex: Int, slot: Slot, position: u8 }

type Views {
  edges: Each<u64> = [0; group_size],
  marks: Each<u64> = [0; group_size],
  parities: Each<u64> = [0; group_size],
  west: Each<u64> = [0; group_size],
  east: Each<u64> = [0; group_size],
  south: Each<u64> = [0; group_size],
  north: Each<u64> = [0; group_size],
  south_of_cell: Each<u64> = [0; group_size],
}

inline fn Views.set(edit self, i: Int, view: View) {
  (@edges[i], @marks[i]) = (view.slots.edges, view.slots.marks)
  (@west[i], @east[i]) = (view.sides.west, view.sides.east)
  (@south[i], @north[i]) = (view.sides.south, view.sides.north)
  (@parities[i], @south_of_cell[i]) = (view.parities, view.south_of_cell)
}

inline fn Views.at(self, i: Int) -> View {
  View {
    slots: Slots { edges: @edges[i], marks: @marks[i] },
    parities: @parities[i],
    sides: Sides { west: @west[i], east: @east[i], south: @south[i], north: @north[i] },
    south_of_cell: @south_of_cell[i],
  }
}

// How many points ahead of the one being viewed a leaf is asked for.
const lead = 16

// Reads each point's leaf. Meanwhile it asks for the next group's points.
simd fn Stages.view_leaves(edit self, bytes: [u8], size: GroupSize, next_points: [Point]) {
  for i in 0..lead { sketch.prefetch(bytes, @located.starts[i]) }
  for i in 0..size {
    @columns[i] = pixel_at(@located.offsets[i].x, @located.leaves[i].scale)
    @rows[i] = pixel_at(@located.offsets[i].y, @located.leaves[i].scale)
  }

  for i in 0..size {
    sketch.prefetch(bytes, @located.starts[(i + lead) % group_size])
    next_points.prefetch(i)
    drawn = Sketch.at(bytes, @located.starts[i])
    @views.set(i, drawn.view(@columns[i], @rows[i]))
    (@covering_starts[i], @covering_counts[i]) = (drawn.covering().start, drawn.covering().count)
    @reserves_at[i] = @located.starts[i] + drawn.reserves_at()
  }
}

// Lists the unsure edges, and asks for their vertices.
simd fn Stages.find_doubts(edit self, contents: Contents, size: GroupSize, edit chosen: Chosen) {
  simd512.enable()
  for i in 0..size {
    @unsure[i] = @views.at(i).unsure()
    @flags[i] = u8((@unsure[i] != 0) | (@covering_starts[i] >= ids.max_packed_start))
  }

  chosen.set(@flags, size)
  @doubts.clear()
  (bytes, vertices) = (contents.tree.bytes[..], contents.vertices[..])
  for i in chosen.all() {
    drawn = Sketch.at(bytes, @located.starts[i])
    if is_listed(drawn.bytes) or @covering_starts[i] >= ids.max_packed_start {
      // With no polygons, it's left alone by the other stages.
      @views.marks[i] = 0
      @rare.push(i)
      continue
    }

    each_bit(@unsure[i], slot => {
      vertex = drawn.vertex(slot)
      vertices.prefetch(vertex)
      vertices.prefetch(vertex + 1)
      @doubts.push(Doubt { vertex, slot, position: i })
    })
  }
}

// Counts the unsure edges into the views' parities, and then finds who holds each point.
simd fn Stages.find_holders(edit self, vertices: [Point], points: [Point]) {
  require points.size <= group_size

  simd512.enable()
  for doubt in @doubts {
    i = doubt.position
    edge = sketch.test_unsure_edge(vertices, doubt.vertex, @views.west[i], doubt.slot, points[i])
    @views.parities[i] ^= edge.flips
    if edge.touches != 0 and @views.marks[i] != 0 {
      @views.marks[i] = 0
      @rare.push(i)
    }
  }

  for i in 0..points.size {
    view = @views.at(i)
    @holders[i] = view.slots.holders(view.tally())
    @passed[i] = view.slots.polygons_before(@holders[i])
  }
}

inline fn Stages.covering(self, i: Int) -> Packed {
  (@covering_starts[i] <<% ids.count_bits) | @covering_counts[i]
}

// Sets the word of each point that's in at most one list of reserves, and chooses the others.
simd fn Stages.set_words(edit self, bytes: [u8], edit words: [Word], edit chosen: Chosen) {
  require words.size <= group_size

  simd512.enable()
  for i in 0..words.size {
    @first_reserves[i] = bytes.load_le32(@reserves_at[i] + 4 * @passed[i].count_ones())
  }

  for i in 0..words.size {
    holders = @holders[i]
    words[i] = if holders == 0 { @covering(i) } else { @first_reserves[i] }
    @flags[i] = u8((holders != 0) & ((@covering(i) != 0) | (sides.all_but_first(holders) != 0)))
  }

  chosen.set(@flags, words.size)
}

simd fn Stages.unite(
  edit self,
  contents: Contents,
  edit chosen: Chosen,
  edit known: Unions,
  edit own: OwnLists,
  edit words: [Word],
) {
  if chosen.count == 0 { return }

  bytes = contents.tree.bytes[..]
  known.make_room(chosen.count)
  chosen.retain(i => {
    others = sides.all_but_first(@holders[i])
    if sides.all_but_first(others) != 0 {
      @rare.push(i)
      return false
    }

    passed = @views.at(i).slots.polygons_before(others).count_ones()
    other_reserves = bytes.load_le32(@reserves_at[i] + 4 * passed) * u32(others != 0)
    @unions[i] = Union { first: @covering(i), second: @first_reserves[i], third: other_reserves }
    known.prefetch(@unions[i])
    true
  })

  var matches = List<Match>()
  for i in chosen.all() {
    union = @unions[i]
    words[i] = known.get_or_add(union, () => {
      matches.clear()
      for list in [union.first, union.second, union.third] {
        contents.add(Span.unpack(list), false, edit matches)
      }

      lists.tidy(edit matches)
      own.add(matches)
    })
  }
}
