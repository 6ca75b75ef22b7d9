// Looks up many points on one core, a stage at a time.
//
// A point lookup mostly waits for memory, and takes branches that can't be predicted. So a group of
// points goes through each stage together: their loads overlap, and the points that need a later
// stage are gathered into a list with no branch.

part specs/stages, proofs/stages

import cpu/simd512
import ./answers { OwnLists, Word, max_batch_size }
import ./counting { no_crossings }
import ./exact { is_answer }
import ./geometry { Point }
import ./group { Chosen, Each, GroupSize, group_size }
import ./ids { Span }
import ./leaves
import ./listed { is_listed }
import ./lists { is_list, owns }
import ./locating { Located }
import ./lookup { Contents }
import ./matching { Match }
import ./sides { Bits, Sides, Slot, all_but_first }
import ./sketch { Entry, Pixel, Sketch, Slots, Tally, View, pixel_at }
import ./unions { Union, Unions }
import ./verdicts { Verdict }

// Fewer points than this aren't worth setting up a group for.
const min_group_size = 16

// `unite` and `find_rare` each store at most one list for a point.
const lists_per_point = 2

internal fn tag_points(contents: Contents, points: [Point], edit words: [Word]) -> OwnLists {
  require words.size == points.size
  proved require points.size <= max_batch_size
  claim never panics
  claim every i, point in points { is_tag(words[i], result, contents, point) }
  claim result.count() <= lists_per_point * points.size

  var own = OwnLists()
  if points.size < min_group_size {
    for i, point in points {
      invariant own.count() <= i

      spec before = own
      words[i] = find_alone(contents, point, edit own)
      proof tags_are_kept(own, before, contents)
    }

    return own
  }

  var stages = Stages {}, chosen = Chosen {}, unions = Unions()
  for start in 0..points.size by group_size {
    invariant own.count() <= lists_per_point * start and unions.count <= start

    end = min(start + group_size, points.size)
    spec before = own
    stages.tag_group(
      contents,
      points[start..end],
      points[end..],
      edit chosen,
      edit unions,
      edit own,
      edit words[start..end],
    )
    proof tags_are_kept(own, before, contents)
  }

  own
}

inline fn Stages.tag_group(
  edit self,
  contents: Contents,
  points: [Point],
  next_points: [Point],
  edit chosen: Chosen,
  edit unions: Unions,
  edit own: OwnLists,
  edit words: [Word],
) {
  require words.size == points.size <= group_size
  proved require are_stored(unions, own, contents)
  proved require own.has_room_for(lists_per_point * points.size) and unions.count <= max_batch_size
  claim never panics
  claim own.count() <= (old own).count() + lists_per_point * points.size
    and unions.count <= (old unions).count + points.size
  claim own.keeps(old own) and are_stored(unions, own, contents)
  claim every i, point in points { is_tag(words[i], own, contents, point) }

  @located.set(contents.tree, points)
  prove every i, point in points { is_readable(contents, @located.starts[i]) } by {
    a_located_leaf_is_readable(contents, @located, i, point)
  }

  @view_leaves(contents, points.size, next_points)
  @find_doubts(contents, points.size, edit chosen)

  @find_holders(contents, points)
  @set_words(contents, proof_only(points), edit words, edit chosen)
  proof tags_are_kept(own, OwnLists(), contents)

  @unite(contents, proof_only(points), edit chosen, edit unions, edit own, edit words)
  spec united = own
  @find_rare(contents, points, edit chosen, edit own, edit words)
  proof tags_are_kept(own, united, contents)
}

simd fn find_alone(contents: Contents, point: Point, edit own: OwnLists) -> Word {
  proved require own.has_room_for(1)
  claim never panics
  claim own.keeps(old own)
  claim own.count() <= (old own).count() + 1
  claim is_tag(result, own, contents, point)

  matches = contents.find(point)
  word = own.add(matches)
  word
}

// What the stages have found out about each of a group's points. Each fact has an array of its own,
// so that the loops over them are vectorized.
type Stages {
  located: Located = Located(),
  columns: Each<Pixel> = [0; group_size],
  rows: Each<Pixel> = [0; group_size],
  views: Views = Views {},
  // Where the leaf's entries start, among all of the tree's bytes.
  entries_at: Each<Size> = [0; group_size],
  unsure: Each<u64> = [0; group_size],
  doubts: List<Doubt> = [],
  holders: Each<u64> = [0; group_size],
  // The polygons up to the first holder, and the two fields of that holder's entry.
  through: Each<u64> = [0; group_size],
  entry_starts: Each<u32> = [0; group_size],
  entry_sizes: Each<u8> = [0; group_size],
  unions: Each<Union> = [Union {}; group_size],
  // The points that are to be chosen for the next stage.
  flags: Each<u8> = [0; group_size],
  // The points that no stage handles, such as those on a boundary.
  is_rare: Each<u8> = [0; group_size],
}

// An unsure edge of the point at a position.
type Doubt { vertex: Int, slot: Slot, position: u8 }

type Views {
  edges: Each<u64> = [0; group_size],
  marks: Each<u64> = [0; group_size],
  parities: Each<u64> = [0; group_size],
  west: Each<u64> = [0; group_size],
  east: Each<u64> = [0; group_size],
  south: Each<u64> = [0; group_size],
  north: Each<u64> = [0; group_size],
  south_of_cell: Each<u64> = [0; group_size],
}

inline fn Views.set(edit self, i: Int, view: View) {
  claim @at(i) == view and every k in 0..group_size { k == i or @at(k) == (old self).at(k) }

  (@edges[i], @marks[i]) = (view.slots.edges, view.slots.marks)
  (@west[i], @east[i]) = (view.sides.west, view.sides.east)
  (@south[i], @north[i]) = (view.sides.south, view.sides.north)
  (@parities[i], @south_of_cell[i]) = (view.parities, view.south_of_cell)
}

inline fn Views.at(self, i: Int) -> View {
  View {
    slots: Slots { edges: @edges[i], marks: @marks[i] },
    parities: @parities[i],
    sides: Sides { west: @west[i], east: @east[i], south: @south[i], north: @north[i] },
    south_of_cell: @south_of_cell[i],
  }
}

// How many points ahead of the one being viewed a leaf is asked for.
const lead = 16

// Reads each point's leaf. Meanwhile it asks for the next group's points.
simd fn Stages.view_leaves(edit self, contents: Contents, size: GroupSize, next_points: [Point]) {
  proved require @are_readable(contents, size)
  claim never panics
  claim @are_viewed(contents, size)

  bytes = contents.tree.bytes[..]
  for i in 0..lead { sketch.prefetch(bytes, @located.starts[i]) }
  for i in 0..size {
    @columns[i] = pixel_at(@located.offsets[i].x, @located.leaves[i].scale)
    @rows[i] = pixel_at(@located.offsets[i].y, @located.leaves[i].scale)
  }

  for i in 0..size {
    invariant @are_viewed(contents, i)

    sketch.prefetch(bytes, @located.starts[(i + lead) % group_size])
    next_points.prefetch(i)
    drawn = Sketch.at(bytes, @located.starts[i])
    prove drawn == @leaf(contents, i)
    view = drawn.view(@columns[i], @rows[i])
    @views.set(i, view)
    @entries_at[i] = @located.starts[i] + drawn.slots().entries_at()
  }
}

// Lists the unsure edges, and asks for their vertices.
simd fn Stages.find_doubts(edit self, contents: Contents, size: GroupSize, edit chosen: Chosen) {
  proved require @are_viewed(contents, size)
  proved require @are_readable(contents, size)
  claim never panics
  claim @have_doubts(contents, size)

  simd512.enable()
  for i in 0..size {
    invariant every k in 0..i {
      @unsure[k] == @views.at(k).unsure() and (@flags[k] != 0) == (@unsure[k] != 0)
    }

    @unsure[i] = @views.at(i).unsure()
    @flags[i] = u8(@unsure[i] != 0)
  }

  chosen.set(@flags, size)
  @doubts.clear()
  (bytes, vertices) = (contents.tree.bytes[..], contents.vertices[..])
  for k, i in chosen.all() {
    invariant @have_vertices(contents, size)
    invariant every j in 0..k { @has_doubts(contents, chosen.positions[j]) }
    invariant every p in 0..group_size {
      doubted(@doubts, p) == 0 or any j in 0..k { chosen.positions[j] == p }
    }

    prove chosen.has(i)
    drawn = Sketch.at(bytes, @located.starts[i])
    prove drawn == @leaf(contents, i)
    if is_listed(drawn.bytes) {
      @is_rare[i] = 1
      continue
    }

    prove chosen.has(i) and doubted(@doubts, i) == 0
    proof {
      (offset, scale) = (@located.offsets[i], @located.leaves[i].scale)
      a_listed_leaf_is_unsure(
        drawn,
        @views.at(i),
        pixel_at(offset.x, scale),
        pixel_at(offset.y, scale),
      )
    }

    spec before = @doubts
    spec var left = @unsure[i]
    for slot in Bits(@unsure[i]) {
      invariant @have_vertices(contents, size)
      invariant left == _rest.left and left & ~drawn.slots().edges == 0
      invariant doubted(@doubts, i) == @unsure[i] ^ left
      invariant every p in 0..group_size { p == i or doubted(@doubts, p) == doubted(before, p) }

      proof sides.one_bit_is_visited(drawn.slots().edges, left, slot)
      proof sides.one_bit_is_taken(@unsure[i], left, slot)
      spec left = all_but_first(left)
      vertex = drawn.vertex(slot)
      vertices.prefetch(vertex)
      vertices.prefetch(vertex + 1)
      proof a_doubt_is_added(@doubts, Doubt { vertex, slot, position: i })
      @doubts.push(Doubt { vertex, slot, position: i })
    }
  }

  prove every i in 0..size { @has_doubts(contents, i) } by {
    (offset, scale) = (@located.offsets[i], @located.leaves[i].scale)
    a_listed_leaf_is_unsure(
      @leaf(contents, i),
      @views.at(i),
      pixel_at(offset.x, scale),
      pixel_at(offset.y, scale),
    )
    cases chosen.has(i)
  }
}

// Counts the unsure edges into the views' parities, and then finds who holds each point.
simd fn Stages.find_holders(edit self, contents: Contents, points: [Point]) {
  require points.size <= group_size
  proved require @are_located(contents, points)
    and @are_viewed(contents, points.size)
    and @have_doubts(contents, points.size)
  claim never panics
  claim @have_holders(contents, points) and @have_entries(contents, points.size)

  simd512.enable()
  vertices = contents.vertices[..]
  spec views = @views
  prove every i, point in points {
    is_counted(@views.parities[i], @leaf(contents, i), views.at(i), 0, point, vertices)
  } by {
    nothing_is_counted(@leaf(contents, i), views.at(i), point, vertices)
  }

  for k, doubt in @doubts {
    invariant @views == Views { ..views, parities: @views.parities }
    invariant every i, point in points {
      if @is_rare[i] == 0 {
        (old self).is_rare[i] == 0
          and is_counted(
            @views.parities[i],
            @leaf(contents, i),
            views.at(i),
            doubted(@doubts[..k], i),
            point,
            vertices,
          )
      }
    }

    i = doubt.position
    edge = sketch.test_unsure_edge(vertices, doubt.vertex, @views.west[i], doubt.slot, points[i])
    prove @doubts[..k + 1] == @doubts[..k] + [doubt]
    proof a_doubt_is_added(@doubts[..k], doubt)
    proof if @is_rare[i] == 0 and edge.touches == 0 {
      a_doubt_is_counted(
        @views.parities[i],
        @leaf(contents, i),
        views.at(i),
        doubted(@doubts[..k], i),
        points[i],
        vertices,
        doubt.slot,
        edge,
      )
    }

    @views.parities[i] ^= edge.flips
    if edge.touches != 0 { @is_rare[i] = 1 }
  }

  for i in 0..points.size {
    invariant @have_holders(contents, points[..i]) and @have_entries(contents, i)

    view = @views.at(i)
    @holders[i] = view.slots.holders(view.tally())
    @through[i] = view.slots.polygons_through(@holders[i])
    proof {
      (offset, scale) = (@located.offsets[i], @located.leaves[i].scale)
      a_listed_leaf_is_unsure(
        @leaf(contents, i),
        views.at(i),
        pixel_at(offset.x, scale),
        pixel_at(offset.y, scale),
      )
      if @is_rare[i] == 0 {
        prove (old self).has_doubts(contents, i)
          and view == View { ..views.at(i), parities: view.parities }
        a_count_gives_the_holders(
          contents,
          @located,
          i,
          points[i],
          views.at(i),
          view.parities,
          @holders[i],
        )
      }
    }
  }
}

// Returns an entry as a word, or none if it isn't a whole answer or can't be packed.
inline fn word_of(entry: Entry) -> Word? { ids.pack(entry.start, entry.size) }

// Sets the word of each point that has one entry for its answer, and chooses the others.
simd fn Stages.set_words(
  edit self,
  contents: Contents,
  points: ProofOnly<List<Point>>,
  edit words: [Word],
  edit chosen: Chosen,
) {
  require words.size <= group_size
  proved require @have_holders(contents, points)
    and @have_entries(contents, points.size)
    and words.size == points.size
  proved require @are_readable(contents, words.size)
  claim never panics
  claim chosen.count <= points.size
  claim @have_words(contents, points, words, OwnLists(), chosen)

  simd512.enable()
  bytes = contents.tree.bytes[..]
  for i in 0..words.size {
    invariant every k in 0..i {
      Entry { start: @entry_starts[k], size: @entry_sizes[k] }
        == sketch.entry_at(bytes, @entries_at[k] + sketch.entry_size * @through[k].count_ones())
    }

    entry = Entry.read(bytes, @entries_at[i] + sketch.entry_size * @through[i].count_ones())
    (@entry_starts[i], @entry_sizes[i]) = (entry.start, entry.size)
  }

  for i in 0..words.size {
    invariant every k in 0..i {
      if @is_rare[k] == 0 and @flags[k] == 0 { is_tag(words[k], OwnLists(), contents, points[k]) }
    }

    word = word_of(Entry { start: @entry_starts[i], size: @entry_sizes[i] })
    words[i] = word else 0
    @flags[i] = u8((word is none) | (all_but_first(@holders[i]) != 0))
    proof if @is_rare[i] == 0 and @flags[i] == 0 {
      unfold are_holders(@holders[i], @leaf(contents, i), contents, points[i])
      an_entry_is_in_its_leaf(bytes, @located.starts[i], @holders[i])
      an_entry_is_a_tag(contents, @leaf(contents, i), @holders[i], points[i], words[i])
    }
  }

  chosen.set(@flags, words.size)
  prove every k in 0..chosen.count { chosen.has(chosen.positions[k]) }
}

// Sets the word of each chosen point that's in two or three polygons. With two, the third list is
// the covering one, which the others have already.
simd fn Stages.unite(
  edit self,
  contents: Contents,
  points: ProofOnly<List<Point>>,
  edit chosen: Chosen,
  edit known: Unions,
  edit own: OwnLists,
  edit words: [Word],
) {
  proved require @have_holders(contents, points)
    and @have_words(contents, points, words, own, chosen)
    and are_stored(known, own, contents)
  proved require @are_readable(contents, points.size)
    and own.has_room_for(chosen.count)
    and known.count <= max_batch_size
  claim never panics
  claim own.keeps(old own)
  claim own.count() <= (old own).count() + (old chosen).count
    and known.count <= (old known).count + (old chosen).count
  claim @have_words(contents, points, words, own, Chosen {}) and are_stored(known, own, contents)

  if chosen.count == 0 { return }

  bytes = contents.tree.bytes[..]
  known.make_room(chosen.count)
  var kept = 0
  for k in 0..chosen.count {
    invariant every j in k..chosen.count { chosen.positions[j] == (old chosen).positions[j] }
    invariant every p in 0..group_size { @is_rare[p] != 0 or (old self).is_rare[p] == 0 }
    invariant every j in 0..k {
      p = (old chosen).positions[j]
      @is_rare[p] != 0 or any n in 0..kept { chosen.positions[n] == p }
    }

    invariant every j in 0..kept {
      p = chosen.positions[j]
      p < points.size and is_union_for(@unions[p], contents, points[p])
    }

    i = chosen.positions[k]
    drawn = Sketch.at(bytes, @located.starts[i])
    prove drawn == @leaf(contents, i)
    second = all_but_first(@holders[i])
    third = all_but_first(second)
    words_of =
      (word_of(drawn.entry(@holders[i])), word_of(drawn.entry(second)), word_of(drawn.entry(third)))

    is_simple = @is_rare[i] == 0 and second != 0 and all_but_first(third) == 0
    if is_simple and words_of is (some(a), some(b), some(c)) {
      @unions[i] = Union { first: a, second: b, third: c }
      proof three_entries_are_a_union(contents, drawn, @holders[i], points[i], @unions[i])

      known.prefetch(@unions[i])
      chosen.keep_if(edit kept, i, true)
    } else {
      @is_rare[i] = 1
    }
  }

  chosen.count = kept
  var matches = List<Match>()
  for k, i in chosen.all() {
    invariant known.has_room_for(kept - k)
      and known.count <= (old known).count + k
      and own.count() <= (old own).count() + k
    invariant every p, point in points {
      if @is_rare[p] == 0 {
        is_tag(words[p], own, contents, point) or any j in k..kept { chosen.positions[j] == p }
      }
    }

    spec before = own
    words[i] = word_for(@unions[i], contents, edit known, edit own, edit matches)
    proof tags_are_kept(own, before, contents)
  }
}

// Returns a union's word, after storing its list if it's new. `matches` is scratch space.
inline fn word_for(
  union: Union,
  contents: Contents,
  edit known: Unions,
  edit own: OwnLists,
  edit matches: List<Match>,
) -> Word {
  proved require are_stored(known, own, contents)
    and any point: Point { is_union_for(union, contents, point) }
  proved require known.has_room_for(1) and own.has_room_for(1)
  claim never panics
  claim own.keeps(old own)
  claim own.count() <= (old own).count() + 1 and known.count <= (old known).count + 1
  claim every more: Size {
    if (old known).has_room_for(more + 1) { known.has_room_for(more) }
  }

  claim are_stored(known, own, contents)
  claim every point: Point {
    if is_union_for(union, contents, point) { is_tag(result, own, contents, point) }
  }

  if known.get(union) is some(word) { return word }

  matches.clear()
  lists.add(contents.lists, Span.unpack(union.first), false, edit matches)
  lists.add(contents.lists, Span.unpack(union.second), false, edit matches)
  lists.add(contents.lists, Span.unpack(union.third), false, edit matches)
  matching.tidy(edit matches)
  prove every point: Point {
    if is_union_for(union, contents, point) { is_answer(matches, contents.given, point) }
  }

  word = own.add(matches)
  known.add(union, word)
  proof {
    tags_are_kept(own, old own, contents)
    a_stored_answer_is_a_tag(word, own, contents, matches)
  }

  word
}

simd fn Stages.find_rare(
  edit self,
  contents: Contents,
  points: [Point],
  edit chosen: Chosen,
  edit own: OwnLists,
  edit words: [Word],
) {
  proved require @have_words(contents, points, words, own, Chosen {})
  proved require own.has_room_for(points.size)
  claim never panics
  claim own.keeps(old own)
  claim every i, point in points { is_tag(words[i], own, contents, point) }
  claim own.count() <= (old own).count() + points.size

  chosen.set(@is_rare, points.size)
  for k, i in chosen.all() {
    invariant every p, point in points {
      is_tag(words[p], own, contents, point)
        or any j in k..chosen.count { chosen.positions[j] == p }
    }

    spec before = own
    prove chosen.has(i)
    (words[i], @is_rare[i]) = (find_alone(contents, points[i], edit own), 0)
    proof tags_are_kept(own, before, contents)
  }
}
