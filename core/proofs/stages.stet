// Why each stage of tagging does for a point what `find` does.

part of stages

proof fn tags_are_kept(own: OwnLists, before: OwnLists, contents: Contents) {
  require own.keeps(before)
  claim every word: Word {
    every point: Point {
      if is_tag(word, before, contents, point) { is_tag(word, own, contents, point) }
    }
  }
}

proof fn a_stored_answer_is_a_tag(word: Word, own: OwnLists, contents: Contents, matches: [Match]) {
  require answers.is_own(word), own.list(word, []) == matches
  claim every point: Point {
    if is_answer(matches, contents.given, point) { is_tag(word, own, contents, point) }
  }
}

proof fn a_located_leaf_is_readable(contents: Contents, located: Located, i: Int, point: Point) {
  spec leaf = sketch_at(contents.tree.bytes, located.starts[i])

  require 0 <= i < group_size, located.has(i, contents.tree, point)

  claim is_readable(contents, located.starts[i])

  lookup.a_point_has_a_leaf(contents, point)
  if contents.tree.is_leaf_near(located.leaves[i], point) {
    lookup.a_near_leaf_will_do(contents, located.leaves[i], point)
  }

  if contents.tree.root.holds(point) {
    cell = contents.tree.root.subcell_at(point, located.leaves[i].scale)
    if is_listed(leaf.bytes) {
      sketch.a_listed_leaf_has_one_entry(leaf)
    } else {
      sketch.a_drawn_sketch_has_vertices(leaf, cell, contents.vertices)
    }
  }
}

proof fn a_listed_leaf_is_unsure(leaf: Sketch, view: View, column: Int, row: Int) {
  require is_view_of(leaf, view, column, row)
  claim view.slots == leaf.slots()
  claim if is_listed(leaf.bytes) { view.unsure() != 0 }
}

proof fn a_doubt_is_added(doubts: [Doubt], doubt: Doubt) {
  claim every i in 0..group_size {
    doubted(doubts + [doubt], i)
      == doubted(doubts, i) ^ if doubt.position == i { u64(1) << doubt.slot } else { 0 }
  }
}

proof fn nothing_is_counted(leaf: Sketch, view: View, point: Point, vertices: [Point]) {
  claim is_counted(view.parities, leaf, view, 0, point, vertices)
}

proof fn a_doubt_is_counted(
  parities: u64,
  leaf: Sketch,
  view: View,
  tested: u64,
  point: Point,
  vertices: [Point],
  slot: Slot,
  edge: Tally,
) {
  spec near = sketch.near_edge(vertices, leaf.position(slot), view.sides.west, slot, point)

  require is_counted(parities, leaf, view, tested, point, vertices), edge.touches == 0
  require every k in 0..64 {
    edge.at(k) == if k == slot { near } else { no_crossings }
  }

  claim is_counted(parities ^ edge.flips, leaf, view, tested ^ (u64(1) << slot), point, vertices)
}

// A point that's located, viewed and counted has the holders that it should.
proof fn a_count_gives_the_holders(
  contents: Contents,
  located: Located,
  i: Int,
  point: Point,
  view: View,
  parities: u64,
  holders: u64,
) {
  spec leaf = sketch_at(contents.tree.bytes, located.starts[i])
  spec (offset, scale) = (located.offsets[i], located.leaves[i].scale)
  spec tally = View { ..view, parities }.tally()
  spec root = contents.tree.root

  require 0 <= i < group_size, located.has(i, contents.tree, point)
  require is_view_of(leaf, view, pixel_at(offset.x, scale), pixel_at(offset.y, scale))
  require not is_listed(leaf.bytes),
    is_counted(parities, leaf, view, view.unsure(), point, contents.vertices)
  require if view.slots.is_nested() { view.slots.are_holders(holders, tally) }

  claim are_holders(holders, leaf, contents, point)

  unfold is_view_of(leaf, view, pixel_at(offset.x, scale), pixel_at(offset.y, scale))
  if root.holds(point) {
    lookup.a_near_leaf_will_do(contents, located.leaves[i], point)
    unfold contents.tables().is_leaf_at(contents.tree.root, leaf, scale, point)
    unfold contents.tables().is_leaf(leaf, root.subcell_at(point, scale))
    leaves.nothing_is_touched(view.slots, tally)
    leaves.a_tally_is_exact(
      contents.tables(),
      leaf,
      root.subcell_at(point, scale),
      point,
      view,
      tally,
      holders,
      0,
    )
  } else {
    if contents.tree.is_leaf_near(located.leaves[i], point) {
      lookup.a_near_leaf_will_do(contents, located.leaves[i], point)
    }

    leaves.a_blank_leaf_has_nothing(contents.tables(), leaf, point)
    prove every slot in 0..64 { not has_bit(holders, slot) }
  }
}

proof fn an_entry_is_in_its_leaf(bytes: [u8], start: Size, holders: u64) {
  spec leaf = sketch_at(bytes, start)
  spec at = leaf.slots().entries_at() + sketch.entry_size * leaf.slots().first_number(holders)

  require start + sketch.max_size <= bytes.size, leaf.has_entries()

  claim sketch.entry_at(bytes, start + at) == leaf.first_entry(holders)
}

proof fn an_entry_is_a_tag(
  contents: Contents,
  leaf: Sketch,
  holders: u64,
  point: Point,
  word: Word,
) {
  require are_holders(holders, leaf, contents, point), all_but_first(holders) == 0
  require word_of(leaf.first_entry(holders)) == word
  claim is_tag(word, OwnLists(), contents, point)

  leaves.a_whole_entry_is_the_answer(contents.tables(), leaf, holders, point)
}

proof fn three_entries_are_a_union(
  contents: Contents,
  leaf: Sketch,
  holders: u64,
  point: Point,
  union: Union,
) {
  spec second = all_but_first(holders)
  spec third = all_but_first(second)

  require are_holders(holders, leaf, contents, point), all_but_first(third) == 0
  require word_of(leaf.first_entry(holders)) == union.first
  require word_of(leaf.first_entry(second)) == union.second
  require word_of(leaf.first_entry(third)) == union.third

  claim is_union_for(union, contents, point)

  unfold are_holders(holders, leaf, contents, point)
  if holders != 0 {
    sides.one_bit_is_visited(holders, holders, holders.trailing_zeros())
  }

  if second != 0 {
    sides.one_bit_is_visited(second, second, second.trailing_zeros())
  }

  if third != 0 {
    sides.one_bit_is_visited(third, third, third.trailing_zeros())
  }

  prove every k in 0..64 {
    has_bit(holders, k)
      == (k == holders.trailing_zeros()
        or k == second.trailing_zeros()
        or k == third.trailing_zeros())
  }

  a_packed_entry_is_whole(contents.lists, leaf, holders, union.first)
  a_packed_entry_is_whole(contents.lists, leaf, second, union.second)
  a_packed_entry_is_whole(contents.lists, leaf, third, union.third)
}

proof fn a_packed_entry_is_whole(table: [Match], leaf: Sketch, polygons: u64, word: Word) {
  spec slot = polygons.trailing_zeros()

  require leaf.has_lists(table), polygons == 0 or leaf.slots().ending(slot) is :polygon
  require word_of(leaf.first_entry(polygons)) == word

  claim is_list(table, Span.unpack(word))
  claim every reserve: u32 {
    owns(table, Span.unpack(word), reserve)
      == (owns(table, leaf.covering(), reserve)
        or (polygons != 0 and owns(table, leaf.owners(slot), reserve)))
  }
}
