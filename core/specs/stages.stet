// What each stage of tagging knows about a group's points when it's done.

part of stages

// Whether a word stands for a point's exact answer.
spec fn is_tag(word: Word, own: OwnLists, contents: Contents, point: Point) -> Bool {
  opaque

  own.list(word, contents.lists) is some(list) and is_answer(list, contents.given, point)
}

const zeros = [u8(0); sketch.max_size]

spec fn sketch_at(bytes: [u8], start: Size) -> Sketch {
  opaque

  Sketch {
    bytes: if start + sketch.max_size <= bytes.size {
      bytes[start..start + sketch.max_size]
    } else {
      zeros[..]
    },
  }
}

spec fn Stages.leaf(self, contents: Contents, i: Int) -> Sketch {
  require 0 <= i < group_size

  sketch_at(contents.tree.bytes, @located.starts[i])
}

spec fn Stages.are_located(self, contents: Contents, points: [Point]) -> Bool {
  points.size <= group_size and every i, point in points { @located.has(i, contents.tree, point) }
}

// Whether nothing that's read from a point's leaf is out of range, whatever kind of leaf it is.
spec fn Stages.are_readable(self, contents: Contents, size: GroupSize) -> Bool {
  every i in 0..size { is_readable(contents, @located.starts[i]) }
}

spec fn is_readable(contents: Contents, start: Size) -> Bool {
  leaf = sketch_at(contents.tree.bytes, start)
  start + sketch.max_size <= contents.tree.bytes.size
    and leaf.has_entries()
    and (is_listed(leaf.bytes) or leaf.has_vertices(contents.vertices))
}

spec fn Stages.are_viewed(self, contents: Contents, size: GroupSize) -> Bool {
  every i in 0..size {
    (offset, scale) = (@located.offsets[i], @located.leaves[i].scale)
    is_view_of(
      @leaf(contents, i),
      @views.at(i),
      pixel_at(offset.x, scale),
      pixel_at(offset.y, scale),
    )
      and @located.starts[i] + sketch.max_size <= contents.tree.bytes.size
      and @entries_at[i] == @located.starts[i] + @leaf(contents, i).slots().entries_at()
  }
}

spec fn is_view_of(leaf: Sketch, view: View, column: Int, row: Int) -> Bool {
  opaque

  leaf.is_view(view, column, row)
}

// The slots that an odd number of the doubts have, for the point at a position.
spec fn doubted(doubts: [Doubt], position: Int) -> u64 {
  doubt = doubts.last() else return 0
  doubted(doubts[..doubts.size - 1], position)
    ^ if doubt.position == position { u64(1) << doubt.slot } else { 0 }
}

spec fn Stages.have_vertices(self, contents: Contents, size: Int) -> Bool {
  every doubt in @doubts {
    doubt.position < size
      and 0 <= doubt.vertex < contents.vertices.size - 1
      and doubt.vertex == @leaf(contents, doubt.position).position(doubt.slot)
  }
}

// Whether the doubts are just a point's unsure edges, unless it's left for later.
spec fn Stages.has_doubts(self, contents: Contents, i: Int) -> Bool {
  require 0 <= i < group_size

  @is_rare[i] != 0
    or (not is_listed(@leaf(contents, i).bytes) and doubted(@doubts, i) == @views.at(i).unsure())
}

spec fn Stages.have_doubts(self, contents: Contents, size: GroupSize) -> Bool {
  @have_vertices(contents, size) and every i in 0..size { @has_doubts(contents, i) }
}

// Whether these parities make a view's tally count the `tested` edges too, none of which is
// touched.
spec fn is_counted(
  parities: u64,
  leaf: Sketch,
  view: View,
  tested: u64,
  point: Point,
  vertices: [Point],
) -> Bool {
  opaque

  leaf.is_tally(View { ..view, parities }.tally(), view, tested, point, vertices)
}

spec fn are_holders(holders: u64, leaf: Sketch, contents: Contents, point: Point) -> Bool {
  opaque

  contents.tables().are_exact(leaf, holders, 0, point)
}

spec fn Stages.have_holders(self, contents: Contents, points: [Point]) -> Bool {
  points.size <= group_size and every i, point in points {
    @is_rare[i] != 0 or are_holders(@holders[i], @leaf(contents, i), contents, point)
  }
}

// Whether each point's `through` and `entries_at` lead to the entry of its first holder.
spec fn Stages.have_entries(self, contents: Contents, size: GroupSize) -> Bool {
  every i in 0..size {
    @entries_at[i] == @located.starts[i] + @leaf(contents, i).slots().entries_at()
      and @located.starts[i] + sketch.max_size <= contents.tree.bytes.size
      and @through[i].count_ones() == @leaf(contents, i).slots().first_number(@holders[i])
  }
}

// Whether each point has its word, or is chosen or rare.
spec fn Stages.have_words(
  self,
  contents: Contents,
  points: [Point],
  words: [Word],
  own: OwnLists,
  chosen: Chosen,
) -> Bool {
  words.size == points.size <= group_size
    and (every k in 0..chosen.count { chosen.positions[k] < points.size })
    and every i, point in points {
      @is_rare[i] != 0 or chosen.has(i) or is_tag(words[i], own, contents, point)
    }
}

// Whether the three lists of a union make up a point's exact answer.
spec fn is_union_for(union: Union, contents: Contents, point: Point) -> Bool {
  opaque

  (a, b, c) = (Span.unpack(union.first), Span.unpack(union.second), Span.unpack(union.third))
  table = contents.lists
  is_list(table, a) and is_list(table, b) and is_list(table, c) and every reserve: u32 {
    is_found = owns(table, a, reserve) or owns(table, b, reserve) or owns(table, c, reserve)
    exact.verdict(contents.given, point, reserve) == Verdict { is_found, is_flagged: false }
  }
}

spec fn are_stored(known: Unions, own: OwnLists, contents: Contents) -> Bool {
  opaque

  every union: Union {
    every word: Word {
      every point: Point {
        if known.has(union, word) and is_union_for(union, contents, point) {
          is_tag(word, own, contents, point)
        }
      }
    }
  }
}
