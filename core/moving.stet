// Each tile is built as if its lists came straight after the shapes', and its runs first. Its
// leaves are amended once it's known where those really go.

import ./ids { Span }
import ./listed { Listed, is_listed }
import ./sketch

// The lists from `first_moved` on are a tile's own.
pub data Move { first_moved: Size = 0, lists_by: u32 = 0, runs_by: u32 = 0 }

pub spec fn Move.list(self, list: Span) -> Span {
  if list.start >= @first_moved { Span { ..list, start: list.start +% @lists_by } } else { list }
}

// Whether a leaf's bytes are those that it had, with its spans moved.
pub spec fn Move.leads(self, before: [u8], after: [u8]) -> Bool {
  opaque

  before.size == after.size >= listed.size
    and if is_listed(before) {
      spans = Listed.read(before)
      runs = Span { ..spans.runs, start: spans.runs.start +% @runs_by }
      is_listed(after) and Listed.read(after) == Listed { covering: @list(spans.covering), runs }
    } else {
      sketch.has_moved_lists(before, after, self)
    }
}

pub fn Move.apply(self, edit leaf: [u8]) {
  require leaf.size >= listed.size
  claim @leads(old leaf, leaf)

  if is_listed(leaf) {
    var spans = Listed.read(leaf)
    if spans.covering.start >= @first_moved { spans.covering.start += @lists_by }
    spans.runs.start += @runs_by
    spans.write(edit leaf)
  } else {
    sketch.move_lists(edit leaf, self)
  }
}
