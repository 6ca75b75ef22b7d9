// Lists of reserves, which are kept end to end in one table, ready to be given out as answers.
//
// The table begins with every reserve in order. So a list of one reserve, or of consecutive ones,
// is in it from the start, and its span says which they are without the table being read.

part proofs/lists

import ./ids { Span, TooLarge, has_at, to_id }
import ./list_pool { ListPool }
import ./moving { Move }

// A reserve that contains a point, or that a rectangle may be in. It's named by its position in the
// list that the index was given. For a rectangle, it's doubtful if `is_on_boundary`, or else sure.
pub data Match { reserve: u32, is_on_boundary: Bool }

pub fn inside(reserve: u32) -> Match { Match { reserve, is_on_boundary: false } }

// Whether a table begins with each of this many reserves, and has no others.
pub spec fn is_table(table: [Match], reserve_count: Int) -> Bool {
  reserve_count <= table.size and every i, found in table {
    found.reserve < reserve_count and (i >= reserve_count or found == inside(u32.wrap(i)))
  }
}

pub fn new_table(reserve_count: Size) -> List<Match> fails TooLarge {
  claim if succeeds {
    result.size == reserve_count <= u32.max_value() and is_table(result, reserve_count)
  }

  List.filled_by(to_id(reserve_count), reserve => inside(u32(reserve)))
}

// Lists that are to go after the first `table_size` matches of the table.
pub type NewLists { pub readonly table_size: Size, pool: ListPool<Match> }

pub fn NewLists.new(table_size: Size) -> NewLists {
  claim result.table_size == table_size and result.items().is_empty()

  NewLists { table_size, pool: ListPool() }
}

pub spec fn NewLists.items(self) -> [Match] { @pool.items }

// Whether a table has these lists, as far along as a move says.
pub spec fn NewLists.are_in(self, table: [Match], move: Move) -> Bool {
  move.first_moved == @table_size
    and table.size <= u32.max_value()
    and has_at(table, @items(), @table_size + move.lists_by)
}

// Whether each match is for a reserve that has its own place in the first `size` of a table.
pub spec fn are_known(matches: [Match], table: [Match], size: Int) -> Bool {
  every found in matches {
    found.reserve < min(size, table.size) and table[found.reserve] == inside(found.reserve)
  }
}

// Returns where a list will be in the table. Its reserves have to be in order, and each there once.
pub fn NewLists.add(edit self, list: [Match]) -> Span fails TooLarge {
  claim (old self).items().is_prefix_of(@items())
  claim every found in @items() { (old self).items().has(found) or list.has(found) }
  claim if succeeds { result.count == list.size }
  claim every table: List<Match> {
    every move: Move {
      if succeeds
          and is_plain(list)
          and are_known(list, table, @table_size)
          and @are_in(table, move) {
        is_list(table, move.list(result)) and list_at(table, move.list(result)) == list
      }
    }
  } by {
    unfold is_list(table, move.list(result))
    tidy_reserves_are_spread(list)
    prove list_at(table, move.list(result)) == list
  }

  if list.is_empty() { return Span {} }
  first = list[0].reserve
  if list[list.size - 1].reserve - first == list.size - 1 { return Span(first, list.size) }
  Span(@table_size + @pool.add(list), list.size)
}

pub fn NewLists.finish(take self) -> List<Match> {
  claim result == (old self).items()

  @pool.finish()
}

// Whether the reserves are in order, and so each is there once.
pub spec fn is_tidy(matches: [Match]) -> Bool {
  every j in 0..matches.size {
    every i in 0..j { matches[i].reserve < matches[j].reserve }
  }
}

pub spec fn names(matches: [Match], reserve: u32) -> Bool {
  any found in matches { found.reserve == reserve }
}

pub spec fn flags(matches: [Match], reserve: u32) -> Bool {
  any found in matches { found.reserve == reserve and found.is_on_boundary }
}

// What an answer says about one reserve.
pub spec data Verdict { is_found: Bool, is_flagged: Bool }

pub spec fn Verdict.plus(self, other: Verdict) -> Verdict {
  Verdict { is_found: @is_found or other.is_found, is_flagged: @is_flagged or other.is_flagged }
}

pub spec fn Verdict.with_polygon(self, is_held: Bool, is_on_boundary: Bool) -> Verdict {
  Verdict {
    is_found: @is_found or is_held,
    is_flagged: @is_flagged or (is_held and is_on_boundary),
  }
}

// What the two sides of the meridian say together. A reserve is only sure if it's sure on both.
pub spec fn Verdict.across(self, other: Verdict) -> Verdict {
  Verdict {
    is_found: @is_found or other.is_found,
    is_flagged: @is_flagged or other.is_flagged or @is_found != other.is_found,
  }
}

pub spec fn verdict(matches: [Match], reserve: u32) -> Verdict {
  opaque

  claim if matches.is_empty() { not result.is_found and not result.is_flagged }

  Verdict { is_found: names(matches, reserve), is_flagged: flags(matches, reserve) }
}

pub spec fn list_at(table: [Match], list: Span) -> [Match] {
  if list.start + list.count > table.size { [] } else { table[list.start..list.start + list.count] }
}

// Whether a list of the table has a reserve.
pub spec fn owns(table: [Match], list: Span, reserve: u32) -> Bool {
  opaque

  names(list_at(table, list), reserve)
}

// Whether a span is one that `NewLists.add` could have returned.
pub spec fn is_list(table: [Match], list: Span) -> Bool {
  opaque

  list.start + list.count <= table.size
    and is_plain(list_at(table, list))
    and (list.count != 1 or table[list.start].reserve == list.start)
}

// Whether it could be the list of the reserves that have a polygon.
pub spec fn are_owners(table: [Match], list: Span) -> Bool {
  is_list(table, list) and list.count > 0
}

// Whether the matches are tidy, and none is flagged.
pub spec fn is_plain(matches: [Match]) -> Bool { is_tidy(matches) and is_unflagged(matches) }

pub spec fn is_unflagged(matches: [Match]) -> Bool {
  every found in matches { not found.is_on_boundary }
}

pub spec fn is_union(table: [Match], list: Span, a: Span, b: Span) -> Bool {
  is_list(table, list) and every reserve: u32 {
    owns(table, list, reserve) == (owns(table, a, reserve) or owns(table, b, reserve))
  }
}

// Adds the reserves of one of the table's lists.
internal inline fn add(table: [Match], list: Span, is_on_boundary: Bool, edit out: List<Match>) {
  proved require is_list(table, list)
  claim never panics
  claim every reserve: u32 {
    verdict(out, reserve)
      == verdict(old out, reserve).with_polygon(owns(table, list, reserve), is_on_boundary)
  }

  spec before = out
  if list.count == 1 {
    return out.push(Match { reserve: list.start, is_on_boundary })
  }

  out.extend(list.of(table))
  if is_on_boundary {
    for edit found in out.last_items(list.count) { found.is_on_boundary = true }
  }
}

// Sets `out` to the reserves that are in either of two lists.
internal inline fn unite(a: [Match], b: [Match], edit out: List<Match>) {
  proved require is_unflagged(a) and is_unflagged(b)
  claim out.size <= a.size + b.size
  claim is_plain(out)
  claim every reserve: u32 {
    names(out, reserve) == (names(a, reserve) or names(b, reserve))
  }

  claim every found in out { names(a, found.reserve) or names(b, found.reserve) }

  out.clear()
  out.extend(a)
  out.extend(b)
  tidy(edit out)
  proof tidying_keeps_the_names(a + b, out)
}

// Returns the answer for a rectangle, given those on each side of the meridian. A reserve that only
// one of them has is doubtful, since the rectangle is outside it on the other side.
internal fn join_across(a: [Match], b: [Match]) -> List<Match> {
  proved require is_tidy(a) and is_tidy(b)
  claim never panics
  claim terminates
  claim is_tidy(result)
  claim every reserve: u32 {
    verdict(result, reserve) == verdict(a, reserve).across(verdict(b, reserve))
  }

  var joined = List<Match>(), i = 0, j = 0
  while i < a.size or j < b.size {
    invariant 0 <= i <= a.size and 0 <= j <= b.size and is_tidy(joined)
    invariant every found in joined {
      (i == a.size or found.reserve < a[i].reserve)
        and (j == b.size or found.reserve < b[j].reserve)
    }

    invariant every reserve: u32 {
      verdict(joined, reserve) == verdict(a[..i], reserve).across(verdict(b[..j], reserve))
    }

    decreases a.size - i + b.size - j

    if j == b.size or (i < a.size and a[i].reserve < b[j].reserve) {
      joined.push(Match { ..a[i], is_on_boundary: true })
      i += 1
    } else if i == a.size or b[j].reserve < a[i].reserve {
      joined.push(Match { ..b[j], is_on_boundary: true })
      j += 1
    } else {
      joined.push(Match { ..a[i], is_on_boundary: a[i].is_on_boundary or b[j].is_on_boundary })
      i += 1
      j += 1
    }
  }

  joined
}

// Puts matches in order of reserve. A reserve that's there several times is left there once, and is
// flagged if any of them was.
pub fn tidy(edit matches: List<Match>) {
  claim is_tidy(matches) and matches.size <= (old matches).size
  claim every reserve: u32 { verdict(matches, reserve) == verdict(old matches, reserve) }
  claim never panics
  claim terminates

  var tidy_size = min(matches.size, 1)
  while tidy_size < matches.size and matches[tidy_size - 1].reserve < matches[tidy_size].reserve {
    tidy_size += 1
  }

  if tidy_size == matches.size { return }
  if matches.size > 64 {
    matches.sort_by(found => found.reserve)
    tidy_size = 1
  }

  // The rest is an insertion sort that leaves out repeats.
  spec given = matches
  var kept = tidy_size
  for i in tidy_size..matches.size {
    invariant kept <= i and matches.size == given.size
    invariant every k in i..matches.size { matches[k] == given[k] }
    invariant is_tidy(matches[..kept])
    invariant every reserve: u32 {
      names(matches[..kept], reserve) == names(given[..i], reserve)
    }

    invariant every reserve: u32 {
      flags(matches[..kept], reserve) == flags(given[..i], reserve)
    }

    kept = insert(edit matches, kept, matches[i])
  }

  matches.truncate(kept)
}

// Adds a match to the first `kept`, which are tidy, and returns how many there are then.
inline fn insert(edit matches: [Match], kept: Size, found: Match) -> Size {
  require kept < matches.size
  proved require is_tidy(matches[..kept])
  claim kept <= result <= kept + 1
  claim every k in kept + 1..matches.size { matches[k] == (old matches)[k] }
  claim is_tidy(matches[..result])
  claim every reserve: u32 {
    names(matches[..result], reserve)
      == (names((old matches)[..kept], reserve) or reserve == found.reserve)
  }

  claim every reserve: u32 {
    flags(matches[..result], reserve)
      == (flags((old matches)[..kept], reserve)
        or (reserve == found.reserve and found.is_on_boundary))
  }

  var at = kept
  while at > 0 and matches[at - 1].reserve > found.reserve { at -= 1 }
  if at > 0 and matches[at - 1].reserve == found.reserve {
    if found.is_on_boundary { matches[at - 1].is_on_boundary = true }
    return kept
  }

  for later in reverse at..kept { matches[later + 1] = matches[later] }

  matches[at] = found
  kept + 1
}
