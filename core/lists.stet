// Lists of reserves, which are kept end to end in one table, ready to be given out as answers.
//
// The table begins with every reserve in order. So a list of one reserve, or of consecutive ones,
// is in it from the start, and its span says which they are without the table being read.

part proofs/lists

import ./ids { Span, TooLarge, has_at, to_id }
import ./list_pool { ListPool }
import ./matching { Match, inside, is_plain, is_tidy, names }
import ./moving { Move }
import ./verdicts { Verdict, verdict }

// Whether a table begins with each of this many reserves, and has no others.
pub spec fn is_table(table: [Match], reserve_count: Int) -> Bool {
  reserve_count <= table.size and every i, found in table {
    found.reserve < reserve_count and (i >= reserve_count or found == inside(u32.wrap(i)))
  }
}

pub fn new_table(reserve_count: Size) -> List<Match> fails TooLarge {
  claim if succeeds {
    result.size == reserve_count <= u32.max_value() and is_table(result, reserve_count)
  }

  List.filled_by(to_id(reserve_count), reserve => inside(u32(reserve)))
}

// Lists that are to go after the first `table_size` matches of the table.
pub type NewLists { pub readonly table_size: Size, pool: ListPool<Match> }

pub fn NewLists.new(table_size: Size) -> NewLists {
  claim result.table_size == table_size and result.items().is_empty()

  NewLists { table_size, pool: ListPool() }
}

pub spec fn NewLists.items(self) -> [Match] { @pool.items }

// Whether a table has these lists, as far along as a move says.
pub spec fn NewLists.are_in(self, table: [Match], move: Move) -> Bool {
  move.first_moved == @table_size
    and table.size <= u32.max_value()
    and has_at(table, @items(), @table_size + move.lists_by)
}

// Whether each match is for a reserve that has its own place in the first `size` of a table.
pub spec fn are_known(matches: [Match], table: [Match], size: Int) -> Bool {
  every found in matches {
    found.reserve < min(size, table.size) and table[found.reserve] == inside(found.reserve)
  }
}

// Returns where a list will be in the table. Its reserves have to be in order, and each there once.
pub fn NewLists.add(edit self, list: [Match]) -> Span fails TooLarge {
  claim (old self).items().is_prefix_of(@items())
  claim every found in @items() { (old self).items().has(found) or list.has(found) }
  claim if succeeds { result.count == list.size }
  claim every table: List<Match> {
    every move: Move {
      if succeeds
          and is_plain(list)
          and are_known(list, table, @table_size)
          and @are_in(table, move) {
        is_list(table, move.list(result)) and list_at(table, move.list(result)) == list
      }
    }
  } by {
    unfold is_list(table, move.list(result))
    tidy_reserves_are_spread(list)
    prove list_at(table, move.list(result)) == list
  }

  if list.is_empty() { return Span {} }
  first = list[0].reserve
  if list[list.size - 1].reserve - first == list.size - 1 { return Span(first, list.size) }
  Span(@table_size + @pool.add(list), list.size)
}

pub fn NewLists.finish(take self) -> List<Match> {
  claim result == (old self).items()

  @pool.finish()
}

pub spec fn list_at(table: [Match], list: Span) -> [Match] {
  if list.start + list.count > table.size { [] } else { table[list.start..list.start + list.count] }
}

// Whether a list of the table has a reserve.
pub spec fn owns(table: [Match], list: Span, reserve: u32) -> Bool {
  opaque

  names(list_at(table, list), reserve)
}

// Whether a span is one that `NewLists.add` could have returned.
pub spec fn is_list(table: [Match], list: Span) -> Bool {
  opaque

  list.start + list.count <= table.size
    and is_plain(list_at(table, list))
    and (list.count != 1 or table[list.start].reserve == list.start)
}

// Whether it could be the list of the reserves that have a polygon.
pub spec fn are_owners(table: [Match], list: Span) -> Bool {
  is_list(table, list) and list.count > 0
}

pub spec fn is_union(table: [Match], list: Span, a: Span, b: Span) -> Bool {
  is_list(table, list) and every reserve: u32 {
    owns(table, list, reserve) == (owns(table, a, reserve) or owns(table, b, reserve))
  }
}

// Adds the reserves of one of the table's lists.
internal inline fn add(table: [Match], list: Span, is_on_boundary: Bool, edit out: List<Match>) {
  proved require is_list(table, list)
  claim never panics
  claim every reserve: u32 {
    verdict(out, reserve)
      == verdict(old out, reserve).with_polygon(owns(table, list, reserve), is_on_boundary)
  }

  spec before = out
  if list.count == 1 {
    return out.push(Match { reserve: list.start, is_on_boundary })
  }

  out.extend(list.of(table))
  if is_on_boundary {
    for edit found in out.last_items(list.count) { found.is_on_boundary = true }
  }
}
