// Lists of reserves, which are kept end to end in one table, ready to be given out as answers.
//
// The table begins with every reserve in order. So a list of one reserve, or of consecutive ones,
// is in it from the start, and its span says which they are without the table being read.

import ./ids { Span, TooLarge, to_id }
import ./list_pool { ListPool }

// A reserve that contains a point. It's named by its position in the list that the index was given.
pub data Match { reserve: u32, is_on_boundary: Bool }

pub fn inside(reserve: u32) -> Match { Match { reserve, is_on_boundary: false } }

pub fn new_table(reserve_count: Size) -> List<Match> fails TooLarge {
  List.filled_by(to_id(reserve_count), reserve => inside(u32(reserve)))
}

// Lists that are to go after the first `table_size` matches of the table.
pub type NewLists { table_size: Size, pool: ListPool<Match> }

pub fn NewLists.new(table_size: Size) -> NewLists { NewLists { table_size, pool: ListPool() } }

// Returns where a list will be in the table. Its reserves have to be in order, and each there once.
pub fn NewLists.add(edit self, list: [Match]) -> Span fails TooLarge {
  if list.is_empty() { return Span {} }
  first = list[0].reserve
  if list[list.size - 1].reserve - first == list.size - 1 { return Span(first, list.size) }
  Span(@table_size + @pool.add(list), list.size)
}

pub fn NewLists.finish(take self) -> List<Match> { @pool.finish() }

// Puts matches in order of reserve. A reserve that's there several times is left there once, and is
// flagged if any of them was.
pub fn tidy(edit matches: List<Match>) {
  var tidy_size = min(matches.size, 1)
  while tidy_size < matches.size and matches[tidy_size - 1].reserve < matches[tidy_size].reserve {
    tidy_size += 1
  }

  if tidy_size == matches.size { return }
  if matches.size > 64 {
    matches.sort_by(found => found.reserve)
    tidy_size = 1
  }

  // The rest is an insertion sort that leaves out repeats.
  var kept = tidy_size
  for i in tidy_size..matches.size {
    found = matches[i]
    var at = kept
    while at > 0 and matches[at - 1].reserve > found.reserve { at -= 1 }
    if at > 0 and matches[at - 1].reserve == found.reserve {
      if found.is_on_boundary { matches[at - 1].is_on_boundary = true }
      continue
    }

    for later in reverse at..kept { matches[later + 1] = matches[later] }
    matches[at] = found
    kept += 1
  }

  matches.truncate(kept)
}
