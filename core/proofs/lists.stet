// What follows from a span being one of the table's lists.

part of lists

pub proof fn a_list_is_an_answer(table: [Match], list: Span) {
  require is_list(table, list)
  claim list.start + list.count <= table.size and is_plain(list_at(table, list))
  claim if list.count == 1 { list_at(table, list) == [inside(list.start)] }
  claim every reserve: u32 {
    verdict(list_at(table, list), reserve)
      == Verdict { is_found: owns(table, list, reserve), is_flagged: false }
  }
}

// A list means the same in a longer table.
pub proof fn a_list_is_kept(table: [Match], longer: [Match], list: Span) {
  require table.is_prefix_of(longer), is_list(table, list)
  claim is_list(longer, list) and list_at(longer, list) == list_at(table, list)
  claim every reserve: u32 { owns(longer, list, reserve) == owns(table, list, reserve) }
}

proof fn tidy_reserves_are_spread(matches: [Match]) {
  require is_tidy(matches)
  claim every i in 0..matches.size { matches[0].reserve + i <= matches[i].reserve }
  claim every i in 0..matches.size {
    matches[matches.size - 1 - i].reserve + i <= matches[matches.size - 1].reserve
  }

  claim every i in 0..matches.size {
    matches[i].reserve + matches.size - 1 - i <= matches[matches.size - 1].reserve
  }
}
