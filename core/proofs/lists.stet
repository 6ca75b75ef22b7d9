// What follows from a list of reserves being tidy.

part of lists

pub proof fn a_list_is_an_answer(table: [Match], list: Span) {
  require is_list(table, list)
  claim list.start + list.count <= table.size and is_plain(list_at(table, list))
  claim if list.count == 1 { list_at(table, list) == [inside(list.start)] }
  claim every reserve: u32 {
    verdict(list_at(table, list), reserve)
      == Verdict { is_found: owns(table, list, reserve), is_flagged: false }
  }
}

// A list means the same in a longer table.
pub proof fn a_list_is_kept(table: [Match], longer: [Match], list: Span) {
  require table.is_prefix_of(longer), is_list(table, list)
  claim is_list(longer, list) and list_at(longer, list) == list_at(table, list)
  claim every reserve: u32 { owns(longer, list, reserve) == owns(table, list, reserve) }
}

pub proof fn tidying_keeps_the_names(before: [Match], after: [Match]) {
  require is_unflagged(before),
    every reserve: u32 { verdict(after, reserve) == verdict(before, reserve) }
  claim every reserve: u32 { names(after, reserve) == names(before, reserve) }
  claim every found in after { not found.is_on_boundary } by {
    unfold verdict(after, found.reserve)
  }
}

proof fn tidy_reserves_are_spread(matches: [Match]) {
  require is_tidy(matches)
  claim every i in 0..matches.size { matches[0].reserve + i <= matches[i].reserve }
  claim every i in 0..matches.size {
    matches[matches.size - 1 - i].reserve + i <= matches[matches.size - 1].reserve
  }

  claim every i in 0..matches.size {
    matches[i].reserve + matches.size - 1 - i <= matches[matches.size - 1].reserve
  }
}

pub proof fn a_tidy_list_has_its_verdicts(matches: [Match]) {
  require is_tidy(matches)
  claim every found: Match {
    matches.has(found)
      == (verdict(matches, found.reserve)
        == Verdict { is_found: true, is_flagged: found.is_on_boundary })
  }
}
