// What follows from a list of matches being tidy.

part of matching

pub proof fn tidying_keeps_the_names(before: [Match], after: [Match]) {
  require is_unflagged(before),
    every reserve: u32 { verdict(after, reserve) == verdict(before, reserve) }
  claim every reserve: u32 { names(after, reserve) == names(before, reserve) }
  claim every found in after { not found.is_on_boundary } by {
    unfold verdict(after, found.reserve)
  }
}

pub proof fn a_tidy_list_has_its_verdicts(matches: [Match]) {
  require is_tidy(matches)
  claim every found: Match {
    matches.has(found)
      == (verdict(matches, found.reserve)
        == Verdict { is_found: true, is_flagged: found.is_on_boundary })
  }
}
