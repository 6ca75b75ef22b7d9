// The matches that an answer is made of, and how a list of them is put in order.

part proofs/matching

import ./verdicts { Verdict, verdict }

// A reserve that contains a point, or that a rectangle may be in. It's named by its position in the
// list that the index was given. For a rectangle, it's doubtful if `is_on_boundary`, or else sure.
pub data Match { reserve: u32, is_on_boundary: Bool }

pub fn inside(reserve: u32) -> Match { Match { reserve, is_on_boundary: false } }

// Whether the reserves are in order, and so each is there once.
pub spec fn is_tidy(matches: [Match]) -> Bool {
  every j in 0..matches.size {
    every i in 0..j { matches[i].reserve < matches[j].reserve }
  }
}

pub spec fn names(matches: [Match], reserve: u32) -> Bool {
  any found in matches { found.reserve == reserve }
}

pub spec fn flags(matches: [Match], reserve: u32) -> Bool {
  any found in matches { found.reserve == reserve and found.is_on_boundary }
}

// Whether the matches are tidy, and none is flagged.
pub spec fn is_plain(matches: [Match]) -> Bool { is_tidy(matches) and is_unflagged(matches) }

pub spec fn is_unflagged(matches: [Match]) -> Bool {
  every found in matches { not found.is_on_boundary }
}

// Sets `out` to the reserves that are in either of two lists.
internal inline fn unite(a: [Match], b: [Match], edit out: List<Match>) {
  proved require is_unflagged(a) and is_unflagged(b)
  claim out.size <= a.size + b.size
  claim is_plain(out)
  claim every reserve: u32 {
    names(out, reserve) == (names(a, reserve) or names(b, reserve))
  }

  claim every found in out { names(a, found.reserve) or names(b, found.reserve) }

  out.clear()
  out.extend(a)
  out.extend(b)
  tidy(edit out)
  proof tidying_keeps_the_names(a + b, out)
}

// Puts matches in order of reserve. A reserve that's there several times is left there once, and is
// flagged if any of them was.
pub fn tidy(edit matches: List<Match>) {
  claim is_tidy(matches) and matches.size <= (old matches).size
  claim every reserve: u32 { verdict(matches, reserve) == verdict(old matches, reserve) }
  claim never panics
  claim terminates

  var tidy_size = min(matches.size, 1)
  while tidy_size < matches.size and matches[tidy_size - 1].reserve < matches[tidy_size].reserve {
    tidy_size += 1
  }

  if tidy_size == matches.size { return }
  if matches.size > 64 {
    matches.sort_by(found => found.reserve)
    tidy_size = 1
  }

  // The rest is an insertion sort that leaves out repeats.
  spec given = matches
  var kept = tidy_size
  for i in tidy_size..matches.size {
    invariant kept <= i and matches.size == given.size
    invariant every k in i..matches.size { matches[k] == given[k] }
    invariant is_tidy(matches[..kept])
    invariant every reserve: u32 {
      names(matches[..kept], reserve) == names(given[..i], reserve)
    }

    invariant every reserve: u32 {
      flags(matches[..kept], reserve) == flags(given[..i], reserve)
    }

    kept = insert(edit matches, kept, matches[i])
  }

  matches.truncate(kept)
}

// Adds a match to the first `kept`, which are tidy, and returns how many there are then.
inline fn insert(edit matches: [Match], kept: Size, found: Match) -> Size {
  require kept < matches.size
  proved require is_tidy(matches[..kept])
  claim kept <= result <= kept + 1
  claim every k in kept + 1..matches.size { matches[k] == (old matches)[k] }
  claim is_tidy(matches[..result])
  claim every reserve: u32 {
    names(matches[..result], reserve)
      == (names((old matches)[..kept], reserve) or reserve == found.reserve)
  }

  claim every reserve: u32 {
    flags(matches[..result], reserve)
      == (flags((old matches)[..kept], reserve)
        or (reserve == found.reserve and found.is_on_boundary))
  }

  var at = kept
  while at > 0 and matches[at - 1].reserve > found.reserve { at -= 1 }
  if at > 0 and matches[at - 1].reserve == found.reserve {
    if found.is_on_boundary { matches[at - 1].is_on_boundary = true }
    return kept
  }

  for later in reverse at..kept { matches[later + 1] = matches[later] }

  matches[at] = found
  kept + 1
}
