// Gives one answer for a rectangle that crosses the 180th meridian.

import ./exact { verdict_across }
import ./matching { Match, is_tidy }
import ./verdicts { verdict }

// Returns the answer for a rectangle, given those on each side of the meridian. A reserve that only
// one of them has is doubtful, since the rectangle is outside it on the other side.
internal fn join_across(a: [Match], b: [Match]) -> List<Match> {
  proved require is_tidy(a) and is_tidy(b)
  claim never panics
  claim terminates
  claim is_tidy(result)
  claim every reserve: u32 {
    verdict(result, reserve) == verdict_across(verdict(a, reserve), verdict(b, reserve))
  }

  var joined = List<Match>(), i = 0, j = 0
  while i < a.size or j < b.size {
    invariant 0 <= i <= a.size and 0 <= j <= b.size and is_tidy(joined)
    invariant every found in joined {
      (i == a.size or found.reserve < a[i].reserve)
        and (j == b.size or found.reserve < b[j].reserve)
    }

    invariant every reserve: u32 {
      verdict(joined, reserve) == verdict_across(verdict(a[..i], reserve), verdict(b[..j], reserve))
    }

    decreases a.size - i + b.size - j

    if j == b.size or (i < a.size and a[i].reserve < b[j].reserve) {
      joined.push(Match { ..a[i], is_on_boundary: true })
      i += 1
    } else if i == a.size or b[j].reserve < a[i].reserve {
      joined.push(Match { ..b[j], is_on_boundary: true })
      j += 1
    } else {
      joined.push(Match { ..a[i], is_on_boundary: a[i].is_on_boundary or b[j].is_on_boundary })
      i += 1
      j += 1
    }
  }

  joined
}
