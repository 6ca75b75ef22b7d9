// Lets a claim compare answers a reserve at a time. This file is only here for the proofs.

import ./matching { Match, flags, names }

// What an answer says about one reserve.
pub spec data Verdict { is_found: Bool, is_flagged: Bool }

pub spec fn Verdict.plus(self, other: Verdict) -> Verdict {
  Verdict { is_found: @is_found or other.is_found, is_flagged: @is_flagged or other.is_flagged }
}

pub spec fn Verdict.with_polygon(self, is_held: Bool, is_on_boundary: Bool) -> Verdict {
  Verdict {
    is_found: @is_found or is_held,
    is_flagged: @is_flagged or (is_held and is_on_boundary),
  }
}

pub spec fn verdict(matches: [Match], reserve: u32) -> Verdict {
  opaque

  claim if matches.is_empty() { not result.is_found and not result.is_flagged }

  Verdict { is_found: names(matches, reserve), is_flagged: flags(matches, reserve) }
}
