// What the coded dots mean, written out a dot at a time, for the claims to use. None of it runs.
//
// It calls none of the code that it judges, and keeps its own copy of each number. Packed data
// depends on all of it, so if the code and this file disagree, mend the code.

// An estimate is the chance of black out of 2^32. A dot is coded by an odd number of 65536ths.
pub spec fn chance_from(estimate: u32) -> Int {
  claim 1 <= result <= 65_535

  estimate / 131_072 * 2 + 1
}

// Returns an estimate that has moved one part in `parts` of the way toward a dot.
pub spec fn moved(estimate: u32, is_black: Bool, parts: Int) -> u32 {
  require parts >= 1

  u32(
    if is_black { estimate + (0xffff_ffff - estimate) / parts } else { estimate - estimate / parts }
  )
}

// Returns the range that's left after a dot.
pub spec fn share_of(range: u64, is_black: Bool, estimate: u32) -> u64 {
  claim result < range or result == 0

  if range == 0 { return 0 }
  black_share = range / 65_536 * chance_from(estimate)
  u64(if is_black { black_share } else { range - 1 - black_share })
}
