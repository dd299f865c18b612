// Crosses solid paper and ink.
//
// Every dot there has the same pattern and the same color, so all that changes is one estimate and
// the coder's range. Both come out exactly as they would a dot at a time.

import hint
import ./coder { Chance, Color, black, share, white }
import ./estimates { Estimate, chance_of, settled_step }

// Where a crossing has got to. The estimate has to be a settled one.
pub data Crossing { estimate: Estimate, range: u64, bytes_done: Size = 0 }

// Crosses up to `size` bytes of dots of one color. It stops before any byte that would take the
// range below `least_range`, which is where the coder has more to do.
pub simd fn cross(start: Crossing, color: Color, size: Size, least_range: u64) -> Crossing {
  require 0 < least_range <= start.range

  hint.no_inline()

  // Each color gets its own copy of the loops.
  if color == black {
    cross_as(start, black, size, least_range)
  } else {
    cross_as(start, white, size, least_range)
  }
}

inline fn cross_as(start: Crossing, color: Color, size: Size, least_range: u64) -> Crossing {
  surest: Chance = if color == black { 0xffff } else { 1 }
  var now = start
  while now.bytes_done < size and chance_of(now.estimate) != surest {
    var estimate: Estimate = now.estimate, range = now.range
    for _ in 0..8 {
      range = share(range, color, chance_of(estimate))
      if range < least_range { return now }
      estimate = settled_step(estimate, color)
    }

    now = Crossing { estimate, range, bytes_done: now.bytes_done + 1 }
  }

  // The chance is now a constant, which needs no multiplication.
  while now.bytes_done < size {
    var estimate: Estimate = now.estimate, range = now.range
    for _ in 0..8 {
      range = share(range, color, surest)
      if range < least_range { return now }
      estimate = settled_step(estimate, color)
    }

    now = Crossing { estimate, range, bytes_done: now.bytes_done + 1 }
  }

  now
}
