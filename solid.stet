// Crosses solid paper and ink.
//
// Every dot there has the same pattern and the same color, so all that changes is one estimate and
// the coder's range. Both come out exactly as they would a dot at a time.

import ./coder { Chance, Color, black, share, white }
import ./estimates { Estimate, after_sure_bytes, chance_of, settled_step, surest_chance }
import ./leap { least_leap_range, likely_strides, most_strides, stride_dots }

const stride_size = stride_dots / 8

// A shorter leap takes longer than its dots would.
const least_strides = 2

// Where a crossing has got to. The estimate has to be a settled one.
pub data Crossing { estimate: Estimate, range: u64, bytes_done: Size = 0 }

// Crosses `size` bytes of dots of one color. It stops before any byte that would take the range
// below `least_range`, which is where the coder has more to do.
pub simd fn cross(start: Crossing, color: Color, size: Size, least_range: u64) -> Crossing {
  require least_range > 0, start.range > 0

  claim min(least_range, start.range) <= result.range <= start.range
  claim result.bytes_done <= max(size, start.bytes_done)

  // Each color gets its own copy of the loops.
  if color == black {
    cross_as(start, black, size, least_range)
  } else {
    cross_as(start, white, size, least_range)
  }
}

inline fn cross_as(start: Crossing, color: Color, size: Size, least_range: u64) -> Crossing {
  require least_range > 0, start.range > 0

  claim min(least_range, start.range) <= result.range <= start.range
  claim result.bytes_done <= max(size, start.bytes_done)

  var now = start

  // It takes some 400 dots for an estimate to get over a speck.
  while now.bytes_done < size and chance_of(now.estimate) != surest_chance(color) {
    now = now.after_byte(color, least_range, chance_of) else return now
  }

  while now.bytes_done < size { now = now.after_leap(color, size, least_range) else break }

  // With a constant chance, a dot needs no multiplication.
  while now.bytes_done < size {
    now = now.after_byte(color, least_range, _ => surest_chance(color)) else break
  }

  now
}

// Returns none if the range would fall short.
inline fn Crossing.after_byte(
  self,
  color: Color,
  least_range: u64,
  chance: fn(Estimate) -> Chance,
) -> Crossing? {
  var estimate: Estimate = @estimate, range = @range
  for _ in 0..8 {
    range = share(range, color, chance(estimate))
    if range < least_range { return none }
    estimate = settled_step(estimate, color)
  }

  Crossing { estimate, range, bytes_done: @bytes_done + 1 }
}

// Returns none if there's no room for a leap. The estimate has to give the surest chance.
inline fn Crossing.after_leap(self, color: Color, size: Size, least_range: u64) -> Crossing? {
  if @range < least_leap_range { return none }
  strides =
    likely_strides(@range, least_range, min((size - @bytes_done) / stride_size, most_strides))
  if strides < least_strides { return none }

  estimate = after_sure_bytes(@estimate, color, strides * stride_size)
  range = leap.leap(@range, color, strides)

  // The leap isn't proved. Unless it lands within these limits, the dots are taken one at a time.
  if not (least_range <= range < @range) { return none }
  Crossing { estimate, range, bytes_done: @bytes_done + strides * stride_size }
}
