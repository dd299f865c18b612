// Crosses solid paper and ink.
//
// Every dot there has the same pattern and the same color, so all that changes is one estimate and
// the coder's range. Both come out exactly as they would a dot at a time.

part proofs/solid

import ./coder { Chance, Color, black, share, white }
import ./dots_format { chance_from, share_of }
import ./estimates {
  Estimate, after_sure_bytes, chance_of, estimate_after, is_sure, settled_step, surest_chance,
}
import ./leap { least_leap_range, likely_strides, most_strides, stride_dots }

const stride_size = stride_dots / 8

// A shorter leap takes longer than its dots would.
const least_strides = 2

// Where a crossing has got to. The estimate has to be a settled one.
pub data Crossing { estimate: Estimate, range: u64, bytes_done: Size = 0 }

// Returns what's left of a range after this many dots of one color, taken one at a time.
pub spec fn range_after(start: Crossing, is_black: Bool, count: Int) -> u64 {
  decreases count
  claim result <= start.range

  if count <= 0 { return start.range }
  estimate = estimate_after(start.estimate, is_black, count - 1)
  share_of(range_after(start, is_black, count - 1), is_black, chance_from(estimate))
}

// This is just where the dots since `start` would lead, taken one at a time.
pub spec fn Crossing.follows(self, start: Crossing, color: Color) -> Bool {
  count = 8 * (@bytes_done - start.bytes_done)
  count >= 0
    and @estimate == estimate_after(start.estimate, color == black, count)
    and @range == range_after(start, color == black, count)
}

// Crosses `size` bytes of dots of one color. It stops before any byte that would take the range
// below `least_range`, which is where the coder has more to do.
pub simd fn cross(start: Crossing, color: Color, size: Size, least_range: u64) -> Crossing {
  require least_range > 0, start.range > 0

  claim min(least_range, start.range) <= result.range <= start.range
  claim result.bytes_done <= max(size, start.bytes_done)
  claim result.follows(start, color)
  claim result.bytes_done == start.bytes_done or result.range >= least_range
  claim result.bytes_done >= size or range_after(result, color == black, 8) < least_range

  // Each color gets its own copy of the loops.
  if color == black {
    cross_as(start, black, size, least_range)
  } else {
    cross_as(start, white, size, least_range)
  }
}

inline fn cross_as(start: Crossing, color: Color, size: Size, least_range: u64) -> Crossing {
  require least_range > 0, start.range > 0

  claim min(least_range, start.range) <= result.range <= start.range
  claim result.bytes_done <= max(size, start.bytes_done)
  claim result.follows(start, color)
  claim result.bytes_done == start.bytes_done or result.range >= least_range
  claim result.bytes_done >= size or range_after(result, color == black, 8) < least_range

  var now = start

  // It takes some 400 dots for an estimate to get over a speck.
  while now.bytes_done < size and chance_of(now.estimate) != surest_chance(color) {
    // Each of the three loops stays just where a dot at a time would be.
    invariant now.follows(start, color)

    proof crossings_join(start, now, color, 8)
    now = now.after_byte(color, least_range, chance_of) else return now
  }

  while now.bytes_done < size {
    invariant now.bytes_done >= size or is_sure(now.estimate, color == black)

    next = now.after_leap(color, size, least_range) else break
    proof crossings_join(start, now, color, 8 * (next.bytes_done - now.bytes_done))
    now = next
  }

  // With a constant chance, a dot needs no multiplication.
  while now.bytes_done < size {
    invariant now.bytes_done == start.bytes_done or now.range >= least_range

    proof crossings_join(start, now, color, 8)

    now = now.after_byte(color, least_range, _ => surest_chance(color)) else break
  }

  now
}

// Returns none if the range would fall short.
inline fn Crossing.after_byte(
  self,
  color: Color,
  least_range: u64,
  chance: fn(Estimate) -> Chance,
) -> Crossing? {
  proved require @range > 0 and least_range > 0 and @bytes_done < 1 << 56
  proved require every dot in 0..8 {
    estimate = estimate_after(@estimate, color == black, dot)
    chance(estimate) == chance_from(estimate)
  }

  claim match result {
    some(next) => next.follows(self, color)
      and next.bytes_done == @bytes_done + 1
      and least_range <= next.range <= @range
    none => range_after(self, color == black, 8) < least_range
  }

  var estimate: Estimate = @estimate, range = @range
  for dot in 0..8 {
    invariant estimate == estimate_after(@estimate, color == black, dot)
    invariant range == range_after(self, color == black, dot) and 0 < range <= @range

    proof range_shrinks(self, color == black, dot + 1, 8)
    range = share(range, color, chance(estimate))
    if range < least_range { return none }
    estimate = settled_step(estimate, color)
  }

  Crossing { estimate, range, bytes_done: @bytes_done + 1 }
}

// Returns none if there's no room for a leap. The estimate has to give the surest chance.
inline fn Crossing.after_leap(self, color: Color, size: Size, least_range: u64) -> Crossing? {
  proved require is_sure(@estimate, color == black)
  claim if result is some(next) {
    next.follows(self, color) and is_sure(next.estimate, color == black)
  }

  if @range < least_leap_range { return none }
  strides =
    likely_strides(@range, least_range, min((size - @bytes_done) / stride_size, most_strides))
  if strides < least_strides { return none }

  estimate = after_sure_bytes(@estimate, color, strides * stride_size)
  range = leap.leap(@range, color, strides)

  proof sure_dots_can_be_leapt(self, color == black, strides * stride_dots)

  // The number of strides was only a guess. If it's too many, the dots are taken one at a time.
  if not (least_range <= range < @range) { return none }
  Crossing { estimate, range, bytes_done: @bytes_done + strides * stride_size }
}
