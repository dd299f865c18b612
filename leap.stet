// Narrows a range by hundreds of dots at once, where each is as likely as a dot can be.
//
// Such a dot takes about a 65536th off the range. The answer has to be exact, and the rounding
// rules out a formula. But what a dot takes off is nearly always the same for a range that's wrong
// by a little. So the dots are shared out among vector lanes, and each lane starts from a guess.
// The starts are then corrected by what the lanes before took off, until each lane starts just
// where the one before it ends. That nearly always takes two tries.

import ./coder { Color, black }

const lanes = 16

// In a stride, every lane takes this many dots.
const lane_dots = 4
pub const stride_dots = lanes * lane_dots

// A longer leap would need a third try more often.
pub const most_strides = 16
pub type Strides = Int where 0 <= it <= most_strides

// From this range up, no lane comes near 0, so their arithmetic never really wraps.
pub const least_leap_range = u64(1) << 32

// Item n is the part of a range that `n * lane_dots` dots take off, out of 2^64.
const losses: [u64; lanes * most_strides + 1] = exact_losses()

fn exact_losses() -> [u64; lanes * most_strides + 1] {
  whole = i128(1) << 96
  var left = whole, parts = [u64(0); lanes * most_strides + 1]
  for edit part in parts {
    part = u64((whole - left) >> 32)
    for _ in 0..lane_dots { left -= left >> 16 }
  }

  parts
}

// Returns about what's left of a range after `count * lane_dots` white dots. On average, rounding
// takes off another half for each.
inline fn guess(range: u64, count: Int) -> u64 {
  require 0 <= count <= lanes * most_strides

  range -% range.mul_high(losses[count]) -% u64(count * lane_dots / 2)
}

// Returns the most strides, up to `limit`, that are likely to leave at least `least_range`.
pub inline fn likely_strides(range: u64, least_range: u64, limit: Strides) -> Strides {
  claim result <= limit

  for strides in reverse 1..limit + 1 {
    if guess(range, lanes * strides) >= least_range { return strides }
  }

  0
}

// Returns the range after `strides * stride_dots` dots of one color.
pub inline fn leap(range: u64, color: Color, strides: Strides) -> u64 {
  require range >= least_leap_range, strides > 0

  if color != black { return leap_white(range, strides) }

  // Black leaves 65535 times the quotient `range >> 16`, and from one dot to the next, that
  // quotient less 1 shrinks just as white's range does. `earlier` would shrink to the first dot's
  // quotient.
  quotient = range >> 16
  earlier = quotient + quotient.ceil_div(0xffff)
  (leap_white(earlier - 1, strides) +% 1) *% 0xffff
}

simd fn leap_white(range: u64, strides: Strides) -> u64 {
  var starts = [u64(0); lanes], next = range
  for k in 0..lanes { starts[k] = guess(range, k * strides) }

  // Each try puts at least one more lane right.
  for _ in 0..lanes {
    var ends = copy starts
    for _ in 0..strides {
      for _ in 0..lane_dots {
        for k in 0..lanes { ends[k] = ends[k] -% 1 -% (ends[k] >> 16) }
      }
    }

    var errors = u64(0)
    next = range
    for k in 0..lanes {
      taken = starts[k] -% ends[k]
      errors |= starts[k] ^ next
      starts[k] = next
      next = next -% taken
    }

    if errors == 0 { break }
  }

  next
}
