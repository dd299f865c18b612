// Narrows a range by hundreds of dots at once, where each is as likely as a dot can be.
//
// Such a dot takes about a 65536th off the range. The answer has to be exact, and the rounding
// rules out a formula. But what a dot takes off is nearly always the same for a range that's wrong
// by a little. So the dots are shared out among vector lanes, and each lane starts from a guess.
// The starts are then corrected by what the lanes before took off, until each lane starts just
// where the one before it ends. That nearly always takes two tries.

part proofs/leap

import ./coder { Color, black }

// Returns what's left of a range after this many dots, each as likely as a dot can be.
pub spec fn after_sure_dots(range: Int, is_black: Bool, count: Int) -> Int {
  decreases count

  if count <= 0 { return range }
  before = after_sure_dots(range, is_black, count - 1)
  if is_black { before / 65_536 * 65_535 } else { before - 1 - before / 65_536 }
}

const lanes = 16

// In a stride, every lane takes this many dots.
const lane_dots = 4
pub const stride_dots = lanes * lane_dots

// A longer leap would need a third try more often.
pub const most_strides = 16
pub type Strides = Int where 0 <= it <= most_strides

// From this range up, no lane comes near 0, so their arithmetic never really wraps.
pub const least_leap_range = u64(1) << 32

// Item n is the part of a range that `n * lane_dots` dots take off, out of 2^64.
const losses: [u64; lanes * most_strides + 1] = exact_losses()

fn exact_losses() -> [u64; lanes * most_strides + 1] {
  whole = i128(1) << 96
  var left = whole, parts = [u64(0); lanes * most_strides + 1]
  for edit part in parts {
    part = u64((whole - left) >> 32)
    for _ in 0..lane_dots { left -= left >> 16 }
  }

  parts
}

// Returns about what's left of a range after `count * lane_dots` white dots. On average, rounding
// takes off another half for each.
inline fn guess(range: u64, count: Int) -> u64 {
  require 0 <= count <= lanes * most_strides

  range -% range.mul_high(losses[count]) -% u64(count * lane_dots / 2)
}

// Returns the most strides, up to `limit`, that are likely to leave at least `least_range`.
pub inline fn likely_strides(range: u64, least_range: u64, limit: Strides) -> Strides {
  claim result <= limit

  for strides in reverse 1..limit + 1 {
    if guess(range, lanes * strides) >= least_range { return strides }
  }

  0
}

// Returns the range after `strides * stride_dots` dots of one color.
pub inline fn leap(range: u64, color: Color, strides: Strides) -> u64 {
  require range >= least_leap_range, strides > 0

  claim result == after_sure_dots(range, color == black, strides * stride_dots)

  if color != black { return leap_white(range, strides) }

  // Black leaves 65535 times the quotient `range >> 16`, and from one dot to the next, that
  // quotient less 1 shrinks just as white's range does. `earlier` would shrink to the first dot's
  // quotient.
  quotient = range >> 16
  earlier = quotient + quotient.ceil_div(0xffff)
  proof black_shrinks_like_white(range, earlier, strides * stride_dots)
  (leap_white(earlier - 1, strides) +% 1) *% 0xffff
}

simd fn leap_white(range: u64, strides: Strides) -> u64 {
  proved require range >= 0x1_0000
  claim result == after_sure_dots(range, false, strides * stride_dots)

  var starts = [u64(0); lanes], next = range
  for k in 0..lanes { starts[k] = guess(range, k * strides) }

  // Each try puts at least one more lane right.
  for tries in 0..lanes {
    invariant every k in 0..min(tries + 1, lanes) { starts[k] == true_start(range, strides, k) }
    invariant if tries == lanes { next == true_start(range, strides, lanes) }

    var ends = copy starts
    for stride in 0..strides {
      for dot in 0..lane_dots {
        invariant every k in 0..lanes { ends[k] == in_lane(starts[k], lane_dots * stride + dot) }

        for k in 0..lanes { ends[k] = ends[k] -% 1 -% (ends[k] >> 16) }
      }
    }

    var errors = u64(0)
    next = range
    for k in 0..lanes {
      invariant every j in 0..min(k, tries + 2) { starts[j] == true_start(range, strides, j) }
      invariant if errors == 0 or k <= tries + 1 { next == true_start(range, strides, k) }

      proof {
        next_lane(range, strides, k)
        prove if errors | (starts[k] ^ next) == 0 { errors == 0 and starts[k] == next } by bits
      }

      taken = starts[k] -% ends[k]
      errors |= starts[k] ^ next
      starts[k] = next
      next = next -% taken
    }

    if errors == 0 { break }
  }

  proof lanes_never_wrap(range, strides * stride_dots)
  next
}
