// A running estimate of the chance of black, for each pattern of neighbours.
//
// How they learn is part of the format: data that was packed before a change here couldn't be read
// after.

part proofs/estimates

import ./coder { Chance, Color, black }
import ./dots_format { Learned, chance_from, moved }

// A dot's twelve neighbours, as bits in reading order.
pub type Pattern = u16 where it < pattern_count
const pattern_count = 4096

// A settled estimate moves 1/64 of the way toward each dot. On the made-up prints, 1/32 and 1/128
// do about as well.
const settled_shift = 6
const settled_weight = 1 << settled_shift

// The chance of black, out of 2^32.
pub type Estimate = u32

// How many dots an estimate stands for, counting an imagined one of each color, so that a new
// estimate learns quickly.
type Weight = u8 where 2 <= it <= settled_weight

pub type Estimates { values: [Estimate; pattern_count], weights: [Weight; pattern_count] }

pub spec fn Estimates.learned(self) -> Learned { Learned { estimates: @values, weights: @weights } }

pub inline fn Estimates.new() -> Estimates {
  claim result.learned() == Learned.at_first()

  Estimates { values: [1 << 31; pattern_count], weights: [2; pattern_count] }
}

pub inline fn Estimates.get(self, pattern: Pattern) -> Estimate { @values[pattern] }

pub inline fn Estimates.set(edit self, pattern: Pattern, estimate: Estimate) {
  @values[pattern] = estimate
}

pub inline fn Estimates.is_settled(self, pattern: Pattern) -> Bool {
  @weights[pattern] == settled_weight
}

// Returns the pattern's new estimate. `estimate` is its old one, which the caller has read already.
pub inline fn Estimates.learn(
  edit self,
  pattern: Pattern,
  estimate: Estimate,
  color: Color,
) -> ignorable Estimate {
  proved require estimate == @get(pattern)
  claim @learned() == (old self).learned().after(pattern, color == black)
  claim result == @get(pattern)

  var learned = settled_step(estimate, color)
  weight = @weights[pattern]
  if weight != settled_weight {
    learned = moved_toward(estimate, color, weight.bit_width() - 1)
    @weights[pattern] = weight + 1
  }

  @values[pattern] = learned
  learned
}

// Setting the lowest bit keeps the chance from 0, and treats both colors alike.
pub inline fn chance_of(estimate: Estimate) -> Chance {
  claim result == chance_from(estimate)

  u64(estimate >> 16) | 1
}

// Returns what a settled estimate becomes after a dot.
pub inline fn settled_step(estimate: Estimate, color: Color) -> Estimate {
  claim result == moved(estimate, color == black, 64)

  moved_toward(estimate, color, settled_shift)
}

// Returns what a settled estimate becomes after this many dots of one color.
pub spec fn estimate_after(estimate: u32, is_black: Bool, count: Int) -> u32 {
  decreases count

  if count <= 0 {
    estimate
  } else {
    moved(estimate_after(estimate, is_black, count - 1), is_black, 64)
  }
}

// The estimate favors this color as much as one can.
pub spec fn is_sure(estimate: u32, is_black: Bool) -> Bool {
  chance_from(estimate) == if is_black { 65_535 } else { 1 }
}

// Returns the chance of black that favors this color the most.
pub inline fn surest_chance(color: Color) -> Chance {
  if color == black { 0xffff } else { 1 }
}

// An estimate stops moving this far from certainty, where its step rounds to 0. From wherever it
// first gives the surest chance, it's there within 521 dots.
const least_doubt = settled_weight - 1
const bytes_to_least_doubt = 66

// Returns what a settled estimate becomes after `size` bytes of a color that it's already surest
// of.
pub inline fn after_sure_bytes(estimate: Estimate, color: Color, size: Size) -> Estimate {
  proved require is_sure(estimate, color == black)
  claim result == estimate_after(estimate, color == black, 8 * size)

  var doubt = estimate ^ u32.wrap(color)
  spec first = doubt
  proof doubt_stands_for_estimate(estimate, color, 8 * size)
  proof if size >= bytes_to_least_doubt { doubt_runs_out(doubt, 8 * size) }
  if size >= bytes_to_least_doubt { doubt = min(doubt, least_doubt) }
  for done in 0..size {
    invariant doubt_after(doubt, 8 * (size - done)) == doubt_after(first, 8 * size)

    if doubt <= least_doubt { break }
    for dot in 0..8 {
      invariant doubt_after(doubt, 8 * (size - done) - dot) == doubt_after(first, 8 * size)

      doubt -= doubt >> settled_shift
    }
  }

  doubt ^ u32.wrap(color)
}

// Moves an estimate 1/2^shift of the way toward a color, with no branch.
inline fn moved_toward(estimate: Estimate, color: Color, shift: Int) -> Estimate {
  estimate - (estimate >> shift) + (u32.wrap(color) >> shift)
}
