// Predicts each dot from twelve neighbours that come before it:
//
//     o o o o o
//     o o o o o
//     o o ?
//
// Anything outside the picture counts as white. Each of the 4096 patterns has its own estimate of
// the chance of black. Reaching two dots sideways in both rows above is what lets it follow fine
// diagonal hatching.
//
// Packing and unpacking both walk the picture with this code, so they learn the same estimates.
// All of it is part of the format: data that was packed before a change here couldn't be read
// after.

import ./coder { Chance }
import ./picture { Side, row_size }

// A settled estimate moves 1/64 of the way toward each dot. On the made-up prints, 1/32 and 1/128
// do about as well.
const settled_shift = 6
const settled_weight = 1 << settled_shift

// `black` is the chance of black, out of 2^32. `weight` is how many dots it stands for, counting an
// imagined one of each color, so that a new estimate learns quickly.
type Estimate { black: u32 = 1 << 31, weight: Weight = 2 }
type Weight = u32 where 2 <= it <= settled_weight

// Setting the lowest bit keeps the chance from 0, and treats both colors alike.
inline fn Estimate.chance(self) -> Chance { u64(@black >> 16) | 1 }

inline fn Estimate.learn(edit self, is_black: Bool) {
  if @weight == settled_weight {
    @move_toward(is_black, settled_shift)
  } else {
    @move_toward(is_black, @weight.bit_width() - 1)
    @weight += 1
  }
}

inline fn Estimate.move_toward(edit self, is_black: Bool, shift: Int) {
  if is_black { @black += (u32.max_value() - @black) >> shift } else { @black -= @black >> shift }
}

// `row` has as much of the current row as has been coded. The rows grow as they're coded, so a
// width that's read from damaged data can't claim any memory by itself.
pub type Model {
  pub readonly width: Side,
  estimates: Box<[Estimate; 4096]>,
  two_above: List<u8>,
  above: List<u8>,
  pub readonly row: List<u8>,
}

pub fn Model.new(width: Side) -> Model {
  Model { width, estimates: Box.of([Estimate {}; 4096]), two_above: [], above: [], row: [] }
}

pub fn Model.start_row(edit self) {
  swap(edit @two_above, edit @above)
  swap(edit @above, edit @row)
  @row.clear()
}

// Codes the current row from where it left off until it has `end` bytes. `code_dot(chance, x)`
// returns whether the dot in column x is black.
pub inline fn Model.code_row<E>(edit self, end: Size, code_dot: fn(Chance, Size) -> Bool fails E)
    fails E {
  require @row.size <= end <= row_size(@width)

  claim @row.size <= end
  claim if succeeds { @row.size == end }

  var left = byte_of(@row, @row.size - 1)
  for at in @row.size..end {
    var above = (bytes_around(@two_above, at) << 32) | bytes_around(@above, at)
    stop = min(8 * at + 8, @width)
    for x in 8 * at..stop {
      edit estimate = @estimates[pattern(above, left)]

      // In a print this branch is easy to predict, so the processor can run ahead to the next dot.
      // Passing the color on as a value makes unpacking take twice as long.
      if code_dot(estimate.chance(), x) {
        estimate.learn(true)
        left = (left <<% 1) | 1
      } else {
        estimate.learn(false)
        left = left <<% 1
      }

      above = above <<% 1
    }

    @row.push(u8.wrap(left <<% (8 * at + 8 - stop)))
  }
}

// Returns a dot's neighbours, as twelve bits in reading order. The dot just above it is bit 15 of
// `above`, the one above that is bit 47, and the one to its left is bit 0 of `left`.
inline fn pattern(above: u64, left: u64) -> Int {
  Int(((above >> 38) & 0b11111_00000_00) | ((above >> 11) & 0b00000_11111_00) | (left & 0b11))
}

// Returns a byte of a row in bits 8 to 15, between the bytes on either side of it.
inline fn bytes_around(row: [u8], at: Int) -> u64 {
  (byte_of(row, at - 1) << 16) | (byte_of(row, at) << 8) | byte_of(row, at + 1)
}

// Returns eight dots of a row. Those beside the picture or above it are white.
inline fn byte_of(row: [u8], at: Int) -> u64 { u64(row.get(at) else 0) }
