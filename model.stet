// Predicts each dot from twelve neighbours that come before it:
//
//     o o o o o
//     o o o o o
//     o o ?
//
// Anything outside the picture counts as white. Each of the 4096 patterns has its own estimate of
// the chance of black. Reaching two dots sideways in both rows above is what lets it follow fine
// diagonal hatching. The shape is part of the format.
//
// A row is taken as solid stretches, which solid.stet crosses, and the spans between them. Vector
// code works out a span's patterns, in blocks of 32 dots, and then a tight loop codes its dots.
// encoding.stet and decoding.stet each have such a loop.

part decoding, encoding, proofs/solid_areas, proofs/windows

import crc
import masks
import ./coder { Color, Decoder, Encoder, Input, black, white, window_size }
import ./dots_format { Learned, Packing, Rows, Unpacking, around, bit_at }
import ./estimates { Estimate, Estimates, Pattern, chance_of, estimate_after }
import ./picture { Side, are_rows, byte_at, clear_spare_bits, dot_at, is_clean, row_size }
import ./solid { Crossing, range_after }
import ./strip { Strip, parts_join }

const block_dots = 32
const block_size = block_dots / 8

// The most dots that a span has.
const span_dots = 32 * block_dots

// The most bytes that are looked at ahead of a crossing, which may stop short of them.
const crossing_size = 1024

type DotCount = Int where 0 <= it <= span_dots

// `row` has as much of the current row as has been coded. The rows grow as they're coded, so a
// width that's read from damaged data can't claim any memory by itself.
pub type Model {
  pub readonly width: Side,
  tables: Box<Tables>,
  two_above: List<u8>,
  above: List<u8>,
  pub readonly row: List<u8>,
}
  claim is_clean(@row, min(8 * @row.size, @width))

// These share a box, so that the tight loops reach them all through one register. `patterns` and
// `colors` have an item for each dot of the span. The decoder looks one pattern ahead.
type Tables { estimates: Estimates, patterns: [Pattern; span_dots + 1], colors: [Color; span_dots] }

pub spec fn Model.learned(self) -> Learned { @tables.estimates.learned() }

pub spec fn Model.rows(self) -> Rows { Rows { two_above: @two_above, above: @above, row: @row } }

pub fn Model.new(width: Side) -> Model {
  claim result.width == width and result.learned() == Learned.at_first()
  claim result.rows() == Rows { two_above: [], above: [], row: [] }

  tables = Box.of(Tables {
    estimates: Estimates.new(),
    patterns: [0; span_dots + 1],
    colors: [white; span_dots],
  })

  Model { width, tables, two_above: [], above: [], row: [] }
}

pub fn Model.start_row(edit self) {
  swap(edit @two_above, edit @above)
  swap(edit @above, edit @row)
  @row.clear()
}

// Eight bytes of a row, as a big-endian number. The window at a byte starts one byte before it.
type Window = u64

spec fn byte_in(dots: Window, k: Int) -> u8 {
  require 0 <= k < 8

  u8.wrap(dots >> (56 - 8 * k))
}

spec fn is_window(dots: Window, row: [u8], at: Int) -> Bool {
  every k in 0..8 { byte_in(dots, k) == byte_at(row, at - 1 + k) }
}

// Returns the dots from two before dot `i` of a window's block to two after it.
spec fn around_in(dots: Window, i: Int) -> u16 {
  require 0 <= i < block_dots

  u16((dots >> (53 - i)) & 0b11111)
}

// Dots that the row doesn't have are white.
inline fn window(row: [u8], at: Size) -> Window {
  claim is_window(result, row, at)

  row.be64(at - 1) else window_at_edge(row, at)
}

fn window_at_edge(row: [u8], at: Size) -> Window {
  claim is_window(result, row, at)

  if at == 0 {
    return row.first_items(7).load_le64_padded().swap_bytes() >> 8
  }

  if at > row.size { return 0 }
  row[at - 1..].first_items(8).load_le64_padded().swap_bytes()
}

// Returns a vector with a lane for each dot in one half of a window's block. A lane's top five bits
// are the dots from two before that one to two after it.
inline fn around_each(dots: Window, half: Int) -> [u16; 16] {
  proved require 0 <= half <= 1
  claim every k in 0..16 { result[k] >> 11 == around_in(dots, 16 * half + k) }

  from_two_before = dots <<% 6
  var lanes = [u16(0); 16]
  for k in 0..16 {
    lanes[k] = u16.wrap(from_two_before >> (48 - 16 * half - 8 * (k / 8)))
  }

  for k in 0..16 { lanes[k] = lanes[k] *% lane_shifts[k] }
  lanes
}

const lane_shifts: [u16; 16] = [1, 2, 4, 8, 16, 32, 64, 128, 1, 2, 4, 8, 16, 32, 64, 128]

// Returns the part of a pattern that comes from the two rows above, given a lane for each.
inline fn pattern_above(two_above: u16, above: u16) -> u16 {
  claim result == 128 * (two_above >> 11) + 4 * (above >> 11)

  ((two_above >> 4) & 0b11111_00000_00) | ((above >> 9) & 0b00000_11111_00)
}

// Returns a window's dots that aren't `color`.
inline fn strays(dots: Window, color: Color) -> Window { dots ^ u64.wrap(color) }

inline fn first_color(dots: Window) -> Color { i8(Int.wrap(dots) >> 63) }

// Returns how many bytes in a row from `start` have no stray dot in them or in the bytes beside
// them, up to `end` or `crossing_size`. `strays_at` returns the strays of all the rows that count,
// in the window at a byte.
inline fn solid_size(start: Size, end: Size, strays_at: fn(Size) -> Window) -> Size {
  claim result == 0 or start + result <= end
  claim result == 0
    or every j in 0..result + 2 { byte_in(strays_at(start + j / 8 * 8), j % 8) == 0 }

  limit = min(end, start + crossing_size)
  var at = start
  while at < limit + 2 {
    invariant at >= start and (at - start) % 8 == 0

    found = strays_at(at)
    if found != 0 {
      at += found.leading_zeros() / 8
      break
    }

    at += 8
  }

  max(min(at - 2, limit) - start, 0)
}

inline fn solid_pattern(color: Color) -> Pattern {
  if color == black { 0xfff } else { 0 }
}

// Crosses up to `size` solid bytes, from the coder's range down to no less than `least_range`.
inline fn Tables.cross(
  edit self,
  color: Color,
  size: Size,
  range: u64,
  least_range: u64,
) -> Crossing {
  claim result.bytes_done <= size and min(least_range, range) <= result.range <= range
  claim result.bytes_done == 0 or result.range >= least_range
  claim is_crossed((old @estimates).learned(), range, color, result)
  claim @estimates.learned() == learned_by((old @estimates).learned(), color, result.estimate)

  pattern = solid_pattern(color)
  start = Crossing { estimate: @estimates.get(pattern), range }
  if not @estimates.is_settled(pattern) { return start }

  end = solid.cross(start, color, size, least_range)
  @estimates.set(pattern, end.estimate)
  end
}
