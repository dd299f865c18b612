// Predicts each dot from twelve neighbours that come before it:
//
//     o o o o o
//     o o o o o
//     o o ?
//
// Anything outside the picture counts as white. Each of the 4096 patterns has its own estimate of
// the chance of black. Reaching two dots sideways in both rows above is what lets it follow fine
// diagonal hatching. The shape is part of the format.
//
// A row is taken in blocks of 32 dots. Vector code works out the patterns for a span of blocks, and
// then a tight loop codes the span's dots. encoding.stet and decoding.stet each have such a loop.

part decoding, encoding

import hint
import masks
import ./coder { Color, Decoder, Encoder, Input, black, white }
import ./estimates { Estimate, Estimates, Pattern, chance_of }
import ./picture { Side, clear_spare_bits, row_size }

// In bytes.
pub const block_size = 4
const block_dots = 8 * block_size

// The most dots that a span has.
const span_dots = 32 * block_dots
type DotCount = Int where 0 <= it <= span_dots

// `row` has as much of the current row as has been coded. The rows grow as they're coded, so a
// width that's read from damaged data can't claim any memory by itself.
pub type Model {
  pub readonly width: Side,
  tables: Box<Tables>,
  two_above: List<u8>,
  above: List<u8>,
  pub readonly row: List<u8>,
}

// These share a box, so that the tight loops reach them all through one register. `patterns` and
// `colors` have an item for each dot of the span. The decoder looks one pattern ahead.
type Tables { estimates: Estimates, patterns: [Pattern; span_dots + 1], colors: [Color; span_dots] }

pub fn Model.new(width: Side) -> Model {
  tables = Box.of(Tables {
    estimates: Estimates.new(),
    patterns: [0; span_dots + 1],
    colors: [white; span_dots],
  })

  Model { width, tables, two_above: [], above: [], row: [] }
}

pub fn Model.start_row(edit self) {
  swap(edit @two_above, edit @above)
  swap(edit @above, edit @row)
  @row.clear()
}

// A block of one row in bits 47 down to 16, between the sixteen dots on either side of it.
type Window = u64

// Returns the window on the block that starts at byte `at`. Dots that the row doesn't have are
// white.
inline fn window(row: [u8], at: Size) -> Window { row.be64(at - 2) else window_at_edge(row, at) }

fn window_at_edge(row: [u8], at: Size) -> Window {
  hint.no_inline()
  if row.size <= at - 2 { return 0 }

  before = min(at, 2)
  row[at - before..].first_items(6 + before).load_le64_padded().swap_bytes() >> (16 - 8 * before)
}

// Returns the dots around half of a block, with the second dot after it in bit 0. That fits a lane
// of a vector, where a whole window wouldn't.
inline fn around_half(dots: Window, half: Int) -> u32 { u32.wrap(dots >> (30 - 16 * half)) }

// Returns the part of a pattern that comes from the two rows above, for dot `k` of half a block.
inline fn pattern_above(two_above: u32, above: u32, k: Int) -> u32 {
  (((two_above >> (15 - k)) & 0b11111) << 7) | (((above >> (15 - k)) & 0b11111) << 2)
}
