// What the coded dots mean, written out a dot at a time, for the claims to use. None of it runs.
//
// It calls none of the code that it judges, and keeps its own copy of each number. Packed data
// depends on all of it, so if the code and this file disagree, mend the code.

part proofs/format

import ./container
import ./picture { Side, dot_at, row_in }

// The row that's being coded, and the two before it.
pub spec data Rows { two_above: List<u8>, above: List<u8>, row: List<u8> }

pub spec fn bit_at(row: [u8], x: Int) -> Int {
  if dot_at(row, x) { 1 } else { 0 }
}

// Returns the dots from two before `x` to two after it, as bits.
pub spec fn around(row: [u8], x: Int) -> Int {
  claim 0 <= result < 32

  16 * bit_at(row, x - 2)
    + 8 * bit_at(row, x - 1)
    + 4 * bit_at(row, x)
    + 2 * bit_at(row, x + 1)
    + bit_at(row, x + 2)
}

pub spec fn Rows.pattern_above(self, x: Int) -> Int {
  128 * around(@two_above, x) + 4 * around(@above, x)
}

pub spec fn Rows.left(self, x: Int) -> Int { 2 * bit_at(@row, x - 2) + bit_at(@row, x - 1) }

pub spec fn Rows.pattern(self, x: Int) -> Int {
  claim 0 <= result < 4096

  @pattern_above(x) + @left(x)
}

// The chance of black, in 65536ths.
pub type Odds = u64 where 1 <= it <= 65_535

// An estimate is the chance of black out of 2^32.
pub spec fn chance_from(estimate: u32) -> Odds { u64(estimate / 131_072 * 2 + 1) }

// Returns an estimate that has moved one part in `parts` of the way toward a dot.
pub spec fn moved(estimate: u32, is_black: Bool, parts: Int) -> u32 {
  require parts >= 1

  u32(
    if is_black { estimate + (0xffff_ffff - estimate) / parts } else { estimate - estimate / parts }
  )
}

// Each pattern's estimate, and how many dots it stands for.
pub spec data Learned { estimates: List<u32>, weights: List<u8> }
  where estimates.size == 4096 and weights.size == 4096

pub spec fn Learned.at_first() -> Learned {
  Learned {
    estimates: range_list(0, 4096).map(_ => u32(0x8000_0000)),
    weights: range_list(0, 4096).map(_ => u8(2)),
  }
}

pub spec fn parts_for(weight: u8) -> Int {
  match weight {
    0..=3 => 2
    4..=7 => 4
    8..=15 => 8
    16..=31 => 16
    32..=63 => 32
    else => 64
  }
}

pub spec fn Learned.after(self, pattern: Int, is_black: Bool) -> Learned {
  require 0 <= pattern < 4096

  weight = @weights[pattern]
  Learned {
    estimates: @estimates.with_item_at(
      pattern,
      moved(@estimates[pattern], is_black, parts_for(weight)),
    ),
    weights: @weights.with_item_at(pattern, u8(min(weight + 1, 64))),
  }
}

// Returns the range that's left after a dot.
pub spec fn share_of(range: u64, is_black: Bool, chance: Odds) -> u64 {
  claim result < range or result == 0

  if range == 0 { return 0 }
  black_share = range / 65_536 * chance
  u64(if is_black { black_share } else { range - 1 - black_share })
}

// The numbers from `low` to `low + range`, both included.
pub spec data Bounds { low: u64, range: u64 } where low + range < 1 << 64

pub spec fn Bounds.at_first() -> Bounds { Bounds { low: 0, range: 0xffff_ffff_ffff_ffff } }

// Black has the lower share.
pub spec fn Bounds.narrowed(self, is_black: Bool, chance: Odds) -> Bounds {
  @narrowed_to(is_black, share_of(@range, is_black, chance))
}

pub spec fn Bounds.narrowed_to(self, is_black: Bool, range: u64) -> Bounds {
  require range <= @range

  Bounds { low: if is_black { @low } else { u64(@low + @range - range) }, range }
}

pub spec fn Bounds.top_byte(self) -> u8 { u8(@low / (1 << 56)) }

pub spec fn Bounds.is_settled(self) -> Bool { (@low + @range) / (1 << 56) == @top_byte() }

pub spec fn Bounds.shifted(self) -> Bounds {
  require @is_settled()
  claim result.range > @range

  Bounds { low: u64(@low % (1 << 56) * 256), range: u64(@range * 256 + 255) }
}

// `bytes` has all that's been written.
pub spec data Writer { bounds: Bounds, bytes: List<u8> }

pub spec fn Writer.flushed(self) -> Writer {
  decreases (1 << 64) - @bounds.range
  claim not result.bounds.is_settled()

  if not @bounds.is_settled() { return self }
  Writer { bounds: @bounds.shifted(), bytes: @bytes + [@bounds.top_byte()] }.flushed()
}

pub spec fn Writer.after(self, is_black: Bool, chance: Odds) -> Writer {
  Writer { ..self, bounds: @bounds.narrowed(is_black, chance) }.flushed()
}

pub spec fn Writer.finished(self) -> [u8] { @bytes + big_endian_bytes(@bounds.low, 8) }

// How far packing has got. The next dot is the one at `x`.
pub spec data Packing { learned: Learned, writer: Writer, rows: Rows, x: Int }

pub spec fn Packing.is_black(self) -> Bool { dot_at(@rows.row, @x) }

pub spec fn Packing.chance(self) -> Odds { chance_from(@learned.estimates[@rows.pattern(@x)]) }

pub spec fn Packing.next(self) -> Packing {
  Packing {
    learned: @learned.after(@rows.pattern(@x), @is_black()),
    writer: @writer.after(@is_black(), @chance()),
    rows: @rows,
    x: @x + 1,
  }
}

pub spec fn Packing.after(self, count: Int) -> Packing {
  decreases count
  claim result.rows == @rows and result.x == @x + max(count, 0)

  if count <= 0 { self } else { @after(count - 1).next() }
}

pub spec fn Rows.moved_down(self, row: [u8]) -> Rows {
  Rows { two_above: @above, above: @row, row }
}

pub spec fn Packing.after_row(self, row: [u8], width: Int) -> Packing {
  Packing { ..Packing { ..self, rows: @rows.moved_down(row), x: 0 }.after(width), x: 0 }
}

// `bytes` has the rows one after another.
pub spec fn Packing.after_rows(self, bytes: [u8], width: Side, count: Int) -> Packing {
  decreases count

  if count <= 0 { return self }
  @after_rows(bytes, width, count - 1).after_row(row_in(bytes, width, count - 1), width)
}

pub spec fn Packing.at_first(width: Side, height: Side) -> Packing {
  Packing {
    learned: Learned.at_first(),
    writer: Writer { bounds: Bounds.at_first(), bytes: container.header(width, height) },
    rows: Rows { two_above: [], above: [], row: [] },
    x: 0,
  }
}

// Returns the bytes that a picture packs into.
pub spec fn packed_form(width: Side, height: Side, bytes: [u8]) -> [u8] {
  end = Packing.at_first(width, height).after_rows(bytes, width, height)
  container.with_trailer(end.writer.finished(), bytes)
}
