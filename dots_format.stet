// What the coded dots mean, written out a dot at a time, for the claims to use. None of it runs.
//
// Both forms code their dots this way. banded_format.stet and unbanded_format.stet say what goes
// around them, and either_format.stet chooses between those two.
//
// It calls none of the code that it judges, and keeps its own copy of each number. Packed data
// depends on all of it, so if the code and this file disagree, mend the code.

part proofs/dots_format, proofs/dots_more_data, proofs/dots_round_trip

import ./picture { Side, dot_at, is_clean, row_in }

// The row that's being coded, and the two before it.
pub spec data Rows { two_above: List<u8>, above: List<u8>, row: List<u8> }

pub spec fn bit_at(row: [u8], x: Int) -> Int {
  if dot_at(row, x) { 1 } else { 0 }
}

// Returns the dots from two before `x` to two after it, as bits.
pub spec fn around(row: [u8], x: Int) -> Int {
  claim 0 <= result < 32

  16 * bit_at(row, x - 2)
    + 8 * bit_at(row, x - 1)
    + 4 * bit_at(row, x)
    + 2 * bit_at(row, x + 1)
    + bit_at(row, x + 2)
}

pub spec fn Rows.pattern_above(self, x: Int) -> Int {
  128 * around(@two_above, x) + 4 * around(@above, x)
}

pub spec fn Rows.left(self, x: Int) -> Int { 2 * bit_at(@row, x - 2) + bit_at(@row, x - 1) }

pub spec fn Rows.pattern(self, x: Int) -> Int {
  claim 0 <= result < 4096

  @pattern_above(x) + @left(x)
}

// The chance of black, in 65536ths.
pub type Odds = u64 where 1 <= it <= 65_535

// An estimate is the chance of black out of 2^32.
pub spec fn chance_from(estimate: u32) -> Odds { u64(estimate / 131_072 * 2 + 1) }

// Returns an estimate that has moved one part in `parts` of the way toward a dot.
pub spec fn moved(estimate: u32, is_black: Bool, parts: Int) -> u32 {
  require parts >= 1

  u32(
    if is_black { estimate + (0xffff_ffff - estimate) / parts } else { estimate - estimate / parts }
  )
}

// Each pattern's estimate, and how many dots it stands for.
pub spec data Learned { estimates: List<u32>, weights: List<u8> }
  where estimates.size == 4096 and weights.size == 4096

pub spec fn Learned.at_first() -> Learned {
  Learned {
    estimates: range_list(0, 4096).map(_ => u32(0x8000_0000)),
    weights: range_list(0, 4096).map(_ => u8(2)),
  }
}

pub spec fn parts_for(weight: u8) -> Int {
  match weight {
    0..=3 => 2
    4..=7 => 4
    8..=15 => 8
    16..=31 => 16
    32..=63 => 32
    else => 64
  }
}

pub spec fn Learned.after(self, pattern: Int, is_black: Bool) -> Learned {
  require 0 <= pattern < 4096

  weight = @weights[pattern]
  Learned {
    estimates: @estimates.with_item_at(
      pattern,
      moved(@estimates[pattern], is_black, parts_for(weight)),
    ),
    weights: @weights.with_item_at(pattern, u8(min(weight + 1, 64))),
  }
}

// Returns the range that's left after a dot.
pub spec fn share_of(range: u64, is_black: Bool, chance: Odds) -> u64 {
  claim result < range or result == 0

  if range == 0 { return 0 }
  black_share = range / 65_536 * chance
  u64(if is_black { black_share } else { range - 1 - black_share })
}

// The numbers from `low` to `low + range`, both included.
pub spec data Bounds { low: u64, range: u64 } where low + range < 1 << 64

pub spec fn Bounds.at_first() -> Bounds { Bounds { low: 0, range: 0xffff_ffff_ffff_ffff } }

// Black has the lower share.
pub spec fn Bounds.narrowed(self, is_black: Bool, chance: Odds) -> Bounds {
  @narrowed_to(is_black, share_of(@range, is_black, chance))
}

pub spec fn Bounds.narrowed_to(self, is_black: Bool, range: u64) -> Bounds {
  require range <= @range

  Bounds { low: if is_black { @low } else { u64(@low + @range - range) }, range }
}

pub spec fn Bounds.top_byte(self) -> u8 { u8(@low / (1 << 56)) }

pub spec fn Bounds.is_settled(self) -> Bool { (@low + @range) / (1 << 56) == @top_byte() }

pub spec fn Bounds.shifted(self) -> Bounds {
  require @is_settled()
  claim result.range > @range

  Bounds { low: u64(@low % (1 << 56) * 256), range: u64(@range * 256 + 255) }
}

// `bytes` has all that's been written.
pub spec data Writer { bounds: Bounds, bytes: List<u8> }

pub spec fn Writer.flushed(self) -> Writer {
  decreases (1 << 64) - @bounds.range
  claim not result.bounds.is_settled() and result.bytes.size >= @bytes.size

  if not @bounds.is_settled() { return self }
  Writer { bounds: @bounds.shifted(), bytes: @bytes + [@bounds.top_byte()] }.flushed()
}

pub spec fn Writer.after(self, is_black: Bool, chance: Odds) -> Writer {
  Writer { ..self, bounds: @bounds.narrowed(is_black, chance) }.flushed()
}

pub spec fn Writer.finished(self) -> [u8] { @bytes + big_endian_bytes(@bounds.low, 8) }

// How far packing has got. The next dot is the one at `x`.
pub spec data Packing { learned: Learned, writer: Writer, rows: Rows, x: Int }

pub spec fn Packing.is_black(self) -> Bool { dot_at(@rows.row, @x) }

pub spec fn Packing.chance(self) -> Odds { chance_from(@learned.estimates[@rows.pattern(@x)]) }

pub spec fn Packing.next(self) -> Packing {
  Packing {
    learned: @learned.after(@rows.pattern(@x), @is_black()),
    writer: @writer.after(@is_black(), @chance()),
    rows: @rows,
    x: @x + 1,
  }
}

pub spec fn Packing.after(self, count: Int) -> Packing {
  decreases count
  claim result.rows == @rows and result.x == @x + max(count, 0)
  claim result.writer.bytes.size >= @writer.bytes.size

  if count <= 0 { self } else { @after(count - 1).next() }
}

pub spec fn Rows.moved_down(self, row: [u8]) -> Rows {
  Rows { two_above: @above, above: @row, row }
}

pub spec fn Packing.after_row(self, row: [u8], width: Int) -> Packing {
  Packing { ..Packing { ..self, rows: @rows.moved_down(row), x: 0 }.after(width), x: 0 }
}

// `bytes` has the rows one after another.
pub spec fn Packing.after_rows(self, bytes: [u8], width: Side, count: Int) -> Packing {
  decreases count

  if count <= 0 { return self }
  @after_rows(bytes, width, count - 1).after_row(row_in(bytes, width, count - 1), width)
}

// Takes the bytes that come before the coded dots.
pub spec fn Packing.at_first(start: [u8]) -> Packing {
  Packing {
    learned: Learned.at_first(),
    writer: Writer { bounds: Bounds.at_first(), bytes: start },
    rows: Rows { two_above: [], above: [], row: [] },
    x: 0,
  }
}

// `number` has the eight bytes that line up with the bounds. A reader that has run out of bytes is
// short, and what it reads from then on means nothing.
pub spec data Reader { bounds: Bounds, number: u64, unread: List<u8>, is_short: Bool }

pub spec fn Reader.shifted(self) -> Reader {
  require @bounds.is_settled()

  Reader {
    bounds: @bounds.shifted(),
    number: u64(@number % (1 << 56) * 256 + (@unread.first() else 0)),
    unread: @unread[min(1, @unread.size)..],
    is_short: @is_short or @unread.size == 0,
  }
}

pub spec fn Reader.refilled(self) -> Reader {
  decreases (1 << 64) - @bounds.range
  claim (result.is_short or not @is_short) and result.unread.size <= @unread.size

  if @bounds.is_settled() { @shifted().refilled() } else { self }
}

pub spec fn Reader.is_black(self, chance: Odds) -> Bool {
  @number <= @bounds.low + share_of(@bounds.range, true, chance)
}

pub spec fn Reader.after(self, chance: Odds) -> Reader {
  Reader { ..self, bounds: @bounds.narrowed(@is_black(chance), chance) }.refilled()
}

// Returns a row of `x` dots with one more.
pub spec fn with_dot(row: [u8], x: Int, is_black: Bool) -> [u8] {
  opaque

  require is_clean(row, x)
  claim is_clean(result, x + 1) and dot_at(result, x) == is_black
  claim every earlier in 0..x { dot_at(result, earlier) == dot_at(row, earlier) }

  row[..x / 8] + [picture.byte_at(row, x / 8) | if is_black { u8(0x80) >> (x % 8) } else { 0 }]
}

// How far unpacking has got. The current row has just the `x` dots that have been read.
pub spec data Unpacking { learned: Learned, reader: Reader, rows: Rows, x: Int }
  where is_clean(rows.row, x)

pub spec fn Unpacking.chance(self) -> Odds { chance_from(@learned.estimates[@rows.pattern(@x)]) }

pub spec fn Unpacking.is_black(self) -> Bool { @reader.is_black(@chance()) }

pub spec fn Unpacking.next(self) -> Unpacking {
  Unpacking {
    learned: @learned.after(@rows.pattern(@x), @is_black()),
    reader: @reader.after(@chance()),
    rows: Rows { ..@rows, row: with_dot(@rows.row, @x, @is_black()) },
    x: @x + 1,
  }
}

pub spec fn Unpacking.after(self, count: Int) -> Unpacking {
  decreases count
  claim result.x == @x + max(count, 0)
  claim result.reader.is_short or not @reader.is_short
  claim result.reader.unread.size <= @reader.unread.size
  claim result.rows.two_above == @rows.two_above and result.rows.above == @rows.above

  if count <= 0 { self } else { @after(count - 1).next() }
}

pub spec fn Unpacking.moved_down(self) -> Unpacking {
  Unpacking { ..self, rows: @rows.moved_down([]), x: 0 }
}

// Returns how far unpacking has got at the start of row `y`.
pub spec fn Unpacking.at_row(self, width: Side, y: Int) -> Unpacking {
  decreases y
  claim y <= 0 or result.x == 0

  if y <= 0 { self } else { @at_row(width, y - 1).after(width).moved_down() }
}

// Returns the first rows, one after another.
pub spec fn Unpacking.first_rows(self, width: Side, count: Int) -> [u8] {
  decreases count

  if count <= 0 { return [] }
  @first_rows(width, count - 1) + @at_row(width, count - 1).after(width).rows.row
}

// Takes the coded dots, and whatever comes after them.
pub spec fn Unpacking.at_first(coded: [u8]) -> Unpacking {
  require coded.size >= 8

  Unpacking {
    learned: Learned.at_first(),
    reader: Reader {
      bounds: Bounds.at_first(),
      number: u64(big_endian(coded[..8])),
      unread: coded[8..],
      is_short: false,
    },
    rows: Rows { two_above: [], above: [], row: [] },
    x: 0,
  }
}
