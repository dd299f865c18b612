// A binary arithmetic coder.
//
// The bytes that it writes are the digits of one long number. Each dot narrows the interval that
// the number may lie in, to a share that matches the dot's chance, and a byte is written once both
// ends of the interval agree on it. So a byte that's been written never changes, and there's no
// carry to keep track of.

import ./dots_format { Bounds, Reader, Writer }

// A color is a mask, so that code can choose by it without a branch.
pub type Color = i8 where -1 <= it <= 0
pub const black: Color = -1
pub const white: Color = 0

// The chance that a dot is black, in 65536ths. It's never certain, so either color can be coded.
pub type Chance = u64 where 1 <= it <= 0xffff

// How many bytes of the number the coder works on at once. The decoder reads this many before the
// first dot, the encoder writes this many after the last, and no dot takes more.
pub const window_size = 8

// The numbers from `low` to `low + range`, both included. Each dot has to wait for the last one's
// range, so that's kept, and not the high end that it could be worked out from.
type Interval { low: u64 = 0, range: u64 = u64.max_value() } where low + range <= u64.max_value()

spec fn Interval.bounds(self) -> Bounds { Bounds { low: @low, range: @range } }

// Returns the range of a color's share of an interval. Black's is the lower one. If the interval
// straddles a change of its top byte, it can shrink to as few as two numbers. The shares are then
// far from the chance, which wastes a few bytes, but each color still has one.
pub inline fn share(range: u64, color: Color, chance: Chance) -> u64 {
  require range > 0

  black_share = (range >> 16) * chance
  if color == black { black_share } else { range - 1 - black_share }
}

// For black, this takes the negated share from 0, which is why it wraps.
inline fn share_without_branch(range: u64, color: Color, chance: Chance) -> u64 {
  require range > 0
  claim result == share(range, color, chance) and result < range

  mask = u64.wrap(color)
  (kept, factor) = ((range - 1) & ~mask, (chance ^ mask) -% mask)
  prove if color == black {
    kept == 0 and factor == 0 -% chance
  } else {
    kept == range - 1 and factor == chance
  }

  kept -% (range >> 16) *% factor
}

// Returns the end of the interval that dots of this color leave where it is.
inline fn Interval.kept_end(self, color: Color) -> u64 {
  if color == black { @low } else { @low + @range }
}

inline fn Interval.from_kept_end(end: u64, color: Color, range: u64) -> Interval {
  Interval { low: if color == black { end } else { end - range }, range }
}

// Returns the least range that dots of this color can leave without settling the top byte.
inline fn least_unsettled(kept_end: u64, color: Color) -> u64 {
  ((if color == black { ~kept_end } else { kept_end }) & 0x00ff_ffff_ffff_ffff) + 1
}

inline fn Interval.is_top_byte_settled(self) -> Bool {
  claim result == @bounds().is_settled()

  (@low ^ (@low + @range)) >> 56 == 0
}

inline fn Interval.drop_top_byte(edit self) {
  claim if (old self).bounds().is_settled() { @bounds() == (old self).bounds().shifted() }

  (@low, @range) = (@low <<% 8, (@range <<% 8) | 0xff)
}

// There's always a number for each color.
pub type Encoder { interval: Interval } where interval.range > 0

pub spec fn Encoder.bounds(self) -> Bounds { @interval.bounds() }

pub spec fn Encoder.writer(self, output: [u8]) -> Writer {
  Writer { bounds: @bounds(), bytes: output }
}

pub fn Encoder.new() -> Encoder { Encoder { interval: Interval {} } }

// This doesn't branch on the color.
pub inline fn Encoder.encode(edit self, color: Color, chance: Chance, edit output: List<u8>) {
  claim @writer(output) == (old self).writer(old output).after(color == black, chance)

  range = share_without_branch(@interval.range, color, chance)
  var interval = Interval {
    low: @interval.low + ((@interval.range - range) & ~u64.wrap(color)),
    range,
  }

  while interval.is_top_byte_settled() {
    invariant Writer { bounds: interval.bounds(), bytes: output }.flushed()
      == (old self).writer(old output).after(color == black, chance)
    decreases u64.max_value() - interval.range

    output.push(u8(interval.low >> 56))
    interval.drop_top_byte()
  }

  @interval = interval
}

// Encodes dots of one color all at once. `narrow` is given the range, and the least that it may be
// without settling a byte, and returns the range after those dots.
pub inline fn Encoder.encode_many(edit self, color: Color, narrow: fn(u64, u64) -> u64) {
  end = @interval.kept_end(color)
  range = narrow(@interval.range, least_unsettled(end, color))
  @interval = Interval.from_kept_end(end, color, range)
}

pub fn Encoder.finish(self, edit output: List<u8>) { output.put_be64(@interval.low) }

// The decoder needed a byte, and the input had no more.
pub data OutOfBytes {}

// The packed bytes that have arrived, and how many of them the decoder has used. By the last dot,
// it has used just the bytes that the encoder wrote, so their count isn't stored.
pub data Input { bytes: [u8], used: Size } where used <= bytes.size

pub spec fn Input.unread(self) -> [u8] { @bytes[@used..] }

// `number` has the bytes of the input that line up with the interval.
pub type Decoder { interval: Interval, number: u64 } where interval.range > 0
  // This holds for any input, damaged or not. As a `where`, it would be tested at each change of
  // color.
  claim @interval.low <= @number <= @interval.low + @interval.range

pub spec fn Decoder.reader(self, unread: [u8]) -> Reader {
  Reader { bounds: @interval.bounds(), number: @number, unread, is_short: false }
}

// Takes the first eight bytes that the encoder wrote, as a big-endian number.
pub fn Decoder.new(number: u64) -> Decoder { Decoder { interval: Interval {}, number } }

// A streak of dots of one color that's being decoded. One end of the interval stays put through a
// streak, so a dot only has to narrow the range and compare it with two limits. Until the streak
// ends, this stands in for its decoder's interval.
pub type Streak { pub readonly color: Color, end: u64, range: u64, gap: u64, unsettled: u64 }
  where range > 0
    and unsettled > 0
    and if color == black { end + range <= u64.max_value() } else { range <= end }
  claim @gap <= @range and @unsettled == least_unsettled(@end, @color)

spec fn Streak.interval(self) -> Interval {
  Interval { low: if @color == black { @end } else { u64(@end - @range) }, range: @range }
}

pub spec fn Streak.belongs_to(self, decoder: Decoder) -> Bool {
  decoder.number == if @color == black { @end + @gap } else { @end - @gap }
}

pub spec fn Streak.reader(self, decoder: Decoder, unread: [u8]) -> Reader {
  Reader { ..decoder.reader(unread), bounds: @interval().bounds() }
}

pub inline fn Decoder.start_streak(self, color: Color) -> Streak {
  claim result.color == color and result.belongs_to(self) and result.interval() == @interval

  end = @interval.kept_end(color)
  Streak {
    color,
    end,
    range: @interval.range,
    gap: @gap(color),
    unsettled: least_unsettled(end, color),
  }
}

// Decodes a dot, and returns whether it has the streak's color. If not, that has ended the streak.
pub inline fn Decoder.extend_streak(
  edit self,
  edit streak: Streak,
  chance: Chance,
  edit input: Input,
) -> Bool {
  spec before = (old streak).reader(old self, (old input).unread())

  proved require streak.belongs_to(self)
  claim never panics
  claim input.bytes == old input.bytes and streak.color == old streak.color
  claim fails == before.after(chance).is_short
  claim if succeeds {
    result == (before.is_black(chance) == (streak.color == black))
  }

  claim if succeeds {
    if result {
      streak.belongs_to(self) and streak.reader(self, input.unread()) == before.after(chance)
    } else {
      @reader(input.unread()) == before.after(chance)
    }
  }

  Streak { color, end, range, gap, unsettled } = streak
  narrowed = share(range, color, chance)
  if narrowed < gap {
    other_end = Interval.from_kept_end(end, color, range).kept_end(~color)
    @move_to(Interval.from_kept_end(other_end, ~color, range - 1 - narrowed), edit input)
    return false
  }

  if narrowed < unsettled {
    @move_to(Interval.from_kept_end(end, color, narrowed), edit input)
    streak = @start_streak(color)
  } else {
    streak.range = narrowed
  }

  true
}

// Ends a streak whose dots have all had its color.
pub inline fn Decoder.end_streak(edit self, streak: Streak) {
  proved require streak.belongs_to(self)

  @interval = Interval.from_kept_end(streak.end, streak.color, streak.range)
}

// Decodes dots of one color all at once, as `Encoder.encode_many` encodes them. While the range is
// at least the limit, the number is still in the interval, so every dot really had that color.
pub inline fn Decoder.decode_many(edit self, color: Color, narrow: fn(u64, u64) -> u64) {
  end = @interval.kept_end(color)
  gap = @gap(color)
  range = narrow(@interval.range, max(gap, least_unsettled(end, color)))
  if range < gap { panic("the dots stop before the number leaves the interval") }
  @interval = Interval.from_kept_end(end, color, range)
}

// Returns how far the number is from the end of the interval that this color keeps.
inline fn Decoder.gap(self, color: Color) -> u64 {
  if color == black { @number - @interval.low } else { @interval.low + @interval.range - @number }
}

// Narrows the interval, and reads a byte for each that this settles.
inline fn Decoder.move_to(edit self, take interval: Interval, edit input: Input) {
  spec end =
    Reader { ..(old self).reader((old input).unread()), bounds: (old interval).bounds() }.refilled()

  proved require interval.low <= @number <= interval.low + interval.range
  claim never panics
  claim input.bytes == old input.bytes and fails == end.is_short
  claim if succeeds { @reader(input.unread()) == end }

  var number = @number
  while interval.is_top_byte_settled() {
    invariant Reader {
      bounds: interval.bounds(),
      number,
      unread: input.unread(),
      is_short: false,
    }.refilled() == end

    byte = input.bytes.get(input.used) else fail OutOfBytes {}
    input.used += 1
    number = with_next_byte(number, byte)
    interval.drop_top_byte()
  }

  (@interval, @number) = (interval, number)
}

// Drops a number's top byte, and brings in another at the bottom.
inline fn with_next_byte(number: u64, byte: u8) -> u64 {
  claim result == number % (1 << 56) * 256 + byte

  (number <<% 8) | u64(byte)
}
