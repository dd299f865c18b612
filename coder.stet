// A binary arithmetic coder.
//
// The bytes that it writes are the digits of one long number. Each dot narrows the interval that
// the number may lie in, to a share that matches the dot's chance, and a byte is written once both
// ends of the interval agree on it. So a byte that's been written never changes, and there's no
// carry to keep track of.

// The chance that a dot is black, in 65536ths. It's never certain, so either color can be coded.
pub type Chance = u64 where 1 <= it <= 0xffff

// How many bytes of the number the coder works on at once. The decoder reads this many before the
// first dot, the encoder writes this many after the last, and no dot takes more.
pub const window_size = 8

// Both ends are included.
type Interval { low: u64 = 0, high: u64 = u64.max_value() }

// Returns the last number of black's share, which is the lower one. If the interval straddles a
// change of its top byte, it can shrink to as few as two numbers. The shares are then far from the
// chance, which wastes a few bytes, but each color still has one.
inline fn Interval.split(self, chance: Chance) -> u64 { @low + ((@high - @low) >> 16) * chance }

inline fn Interval.keep_share(edit self, split: u64, is_black: Bool) {
  if is_black { @high = split } else { @low = split + 1 }
}

inline fn Interval.is_top_byte_settled(self) -> Bool { (@low ^ @high) >> 56 == 0 }

inline fn Interval.drop_top_byte(edit self) {
  @low = @low <<% 8
  @high = (@high <<% 8) | 0xff
}

pub type Encoder { interval: Interval }
  // There's always a number for each color.
  claim @interval.low < @interval.high

pub fn Encoder.new() -> Encoder { Encoder { interval: Interval {} } }

pub inline fn Encoder.encode(edit self, is_black: Bool, chance: Chance, edit output: List<u8>) {
  @interval.keep_share(@interval.split(chance), is_black)
  while @interval.is_top_byte_settled() {
    invariant @interval.low <= @interval.high

    output.push(u8(@interval.low >> 56))
    @interval.drop_top_byte()
  }
}

pub fn Encoder.finish(self, edit output: List<u8>) { output.put_be64(@interval.low) }

// The decoder needed a byte, and the input had no more.
pub data OutOfBytes {}

// `number` has the bytes of the input that line up with the interval.
pub type Decoder { interval: Interval, number: u64 }
  // This holds for any input, damaged or not.
  claim @interval.low <= @number <= @interval.high

// Takes the first eight bytes that the encoder wrote, as a big-endian number.
pub fn Decoder.new(number: u64) -> Decoder { Decoder { interval: Interval {}, number } }

// Returns whether the next dot is black, and moves `at` past the bytes that it used. By the last
// dot, the decoder has read just the bytes that the encoder wrote, so their count isn't stored.
pub inline fn Decoder.decode(edit self, chance: Chance, input: [u8], edit at: Size) -> Bool {
  split = @interval.split(chance)
  is_black = @number <= split
  @interval.keep_share(split, is_black)
  while @interval.is_top_byte_settled() {
    byte = input.get(at) else fail OutOfBytes {}
    at += 1
    @number = (@number <<% 8) | u64(byte)
    @interval.drop_top_byte()
  }

  is_black
}
