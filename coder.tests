inline fn color_of(is_black: Bool) -> Color {
  if is_black { black } else { white }
}

fn encoded(dots: [(Bool, Chance)]) -> List<u8> {
  var encoder = Encoder.new(), bytes = List<u8>()
  for (is_black, chance) in dots { encoder.encode(color_of(is_black), chance, edit bytes) }
  encoder.finish(edit bytes)
  bytes
}

// Returns the dots, and how many bytes were read.
fn decoded(bytes: [u8], chances: [Chance]) -> (List<(Bool, Chance)>, Size) {
  var decoder = Decoder.new(bytes.be64(0) else fail OutOfBytes {})
  var input = Input { bytes, used: window_size }, dots = List<(Bool, Chance)>(), is_black = false
  var streak = decoder.start_streak(white)
  for chance in chances {
    if not decoder.extend_streak(edit streak, chance, edit input) {
      is_black = not is_black
      streak = decoder.start_streak(color_of(is_black))
    }

    dots.push((is_black, chance))
  }

  (dots, input.used)
}

fn expect_round_trip(dots: List<(Bool, Chance)>) {
  bytes = encoded(dots)
  expect decoded(bytes, dots.map(dot => dot.1)) == (dots, bytes.size)
}

test "decoding undoes encoding, and reads just what was written" (dots: List<(Bool, Chance)>) {
  expect_round_trip(dots)
}

test "a dot costs what its chance says" {
  // In bits: 1 at evens, 16 for the least likely dot, and 0.415 at three to one.
  for (is_black, chance, size) in [
    (true, 0x8000, 100),
    (true, 1, 1600),
    (false, 0xffff, 1600),
    (true, 0xc000, 41),
    (false, 0x4000, 41),
    (false, 1, 0),
  ] {
    dots = List.filled(800, (is_black, Chance(chance)))
    expect (encoded(dots).size - window_size - size).abs() <= 1
    expect_round_trip(dots)
  }
}

// Random dots almost never get here. These are read from a number just at the
// middle, so the interval closes in on it without ever settling a byte.
test "dots survive an interval that is too narrow to share out fairly" {
  (first, rest) = each((u8(0x80), u8(0)), (u8(0x7f), u8(0xff)))
  chances = List.filled(300, Chance(each(0x3001, 0x8001, 0xd001)))
  (dots, _) = decoded([first] + List.filled(100, rest), chances)

  var encoder = Encoder.new(), bytes = List<u8>(), narrowest = u64.max_value()
  for (is_black, chance) in dots {
    encoder.encode(color_of(is_black), chance, edit bytes)
    narrowest = min(narrowest, encoder.interval.range)
  }

  expect narrowest < 1 << 16
  expect_round_trip(dots)
}

test "in the narrowest interval, either color can be coded, and takes a whole window" {
  interval = Interval { low: (1 << 63) - 1, range: 1 }
  (is_black, chance) = (each(true, false), Chance(each(1, 0xffff)))
  var encoder = Encoder { interval }, bytes = List<u8>()
  encoder.encode(color_of(is_black), chance, edit bytes)
  expect bytes.size == window_size

  encoder.finish(edit bytes)
  var decoder = Decoder { interval, number: bytes.load_be64(0) }
  var input = Input { bytes, used: window_size }
  guess = each(true, false)
  var streak = decoder.start_streak(color_of(guess))
  expect decoder.extend_streak(edit streak, chance, edit input) == (guess == is_black)
  expect input.used == bytes.size
}

test "the decoder makes up no bytes" (dots: List<(Bool, Chance)>) {
  bytes = encoded(dots)
  expect decoded(bytes[..bytes.size - 1], dots.map(dot => dot.1)) fails OutOfBytes {}
}
