// Takes one dot at a time, with its own copy of each rule.
fn plain_cross(start: Crossing, is_black: Bool, size: Size, least_range: u64) -> Crossing {
  var now = start
  for bytes_done in 1..=size {
    var estimate = Int(now.estimate), range = now.range
    for _ in 0..8 {
      black_share = range / 65_536 * u64(estimate / 131_072 * 2 + 1)
      range = if is_black { black_share } else { range - 1 - black_share }
      if range < least_range { return now }
      estimate += ((if is_black { 0xffff_ffff } else { 0 }) - estimate) / 64
    }

    now = Crossing { estimate: u32(estimate), range, bytes_done }
  }

  now
}

// `doubt` is the estimate's chance of the other color.
fn expect_same_as_plain(is_black: Bool, doubt: u32, range: u64, size: Size, least_range: u64) {
  start = Crossing { estimate: if is_black { ~doubt } else { doubt }, range }
  expect cross(start, if is_black { black } else { white }, size, least_range)
    == plain_cross(start, is_black, size, least_range)
}

// The shifts spread each number over every order of magnitude.
data Spread { bits: u64, shift: u8 }

fn Spread.number(self) -> u64 { ((@bits +% 1) *% 0x9e37_79b9_7f4a_7c15) >> Int(@shift % 64) }

test "a crossing ends as it would a dot at a time" (
  is_black: Bool,
  doubt: Spread,
  range: Spread,
  size: u8,
  room: Spread,
) {
  whole = max(range.number(), 1)
  least_range = whole - room.number() % whole
  expect_same_as_plain(is_black, u32(doubt.number() >> 32), whole, size, least_range)
}

test "a crossing stops just where the range would fall short" {
  (is_black, doubt, size) = (each(false, true), u32(each(63, 100_000, 1 << 26)), each(1, 40, 200))
  start = Crossing { estimate: if is_black { ~doubt } else { doubt }, range: u64.max_value() }
  reached = plain_cross(start, is_black, size, 1).range
  expect_same_as_plain(is_black, doubt, start.range, size, reached + each(u64(0), 1))
}
