import ./coder { white }

fn expect_same_as_plain(range: u64, strides: Strides) {
  var after_white = range, after_black = range
  for _ in 0..strides * stride_dots {
    after_white -= after_white / 65_536 + 1
    after_black = after_black / 65_536 * 65_535
  }

  expect leap(range, white, strides) == after_white
  expect leap(range, black, strides) == after_black
}

test "a leap ends where a dot at a time would" (bits: u64, shift: u8, length: u8) {
  range = ((bits *% 0x9e37_79b9_7f4a_7c15) >> Int(shift % 32)) | least_leap_range
  expect_same_as_plain(range, 1 + length % most_strides)
}

// In these, many dots are right at a rounding, where a start that's off by one takes off the wrong
// amount. So they need several tries.
test "a leap is exact from round numbers, and at the ends of its range" {
  round = each(least_leap_range + 0x2_0000, u64(1) << 48, u64(1) << 63, 0xffff_ffff_ffff_0000)
  expect_same_as_plain(
    round - 0x2_0000 + each(u64(0), 1, 100, 0x1_ffff, 0x2_0000, 0x2_ffff),
    each(1, 7, 16),
  )
}
