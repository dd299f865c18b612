part of solid

proof fn crossings_join(start: Crossing, middle: Crossing, color: Color, count: Int) {
  spec is_black = color == black
  spec all = 8 * (middle.bytes_done - start.bytes_done) + count

  require middle.follows(start, color), count >= 0

  claim estimate_after(middle.estimate, is_black, count)
    == estimate_after(start.estimate, is_black, all)
  claim range_after(middle, is_black, count) == range_after(start, is_black, all)

  if count > 0 { crossings_join(start, middle, color, count - 1) }
}

pub proof fn range_shrinks(start: Crossing, is_black: Bool, fewer: Int, count: Int) {
  require 0 <= fewer <= count
  claim range_after(start, is_black, count) <= range_after(start, is_black, fewer)

  if count > fewer { range_shrinks(start, is_black, fewer, count - 1) }
}

proof fn sure_dots_can_be_leapt(start: Crossing, is_black: Bool, count: Int) {
  require is_sure(start.estimate, is_black), start.range >= 0x1_0000, 0 <= count <= 0x4000
  claim range_after(start, is_black, count) == leap.after_sure_dots(start.range, is_black, count)
  claim is_black or range_after(start, is_black, count) >= 0x1_0000 - 2 * count
  claim is_sure(estimate_after(start.estimate, is_black, count), is_black)

  if count > 0 { sure_dots_can_be_leapt(start, is_black, count - 1) }
}
