part of model

proof fn window_has_dot(dots: Window, row: [u8], at: Size, j: Int) {
  require is_window(dots, row, at), 0 <= j < 64
  claim (dots >> (63 - j)) & 1 == bit_at(row, 8 * at - 8 + j)

  prove (dots >> (63 - j)) & 1 == (byte_in(dots, j / 8) >> (7 - j % 8)) & 1 by bits
}

proof fn window_has_five(dots: Window, row: [u8], at: Size, i: Int) {
  require is_window(dots, row, at), 0 <= i < block_dots
  claim around_in(dots, i) == around(row, 8 * at + i)

  window_has_dot(dots, row, at, i + 6)
  window_has_dot(dots, row, at, i + 7)
  window_has_dot(dots, row, at, i + 8)
  window_has_dot(dots, row, at, i + 9)
  window_has_dot(dots, row, at, i + 10)
}

proof fn block_has_dot(earlier: [u8], block: u32, i: Int) {
  require 0 <= i < block_dots
  claim dot_at(earlier + big_endian_bytes(block, 4), 8 * earlier.size + i)
    == ((block >> (31 - i)) & 1 == 1)

  prove (u8.wrap(block >> (24 - 8 * (i / 8))) >> (7 - i % 8)) & 1 == (block >> (31 - i)) & 1 by bits
}

proof fn left_fills_pattern(rows: Rows, x: Int, above: u16, left: u16) {
  require above == rows.pattern_above(x), left == rows.left(x)
  claim above | left == rows.pattern(x)
  claim (left & 1 == 1) == dot_at(rows.row, x - 1)
}

// The dot before `now` has this color. So the pattern after it has one of two endings.
proof fn next_pattern(now: Unpacking, above: u16, color: Color) {
  spec next = now.next()
  spec left = u16((if color == black { 2 } else { 0 }) + (if now.is_black() { 1 } else { 0 }))

  require above == now.rows.pattern_above(now.x + 1),
    dot_at(now.rows.row, now.x - 1) == (color == black)

  claim above | left == next.rows.pattern(next.x)
    and dot_at(next.rows.row, next.x - 1) == now.is_black()

  left_fills_pattern(next.rows, next.x, above, left)
}
