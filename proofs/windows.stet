part of model

proof fn window_has_dot(dots: Window, row: [u8], at: Size, j: Int) {
  require is_window(dots, row, at), 0 <= j < 64
  claim (dots >> (63 - j)) & 1 == bit_at(row, 8 * at - 8 + j)

  prove byte_in(dots, j / 8) == byte_at(row, at - 1 + j / 8)
  prove (dots >> (63 - j)) & 1 == (byte_in(dots, j / 8) >> (7 - j % 8)) & 1 by bits
}

proof fn window_has_five(dots: Window, row: [u8], at: Size, i: Int) {
  require is_window(dots, row, at), 0 <= i < block_dots
  claim around_in(dots, i) == around(row, 8 * at + i)

  window_has_dot(dots, row, at, i + 6)
  window_has_dot(dots, row, at, i + 7)
  window_has_dot(dots, row, at, i + 8)
  window_has_dot(dots, row, at, i + 9)
  window_has_dot(dots, row, at, i + 10)
  prove around_in(dots, i)
    == 16 * ((dots >> (57 - i)) & 1)
      + 8 * ((dots >> (56 - i)) & 1)
      + 4 * ((dots >> (55 - i)) & 1)
      + 2 * ((dots >> (54 - i)) & 1)
      + ((dots >> (53 - i)) & 1) by bits
}

proof fn around_has_own_dots(rows: Rows, x: Int) {
  claim around(rows.row, x) / 8 == rows.left(x)
  claim (around(rows.row, x) / 4 % 2 == 1) == dot_at(rows.row, x)
}
