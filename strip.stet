// The rows of a picture that a caller has asked for.

import ./picture { Side, row_size }

// The rows from `first` to `last`, both included. The picture needn't have them all, or any.
pub data Strip { first: Int, last: Int } where 0 <= first <= last

// Returns how many of its rows are above row `y`.
pub fn Strip.count_above(self, y: Side) -> Side {
  if y <= @first { 0 } else { min(@last, y - 1) - @first + 1 }
}

// Returns how many rows there are down to its end, or 0 if it has none in a picture this tall.
pub fn Strip.depth_in(self, height: Side) -> Side {
  if height <= @first { 0 } else { @first + @count_above(height) }
}

// Returns its part of `rows`, which are those from row `top` to just above row `bottom`.
pub fn Strip.cut_from(self, rows: [u8], width: Side, top: Side, bottom: Side) -> [u8] {
  require top <= @last, max(@first, top) < bottom, rows.size == row_size(width) * (bottom - top)

  (start, end) = (max(@first, top) - top, @depth_in(bottom) - top)
  rows[start * row_size(width)..end * row_size(width)]
}
