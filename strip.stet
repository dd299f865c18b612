// The rows of a picture that a caller has asked for.

import ./picture { Side, are_rows, row_size }

// The rows from `first` to `last`, both included. The picture needn't have them all, or any.
pub data Strip { first: Int, last: Int } where 0 <= first <= last

// Returns a strip that has all the rows of any picture.
pub fn Strip.whole() -> Strip { Strip { first: 0, last: 0xffff_ffff } }

// Returns whether it has all the rows of a picture this tall.
pub fn Strip.covers(self, height: Side) -> Bool { @first == 0 and height - 1 <= @last }

// Returns how many of its rows are above row `y`.
pub fn Strip.count_above(self, y: Side) -> Side {
  if y <= @first { 0 } else { min(@last, y - 1) - @first + 1 }
}

// Returns how many rows there are down to its end, or 0 if it has none in a picture this tall.
pub fn Strip.depth_in(self, height: Side) -> Side {
  if height <= @first { 0 } else { @first + @count_above(height) }
}

// Returns its part of `rows`, which are those from row `top` to just above row `bottom`.
pub fn Strip.cut_from(self, take rows: List<u8>, width: Side, top: Side, bottom: Side) -> List<u8> {
  require top <= @last, max(@first, top) < bottom, rows.size == row_size(width) * (bottom - top)

  claim result == @part_of(old rows, width, top)
  claim if are_rows(old rows, width, bottom - top) {
    are_rows(result, width, @count_above(bottom) - @count_above(top))
  }

  if @covers(bottom) { return rows }  // This saves a copy of each band of a whole picture.

  (start, end) = (max(@first, top) - top, @depth_in(bottom) - top)
  proof picture.rows_are_cut(rows, width, bottom - top, start, end)
  copy rows[start * row_size(width)..end * row_size(width)]
}

// Returns its part of `rows`, which start at row `top`.
pub spec fn Strip.part_of(self, rows: [u8], width: Side, top: Int) -> [u8] {
  start = max((@first - top) * ((width + 7) / 8), 0)
  end = min((@last + 1 - top) * ((width + 7) / 8), rows.size)
  if start < end { rows[start..end] } else { [] }
}

pub proof fn parts_join(strip: Strip, upper: [u8], lower: [u8], width: Side, y: Int) {
  require upper.size == (width + 7) / 8 * y
  claim strip.part_of(upper + lower, width, 0)
    == strip.part_of(upper, width, 0) + strip.part_of(lower, width, y)
}
