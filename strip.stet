// The rows of a picture that a caller has asked for.

import ./picture { Side }

// The rows from `first` to `last`, both included. The picture needn't have them all, or any.
pub data Strip { first: Int, last: Int } where 0 <= first <= last

// Returns how many of its rows are above row `y`.
pub fn Strip.count_above(self, y: Side) -> Side {
  if y <= @first { 0 } else { min(@last, y - 1) - @first + 1 }
}

// Returns how many rows there are down to its end, or 0 if it has none in a picture this tall.
pub fn Strip.depth_in(self, height: Side) -> Side {
  if height <= @first { 0 } else { @first + @count_above(height) }
}
