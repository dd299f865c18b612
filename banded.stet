// Unpacks a picture that has bands. Each has to follow from the one before it.

import ./band { Edge }
import ./container { Damaged, TooLarge }
import ./picture { Side }

// Returns the top of the picture whose data starts with these bytes.
pub fn read_start(bytes: [u8], max_bytes: Size) -> Edge fails Damaged | TooLarge {
  Edge { width, height, .. } = band.read_header(bytes).top
  container.check_limit(width, height, max_bytes)
  Edge.top_of(width, height)
}

// Returns the width, the height and the rows.
pub fn unpack(packed: [u8], max_bytes: Size) -> (Side, Side, List<u8>) fails Damaged | TooLarge {
  var edge = read_start(packed, max_bytes), used: Size = 0, bytes = List<u8>()
  while edge.y < edge.height {
    next = band.read_below(packed[used..], edge)
    bytes.extend(next.rows)
    (edge, used) = (next.bottom, used + next.size)
  }

  if used < packed.size { fail Damaged.trailing_bytes }
  (edge.width, edge.height, bytes)
}
