// Unpacks a picture that has bands. Each has to follow from the one before it.

import ./band { Band, Edge }
import ./container { Damaged, TooLarge }
import ./intake { Intake, RowOutcome }
import ./picture { Side, row_size }

// Returns the top of the picture whose data starts with these bytes.
pub fn read_start(bytes: [u8], max_bytes: Size) -> Edge fails Damaged | TooLarge {
  Edge { width, height, .. } = band.read_header(bytes).top
  container.check_limit(width, height, max_bytes)
  Edge.top_of(width, height)
}

// Returns the width, the height and the rows.
pub fn unpack(packed: [u8], max_bytes: Size) -> (Side, Side, List<u8>) fails Damaged | TooLarge {
  var edge = read_start(packed, max_bytes), used: Size = 0, bytes = List<u8>()
  while edge.y < edge.height {
    next = band.read_below(packed[used..], edge)
    bytes.extend(next.rows)
    (edge, used) = (next.bottom, used + next.size)
  }

  if used < packed.size { fail Damaged.trailing_bytes }
  (edge.width, edge.height, bytes)
}

// How far an Unpacker has got. `rows` has the latest band, which ends at `edge`.
pub type Reader { edge: Edge, rows: List<u8> }

// Reads the first band's header, and leaves it buffered. Returns the width, the height and a
// Reader.
pub fn read_opening<E>(
  edit intake: Intake,
  source: fn() -> List<u8>? fails E,
  max_bytes: Size,
) -> (Side, Side, Reader) fails Damaged | TooLarge | E {
  intake.fill(band.header_size, source)
  edge = read_start(intake.buffered(), max_bytes)
  (edge.width, edge.height, Reader { edge, rows: [] })
}

// Reads row `y`. If the source fails, this can be called again.
pub fn Reader.read_row<E>(
  edit self,
  edit intake: Intake,
  y: Side,
  source: fn() -> List<u8>? fails E,
) -> RowOutcome fails E {
  if y == @edge.y {
    @rows = []  // This frees one band before the next is read.
    intake.fill(band.header_size, source)
    intake.fill(band.size_needed(intake.buffered(), @edge), source)
    @read_band(edit intake) catch damage { return :damaged(damage) }
  }

  if y == @edge.height - 1 {
    intake.fill(1, source)
    if not intake.buffered().is_empty() { return :damaged(:trailing_bytes) }
  }

  size = row_size(@edge.width)
  :row(copy @rows[@rows.size - (@edge.y - y) * size..][..size])
}

fn Reader.read_band(edit self, edit intake: Intake) fails Damaged {
  Band { rows, bottom, size } = band.read_below(intake.buffered(), @edge)
  intake.consume(size)
  (@edge, @rows) = (bottom, rows)
}
