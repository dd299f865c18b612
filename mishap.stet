// A banded picture that has had one byte changed, for the claims to use. None of it runs.

part proofs/mishap

import ./banded_format { Progress, body_in, bottom_in, rows_in_band, size_in, top_in }
import ./banded_layout { BandHeight }
import ./picture { Side, are_rows, row_in }
import ./salvaged { RowRange, Salvaged, is_lost }

// A picture with these `rows` was packed into `original`. The byte at `at` is the one that changes,
// and its band has the rows from `lost_top` to just above `lost_bottom`.
pub spec data Mishap {
  width: Side,
  height: Side,
  rows: List<u8>,
  original: List<u8>,
  at: Int,
  lost_top: Int,
  lost_bottom: Int,
}

pub spec fn Mishap.led_to(self, packed: [u8]) -> Bool {
  opaque

  0 <= @at < packed.size == @original.size
    and packed[@at] != @original[@at]
    and packed == @original.with_item_at(@at, packed[@at])
    and 0 <= @lost_top < @lost_bottom <= @height
    and top_in(@original).y == 0
    and top_in(@original).checksum == 0
    and @has_bands_from(0)
}

pub spec fn Mishap.is_within(self, max_bytes: Size) -> Bool {
  (@width + 7) / 8 * @height <= max_bytes and @height <= max_bytes
}

// The byte was in the only band's header, so nothing intact gives the picture's size.
pub spec fn Mishap.hides_size(self) -> Bool { @at < 48 and @lost_bottom == @height }

// `bytes` starts with a good band, which has the picture's own rows.
pub spec fn Mishap.has_band(self, bytes: [u8]) -> Bool {
  top = top_in(bytes)
  banded_format.damage_in_band(bytes, top) is none
    and top.width == @width
    and top.height == @height
    and @has_rows(rows_in_band(bytes), top.y, bottom_in(bytes).y)
}

pub spec fn Mishap.has_rows(self, rows: [u8], top: Int, bottom: Int) -> Bool {
  opaque

  every y in top..bottom { row_in(rows, @width, y - top) == row_in(@rows, @width, y) }
}

// From `start` to its end, the original is such bands, down to the picture's bottom. No body has a
// signature in it.
pub spec fn Mishap.has_bands_from(self, start: Int) -> Bool {
  opaque

  decreases @original.size - start

  if not (0 <= start < @original.size) { return false }
  bytes = @original[start..]
  (top, bottom, end) = (top_in(bytes), bottom_in(bytes), start + size_in(bytes))
  @has_band(bytes)
    and not body_in(bytes).contains("WCB2")
    and @is_in_place(start, end, top.y, bottom.y)
    and if end >= @original.size {
      bottom.y == @height
    } else {
      top_in(@original[end..]) == bottom and @has_bands_from(end)
    }
}

// A band with these bytes and rows is above the one that changes, or below it, or is that one.
pub spec fn Mishap.is_in_place(self, start: Int, end: Int, top: Int, bottom: Int) -> Bool {
  if end <= @at {
    bottom <= @lost_top
  } else if @at < start {
    @lost_bottom <= top
  } else {
    top == @lost_top and bottom == @lost_bottom
  }
}

// Just the changed byte's band is lost, and every other row is the one that was packed there.
pub spec fn is_all_but_band(found: Salvaged, mishap: Mishap) -> Bool {
  found.picture.width == mishap.width
    and found.picture.height == mishap.height
    and has_own_rows(mishap, found.picture.bytes, found.lost, mishap.height)
}

// That's so above row `end`.
pub spec fn has_own_rows(mishap: Mishap, bytes: [u8], lost: [RowRange], end: Int) -> Bool {
  opaque

  every y in 0..end {
    is_lost(lost, y) == (mishap.lost_top <= y < mishap.lost_bottom)
      and (is_lost(lost, y)
        or row_in(bytes, mishap.width, y) == row_in(mishap.rows, mishap.width, y))
  }
}
