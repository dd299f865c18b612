// What salvage returns, and what the claims mean when they say that it makes up no rows.

import ./banded_format { bottom_in, top_in }
import ./picture { Picture, Side, row_in }

// The rows from `first` to `last`, both included.
pub data RowRange { first: Side, last: Side } where first <= last

// `picture` has its full size, with the `lost` rows white. Those are listed from the top down, and
// no two ranges touch. The data may be damaged even if no row is lost.
pub data Salvaged { picture: Picture, lost: List<RowRange>, is_damaged: Bool }

pub spec fn is_lost(lost: [RowRange], y: Int) -> Bool {
  any range in lost { range.first <= y <= range.last }
}

// The ranges are above row `end`, go from the top down, and don't touch.
pub spec fn are_apart(lost: [RowRange], end: Int) -> Bool {
  every i in 0..lost.size {
    lost[i].last < end and (i == 0 or lost[i - 1].last + 1 < lost[i].first)
  }
}

// `bytes` starts with a band that passes all its checks, and says that this is row `y` of a picture
// of this size.
pub spec fn vouches_for(bytes: [u8], width: Side, height: Side, y: Int, row: [u8]) -> Bool {
  top = top_in(bytes)
  banded_format.damage_in_band(bytes, top) is none
    and top.width == width
    and top.height == height
    and top.y <= y < bottom_in(bytes).y
    and row == row_in(banded_format.rows_in_band(bytes), width, y - top.y)
}

pub spec fn is_found(packed: [u8], width: Side, height: Side, y: Int, row: [u8]) -> Bool {
  opaque

  any at in 0..packed.size { vouches_for(packed[at..], width, height, y, row) }
}

// Each row is either lost and white, or comes from a good band somewhere in the data.
pub spec fn Salvaged.is_from(self, packed: [u8]) -> Bool {
  are_apart(@lost, @picture.height)
    and is_laid_out(packed, @picture.width, @picture.height, @picture.bytes, @lost, @picture.height)
}

// That's so above row `end`, and the rest are white.
pub spec fn is_laid_out(
  packed: [u8],
  width: Side,
  height: Side,
  bytes: [u8],
  lost: [RowRange],
  end: Int,
) -> Bool {
  every y in 0..height {
    if y >= end or is_lost(lost, y) {
      is_white(row_in(bytes, width, y))
    } else {
      is_found(packed, width, height, y, row_in(bytes, width, y))
    }
  }
}

spec fn is_white(row: [u8]) -> Bool {
  every byte in row { byte == 0 }
}
