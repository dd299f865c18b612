part of salvaging

import ../salvaged

spec fn has_band_laid(packed: [u8], survivor: Survivor, before: [u8], after: [u8]) -> Bool {
  Header { top, bottom, .. } = survivor.header
  survivor.at <= packed.size and every y in 0..top.height {
    row_in(after, top.width, y)
      == if top.y <= y < bottom.y {
        row_in(banded_format.rows_in_band(packed[survivor.at..]), top.width, y - top.y)
      } else {
        row_in(before, top.width, y)
      }
  }
}

// Copying in a good band's rows leaves the others as they were.
proof fn a_band_is_laid(
  packed: [u8],
  survivor: Survivor,
  before: [u8],
  after: [u8],
  lost: [RowRange],
) {
  spec top = survivor.header.top
  spec end = survivor.header.bottom.y
  spec size = (top.width + 7) / 8
  spec rows = banded_format.rows_in_band(packed[survivor.at..])

  require survivor.is_in(packed), banded_format.damage_in_band(packed[survivor.at..], top) is none
  require are_rows(before, top.width, top.height), are_rows(rows, top.width, end - top.y)
  require are_apart(lost, top.y), is_laid_out(packed, top.width, top.height, before, lost, top.y)
  require after == before[..top.y * size] + rows + before[end * size..]

  claim are_rows(after, top.width, top.height)
  claim is_laid_out(packed, top.width, top.height, after, lost, end)
  claim has_band_laid(packed, survivor, before, after)

  (width, height) = (top.width, top.height)
  prove has_band_laid(packed, survivor, before, after)

  prove every y in top.y..end { is_found(packed, width, height, y, row_in(after, width, y)) } by {
    // The survivor is the band that vouches for each of the new rows.
    prove vouches_for(packed[survivor.at..], width, height, y, row_in(after, width, y))
  }
}

// The picture's own bands are already in order.
proof fn sorting_moves_none(survivors: [Survivor], sorted: [Survivor], packed: [u8]) {
  require is_permutation(sorted, survivors)
  require sorted.sorted((a, b) => a.header.top.y < b.header.top.y)

  claim every mishap: Mishap {
    if mishap.led_to(packed) and are_spared(survivors, mishap.height, mishap, packed) {
      identical(sorted, survivors)
    }
  }
}

// The survivors are all the bands of a picture of this size, but for the one that was changed.
spec fn are_all_spared(
  survivors: [Survivor],
  width: Side,
  height: Side,
  mishap: Mishap,
  packed: [u8],
) -> Bool {
  opaque

  mishap.led_to(packed)
    and mishap.width == width
    and mishap.height == height
    and are_spared(survivors, height, mishap, packed)
}

proof fn the_next_is_good(survivors: [Survivor], i: Int, width: Side, height: Side, packed: [u8]) {
  spec next = survivors[i]

  require 0 <= i < survivors.size

  claim every mishap: Mishap {
    if are_all_spared(survivors, width, height, mishap, packed) {
      mishap.led_to(packed)
        and next.is_next(edge_below(mishap, survivors, i), mishap, packed)
        and mishap.lost_top < mishap.lost_bottom
        and mishap.width == width
        and mishap.height == height
    }
  }
}

proof fn own_rows_are_laid(
  packed: [u8],
  survivor: Survivor,
  edge: Edge,
  before: [u8],
  after: [u8],
  lost_before: [RowRange],
  lost: [RowRange],
) {
  spec top = survivor.header.top

  require has_band_laid(packed, survivor, before, after), are_apart(lost_before, edge.y)
  require edge.y <= top.y
  require every y: Int {
    is_lost(lost, y) == (is_lost(lost_before, y) or edge.y <= y < top.y)
  }

  claim every mishap: Mishap {
    if survivor.is_next(edge, mishap, packed)
        and has_own_rows(mishap, before, lost_before, edge.y) {
      has_own_rows(mishap, after, lost, survivor.header.bottom.y)
    }
  }
}
