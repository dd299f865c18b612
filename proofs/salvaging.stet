part of salvaging

// Copying in a good band's rows leaves the others as they were.
proof fn a_band_is_laid(
  packed: [u8],
  survivor: Survivor,
  before: [u8],
  after: [u8],
  lost: [RowRange],
) {
  spec top = survivor.header.top
  spec end = survivor.header.bottom.y
  spec size = (top.width + 7) / 8
  spec rows = band_format.rows_in_band(packed[survivor.at..])

  require survivor.is_in(packed), band_format.damage_in_band(packed[survivor.at..], top) is none
  require are_rows(before, top.width, top.height), are_rows(rows, top.width, end - top.y)
  require are_apart(lost, top.y), is_laid_out(packed, top.width, top.height, before, lost, top.y)
  require after == before[..top.y * size] + rows + before[end * size..]

  claim are_rows(after, top.width, top.height)
  claim is_laid_out(packed, top.width, top.height, after, lost, end)

  (width, height) = (top.width, top.height)
  prove every y in 0..height {
    row_in(after, width, y)
      == if top.y <= y < end { row_in(rows, width, y - top.y) } else { row_in(before, width, y) }
  }

  prove every y in top.y..end { is_found(packed, width, height, y, row_in(after, width, y)) } by {
    // The survivor is the band that vouches for each of the new rows.
    prove vouches_for(packed[survivor.at..], width, height, y, row_in(after, width, y))
  }
}

// This names the byte that `is_nearly_unbanded` says there is.
pub proof fn a_byte_mends_it(packed: [u8], at: Int, byte: u8, max_bytes: Size) {
  require 0 <= at < 16 <= packed.size, passes_as_unbanded(packed.with_item_at(at, byte), max_bytes)
  claim is_nearly_unbanded(packed, max_bytes)

  prove can_be_mended_at(packed, at, max_bytes)
}
