part of banded_format

// What's true of the bands that `pack` writes, though unpacking doesn't ask for it.

// Each band has `band_height` rows unless it's the last, and no signature in its body.
pub spec fn are_as_packed(bytes: [u8], band_height: Int) -> Bool {
  decreases bytes.size

  bytes.size == 0
    or size_in(bytes) <= bytes.size
      and bottom_in(bytes).y == min(top_in(bytes).y + band_height, top_in(bytes).height)
      and not body_in(bytes).contains("WCB2")
      and are_as_packed(bytes[size_in(bytes)..], band_height)
}

proof fn stuffing_leaves_no_signature(bytes: [u8]) {
  claim not stuffed(bytes).contains("WCB2")

  if bytes.size > 0 {
    earlier = bytes[..bytes.size - 1]
    stuffing_leaves_no_signature(earlier)

    // The earlier bytes don't end with a marker, so the last can't complete a signature.
    stuffing_comes_out(earlier)
  }
}

proof fn packed_bands_join(upper: [u8], lower: [u8], band_height: Int) {
  require are_as_packed(upper, band_height), are_as_packed(lower, band_height)
  decreases upper.size
  claim are_as_packed(upper + lower, band_height)

  if upper.size > 0 {
    (all, size) = (upper + lower, size_in(upper))
    packed_bands_join(upper[size..], lower, band_height)
  }
}

proof fn a_band_is_as_packed(top: Edge, bottom: Edge, coded: [u8], band_height: Int) {
  spec bytes = band_form(top, bottom, stuffed(coded))

  require bottom.y == min(top.y + band_height, top.height), bytes.size <= 1 << 56

  claim are_as_packed(bytes, band_height)

  stuffing_leaves_no_signature(coded)
}

proof fn rows_are_as_packed(first: Banding, bytes: [u8], count: Int) {
  spec now = first.after_rows(bytes, count)

  require first.written == []

  claim now.band_height == first.band_height
  claim if now.written.size <= 1 << 56 { are_as_packed(now.written, first.band_height) }

  if count > 0 {
    rows_are_as_packed(first, bytes, count - 1)
    before = first.after_rows(bytes, count - 1)
    row = row_in(bytes, first.top.width, count - 1)
    coded = before.packing.after_row(row, before.top.width).writer.finished()
    if now.written.size <= 1 << 56 and now.written != before.written {
      a_band_is_as_packed(before.top, now.top, coded, first.band_height)
      added = band_form(before.top, now.top, stuffed(coded))
      packed_bands_join(before.written, added, first.band_height)
    }
  }
}

pub proof fn a_picture_is_as_packed(
  width: Side,
  height: Side,
  bytes: [u8],
  band_height: BandHeight,
) {
  spec packed = packed_form(width, height, bytes, band_height)

  require packed.size <= 1 << 56

  claim are_as_packed(packed, band_height)

  rows_are_as_packed(Banding.at_first(width, height, band_height), bytes, height)
}
