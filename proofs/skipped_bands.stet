part of band_format

// What's known of bands that a strip checks and doesn't decode.

pub proof fn a_band_has_its_rows(bytes: [u8]) {
  spec top = top_in(bytes)
  spec count = bottom_in(bytes).y - top.y

  require damage_in_header(bytes) is none

  claim rows_in_band(bytes).size <= (top.width + 7) / 8 * count
  claim if damage_in_band(bytes, top) is none {
    rows_in_band(bytes).size == (top.width + 7) / 8 * count
  }

  coded = unstuffed(body_in(bytes))
  if coded.size >= 8 {
    format.rows_only_grow(Unpacking.at_first(coded), top.width, 0, count)
  }
}
