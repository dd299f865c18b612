part of band_format

// What's known of bands that a strip checks and doesn't decode.

pub proof fn a_band_has_its_rows(bytes: [u8]) {
  spec top = top_in(bytes)
  spec count = bottom_in(bytes).y - top.y

  require damage_in_header(bytes) is none

  claim rows_in_band(bytes).size <= (top.width + 7) / 8 * count
  claim if damage_in_band(bytes, top) is none {
    rows_in_band(bytes).size == (top.width + 7) / 8 * count
  }

  coded = unstuffed(body_in(bytes))
  if coded.size >= 8 {
    format.rows_only_grow(Unpacking.at_first(coded), top.width, 0, count)
  }
}

proof fn a_changed_band_is_unsealed(start: Progress, at: Int, byte: u8) {
  spec changed = start.unread.with_item_at(at, byte)

  require 0 <= at < start.unread.size, byte != start.unread[at], start.finished().unread == []
  decreases start.unread.size

  claim not is_sealed(changed)

  size = size_in(start.unread)
  a_changed_header_shows(start.unread, at, byte)
  if at >= size {
    next = start.next()
    a_changed_band_is_unsealed(next, at - size, byte)
  } else if at >= 48 {
    crc.crc32_shows_change(0, body_in(start.unread), at - 48, byte)
  }
}

pub proof fn a_changed_byte_unseals(packed: [u8], at: Int, byte: u8) {
  require 0 <= at < packed.size, byte != packed[at], damage_in(packed) is none
  claim not is_sealed(packed.with_item_at(at, byte))

  start = Progress.at_first(top_in(packed).width, top_in(packed).height, packed)
  a_changed_band_is_unsealed(start, at, byte)
}
