part of banded_format

// Why good data passes its checksums, and doesn't once a byte has changed.

proof fn good_bands_are_sealed(start: Progress) {
  require start.finished().unread == []
  decreases start.unread.size
  claim is_sealed(start.unread)

  if start.can_go_on() { good_bands_are_sealed(start.next()) }
}

pub proof fn good_data_is_sealed(packed: [u8]) {
  require damage_in(packed) is none
  claim is_sealed(packed)

  good_bands_are_sealed(Progress.at_first(top_in(packed).width, top_in(packed).height, packed))
}

pub proof fn a_changed_header_shows(bytes: [u8], at: Int, byte: u8) {
  spec changed = bytes.with_item_at(at, byte)

  require 0 <= at < bytes.size, byte != bytes[at], damage_in_header(bytes) is none

  claim if at < 48 {
    damage_in_header(changed) is not none
  } else {
    top_in(changed) == top_in(bytes)
      and size_in(changed) == size_in(bytes)
      and word_at(changed, 36) == word_at(bytes, 36)
  }

  if at < 40 { crc.crc32_shows_change(0, bytes[..40], at, byte) }
}

pub proof fn a_changed_byte_unseals(bytes: [u8], at: Int, byte: u8) {
  require 0 <= at < bytes.size, byte != bytes[at], is_sealed(bytes)
  decreases bytes.size
  claim not is_sealed(bytes.with_item_at(at, byte))

  size = size_in(bytes)
  a_changed_header_shows(bytes, at, byte)
  if at >= size {
    a_changed_byte_unseals(bytes[size..], at - size, byte)
  } else if at >= 48 {
    crc.crc32_shows_change(0, body_in(bytes), at - 48, byte)
  }
}
