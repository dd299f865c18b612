part of either_format

// Each form has its own proof of these.

pub proof fn a_picture_reads_back(picture: Picture, band_height: BandHeight?, packed: [u8]) {
  require packed == packed_form(picture, band_height), packed.size <= 1 << 56
  claim holds(packed, picture)

  if band_height is some(rows) and picture.width > 0 and picture.height > 0 {
    banded_format.a_picture_reads_back(picture.width, picture.height, picture.bytes, rows)
  } else {
    unbanded_format.a_picture_reads_back(picture.width, picture.height, picture.bytes)
  }
}

pub proof fn damage_with_more(packed: [u8], more: [u8]) {
  require more.size > 0, damage_in(packed) != :truncated
  claim damage_in(packed + more) == (damage_in(packed) else :trailing_bytes)

  if is_banded(packed) {
    banded_format.damage_with_more(packed, more)
  } else {
    unbanded_format.damage_with_more(packed, more)
  }
}

pub proof fn limit_with_more(packed: [u8], more: [u8], max_bytes: Size) {
  claim if is_too_large(packed, max_bytes) or damage_in(packed) is none {
    is_too_large(packed + more, max_bytes) == is_too_large(packed, max_bytes)
  }

  if banded_format.damage_in_header(packed) is none { banded_format.header_with_more(packed, more) }
}

// The changed data fails the checksums that even a strip looks at, and so it's damaged.
pub proof fn a_changed_byte_shows(packed: [u8], at: Int, byte: u8) {
  spec changed = packed.with_item_at(at, byte)

  require 0 <= at < packed.size, byte != packed[at], damage_in(packed) is none

  claim not is_sealed(changed) and damage_in(changed) is not none

  good_data_is_sealed(packed)
  if is_banded(packed) {
    banded_format.a_changed_byte_unseals(packed, at, byte)
  } else {
    unbanded_format.a_changed_byte_unseals(packed, at, byte)
  }

  if damage_in(changed) is none { good_data_is_sealed(changed) }
}

// The signatures also differ in their last byte, so changing one can't give the other form's.
proof fn good_data_is_sealed(packed: [u8]) {
  require damage_in(packed) is none
  claim is_sealed(packed)
  claim packed.size >= 8 and packed[3] == if is_banded(packed) { '2' } else { '1' }

  if is_banded(packed) {
    banded_format.good_data_is_sealed(packed)
  } else {
    unbanded_format.good_data_is_sealed(packed)
  }
}
