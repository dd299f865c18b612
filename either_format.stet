// What packed data means, whichever of the two forms it has. This is for the claims to use.

part proofs/either_format

import ./banded_format
import ./banded_layout { BandHeight }
import ./failures { Damaged }
import ./picture as pictures { Picture, Side }
import ./unbanded_format

// A picture with no dots has no bands.
pub spec fn packed_form(picture: Picture, band_height: BandHeight?) -> [u8] {
  if band_height is some(rows) and picture.width > 0 and picture.height > 0 {
    banded_format.packed_form(picture.width, picture.height, picture.bytes, rows)
  } else {
    unbanded_format.packed_form(picture.width, picture.height, picture.bytes)
  }
}

pub spec fn is_banded(packed: [u8]) -> Bool {
  packed.size >= 3 and packed[0] == 'W' and packed[1] == 'C' and packed[2] == 'B'
}

pub spec fn width_in(packed: [u8]) -> Side {
  if is_banded(packed) {
    banded_format.top_in(packed).width
  } else {
    unbanded_format.width_in(packed)
  }
}

pub spec fn height_in(packed: [u8]) -> Side {
  if is_banded(packed) {
    banded_format.top_in(packed).height
  } else {
    unbanded_format.height_in(packed)
  }
}

pub spec fn rows_in(packed: [u8]) -> [u8] {
  if is_banded(packed) { banded_format.rows_in(packed) } else { unbanded_format.rows_in(packed) }
}

pub spec fn damage_in(packed: [u8]) -> Damaged? {
  if is_banded(packed) {
    banded_format.damage_in(packed)
  } else {
    unbanded_format.damage_in(packed)
  }
}

// The packed bytes pass their own checksums. Only decoding them can show whether their rows do.
pub spec fn is_sealed(packed: [u8]) -> Bool {
  if is_banded(packed) {
    banded_format.is_sealed(packed)
  } else {
    unbanded_format.is_sealed(packed)
  }
}

pub spec fn is_too_large(packed: [u8], max_bytes: Size) -> Bool {
  if is_banded(packed) {
    banded_format.is_too_large(packed, max_bytes)
  } else {
    unbanded_format.is_too_large(packed, max_bytes)
  }
}

// The data isn't damaged, and this is its picture.
pub spec fn holds(packed: [u8], found: Picture) -> Bool {
  damage_in(packed) is none
    and found.width == width_in(packed)
    and found.height == height_in(packed)
    and found.bytes == rows_in(packed)
}
