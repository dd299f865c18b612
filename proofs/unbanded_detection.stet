part of unbanded_detection

// This names the byte that `is_nearly_unbanded` says there is.
pub proof fn a_byte_mends_it(packed: [u8], at: Int, byte: u8, max_bytes: Size) {
  require 0 <= at < 16 <= packed.size, passes_as_unbanded(packed.with_item_at(at, byte), max_bytes)
  claim is_nearly_unbanded(packed, max_bytes)

  prove can_be_mended_at(packed, at, max_bytes)
}

// Two changed bytes can only turn one form's signature into the other's if they're the last two.
pub proof fn the_form_is_seldom_in_doubt(original: [u8], packed: [u8], at: Int, max_bytes: Size) {
  spec twin = "WCT1" + packed[4..]

  require banded_format.damage_in_header(original) is none,
    not banded_format.is_too_large(original, max_bytes)
  require 0 <= at < packed.size == original.size, packed[at] != original[at]
  require packed == original.with_item_at(at, packed[at])

  claim unbanded_format.damage_in_header(packed) is not none
    and not either_format.is_too_large(packed, max_bytes)
  claim is_nearly_unbanded(packed, max_bytes)
    == ((packed[..4] == "WCT2".bytes or packed[..4] == "WCB1".bytes)
      and unbanded_format.damage_in(twin) is none)

  banded_format.a_changed_header_shows(original, at, packed[at])
  prove unbanded_format.width_in(twin) == banded_format.top_in(original).width or at >= 4
  is_between = packed[..4] == "WCT2".bytes or packed[..4] == "WCB1".bytes
  prove every place in 0..16 {
    if can_be_mended_at(packed, place, max_bytes) {
      is_between and unbanded_format.damage_in(twin) is none
    }
  } by {
    prove every byte: u8 {
      if passes_as_unbanded(packed.with_item_at(place, byte), max_bytes) {
        is_between and unbanded_format.damage_in(twin) is none
      }
    } by {
      prove packed.with_item_at(place, byte)[..4] == "WCT1".bytes
      prove is_between and at < 4 and packed.with_item_at(place, byte) == twin
      prove not unbanded_format.is_too_large(twin, max_bytes)
    }
  }

  if is_between and unbanded_format.damage_in(twin) is none {
    unbanded_format.good_data_is_sealed(twin)
    place = if packed[2] == 'T' { 3 } else { 2 }
    a_byte_mends_it(packed, place, twin[place], max_bytes)
  }
}
