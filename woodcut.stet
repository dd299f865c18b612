// Packs black-and-white pictures without losing a dot.

pub module

must only panic explicitly

import system
import ./banded_layout
import ./banded_packing
import ./banded_unpacking
import ./either_format
import ./failures
import ./packer
import ./picture as pictures
import ./salvaged
import ./salvaging
import ./strip { Strip }
import ./unbanded_detection { is_nearly_unbanded }
import ./unbanded_format
import ./unbanded_packing
import ./unbanded_unpacking
import ./unpacker

pub type Picture = pictures.Picture
pub type Side = pictures.Side
pub type BandHeight = banded_layout.BandHeight
pub type Packer = packer.Packer
pub type Unpacker = unpacker.Unpacker
pub type Damaged = failures.Damaged
pub type TooLarge = failures.TooLarge
pub type Salvaged = salvaged.Salvaged
pub type RowRange = salvaged.RowRange

// Returns how many bytes a row takes. A row has eight dots in each byte, with the leftmost in the
// highest bit and 1 for black, as in a PBM file.
pub fn row_size(width: Side) -> Size { pictures.row_size(width) }

// Packs a whole picture. To pack one a row at a time, use a Packer. With a `band_height`, it's
// packed in bands of that many rows, so that damage only costs the bands that it touches.
pub fn pack(picture: Picture, band_height: BandHeight? = none) -> List<u8> {
  claim terminates
  claim never panics
  claim result == either_format.packed_form(picture, band_height)

  if banded_packing.band_height_for(picture.width, picture.height, band_height) is some(rows) {
    banded_packing.pack(picture, rows)
  } else {
    unbanded_packing.pack(picture)
  }
}

// Unpacks a whole picture, with bands or without. To unpack one a row at a time, use an Unpacker. A
// few bytes can stand for a huge picture, so if the data is a stranger's, pass the most bytes that
// its rows may take. Each row counts as at least one byte.
pub fn unpack(packed: [u8], max_bytes: Size = system.default_decode_limit) -> Picture
    fails Damaged | TooLarge {
  claim terminates
  claim never panics
  claim if succeeds {
    result.bytes.size <= max_bytes and result.height <= max_bytes
  }

  // Without bands, data is only accepted if all three checksums match, and nothing follows them.
  claim if succeeds and not either_format.is_banded(packed) {
    unbanded_format.is_intact(packed, result.width, result.height, result.bytes)
  }

  // It refuses just what the format refuses, or what's too large, and reads the rest as it says.
  claim (fails TooLarge) == either_format.is_too_large(packed, max_bytes)
  claim if fails Damaged(damage) { either_format.damage_in(packed) == damage }
  claim if succeeds { either_format.holds(packed, result) }

  unpack_either_form(packed, Strip.whole(), max_bytes)
}

// Unpacks just the rows from `first` to `last`, which count from 0 and are both included. A strip
// stops at the picture's bottom, so it may have no rows. It decodes no more than it has to, but
// checks every byte, so damage outside the strip is refused too. `max_bytes` counts the full
// picture.
pub fn unpack_strip(
  packed: [u8],
  first: Int,
  last: Int,
  max_bytes: Size = system.default_decode_limit,
) -> Picture fails Damaged | TooLarge {
  require 0 <= first <= last

  claim terminates
  claim never panics
  claim (fails TooLarge) == either_format.is_too_large(packed, max_bytes)
  claim if succeeds {
    result.bytes.size <= max_bytes and result.height <= max_bytes
  }

  // Every byte is checked, even if it's far from the strip.
  claim if succeeds { either_format.is_sealed(packed) }

  // Good data is never called damaged, and gives just the rows that were asked for.
  claim if fails Damaged(_) { either_format.damage_in(packed) is not none }
  claim if succeeds and either_format.damage_in(packed) is none {
    result.width == either_format.width_in(packed)
      and result.height == max(min(last + 1, either_format.height_in(packed)) - first, 0)
      and result.bytes
        == Strip { first, last }.part_of(either_format.rows_in(packed), result.width, 0)
  }

  unpack_either_form(packed, Strip { first, last }, max_bytes)
}

fn unpack_either_form(packed: [u8], strip: Strip, max_bytes: Size) -> Picture
    fails Damaged | TooLarge {
  if banded_layout.starts(packed) {
    banded_unpacking.unpack(packed, strip, max_bytes)
  } else {
    unbanded_unpacking.unpack(packed, strip, max_bytes)
  }
}

// Recovers every band whose bytes have survived, and says which rows are lost. It fails as `unpack`
// does if the picture has no bands, or if nothing intact gives its size. `max_bytes` counts the
// lost rows too, and one header can ask for a huge picture, so pass it if the data is a stranger's.
// A stranger's dots can also mislead it, if more than one byte is damaged. README.md says how.
pub fn salvage(packed: [u8], max_bytes: Size = system.default_decode_limit) -> Salvaged
    fails Damaged | TooLarge {
  claim terminates
  claim never panics
  claim if succeeds {
    result.picture.bytes.size <= max_bytes and result.picture.height <= max_bytes
  }

  // It finds damage just when `unpack` does, and otherwise comes to the same answer.
  claim if succeeds {
    result.is_damaged == (either_format.damage_in(packed) is not none)
  }

  claim if fails Damaged(damage) { either_format.damage_in(packed) == damage }
  claim if either_format.is_too_large(packed, max_bytes) {
    fails TooLarge
  } else if either_format.damage_in(packed) is none {
    succeeds and either_format.holds(packed, result.picture) and result.lost == []
  }

  // It makes up no rows, and gives a picture without bands whole or not at all.
  claim if succeeds and result.is_damaged {
    result.is_from(packed) and unbanded_format.damage_in_header(packed) is not none
  }

  claim if not either_format.is_too_large(packed, max_bytes)
      and either_format.damage_in(packed) is not none
      and (unbanded_format.damage_in_header(packed) is none
        or is_nearly_unbanded(packed, max_bytes)) {
    fails Damaged
  }

  picture = unpack(packed, max_bytes) catch Damaged(damage) {
    return salvaging.recover(packed, max_bytes) else fail damage
  }

  Salvaged { picture, lost: [], is_damaged: false }
}
