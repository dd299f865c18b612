// Decides whether damaged data is a picture without bands. Its dots aren't stuffed, so they could
// spell out a band, and salvage has to refuse it.
//
// The data counts as one if it starts with such a picture's intact header, or if one changed byte
// of the header is all that's wrong with it.

part proofs/unbanded_detection

import ./banded_format
import ./either_format
import ./failures { TooLarge }
import ./strip { Strip }
import ./unbanded_format
import ./unbanded_layout
import ./unbanded_unpacking

pub fn has_unbanded_header(packed: [u8]) -> Bool {
  _ = unbanded_layout.read_header(packed) catch _ { return false }
  true
}

// Tries each change of one byte in the header, which is the only place that hides the form.
pub fn is_unbanded_but_for_a_byte(packed: [u8], max_bytes: Size) -> Bool {
  claim terminates
  claim never panics
  claim result == is_nearly_unbanded(packed, max_bytes)

  size = unbanded_layout.header_size
  var header = copy (packed.slice(0, size) else return false)
  for at in 0..size {
    invariant every earlier in 0..at { not can_be_mended_at(packed, earlier, max_bytes) }

    for byte in 0..256 {
      invariant header.size == size and header.with_item_at(at, packed[at]) == packed[..size]
      invariant every lower: u8 {
        lower >= byte or not passes_as_unbanded(packed.with_item_at(at, lower), max_bytes)
      }

      header[at] = u8(byte)
      if is_good_with(header, packed[size..], max_bytes) {
        proof a_byte_mends_it(packed, at, u8(byte), max_bytes)
        return true
      }
    }

    header[at] = packed[at]
  }

  false
}

// Returns whether the rest of the data is a good picture without bands, given this header.
// A banded picture's dots can be chosen to pass the last checksum, so that's only taken as enough
// if the picture is too large to unpack.
fn is_good_with(header: [u8], rest: [u8], max_bytes: Size) -> Bool {
  proved require header.size == 16
  claim terminates
  claim never panics
  claim result == passes_as_unbanded(header + rest, max_bytes)

  if not has_unbanded_header(header) { return false }
  packed = concat([header, rest])
  if not unbanded_layout.has_good_seal(packed) { return false }
  _ = unbanded_unpacking.unpack(packed, Strip.whole(), max_bytes) catch failure {
    return failure is TooLarge(_)
  }

  true
}

// Changing one byte of the header gives a good picture without bands. If it's too large to unpack,
// its bytes only have to pass their checksums.
pub spec fn is_nearly_unbanded(packed: [u8], max_bytes: Size) -> Bool {
  any at in 0..16 { can_be_mended_at(packed, at, max_bytes) }
}

spec fn can_be_mended_at(packed: [u8], at: Int, max_bytes: Size) -> Bool {
  opaque

  0 <= at < packed.size
    and any byte: u8 { passes_as_unbanded(packed.with_item_at(at, byte), max_bytes) }
}

spec fn passes_as_unbanded(packed: [u8], max_bytes: Size) -> Bool {
  opaque

  unbanded_format.is_sealed(packed)
    and (unbanded_format.is_too_large(packed, max_bytes)
      or unbanded_format.damage_in(packed) is none)
}
