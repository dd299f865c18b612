// The form without bands, written out for the claims to use. None of it runs. unbanded_layout.stet
// describes its bytes, and dots_format.stet says what its coded dots mean.
//
// Like dots_format.stet, it calls none of the code that it judges, and keeps its own copy of each
// number.

part proofs/unbanded_format, proofs/unbanded_streaming

import crc
import ./dots_format { Packing, Unpacking }
import ./failures { Damaged }
import ./picture { Side }

// Returns these bytes with their CRC-32 after them.
pub spec fn sealed(bytes: [u8]) -> [u8] { bytes + big_endian_bytes(crc.crc32_of(0, bytes), 4) }

pub spec fn header(width: Side, height: Side) -> [u8] {
  claim result.size == 16

  sealed("WCT1" + big_endian_bytes(width, 4) + big_endian_bytes(height, 4))
}

// Returns the whole of the data, given its header and coded dots.
pub spec fn with_trailer(start: [u8], rows: [u8]) -> [u8] {
  claim result.size == start.size + 8

  sealed(start + big_endian_bytes(crc.crc32_of(0, rows), 4))
}

pub spec fn first_packing(width: Side, height: Side) -> Packing {
  Packing.at_first(header(width, height))
}

// Returns the bytes that a picture packs into.
pub spec fn packed_form(width: Side, height: Side, bytes: [u8]) -> [u8] {
  with_trailer(
    first_packing(width, height).after_rows(bytes, width, height).writer.finished(),
    bytes,
  )
}

// The data starts with this size's header, and its last eight bytes are the checksums of these rows
// and of all the rest.
pub spec fn is_intact(packed: [u8], width: Side, height: Side, rows: [u8]) -> Bool {
  packed.size >= 32
    and packed[..16] == header(width, height)
    and packed == with_trailer(packed[..packed.size - 8], rows)
}

// The data starts with an intact header, and ends with the checksum of all the rest, whatever its
// dots decode to.
pub spec fn is_sealed(packed: [u8]) -> Bool {
  damage_in_header(packed) is none
    and packed.size >= 32
    and packed == sealed(packed[..packed.size - 4])
}

pub spec fn width_in(packed: [u8]) -> Side {
  if packed.size < 16 { 0 } else { big_endian(packed[4..8]) }
}

pub spec fn height_in(packed: [u8]) -> Side {
  if packed.size < 16 { 0 } else { big_endian(packed[8..12]) }
}

// Returns how many bytes the picture's rows would take.
pub spec fn size_in(packed: [u8]) -> Int { (width_in(packed) + 7) / 8 * height_in(packed) }

pub spec fn damage_in_header(packed: [u8]) -> Damaged? {
  if packed[..min(packed.size, 4)] != "WCT1".bytes[..min(packed.size, 4)] { return :bad_signature }
  if packed.size < 16 { return :truncated }
  if packed[..16] != header(width_in(packed), height_in(packed)) { return :bad_checksum }
  none
}

// The limit is on both the bytes and the rows. A size only counts if its header is intact.
pub spec fn is_too_large(packed: [u8], max_bytes: Size) -> Bool {
  damage_in_header(packed) is none
    and (size_in(packed) > max_bytes or height_in(packed) > max_bytes)
}

// `left` is how many of the bytes come after the coded dots.
pub spec fn damage_in_trailer(packed: [u8], left: Int, rows: [u8]) -> Damaged? {
  if not (8 <= left <= packed.size) { return :truncated }
  end = packed.size - left
  if packed[..end + 8] != with_trailer(packed[..end], rows) { return :bad_checksum }
  if left > 8 { return :trailing_bytes }
  none
}

// Returns the rows that some data holds, if it isn't damaged.
pub spec fn rows_in(packed: [u8]) -> [u8] {
  if packed.size < 24 { return [] }
  Unpacking.at_first(packed[16..]).first_rows(width_in(packed), height_in(packed))
}

// Returns what's wrong with some data, or none if it's a packed picture.
pub spec fn damage_in(packed: [u8]) -> Damaged? {
  if damage_in_header(packed) is some(damage) { return damage }
  if packed.size < 24 { return :truncated }

  end = Unpacking.at_first(packed[16..]).at_row(width_in(packed), height_in(packed))
  if end.reader.is_short { return :truncated }
  damage_in_trailer(packed, end.reader.unread.size, rows_in(packed))
}
