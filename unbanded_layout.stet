// The bytes around the coded dots of a picture without bands. Every number is big-endian.
//
//   4 bytes   "WCT1". A new format would get a new digit
//   4 bytes   the width
//   4 bytes   the height
//   4 bytes   the CRC-32 of those twelve bytes, so that a damaged size is never acted on
//   8 or more the dots in reading order, as model.stet predicts them and coder.stet codes them
//   4 bytes   the CRC-32 of the picture's rows, which shows that the right dots came out
//   4 bytes   the CRC-32 of all the bytes before it, which shows damage even if no dot changed

import crc
import ./failures { Damaged }
import ./picture { Side }

const signature = "WCT1"

pub const header_size = 16
pub const trailer_size = 8
const least_size = header_size + 8 + trailer_size

// Returns these bytes with their CRC-32 after them.
pub spec fn sealed(bytes: [u8]) -> [u8] { bytes + big_endian_bytes(crc.crc32_of(0, bytes), 4) }

pub spec fn header(width: Side, height: Side) -> [u8] {
  claim result.size == 16

  sealed("WCT1" + big_endian_bytes(width, 4) + big_endian_bytes(height, 4))
}

// Returns the whole of the data, given its header and coded dots.
pub spec fn with_trailer(start: [u8], rows: [u8]) -> [u8] {
  claim result.size == start.size + 8

  sealed(start + big_endian_bytes(crc.crc32_of(0, rows), 4))
}

// The data starts with this size's header, and its last eight bytes are the checksums of these rows
// and of all the rest.
pub spec fn is_intact(packed: [u8], width: Side, height: Side, rows: [u8]) -> Bool {
  packed.size >= 32
    and packed[..16] == header(width, height)
    and packed == with_trailer(packed[..packed.size - 8], rows)
}

// The data starts with an intact header, and ends with the checksum of all the rest, whatever its
// dots decode to.
pub spec fn is_sealed(packed: [u8]) -> Bool {
  damage_in_header(packed) is none
    and packed.size >= 32
    and packed == sealed(packed[..packed.size - 4])
}

pub spec fn width_in(packed: [u8]) -> Side {
  if packed.size < 16 { 0 } else { big_endian(packed[4..8]) }
}

pub spec fn height_in(packed: [u8]) -> Side {
  if packed.size < 16 { 0 } else { big_endian(packed[8..12]) }
}

// Returns how many bytes the picture's rows would take.
pub spec fn size_in(packed: [u8]) -> Int { (width_in(packed) + 7) / 8 * height_in(packed) }

pub spec fn damage_in_header(packed: [u8]) -> Damaged? {
  if packed[..min(packed.size, 4)] != "WCT1".bytes[..min(packed.size, 4)] { return :bad_signature }
  if packed.size < 16 { return :truncated }
  if packed[..16] != header(width_in(packed), height_in(packed)) { return :bad_checksum }
  none
}

// The limit is on both the bytes and the rows. A size only counts if its header is intact.
pub spec fn is_too_large(packed: [u8], max_bytes: Size) -> Bool {
  damage_in_header(packed) is none
    and (size_in(packed) > max_bytes or height_in(packed) > max_bytes)
}

// `left` is how many of the bytes come after the coded dots.
pub spec fn damage_in_trailer(packed: [u8], left: Int, rows: [u8]) -> Damaged? {
  if not (8 <= left <= packed.size) { return :truncated }
  end = packed.size - left
  if packed[..end + 8] != with_trailer(packed[..end], rows) { return :bad_checksum }
  if left > 8 { return :trailing_bytes }
  none
}

pub proof fn header_with_more(packed: [u8], more: [u8]) {
  require damage_in_header(packed) != :truncated
  claim damage_in_header(packed + more) == damage_in_header(packed)
  claim packed.size < 16
    or width_in(packed + more) == width_in(packed) and height_in(packed + more) == height_in(packed)
}

pub proof fn a_changed_byte_unseals(packed: [u8], at: Int, byte: u8) {
  require packed.size >= 4, packed == sealed(packed[..packed.size - 4])
  require 0 <= at < packed.size, byte != packed[at]
  claim not is_sealed(packed.with_item_at(at, byte))

  end = packed.size - 4
  if at < end { crc.crc32_shows_change(0, packed[..end], at, byte) }
}

pub fn put_header(edit output: List<u8>, width: Side, height: Side) {
  claim output == old output + header(width, height)

  start = output.size
  output.extend(signature)
  output.put_be32(u32(width))
  output.put_be32(u32(height))
  output.put_be32(crc.crc32(0, output[start..]))
}

pub data Header { width: Side, height: Side }

// Reads the header that `bytes` starts with.
pub fn read_header(bytes: [u8]) -> Header fails Damaged {
  claim if fails Damaged(damage) { damage_in_header(bytes) == damage }
  claim if succeeds {
    damage_in_header(bytes) is none
      and result.width == width_in(bytes)
      and result.height == height_in(bytes)
  }

  if not signature.starts_with(bytes.first_items(signature.size)) { fail :bad_signature }
  if bytes.size < header_size { fail :truncated }
  proof {
    word_is_its_bytes(bytes, 4)
    word_is_its_bytes(bytes, 8)
    word_is_its_bytes(bytes, 12)
  }

  if bytes.load_be32(12) != crc.crc32(0, bytes[..12]) { fail :bad_checksum }
  Header { width: Int(bytes.load_be32(4)), height: Int(bytes.load_be32(8)) }
}

proof fn word_is_its_bytes(bytes: [u8], at: Size) {
  require at + 4 <= bytes.size
  claim bytes[at..at + 4] == big_endian_bytes(bytes.load_be32(at), 4)
}

// Returns whether the data is long enough for a picture, and ends with the checksum of all the
// rest. A header by itself also ends that way.
pub fn has_good_seal(packed: [u8]) -> Bool {
  claim if damage_in_header(packed) is none { result == is_sealed(packed) }

  end = packed.size - 4
  proof if end >= 0 { word_is_its_bytes(packed, end) }
  packed.size >= least_size and packed.load_be32(end) == crc.crc32(0, packed[..end])
}

// The checksums of the rows and of the packed bytes so far.
pub type Checksums { rows: u32, packed: u32 }

pub spec fn Checksums.are_of(self, rows: [u8], packed: [u8]) -> Bool {
  @rows == crc.crc32_of(0, rows) and @packed == crc.crc32_of(0, packed)
}

pub spec fn Checksums.trailer_bytes(self) -> [u8] {
  claim result.size == 8

  first = big_endian_bytes(@rows, 4)
  first + big_endian_bytes(crc.crc32_of(@packed, first), 4)
}

// Checksums can be worked out a piece at a time.
pub proof fn pieces_add_up(earlier: [u8], more: [u8]) {
  claim crc.crc32_of(crc.crc32_of(0, earlier), more) == crc.crc32_of(0, earlier + more)
}

pub fn Checksums.new() -> Checksums {
  claim result.are_of([], [])

  Checksums { rows: 0, packed: 0 }
}

pub fn Checksums.add_rows(edit self, bytes: [u8]) { @rows = crc.crc32(@rows, bytes) }

pub fn Checksums.add_packed(edit self, bytes: [u8]) { @packed = crc.crc32(@packed, bytes) }

// Takes the rows' checksum, since the rows themselves may not have been kept.
pub fn Checksums.of(rows: u32, packed: [u8]) -> Checksums {
  Checksums { rows, packed: crc.crc32(0, packed) }
}

// Returns the bytes that end the data.
pub fn Checksums.trailer(self) -> List<u8> {
  claim result == @trailer_bytes()

  var trailer = List<u8>()
  trailer.put_be32(@rows)
  trailer.put_be32(crc.crc32(@packed, trailer))
  trailer
}

pub spec fn Checksums.damage_after(self, rest: [u8]) -> Damaged? {
  if rest.size < 8 { return :truncated }
  if rest[..8] != @trailer_bytes() { return :bad_checksum }
  if rest.size > 8 { return :trailing_bytes }
  none
}

pub proof fn damage_is_found(checksums: Checksums, rows: [u8], packed: [u8], used: Int) {
  require 0 <= used <= packed.size, checksums.are_of(rows, packed[..used])
  claim checksums.damage_after(packed[used..])
    == damage_in_trailer(packed, packed.size - used, rows)
}

// Returns what's wrong with `rest`, which is what follows the coded dots, or none if it's just the
// trailer.
pub fn Checksums.damage_in(self, rest: [u8]) -> Damaged? {
  claim result == @damage_after(rest)

  if rest.size < trailer_size { return :truncated }
  if rest[..trailer_size] != @trailer() { return :bad_checksum }
  if rest.size > trailer_size { return :trailing_bytes }
  none
}
