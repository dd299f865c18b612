// The bytes around the coded dots of a picture without bands. Every number is big-endian.
//
//   4 bytes   "WCT1". A new format would get a new digit
//   4 bytes   the width
//   4 bytes   the height
//   4 bytes   the CRC-32 of those twelve bytes, so that a damaged size is never acted on
//   8 or more the dots in reading order, as model.stet predicts them and coder.stet codes them
//   4 bytes   the CRC-32 of the picture's rows, which shows that the right dots came out
//   4 bytes   the CRC-32 of all the bytes before it, which shows damage even if no dot changed

import crc
import ./failures { Damaged }
import ./picture { Side }
import ./unbanded_format

const signature = "WCT1"

pub const header_size = 16
pub const trailer_size = 8
const least_size = header_size + 8 + trailer_size

pub fn put_header(edit output: List<u8>, width: Side, height: Side) {
  claim output == old output + unbanded_format.header(width, height)

  start = output.size
  output.extend(signature)
  output.put_be32(u32(width))
  output.put_be32(u32(height))
  output.put_be32(crc.crc32(0, output[start..]))
}

pub data Header { width: Side, height: Side }

// Reads the header that `bytes` starts with.
pub fn read_header(bytes: [u8]) -> Header fails Damaged {
  claim if fails Damaged(damage) { unbanded_format.damage_in_header(bytes) == damage }
  claim if succeeds {
    unbanded_format.damage_in_header(bytes) is none
      and result.width == unbanded_format.width_in(bytes)
      and result.height == unbanded_format.height_in(bytes)
  }

  if not signature.starts_with(bytes.first_items(signature.size)) { fail :bad_signature }
  if bytes.size < header_size { fail :truncated }
  proof {
    word_is_its_bytes(bytes, 4)
    word_is_its_bytes(bytes, 8)
    word_is_its_bytes(bytes, 12)
  }

  if bytes.load_be32(12) != crc.crc32(0, bytes[..12]) { fail :bad_checksum }
  Header { width: Int(bytes.load_be32(4)), height: Int(bytes.load_be32(8)) }
}

proof fn word_is_its_bytes(bytes: [u8], at: Size) {
  require at + 4 <= bytes.size
  claim bytes[at..at + 4] == big_endian_bytes(bytes.load_be32(at), 4)
}

// Returns whether the data is long enough for a picture, and ends with the checksum of all the
// rest. A header by itself also ends that way.
pub fn has_good_seal(packed: [u8]) -> Bool {
  claim if unbanded_format.damage_in_header(packed) is none {
    result == unbanded_format.is_sealed(packed)
  }

  end = packed.size - 4
  proof if end >= 0 { word_is_its_bytes(packed, end) }
  packed.size >= least_size and packed.load_be32(end) == crc.crc32(0, packed[..end])
}

// The checksums of the rows and of the packed bytes so far.
pub type Checksums { rows: u32, packed: u32 }

pub spec fn Checksums.are_of(self, rows: [u8], packed: [u8]) -> Bool {
  @rows == crc.crc32_of(0, rows) and @packed == crc.crc32_of(0, packed)
}

pub spec fn Checksums.trailer_bytes(self) -> [u8] {
  claim result.size == 8

  first = big_endian_bytes(@rows, 4)
  first + big_endian_bytes(crc.crc32_of(@packed, first), 4)
}

pub fn Checksums.new() -> Checksums {
  claim result.are_of([], [])

  Checksums { rows: 0, packed: 0 }
}

pub fn Checksums.add_rows(edit self, bytes: [u8]) { @rows = crc.crc32(@rows, bytes) }

pub fn Checksums.add_packed(edit self, bytes: [u8]) { @packed = crc.crc32(@packed, bytes) }

// Takes the rows' checksum, since the rows themselves may not have been kept.
pub fn Checksums.of(rows: u32, packed: [u8]) -> Checksums {
  Checksums { rows, packed: crc.crc32(0, packed) }
}

// Returns the bytes that end the data.
pub fn Checksums.trailer(self) -> List<u8> {
  claim result == @trailer_bytes()

  var trailer = List<u8>()
  trailer.put_be32(@rows)
  trailer.put_be32(crc.crc32(@packed, trailer))
  trailer
}

pub spec fn Checksums.damage_after(self, rest: [u8]) -> Damaged? {
  if rest.size < 8 { return :truncated }
  if rest[..8] != @trailer_bytes() { return :bad_checksum }
  if rest.size > 8 { return :trailing_bytes }
  none
}

pub proof fn damage_is_found(checksums: Checksums, rows: [u8], packed: [u8], used: Int) {
  require 0 <= used <= packed.size, checksums.are_of(rows, packed[..used])
  claim checksums.damage_after(packed[used..])
    == unbanded_format.damage_in_trailer(packed, packed.size - used, rows)
}

// Returns what's wrong with `rest`, which is what follows the coded dots, or none if it's just the
// trailer.
pub fn Checksums.damage_in(self, rest: [u8]) -> Damaged? {
  claim result == @damage_after(rest)

  if rest.size < trailer_size { return :truncated }
  if rest[..trailer_size] != @trailer() { return :bad_checksum }
  if rest.size > trailer_size { return :trailing_bytes }
  none
}
