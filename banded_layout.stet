// One band's bytes. A banded picture is just its bands, from the top down, and each can be read
// without the others. Every number is big-endian.
//
//   4 bytes   "WCB2". It's two bytes away from "WCT1", so no changed byte turns one into the other
//   4 bytes   the picture's width
//   4 bytes   the picture's height
//   4 bytes   how many rows are above the band
//   4 bytes   the CRC-32 of those rows, which ties the band to the picture that it's from
//   4 bytes   how many rows there are down to the band's end
//   4 bytes   the CRC-32 of those rows, which shows that the right dots came out
//   8 bytes   the size of the body
//   4 bytes   the CRC-32 of the body, which shows damage even if no dot changed
//   4 bytes   the CRC-32 of those forty bytes
//   4 bytes   "WCB2" again, so that no header can start in this one and end in the body
//   8 or more the body: the band's dots, coded as a picture of their own, and then stuffed as
//             stuffing.stet says

import crc
import ./banded_format { leads_down, rows_between, unstuffed }
import ./either_format
import ./failures { Damaged }
import ./model { decode_rows }
import ./picture { Side, are_rows, row_size }
import ./strip { Strip }
import ./stuffing

pub const signature = "WCB2"
pub const header_size = 48

// All the bands of a picture start with this many of the same bytes: the signature and the size.
pub const shared_size = 12

// How many rows each band has. The last may have fewer.
pub type BandHeight = Int where 1 <= it <= 0xffff_ffff

// Where one band ends and the next starts: below `y` rows, which have this checksum.
pub data Edge { width: Side, height: Side, y: Side, checksum: u32 }

pub fn Edge.top_of(width: Side, height: Side) -> Edge { Edge { width, height, y: 0, checksum: 0 } }

// Returns the bytes of the band between two edges, given its body.
pub fn write(top: Edge, bottom: Edge, body: [u8]) -> List<u8> {
  claim result == banded_format.band_form(top, bottom, body)

  var output = List<u8>()
  output.reserve(header_size + body.size)
  output.extend(signature)
  output.put_be32(u32(top.width))
  output.put_be32(u32(top.height))
  output.put_be32(u32(top.y))
  output.put_be32(top.checksum)
  output.put_be32(u32(bottom.y))
  output.put_be32(bottom.checksum)
  output.put_be64(u64(body.size))
  output.put_be32(crc.crc32(0, body))
  output.put_be32(crc.crc32(0, output))
  output.extend(signature)
  output.extend(body)
  output
}

// Returns whether data is in the banded form, going by its first three bytes.
pub fn starts(bytes: [u8]) -> Bool {
  claim result == either_format.is_banded(bytes)

  bytes.starts_with(stuffing.marker)
}

pub data Header { top: Edge, bottom: Edge, body_size: Size, body_checksum: u32 }
  where top.y < bottom.y <= top.height
    and top.width == bottom.width
    and top.height == bottom.height
    and top.width > 0

pub spec fn Header.is_start_of(self, bytes: [u8]) -> Bool {
  banded_format.damage_in_header(bytes) is none
    and @top == banded_format.top_in(bytes)
    and @bottom == banded_format.bottom_in(bytes)
    and 48 + @body_size == banded_format.size_in(bytes)
    and @body_checksum == banded_format.word_at(bytes, 36)
}

// Reads the header that `bytes` starts with.
pub fn read_header(bytes: [u8]) -> Header fails Damaged {
  claim if fails Damaged(damage) { banded_format.damage_in_header(bytes) == damage }
  claim if succeeds { result.is_start_of(bytes) }

  if not signature.starts_with(bytes.first_items(signature.size)) { fail :bad_signature }
  if bytes.size < header_size { fail :truncated }
  if bytes.load_be32(40) != crc.crc32(0, bytes[..40]) { fail :bad_checksum }
  if bytes[44..48] != signature.bytes { fail :bad_checksum }

  // Only a forged header can pass its checksum and describe a band that no Packer could write.
  (top, bottom) = (read_edge(bytes, 12), read_edge(bytes, 20))
  body_size = Size.of(bytes.load_be64(28)) else fail :bad_checksum
  if top.width == 0 or not (top.y < bottom.y <= top.height) { fail :bad_checksum }

  // A dot takes at most 8 bytes, which stuffing can't double. A longer body could make an Unpacker
  // hold any amount of its source, whatever its `max_bytes`.
  if body_size / 128 > row_size(top.width) * (bottom.y - top.y) { fail :bad_checksum }
  Header { top, bottom, body_size, body_checksum: bytes.load_be32(36) }
}

fn read_edge(header: [u8], at: Size) -> Edge {
  require 4 <= at <= header.size - 8
  claim result == banded_format.edge_at(header, at)

  Edge {
    width: Int(header.load_be32(4)),
    height: Int(header.load_be32(8)),
    y: Int(header.load_be32(at)),
    checksum: header.load_be32(at + 4),
  }
}

// Returns the body, unchecked, from bytes that start with this header, or none if they end too
// soon.
pub fn Header.body_in(self, bytes: [u8]) -> [u8]? {
  bytes.slice(header_size, header_size + @body_size)
}

pub fn Header.matches(self, body: [u8]) -> Bool { crc.crc32(0, body) == @body_checksum }

// Returns the band's rows, or none if the body or the rows fail their checks.
pub fn Header.decode(self, body: [u8]) -> List<u8>? {
  claim (result is not none)
    == (crc.crc32_of(0, body) == @body_checksum and leads_down(@top, @bottom, unstuffed(body)))
  claim if result is some(rows) {
    rows == rows_between(@top, @bottom, unstuffed(body))
      and are_rows(rows, @top.width, @bottom.y - @top.y)
  }

  if not @matches(body) { return none }

  // Few bodies have any stuffing, and the rest needn't be copied.
  if body.contains(stuffing.marker) {
    @decode_dots(stuffing.unstuff(body))
  } else {
    proof banded_format.unmarked_bytes_stay(body, body.size)
    @decode_dots(body)
  }
}

fn Header.decode_dots(self, coded: [u8]) -> List<u8>? {
  claim (result is not none) == leads_down(@top, @bottom, coded)
  claim if result is some(rows) {
    rows == rows_between(@top, @bottom, coded) and are_rows(rows, @top.width, @bottom.y - @top.y)
  }

  decoded = try decode_rows(@top.width, @bottom.y - @top.y, coded, checksum_above: @top.checksum)
  if decoded.used != coded.size or decoded.checksum != @bottom.checksum { return none }
  take decoded.rows
}

// A band that has passed its checks. `rows` has those that were kept, and `size` is how many bytes
// it took.
pub data Band { rows: List<u8>, bottom: Edge, size: Size }

// Reads the band that `bytes` starts with, which has to be the one below `top`, and keeps the
// strip's rows. If the band has none of them, its bytes are checked and not decoded.
pub inline fn read_below(bytes: [u8], top: Edge, strip: Strip) -> Band fails Damaged {
  claim if fails Damaged(damage) { banded_format.damage_in_band(bytes, top) == damage }
  claim if succeeds {
    banded_format.is_sealed_band(bytes) and banded_format.top_in(bytes) == top
  }

  claim if succeeds {
    result.rows == strip.part_of(banded_format.rows_in_band(bytes), top.width, top.y)
      and result.bottom == banded_format.bottom_in(bytes)
      and result.size == banded_format.size_in(bytes)
      and are_rows(
        result.rows,
        top.width,
        strip.count_above(result.bottom.y) - strip.count_above(top.y),
      )
  }

  // With all the rows, no damage goes unseen.
  claim if succeeds and strip.covers(top.height) {
    banded_format.damage_in_band(bytes, top) is none
      and result.rows == banded_format.rows_in_band(bytes)
  }

  header = read_header(bytes)
  if header.top != top { fail :bad_checksum }
  body = header.body_in(bytes) else fail :truncated
  (bottom, size) = (header.bottom, header_size + body.size)
  if strip.last < top.y or bottom.y <= strip.first {
    if not header.matches(body) { fail :bad_checksum }
    proof banded_format.a_band_has_its_rows(bytes)
    return Band { rows: [], bottom, size }
  }

  rows = header.decode(body) else fail :bad_checksum
  Band { rows: strip.cut_from(rows, top.width, top.y, bottom.y), bottom, size }
}

// Returns how many bytes that band takes, or none if its header is enough to refuse it.
pub fn size_below(bytes: [u8], top: Edge) -> Int? {
  claim (result is not none)
    == (banded_format.damage_in_header(bytes) is none and banded_format.top_in(bytes) == top)
  claim if result is some(size) { size == banded_format.size_in(bytes) }

  header = read_header(bytes) catch _ { return none }
  if header.top != top { return none }
  header_size + header.body_size
}
