// The banded form, written out for the claims to use. None of it runs. banded_layout.stet describes
// a band's bytes, and dots_format.stet says what its coded dots mean.
//
// Like dots_format.stet, it calls none of the code that it judges, and keeps its own copy of each
// number.

part proofs/banded_as_packed, proofs/banded_more_data, proofs/banded_round_trip, proofs/banded_seals

import crc
import ./banded_layout { BandHeight, Edge }
import ./dots_format { Packing, Unpacking }
import ./failures { Damaged }
import ./picture { Side, are_clean, are_rows, row_in }

pub spec fn ends_with_marker(bytes: [u8]) -> Bool {
  end = bytes.size
  end >= 3 and bytes[end - 3] == 'W' and bytes[end - 2] == 'C' and bytes[end - 1] == 'B'
}

pub spec fn stuffed(bytes: [u8]) -> [u8] {
  claim result.size <= 2 * bytes.size

  last = bytes.last() else return []
  stuffed(bytes[..bytes.size - 1]) + if ends_with_marker(bytes) { [last, 0] } else { [last] }
}

pub spec fn unstuffed(bytes: [u8]) -> [u8] {
  last = bytes.last() else return []
  earlier = bytes[..bytes.size - 1]
  if ends_with_marker(earlier) { unstuffed(earlier) } else { unstuffed(earlier) + [last] }
}

// Returns the bytes of the band between two edges.
pub spec fn band_form(top: Edge, bottom: Edge, body: [u8]) -> [u8] {
  claim result.size == 48 + body.size

  fields = "WCB2"
    + big_endian_bytes(top.width, 4)
    + big_endian_bytes(top.height, 4)
    + big_endian_bytes(top.y, 4)
    + big_endian_bytes(top.checksum, 4)
    + big_endian_bytes(bottom.y, 4)
    + big_endian_bytes(bottom.checksum, 4)
    + big_endian_bytes(body.size, 8)
    + big_endian_bytes(crc.crc32_of(0, body), 4)
  fields + big_endian_bytes(crc.crc32_of(0, fields), 4) + "WCB2" + body
}

// A band's dots are coded with nothing learned, and nothing above them.
pub spec fn fresh_packing() -> Packing { Packing.at_first([]) }

// How far packing has got, after `y` rows. `written` has the bands above `top`.
pub spec data Banding {
  band_height: BandHeight,
  top: Edge,
  y: Int,
  rows: List<u8>,
  packing: Packing,
  written: List<u8>,
}

pub spec fn Banding.at_first(width: Side, height: Side, band_height: BandHeight) -> Banding {
  top = Edge { width, height, y: 0, checksum: 0 }
  Banding { band_height, top, y: 0, rows: [], packing: fresh_packing(), written: [] }
}

pub spec fn Banding.after_row(self, row: [u8]) -> Banding {
  next = Banding {
    ..self,
    y: @y + 1,
    rows: @rows + row,
    packing: @packing.after_row(row, @top.width),
  }

  end = min(@top.y + @band_height, @top.height)
  if next.y < end { return next }

  bottom = Edge { ..@top, y: end, checksum: crc.crc32_of(0, next.rows) }
  written = @written + band_form(@top, bottom, stuffed(next.packing.writer.finished()))
  Banding { ..next, top: bottom, packing: fresh_packing(), written }
}

pub spec fn Banding.after_rows(self, bytes: [u8], count: Int) -> Banding {
  decreases count

  if count <= 0 { return self }
  @after_rows(bytes, count - 1).after_row(row_in(bytes, @top.width, count - 1))
}

// Returns the bytes that a picture with some dots packs into.
pub spec fn packed_form(width: Side, height: Side, bytes: [u8], band_height: BandHeight) -> [u8] {
  Banding.at_first(width, height, band_height).after_rows(bytes, height).written
}

pub spec fn word_at(bytes: [u8], at: Int) -> Side {
  if 0 <= at <= bytes.size - 4 { big_endian(bytes[at..at + 4]) } else { 0 }
}

pub spec fn edge_at(bytes: [u8], at: Int) -> Edge {
  Edge {
    width: word_at(bytes, 4),
    height: word_at(bytes, 8),
    y: word_at(bytes, at),
    checksum: u32(word_at(bytes, at + 4)),
  }
}

// Each of these is about the band that `bytes` starts with.
pub spec fn top_in(bytes: [u8]) -> Edge { edge_at(bytes, 12) }

pub spec fn bottom_in(bytes: [u8]) -> Edge { edge_at(bytes, 20) }

pub spec fn size_in(bytes: [u8]) -> Int {
  claim result >= 48

  if bytes.size < 48 { 48 } else { 48 + big_endian(bytes[28..36]) }
}

pub spec fn body_in(bytes: [u8]) -> [u8] {
  if bytes.size < size_in(bytes) { [] } else { bytes[48..size_in(bytes)] }
}

pub spec fn is_possible(top: Edge, bottom: Edge, body_size: Int) -> Bool {
  top.width > 0
    and top.y < bottom.y <= top.height
    and body_size <= 1 << 56
    and body_size / 128 <= (top.width + 7) / 8 * (bottom.y - top.y)
}

pub spec fn damage_in_header(bytes: [u8]) -> Damaged? {
  if bytes[..min(bytes.size, 4)] != "WCB2".bytes[..min(bytes.size, 4)] { return :bad_signature }
  if bytes.size < 48 { return :truncated }
  if word_at(bytes, 40) != crc.crc32_of(0, bytes[..40]) { return :bad_checksum }
  if bytes[44..48] != "WCB2".bytes { return :bad_checksum }
  if not is_possible(top_in(bytes), bottom_in(bytes), size_in(bytes) - 48) { return :bad_checksum }
  none
}

pub spec fn rows_between(top: Edge, bottom: Edge, coded: [u8]) -> [u8] {
  if coded.size < 8 {
    []
  } else {
    Unpacking.at_first(coded).first_rows(top.width, bottom.y - top.y)
  }
}

// The rows take just these bytes, and lead from one edge's checksum to the other's.
pub spec fn leads_down(top: Edge, bottom: Edge, coded: [u8]) -> Bool {
  if coded.size < 8 { return false }
  end = Unpacking.at_first(coded).at_row(top.width, bottom.y - top.y).reader
  not end.is_short
    and end.unread.size == 0
    and crc.crc32_of(top.checksum, rows_between(top, bottom, coded)) == bottom.checksum
}

pub spec fn rows_in_band(bytes: [u8]) -> [u8] {
  rows_between(top_in(bytes), bottom_in(bytes), unstuffed(body_in(bytes)))
}

// Returns what's wrong with the band, or none if it's good and is the one below `top`.
pub spec fn damage_in_band(bytes: [u8], top: Edge) -> Damaged? {
  claim if result is none {
    size_in(bytes) <= bytes.size
      and top_in(bytes) == top
      and top.y < bottom_in(bytes).y <= top.height
  }

  if damage_in_header(bytes) is some(damage) { return damage }
  if top_in(bytes) != top { return :bad_checksum }
  if bytes.size < size_in(bytes) { return :truncated }
  if word_at(bytes, 36) != crc.crc32_of(0, body_in(bytes)) { return :bad_checksum }
  if not leads_down(top, bottom_in(bytes), unstuffed(body_in(bytes))) { return :bad_checksum }
  none
}

// The band's bytes are all there and pass their checksums, whatever its dots decode to.
pub spec fn is_sealed_band(bytes: [u8]) -> Bool {
  damage_in_header(bytes) is none
    and size_in(bytes) <= bytes.size
    and word_at(bytes, 36) == crc.crc32_of(0, body_in(bytes))
}

// The data is such bands, and nothing else.
pub spec fn is_sealed(bytes: [u8]) -> Bool {
  decreases bytes.size

  bytes.size == 0 or is_sealed_band(bytes) and is_sealed(bytes[size_in(bytes)..])
}

// How far unpacking has got. `rows` has all the rows above `edge`.
pub spec data Progress { edge: Edge, rows: List<u8>, unread: List<u8> }

pub spec fn Progress.at_first(width: Side, height: Side, packed: [u8]) -> Progress {
  Progress { edge: Edge { width, height, y: 0, checksum: 0 }, rows: [], unread: packed }
}

pub spec fn Progress.can_go_on(self) -> Bool { damage_in_band(@unread, @edge) is none }

pub spec fn Progress.next(self) -> Progress {
  require @can_go_on()

  Progress {
    edge: bottom_in(@unread),
    rows: @rows + rows_in_band(@unread),
    unread: @unread[size_in(@unread)..],
  }
}

// Reads bands for as long as they're good.
pub spec fn Progress.finished(self) -> Progress {
  decreases @unread.size
  claim not result.can_go_on() and @rows.is_prefix_of(result.rows)

  if @can_go_on() { @next().finished() } else { self }
}

// Returns what's wrong with data whose good bands end here.
pub spec fn Progress.damage(self) -> Damaged? {
  if @edge.y < @edge.height { return damage_in_band(@unread, @edge) }
  if @unread.size > 0 { :trailing_bytes } else { none }
}

pub spec fn end_of(packed: [u8]) -> Progress {
  Progress.at_first(top_in(packed).width, top_in(packed).height, packed).finished()
}

// Returns the rows above the first damaged band, or all of them if there's none.
pub spec fn rows_in(packed: [u8]) -> [u8] { end_of(packed).rows }

// Returns what's wrong with some data, or none if it's a banded picture.
pub spec fn damage_in(packed: [u8]) -> Damaged? {
  damage_in_header(packed) else end_of(packed).damage()
}

// Returns where the band starts that has the byte at `at`, in data that isn't damaged.
pub spec fn start_of_band(packed: [u8], at: Int) -> Int {
  decreases packed.size
  claim 0 <= result <= packed.size and (at < 0 or result <= at)

  size = size_in(packed)
  if at < size or packed.size < size { 0 } else { size + start_of_band(packed[size..], at - size) }
}

// The limit is on both the bytes and the rows. A size only counts if its header is intact.
pub spec fn is_too_large(packed: [u8], max_bytes: Size) -> Bool {
  top = top_in(packed)
  damage_in_header(packed) is none
    and ((top.width + 7) / 8 * top.height > max_bytes or top.height > max_bytes)
}
