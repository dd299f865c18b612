// The rules that a user relies on. Each takes several calls, and makes them as a user would.

import streams
import ./container
import ./format
import ./forms
import ./woodcut { Damaged, Packer, Picture, Unpacker, pack, unpack }

spec fn is_within(picture: Picture, max_bytes: Size) -> Bool {
  picture.bytes.size <= max_bytes and picture.height <= max_bytes
}

// The picture that's unpacked is the very picture that was packed.
pub proof fn a_picture_comes_back(picture: Picture, max_bytes: Size) {
  require is_within(picture, max_bytes)
  claim unpack(pack(picture), max_bytes) == picture

  format.a_picture_reads_back(picture.width, picture.height, picture.bytes)
}

// Data that's cut short anywhere is reported as truncated.
pub proof fn a_cut_is_reported(picture: Picture, size: Size, max_bytes: Size) {
  spec packed = pack(picture)

  require is_within(picture, max_bytes), size < packed.size

  claim unpack(packed[..size], max_bytes) fails Damaged(:truncated)

  format.a_picture_reads_back(picture.width, picture.height, picture.bytes)
  prove packed[..size] + packed[size..] == packed
  if format.damage_in(packed[..size]) != :truncated {
    format.damage_with_more(packed[..size], packed[size..])
  }

  if container.damage_in_header(packed[..size]) is none {
    container.header_with_more(packed[..size], packed[size..])
  }
}

// So are any bytes after the end.
pub proof fn extra_bytes_are_reported(picture: Picture, longer: [u8], max_bytes: Size) {
  spec packed = pack(picture)

  require is_within(picture, max_bytes), longer.size > packed.size, longer[..packed.size] == packed

  claim unpack(longer, max_bytes) fails Damaged(:trailing_bytes)

  format.a_picture_reads_back(picture.width, picture.height, picture.bytes)
  format.damage_with_more(packed, longer[packed.size..])
}

// Data with one byte changed, in any of its bits, never passes for a picture.
pub proof fn a_changed_byte_is_refused(picture: Picture, changed: [u8], at: Size, max_bytes: Size) {
  spec packed = pack(picture)

  require at < changed.size == packed.size, changed != packed
  require changed == packed.with_item_at(at, changed[at])

  claim unpack(changed, max_bytes) fails

  format.a_picture_reads_back(picture.width, picture.height, picture.bytes)
  forms.a_changed_byte_keeps_the_form(packed, at, changed[at])
  container.a_changed_byte_shows(packed, at, changed[at], picture.bytes, format.rows_in(changed))
}

// A Packer writes the same bytes as `pack`.
pub fn pack_rows(picture: Picture) -> List<u8> {
  claim terminates
  claim never panics
  claim result == pack(picture)

  spec first = format.Packing.at_first(picture.width, picture.height)
  var rows = Packer.new(picture.width, picture.height), packed = List<u8>()
  for y in 0..picture.height {
    invariant rows.is_at(
      picture.bytes[..y * woodcut.row_size(picture.width)],
      packed,
      first.after_rows(picture.bytes, picture.width, y),
    )

    packed.extend(rows.add_row(picture.row(y)))
  }

  packed.extend(rows.finish())
  packed
}

// Returns all the rows, one after another. However the source cuts the data into pieces, an
// Unpacker comes to the same answer as `unpack` would for the bytes that it was given.
pub fn read_rows<E>(edit rows: Unpacker, source: fn() -> List<u8>? fails E) -> List<u8>
    fails Damaged | E {
  require rows.rows_read == 0

  claim if succeeds {
    rows.has_source_ended() and forms.damage_in(rows.received()) is none
  }

  claim if succeeds { result == forms.rows_in(rows.received()) }
  claim if succeeds {
    rows.width == forms.width_in(rows.received())
      and rows.height == forms.height_in(rows.received())
  }

  claim if fails Damaged(damage) {
    forms.damage_in(rows.received()) == damage and (damage != :truncated or rows.has_source_ended())
  }

  var bytes = List<u8>()
  while rows.next_row(source) is some(row) { bytes.extend(row) }
  bytes
}

// Whatever the data is, an Unpacker gives no more than `max_bytes` rows, or bytes of rows. Returns
// how many of each it gave.
pub fn unpack_rows(packed: [u8], max_bytes: Size) -> (Int, Int) {
  claim terminates
  claim never panics
  claim if succeeds { result.0 <= max_bytes and result.1 <= max_bytes }

  var at: Size = 0, count = 0, size = 0
  var rows = Unpacker.open(() => streams.next_from(packed, edit at), max_bytes)
  while rows.next_row(() => streams.next_from(packed, edit at)) is some(row) {
    invariant count == rows.rows_read and size == woodcut.row_size(rows.width) * rows.rows_read
    decreases rows.height - rows.rows_read

    count += 1
    size += row.size

    // The limit holds at every row, so it also holds for data that turns out to be damaged.
    prove count <= max_bytes and size <= max_bytes
  }

  (count, size)
}
