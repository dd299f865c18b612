// Claims about packing and unpacking a row at a time. Each takes several calls, so it's made of a
// function that calls them as a user would.

import streams
import ./format
import ./woodcut { Packer, Picture, Unpacker }

pub fn pack_rows(picture: Picture) -> List<u8> {
  claim never panics
  claim result == format.packed_form(picture.width, picture.height, picture.bytes)

  spec first = format.Packing.at_first(picture.width, picture.height)
  var rows = Packer.new(picture.width, picture.height), packed = List<u8>()
  for y in 0..picture.height {
    invariant rows.width == picture.width and rows.height == picture.height and rows.rows_added == y
    invariant rows.is_at(
      picture.bytes[..y * woodcut.row_size(picture.width)],
      packed,
      first.after_rows(picture.bytes, picture.width, y),
    )

    packed.extend(rows.add_row(picture.row(y)))
  }

  packed.extend(rows.finish())
  packed
}

// Returns how many bytes the rows had.
pub fn unpack_rows(packed: [u8], max_bytes: Size) -> Int {
  claim terminates
  claim never panics
  claim if succeeds { result <= max_bytes }

  var at: Size = 0, size = 0
  var rows = Unpacker.open(() => streams.next_from(packed, edit at), max_bytes)
  while rows.next_row(() => streams.next_from(packed, edit at)) is some(row) {
    invariant size == woodcut.row_size(rows.width) * rows.rows_read
    decreases rows.height - rows.rows_read

    size += row.size
  }

  size
}
