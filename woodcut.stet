// Packs black-and-white pictures without losing a dot.

pub module

must only panic explicitly

import streams
import system
import ./container
import ./packer
import ./picture as pictures
import ./unpacker

pub type Picture = pictures.Picture
pub type Side = pictures.Side
pub type Packer = packer.Packer
pub type Unpacker = unpacker.Unpacker
pub type Damaged = container.Damaged
pub type TooLarge = unpacker.TooLarge

// Returns how many bytes a row takes. A row has eight dots in each byte, with the leftmost in the
// highest bit and 1 for black, as in a PBM file.
pub fn row_size(width: Side) -> Size { pictures.row_size(width) }

// Packs a whole picture. To pack one a row at a time, use a Packer.
pub fn pack(picture: Picture) -> List<u8> {
  claim never panics

  var rows = Packer.new(picture.width, picture.height), packed = List<u8>()
  if picture.width > 0 {
    for y in 0..picture.height { packed.extend(rows.add_row(picture.row(y))) }
  }

  packed.extend(rows.finish())
  packed
}

// Unpacks a whole picture. To unpack one a row at a time, use an Unpacker. A few bytes can stand
// for a huge picture, so if the data is a stranger's, pass the most bytes that its rows may take.
pub fn unpack(packed: [u8], max_bytes: Size = system.default_decode_limit) -> Picture
    fails Damaged | TooLarge {
  claim terminates
  claim never panics
  claim if succeeds { result.bytes.size <= max_bytes }

  var at: Size = 0, bytes = List<u8>()
  var rows = Unpacker.open(() => streams.next_from(packed, edit at), max_bytes)

  // There's no need to collect what could be billions of empty rows.
  if rows.width == 0 { return Picture.blank(0, rows.height) }

  while rows.next_row(() => streams.next_from(packed, edit at)) is some(row) {
    invariant bytes.size == row_size(rows.width) * rows.rows_read
    decreases rows.height - rows.rows_read

    bytes.extend(row)
  }

  Picture.of_bytes(rows.width, rows.height, bytes) else panic("every row has been unpacked")
}
