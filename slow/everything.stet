// A user's program that calls all of the package, with each kind of source, and has claims of its
// own that rest on the package's. everything.sh releases it in a project of its own.

must only panic explicitly

import io
import streams
import woodcut { BandHeight, Packer, Picture, Unpacker }

const max_bytes = 100

fn main() {
  Console.print("all the same: {comes_back(none) and comes_back(1)}")
}

fn comes_back(band_height: BandHeight?) -> Bool {
  var picture = Picture.blank(9, 2)
  picture.set(8, 1, true)
  save("print.wct", picture, band_height)

  packed = pack(Picture.drawn(9, 2, (x, y) => picture.is_black(x, y)), band_height)
  copies = [
    some(unpack(packed)),
    top_rows(packed),
    salvage(packed),
    from_memory(packed),
    from_file("print.wct"),
  ]
  copies.all(found => found == picture)
}

fn pack(picture: Picture, band_height: BandHeight?) -> List<u8> {
  claim terminates
  claim never panics

  woodcut.pack(picture, band_height)
}

fn unpack(packed: [u8]) -> Picture {
  claim terminates
  claim never panics
  claim if succeeds { result.bytes.size <= max_bytes }

  woodcut.unpack(packed, max_bytes)
}

fn top_rows(packed: [u8]) -> Picture {
  claim terminates
  claim never panics
  claim if succeeds { result.bytes.size <= max_bytes }

  woodcut.unpack_strip(packed, 0, 9, max_bytes)
}

fn salvage(packed: [u8]) -> Picture {
  claim terminates
  claim never panics
  claim if succeeds { result.bytes.size <= max_bytes }

  woodcut.salvage(packed, max_bytes).picture
}

fn save(path: Path, picture: Picture, band_height: BandHeight?) {
  var packer = Packer.new(picture.width, picture.height, band_height), packed = List<u8>()
  for y in 0..picture.height { packed.extend(packer.add_row(picture.row(y))) }
  io.save(path, packed + packer.finish())
}

// This source can't fail.
fn from_memory(packed: [u8]) -> Picture? {
  var at: Size = 0, bytes = List<u8>()
  var rows = Unpacker.open(() => streams.next_from(packed, edit at), max_bytes)
  while rows.next_row(() => streams.next_from(packed, edit at)) is some(row) { bytes.extend(row) }
  Picture.of_bytes(rows.width, rows.height, bytes)
}

// This one can.
fn from_file(path: Path) -> Picture? {
  var file = io.reader(path), bytes = List<u8>()
  var rows = Unpacker.open(() => file.next(), max_bytes)
  while next_row(edit rows, edit file) is some(row) { bytes.extend(row) }
  Picture.of_bytes(rows.width, rows.height, bytes)
}

fn next_row(edit rows: Unpacker, edit file: io.Reader) -> List<u8>? {
  claim if succeeds and result is some(row) { row.size == woodcut.row_size(rows.width) }

  rows.next_row(() => file.next())
}
