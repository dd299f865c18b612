// Converts between binary PBM files and packed woodcuts. `pack` and `unpack` save nothing unless
// the whole input is good, and go a row at a time, but for a strip. `salvage` saves what it can.

import cli
import error
import io
import woodcut { BandHeight, Packer, Picture, Side, Unpacker }

// Packs a black-and-white picture, unpacks one, or salvages one that's damaged.
type Command =
  | pack(pbm: cli.File, packed: cli.File, PackOptions)  // pack a binary PBM file
  | unpack(packed: cli.File, pbm: cli.File, UnpackOptions)  // unpack to a binary PBM file
  | salvage(packed: cli.File, pbm: cli.File)  // unpack what's left, and list the lost rows

data PackOptions {
  band_height: BandHeight?,  // pack in bands of this many rows, such as 256
}

data UnpackOptions {
  first_row: RowNumber?,  // save just a strip, from this row, counting from 0
  last_row: RowNumber?,   // to this row, which is included
}
  where (first_row is none) == (last_row is none), "--first-row and --last-row go together",
    (first_row else 0) <= (last_row else 0), "--first-row can't be greater than --last-row"

type RowNumber = Int where it >= 0

// Salvage makes the lost rows too, so with no limit, one forged header could use up all memory.
const default_salvage_limit = 1 << 30

Command is cli.Cli

fn main() -> u8 {
  command = cli.read<Command>("pbm") catch e { return cli.report(e) }
  run(command)
  0
}

fn run(command: Command) {
  // The package proves that it keeps to the limit that it's given.
  claim before woodcut.salvage(_, max_bytes) { max_bytes == default_salvage_limit }

  match command {
    :pack(from, to, options) => pack(from.path(), to.path(), options.band_height)
    :unpack(from, to, UnpackOptions { first_row: some(first), last_row: some(last) }) =>
      unpack_strip(from.path(), to.path(), first, last)
    :unpack(from, to, _) => unpack(from.path(), to.path())
    :salvage(from, to) => salvage(from.path(), to.path())
  }
}

fn pack(from: Path, to: Path, band_height: BandHeight?) {
  var input = io.reader(from)
  if read_word(edit input) != "P4".bytes { fail error.other("that isn't a binary PBM file") }
  width = read_side(edit input)
  height = read_side(edit input)
  size = woodcut.row_size(width)

  // There's no need to go through what could be billions of empty rows.
  row_count = if width == 0 { 0 } else { height }
  io.save_with(to, add => {
    var packer = Packer.new(width, height, band_height)
    for _ in 0..row_count {
      if input.fill(size) < size { fail error.other("the PBM file ends too soon") }
      add(packer.add_row(input.buffered()[..size]))
      input.skip(size)
    }

    // A PBM file may hold several pictures, and the others would be lost.
    if input.fill(1) > 0 {
      fail error.other("the PBM file has more data after its picture")
    }

    add(packer.finish())
  })
}

fn unpack(from: Path, to: Path) {
  var input = io.reader(from)
  var unpacker = Unpacker.open(() => input.next())
  io.save_with(to, add => {
    add(pbm_header(unpacker.width, unpacker.height))
    if unpacker.width == 0 { return }  // Its rows are empty, and `open` has checked all the data.
    while unpacker.next_row(() => input.next()) is some(row) { add(row) }
  })
}

fn unpack_strip(from: Path, to: Path, first: RowNumber, last: RowNumber) {
  save(to, woodcut.unpack_strip(io.read(from), first, last))
}

fn salvage(from: Path, to: Path) {
  salvaged = woodcut.salvage(io.read(from))
  save(to, salvaged.picture)
  for rows in salvaged.lost { Console.print("lost rows {rows.first} to {rows.last}") }
  if salvaged.is_damaged {
    fail error.other("the packed woodcut is damaged, and what was left of it has been saved")
  }
}

fn save(to: Path, picture: Picture) {
  io.save_with(to, add => {
    add(pbm_header(picture.width, picture.height))
    add(picture.bytes)
  })
}

fn pbm_header(width: Side, height: Side) -> Text { "P4\n{width} {height}\n" }

fn read_side(edit input: io.Reader) -> Side {
  number = read_word(edit input).parse_digits(10) else fail error.other("the PBM file has no size")
  Side.of(number) else fail error.other("the picture is too large for the format")
}

// Reads a word of a PBM header, and the one space or comment that ends it.
fn read_word(edit input: io.Reader) -> List<u8> {
  var word = List<u8>(), is_in_comment = false
  while input.fill(1) > 0 {
    byte = input.buffered()[0]
    input.skip(1)
    is_in_comment = byte == '#' or (is_in_comment and byte is not '\n' | '\r')
    if is_in_comment { continue }
    if not byte.is_space() { word.push(byte) } else if not word.is_empty() { break }
  }

  word
}
