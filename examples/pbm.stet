// Converts between binary PBM files and packed woodcuts. `pack` and `unpack` save nothing unless
// the whole input is good, and go a row at a time, but for a strip. `salvage` saves what it can.

import cli
import error
import io
import system
import woodcut { BandHeight, Packer, Picture, Side, TooLarge, Unpacker }

// Packs a black-and-white picture, unpacks one, or salvages one that's damaged.
type Command =
  | pack(pbm: cli.File, packed: cli.File, PackOptions)      // pack a binary PBM file
  | unpack(packed: cli.File, pbm: cli.File, UnpackOptions)  // unpack to a binary PBM file
  // save what's left, and list lost rows
  | salvage(packed: cli.File, pbm: cli.File, SalvageOptions)

data PackOptions {
  band_height: BandHeight?,  // pack in bands of this many rows, such as 256
}

data UnpackOptions {
  first_row: RowNumber?,  // save just a strip, from this row, counting from 0
  last_row: RowNumber?,   // to this row, which is included
  max_bytes: Size?,       // refuse a picture whose rows take more bytes than this
}
  where (first_row is none) == (last_row is none), "--first-row and --last-row go together",
    (first_row else 0) <= (last_row else 0), "--first-row can't be greater than --last-row"

type RowNumber = Int where it >= 0

// Salvage makes the lost rows too, so with no limit, one forged header could use up all memory.
data SalvageOptions {
  max_bytes: Size = 1_073_741_824,  // refuse a picture whose rows take more bytes than this
}

Command is cli.Cli

fn main() -> u8 {
  command = cli.read<Command>("pbm") catch e { return cli.report(e) }
  run(command) catch TooLarge { width, height, max_bytes } {
    fail error.other("a picture of {width} by {height} is over the limit of {max_bytes} bytes")
  }

  0
}

fn run(command: Command) {
  // The package proves that it keeps to the limit that it's given.
  claim before woodcut.salvage(_, max_bytes) {
    command is :salvage(_, _, options) and max_bytes == options.max_bytes
  }

  match command {
    :pack(from, to, options) => pack(from.path(), to.path(), options.band_height)
    :unpack(from, to, options) => {
      max_bytes = options.max_bytes else system.no_limit
      if options.first_row is some(first) and options.last_row is some(last) {
        unpack_strip(from.path(), to.path(), first, last, max_bytes)
      } else {
        unpack(from.path(), to.path(), max_bytes)
      }
    }
    :salvage(from, to, options) => salvage(from.path(), to.path(), options.max_bytes)
  }
}

fn pack(from: Path, to: Path, band_height: BandHeight?) {
  var input = io.reader(from)
  if read_word(edit input) != "P4".bytes { fail error.other("that isn't a binary PBM file") }
  width = read_side(edit input)
  height = read_side(edit input)
  size = woodcut.row_size(width)

  // There's no need to go through what could be billions of empty rows.
  row_count = if width == 0 { 0 } else { height }
  io.save_with(to, add => {
    var packer = Packer.new(width, height, band_height)
    for _ in 0..row_count {
      if input.fill(size) < size { fail error.other("the PBM file ends too soon") }
      add(packer.add_row(input.buffered()[..size]))
      input.skip(size)
    }

    // A PBM file may hold several pictures, and the others would be lost.
    if input.fill(1) > 0 {
      fail error.other("the PBM file has more data after its picture")
    }

    add(packer.finish())
  })
}

fn unpack(from: Path, to: Path, max_bytes: Size) {
  var input = io.reader(from)
  var unpacker = Unpacker.open(() => input.next(), max_bytes)
  io.save_with(to, add => {
    add(pbm_header(unpacker.width, unpacker.height))
    if unpacker.width == 0 { return }  // Its rows are empty, and `open` has checked all the data.
    while unpacker.next_row(() => input.next()) is some(row) { add(row) }
  })
}

fn unpack_strip(from: Path, to: Path, first: RowNumber, last: RowNumber, max_bytes: Size) {
  save(to, woodcut.unpack_strip(io.read(from), first, last, max_bytes))
}

fn salvage(from: Path, to: Path, max_bytes: Size) {
  salvaged = woodcut.salvage(io.read(from), max_bytes)
  save(to, salvaged.picture)
  for rows in salvaged.lost { Console.print("lost rows {rows.first} to {rows.last}") }
  if salvaged.is_damaged {
    fail error.other("the packed woodcut is damaged, and what was left of it has been saved")
  }
}

fn save(to: Path, picture: Picture) {
  io.save_with(to, add => {
    add(pbm_header(picture.width, picture.height))
    add(picture.bytes)
  })
}

fn pbm_header(width: Side, height: Side) -> Text { "P4\n{width} {height}\n" }

fn read_side(edit input: io.Reader) -> Side {
  number = read_word(edit input).parse_digits(10) else fail error.other("the PBM file has no size")
  Side.of(number) else fail error.other("the picture is too large for the format")
}

// Reads a word of a PBM header, and the one space or comment that ends it.
fn read_word(edit input: io.Reader) -> List<u8> {
  var word = List<u8>(), is_in_comment = false
  while input.fill(1) > 0 {
    byte = input.buffered()[0]
    input.skip(1)
    is_in_comment = byte == '#' or (is_in_comment and byte is not '\n' | '\r')
    if is_in_comment { continue }
    if not byte.is_space() { word.push(byte) } else if not word.is_empty() { break }
  }

  word
}
