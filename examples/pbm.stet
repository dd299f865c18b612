// Converts between binary PBM files and packed woodcuts, a row at a time. Nothing is saved unless
// the whole input is good.

import cli
import error
import io
import woodcut { Packer, Side, Unpacker }

// Packs a black-and-white picture, or unpacks one.
type Command =
  | pack(pbm: cli.File, packed: cli.File)    // pack a binary PBM file
  | unpack(packed: cli.File, pbm: cli.File)  // unpack to a binary PBM file

Command is cli.Cli

fn main() -> u8 {
  command = cli.read<Command>("pbm") catch e { return cli.report(e) }
  match command {
    :pack(from, to) => pack(from.path(), to.path())
    :unpack(from, to) => unpack(from.path(), to.path())
  }

  0
}

fn pack(from: Path, to: Path) {
  var input = io.reader(from)
  if read_word(edit input) != "P4".bytes { fail error.other("that isn't a binary PBM file") }
  width = read_side(edit input)
  height = read_side(edit input)
  size = woodcut.row_size(width)

  // There's no need to go through what could be billions of empty rows.
  row_count = if width == 0 { 0 } else { height }
  io.save_with(to, add => {
    var packer = Packer.new(width, height)
    for _ in 0..row_count {
      if input.fill(size) < size { fail error.other("the PBM file ends too soon") }
      add(packer.add_row(input.buffered()[..size]))
      input.skip(size)
    }

    // A PBM file may hold several pictures, and the others would be lost.
    if input.fill(1) > 0 {
      fail error.other("the PBM file has more data after its picture")
    }

    add(packer.finish())
  })
}

fn unpack(from: Path, to: Path) {
  var input = io.reader(from)
  var unpacker = Unpacker.open(() => input.next())
  io.save_with(to, add => {
    add("P4\n{unpacker.width} {unpacker.height}\n")
    if unpacker.width == 0 { return }  // Its rows are empty, and `open` has checked all the data.
    while unpacker.next_row(() => input.next()) is some(row) { add(row) }
  })
}

fn read_side(edit input: io.Reader) -> Side {
  number = read_word(edit input).parse_digits(10) else fail error.other("the PBM file has no size")
  Side.of(number) else fail error.other("the picture is too large for the format")
}

// Reads a word of a PBM header, and the one space or comment that ends it.
fn read_word(edit input: io.Reader) -> List<u8> {
  var word = List<u8>(), is_in_comment = false
  while input.fill(1) > 0 {
    byte = input.buffered()[0]
    input.skip(1)
    is_in_comment = byte == '#' or (is_in_comment and byte is not '\n' | '\r')
    if is_in_comment { continue }
    if not byte.is_space() { word.push(byte) } else if not word.is_empty() { break }
  }

  word
}
