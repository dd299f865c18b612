// Times an archive of forty woodcuts of about 5000 by 4000 dots, each packed and then unpacked. Ten
// are clean and thirty are like scans. Half go whole, and half a row at a time.
//
// Drawing them isn't timed. The checksum at the end is of all the packed bytes, so two versions of
// the package should print the same one.

import crc
import error
import streams
import woodcut { Packer, Picture, Unpacker }
import ./woodcuts { Woodcut }

type Totals { packing: Duration = 0s, unpacking: Duration = 0s, packed_size: Int = 0 }

fn main() {
  var clean = Totals {}, scans = Totals {}, checksum = u32(0)
  for number in 0..40 {
    (width, height) = (4900 + 5 * number, 4100 - 5 * number)
    print = Woodcut.new(width, height, number % 4 != 0, u32(number))
    picture = Picture.drawn(width, height, (x, y) => print.is_black(x, y))
    is_whole = number % 8 < 4

    start = Clock.monotonic()
    packed = if is_whole { woodcut.pack(picture) } else { pack_by_rows(picture) }
    middle = Clock.monotonic()
    is_same = if is_whole {
      woodcut.unpack(packed) == picture
    } else {
      has_rows_of(packed, picture)
    }

    end = Clock.monotonic()
    if not is_same { fail error.other("woodcut {number} changed") }

    edit totals = if print.is_scan { scans } else { clean }
    totals.packing += middle - start
    totals.unpacking += end - middle
    totals.packed_size += packed.size
    checksum = crc.crc32(checksum, packed)
  }

  Console.print("10 clean: {clean.summary()}")
  Console.print("30 scans: {scans.summary()}")
  all = clean.packing + clean.unpacking + scans.packing + scans.unpacking
  Console.print("{all.ms()} ms in all, checksum {checksum.hex(8)}")
}

fn Totals.summary(self) -> Text {
  "pack in {@packing.ms()} ms, unpack in {@unpacking.ms()} ms, {@packed_size} bytes"
}

fn pack_by_rows(picture: Picture) -> List<u8> {
  var packer = Packer.new(picture.width, picture.height), packed = List<u8>()
  for y in 0..picture.height { packed.extend(packer.add_row(picture.row(y))) }
  packed.extend(packer.finish())
  packed
}

fn has_rows_of(packed: [u8], picture: Picture) -> Bool {
  var at: Size = 0, y = 0
  var unpacker = Unpacker.open(() => streams.next_from(packed, edit at))
  while unpacker.next_row(() => streams.next_from(packed, edit at)) is some(row) {
    if row != picture.row(y) { return false }
    y += 1
  }

  y == picture.height
}
