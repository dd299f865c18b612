import random
import ./tests/plain
import ./tests/samples { Sample }

test "packing gives the plain version's bytes" (sample: Sample) {
  expect pack(sample.picture()) == plain.pack(sample.width, sample.dots())
}

test "packing a row at a time gives the plain version's bytes" (sample: Sample) {
  picture = sample.picture()
  var rows = Packer.new(picture.width, picture.height), packed = List<u8>()
  for y in 0..picture.height { packed.extend(rows.add_row(picture.row(y))) }
  packed.extend(rows.finish())
  expect packed == plain.pack(sample.width, sample.dots())
}

test "one white dot packs into the bytes that were worked out by hand" {
  // The first chance is 0x8001, so white's share starts at 0xffff_ffff_ffff * 0x8001 + 1.
  packed = pack(Picture.blank(1, 1))
  expect packed.size == 32
  expect packed[..12] == ['W', 'C', 'T', '1', 0, 0, 0, 1, 0, 0, 0, 1]
  expect packed.be64(16) == 0x8000_ffff_ffff_8000
  expect packed.be32(24) == 0xd202_ef8d  // This is the CRC-32 of a zero byte.
}

test "bits past the right edge don't reach the packed data" {
  var rows = Packer.new(3, 2), packed = List<u8>()
  packed.extend(rows.add_row([0b101_11111]))
  packed.extend(rows.add_row([0b010_10101]))
  packed.extend(rows.finish())
  expect packed == pack(Picture.drawn(3, 2, (x, y) => (x + y) % 2 == 0))
}

test "unpacking undoes packing" (sample: Sample) {
  picture = sample.picture()
  expect unpack(pack(picture)) == picture
}

test "blank, solid and noisy pictures come back, however narrow or short" {
  for width in [0, 1, 2, 7, 8, 9, 16, 17] {
    for height in [0, 1, 2, 3, 12] {
      for percent_black in [0, 50, 100] {
        picture = Sample { width, height, percent_black, seed: 7 }.picture()
        expect unpack(pack(picture)) == picture
      }
    }
  }
}

test "long rows and columns of noise come back" {
  (width, height) = each((1, 5000), (2047, 3), (2048, 3), (2049, 3), (4100, 3))
  var rng = random.new(1)
  picture = Picture.drawn(width, height, (_, _) => rng.below(2) == 1)
  expect unpack(pack(picture)) == picture
}

test "a picture with no dots comes back at once, however long its other side" {
  (width, height) = each((0, 0xffff_ffff), (0xffff_ffff, 0))
  picture = Picture.blank(width, height)
  expect unpack(pack(picture)) == picture
  expect unpack(pack(picture), max_bytes: height) == picture
  if width == 0 { expect Packer.new(width, height).finish() == pack(picture) }
}

test "a picture is refused just when it's over the caller's limit" {
  packed = pack(Picture.blank(9, 5))
  expect unpack(packed, max_bytes: 10) == Picture.blank(9, 5)
  expect unpack(packed, max_bytes: 9) fails TooLarge { width: 9, height: 5, max_bytes: 9 }
  expect Unpacker.open(() => some(copy packed), max_bytes: 9) fails TooLarge { .. }
}

test "a failure's message says what's wrong" {
  for damage in Damaged.all { expect "{damage}".contains("is damaged") }
  expect "{TooLarge { width: 9, height: 5, max_bytes: 9 }}"
    == "a picture of 9 by 5 dots takes more than max_bytes, which is 9"
}
