import ./tests/plain
import ./tests/samples { Sample }

test "packing gives the plain version's bytes" (sample: Sample) {
  expect pack(sample.picture()) == plain.pack(sample.width, sample.dots())
}

test "one white dot, worked by hand" {
  // The first chance is 0x8001, so white's share starts at 0xffff_ffff_ffff * 0x8001 + 1.
  packed = pack(Picture.blank(1, 1))
  expect packed.size == 32
  expect packed[..12] == ['W', 'C', 'T', '1', 0, 0, 0, 1, 0, 0, 0, 1]
  expect packed.be64(16) == 0x8000_ffff_ffff_8000
  expect packed.be32(24) == 0xd202_ef8d  // This is the CRC-32 of a zero byte.
}

test "bits past the right edge don't reach the packed data" {
  var rows = Packer.new(3, 2), packed = List<u8>()
  packed.extend(rows.add_row([0b101_11111]))
  packed.extend(rows.add_row([0b010_10101]))
  packed.extend(rows.finish())
  expect packed == pack(Picture.drawn(3, 2, (x, y) => (x + y) % 2 == 0))
}
