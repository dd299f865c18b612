// Banded pictures that aren't damaged.

import random
import ../woodcut { BandHeight, Packer, Picture, Salvaged, pack, salvage, unpack }
import ./plain
import ./reading { read_by_rows }
import ./samples { Sample, SmallBandHeight, bands_of, dots_of, lattice }

test "bands have the plain version's bytes, whole and by rows" (
  any_sample: Sample,
  band_height: SmallBandHeight,
) {
  sample = any_sample.with_dots()
  expected = plain.bands(sample.width, sample.dots(), band_height)
  expect bands_of(sample.picture(), band_height) == expected
  expect pack(sample.picture(), band_height) == expected.join([])
}

fn expect_to_come_back(picture: Picture, band_height: BandHeight) {
  packed = pack(picture, band_height)
  expect unpack(packed) == picture
  expect read_by_rows(packed, 7) == (picture.bytes, none)
  expect salvage(packed) == Salvaged { picture, lost: [], is_damaged: false }
}

test "a banded picture comes back" (sample: Sample, band_height: SmallBandHeight) {
  expect_to_come_back(sample.picture(), band_height)
}

test "a banded picture comes back if it's blank, solid or noisy, however narrow or wide" {
  (width, percent_black) = (each(1, 8, 9, 2049), each(0, 50, 100))
  var rng = random.new(1)
  expect_to_come_back(Picture.drawn(width, 7, (_, _) => rng.below(100) < percent_black), each(1, 3))
}

test "the lattice packs into the same bytes both ways and comes back, at any band height" {
  band_height = each(1, 32, 100, 4_294_967_295)
  expect pack(lattice(), band_height) == bands_of(lattice(), band_height).join([])
  expect_to_come_back(lattice(), band_height)
}

test "with no band height, a picture packs into the plain version's bytes without bands" {
  expect pack(lattice()) == plain.pack(64, dots_of(lattice()))
}

test "a picture with no dots has no bands, and comes back at once" {
  (width, height) = each((0, 4_294_967_295), (4_294_967_295, 0), (0, 0))
  packed = pack(Picture.blank(width, height), band_height: 1)
  expect packed.size < 100 and packed == pack(Picture.blank(width, height))
  expect Packer.new(width, height, band_height: 1).finish() == packed
  expect unpack(packed) == Picture.blank(width, height)
  expect salvage(packed)
    == Salvaged { picture: Picture.blank(width, height), lost: [], is_damaged: false }
}

test "bits past the right edge don't reach a band's bytes" {
  var packer = Packer.new(3, 2, band_height: 1)
  packed = packer.add_row([0xbf]) + packer.add_row([0x55]) + packer.finish()
  picture = Picture.of_bytes(3, 2, [0xa0, 0x40]) else panic("the size is right")
  expect packed.size == 112 and packed == bands_of(picture, 1).join([])
  expect unpack(packed).bytes == [0xa0, 0x40]
}
