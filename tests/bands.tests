// Banded pictures that aren't damaged.

import ../woodcut { Packer, Picture, pack }
import ./plain
import ./samples { Sample, SmallBandHeight, bands_of, dots_of, pattern }

test "bands have the plain version's bytes, whole and by rows" (
  any_sample: Sample,
  band_height: SmallBandHeight,
) {
  sample = any_sample.with_dots()
  expected = plain.bands(sample.width, sample.dots(), band_height)
  expect bands_of(sample.picture(), band_height) == expected
  expect pack(sample.picture(), band_height) == expected.join([])
}

test "the pattern packs into the same bytes both ways, at any band height" {
  band_height = each(1, 32, 100, 4_294_967_295)
  expect pack(pattern(), band_height) == bands_of(pattern(), band_height).join([])
}

test "with no band height, it packs as it always has" {
  expect pack(pattern()) == plain.pack(64, dots_of(pattern()))
}

test "a picture with no dots has no bands, and packs at once" {
  (width, height) = each((0, 4_294_967_295), (4_294_967_295, 0), (0, 0))
  packed = pack(Picture.blank(width, height), band_height: 1)
  expect packed.size < 100 and packed == pack(Picture.blank(width, height))
  expect Packer.new(width, height, band_height: 1).finish() == packed
}
