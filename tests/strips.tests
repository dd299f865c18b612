// Strips of pictures that aren't damaged.

import codec
import ../woodcut { Picture, TooLarge, pack, unpack_strip }
import ./samples { Sample, SmallBandHeight, dots_of, lattice }

fn packed_each_way(picture: Picture) -> List<u8> {
  if each(false, true) { pack(picture, each(1, 32, 100)) } else { pack(picture) }
}

fn described(picture: Picture) -> Text {
  "{picture.width} by {picture.height}: {codec.hex(picture.bytes)}"
}

test "every strip has the dots that were packed there" (
  sample: Sample,
  band_height: SmallBandHeight,
) {
  dots = sample.dots()
  for packed in [pack(sample.picture()), pack(sample.picture(), band_height)] {
    for first in 0..=sample.height {
      for last in first..=sample.height {
        strip = unpack_strip(packed, first, last)
        expect strip.width == sample.width
        expect dots_of(strip) == dots[first..].first_items(last - first + 1)
      }
    }
  }
}

test "a strip may be all the rows, one row, or rows from two bands" {
  packed = packed_each_way(lattice())
  expect unpack_strip(packed, 0, 99) == lattice()
  expect described(unpack_strip(packed, 0, 0)) == "64 by 1: dbb76eddbb76eddb"
  expect described(unpack_strip(packed, 31, 32)) == "64 by 2: 81020408102040813c78f1e3c78f1e3c"
}

test "a strip stops at the bottom" {
  (packed, last) = (packed_each_way(lattice()), each(4_294_967_295, Int.max_value()))
  expect described(unpack_strip(packed, 99, last)) == "64 by 1: 2448912244891224"
  expect unpack_strip(packed, 100, 200) == Picture.blank(64, 0)
  expect unpack_strip(packed, last, last) == Picture.blank(64, 0)
  expect unpack_strip(packed, 0, last) == lattice()
}

test "the limit counts the full picture, however few rows the strip has" {
  packed = packed_each_way(lattice())
  expect described(unpack_strip(packed, 0, 0, max_bytes: 800)) == "64 by 1: dbb76eddbb76eddb"
  for y in [0, 100] {
    expect unpack_strip(packed, y, y, 799) fails TooLarge { width: 64, height: 100, max_bytes: 799 }
  }
}

test "a strip of a picture with no dots comes at once" {
  tall = packed_each_way(Picture.blank(0, 4_294_967_295))
  expect unpack_strip(tall, 10, 4_000_000_009) == Picture.blank(0, 4_000_000_000)
  expect unpack_strip(tall, 0, 0, max_bytes: 1000) fails TooLarge { .. }

  wide = Picture.blank(4_294_967_295, 0)
  expect unpack_strip(pack(wide), 0, 9) == wide
}
