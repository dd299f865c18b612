import ../examples/prints { Print }
import ../woodcut { Picture, pack, unpack }

// These were written by the first version. If this test fails, mend the code and leave the files.
const kept_packed: [u8] = embed "kept/landscape.wct"
const kept_pbm: [u8] = embed "kept/landscape.pbm"

test "a print that the first version packed still unpacks" {
  picture = unpack(kept_packed)
  expect concat(["P4\n{picture.width} {picture.height}\n", picture.bytes]) == kept_pbm
}

table most_bits_per_dot(print: Print) -> F64 {
  :landscape                   => 0.15
  :rings                       => 0.15
  :hatching or :cross_hatching => 0.02
  :blank or :solid             => 0.005
  :speckle                     => 1.1
}

test "prints cost a fraction of a bit a dot, and speckle little over one" {
  print = each(Print.all)
  picture = Picture.drawn(400, 300, (x, y) => print.is_black(x, y, 400, 300))
  packed = pack(picture)
  expect F64(8 * packed.size) / (400.0 * 300.0) <= most_bits_per_dot(print)
  expect unpack(packed) == picture
}
