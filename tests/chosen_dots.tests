// Salvage of pictures whose dots were chosen so that their packed bytes spell out a false band.

import codec
import ../woodcut { Picture, pack, salvage, unpack }
import ./samples { without }

fn unpacked(hex: Str) -> Picture { unpack(codec.from_hex(hex) else panic("it's hex")) }

// In bands of 256, a false band starts at the signature that ends the first header. All that it
// lacks is a "B" at byte 90.
fn one_byte_from_a_band() -> Picture {
  unpacked(
    "574354310000138800000200c3cb11450000138800000200000000000000000000000200a1fd47b500000000"
      + "00000012671bcf4d9e53959157434332000000000000000000000000000056390b6bfa71cce711306ca60342"
      + "6a7b5febda1f40"
  )
}

test "a changed byte costs just its own band, even if it completes a false one" {
  picture = one_byte_from_a_band()
  packed = pack(picture, 256)
  expect packed.size == 173 and packed[90] == 'C'

  expected = without(picture, [(0, 255)])
  expect expected.picture == Picture.blank(5000, 512)
  for at in 0..114 {
    var damaged = copy packed
    damaged[at] ^= 1
    expect salvage(damaged) == expected
  }
}
