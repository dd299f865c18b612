// Salvage of pictures whose dots were chosen so that their packed bytes spell out a false band.

import codec
import ../woodcut { Damaged, Picture, pack, salvage, unpack }
import ./samples { bands_of, without }

fn unpacked(hex: Str) -> Picture { unpack(codec.from_hex(hex) else panic("it's hex")) }

// In bands of 256, a false band starts at the signature that ends the first header. All that it
// lacks is a "B" at byte 90.
fn one_byte_from_a_band() -> Picture {
  unpacked(
    "574354310000138800000200c3cb11450000138800000200000000000000000000000200a1fd47b500000000"
      + "00000012671bcf4d9e53959157434332000000000000000000000000000056390b6bfa71cce711306ca60342"
      + "6a7b5febda1f40"
  )
}

test "a changed byte costs just its own band, even if it completes a false one" {
  picture = one_byte_from_a_band()
  packed = pack(picture, 256)
  expect packed.size == 173 and packed[90] == 'C'

  expected = without(picture, [(0, 255)])
  expect expected.picture == Picture.blank(5000, 512)
  for at in 0..114 {
    var damaged = copy packed
    damaged[at] ^= 1
    expect salvage(damaged) == expected
  }
}

// In bands of 33, the second band's body is the middle of a false header. That has the signatures
// on either side for its own, and some of the third band's header for its body.
fn band_between_two_headers() -> Picture {
  unpacked(
    "574354310000138800000258a67bc883fce64bbaea6d702889bd64fb25f56fb6a72462c7d3d84dcefe750179"
      + "5ed044c2d07e4958edfffffffffffffffd6f7ae93ed56afc66a4e8236dac34d4d8b5e77ee176d1a3ea1314d4"
      + "80fb6dc2b323fffffffffffad5f8ab85a9ac8abebf84cb74e208fb"
  )
}

test "a false band among whole ones doesn't take their place" {
  picture = band_between_two_headers()
  packed = pack(picture, 33)
  expect packed.size == 1104 and bands_of(picture, 33)[0].size == 56

  expected = without(picture, [(0, 32)])
  for at in 0..56 {
    var damaged = copy packed
    damaged[at] ^= 1
    expect salvage(damaged) == expected
  }

  expect salvage(List.filled(56, u8(0)) + packed[56..]) == expected
  expect salvage(packed[56..]) == expected
}

test "a false band takes no whole band's place, wherever the data starts or ends" {
  picture = band_between_two_headers()
  packed = pack(picture, 33)

  // The first three bands end at these bytes.
  (first_end, second_end, third_end) = (56, 144, 208)
  for start in first_end + 1..=third_end {
    last_lost = if start <= second_end { 65 } else { 98 }
    expect salvage(packed[start..]) == without(picture, [(0, last_lost)])
  }

  for end in second_end..third_end {
    expect salvage(packed[first_end..end]) == without(picture, [(0, 32), (66, 599)])
  }
}

// Without bands, its coded dots start with a whole band, of a picture that's all black.
fn band_in_unbanded_dots() -> Picture {
  unpacked(
    "574354310000138800000200c3cb1145574342320000138800000200000000000000000000000200a1fd47b5"
      + "0000000000000012671bcf4d9e539591574342320000000000000000000000000000000000006c6b0854ab27"
      + "aefffffffff8011883175bd023eea1eb5b18740cf8"
  )
}

test "a picture without bands isn't searched when a byte of its header has changed" {
  packed = pack(band_in_unbanded_dots())
  expect packed.size == 109
  for at in 0..16 {
    var damaged = copy packed
    damaged[at] ^= 1
    damage: Damaged = if at < 4 { :bad_signature } else { :bad_checksum }
    expect salvage(damaged) fails Damaged(damage)

    // Nor does the false band's size count against a limit.
    expect salvage(damaged, 1000) fails Damaged(damage)
  }
}
