// What unpacking makes of a banded picture that's damaged.

import ../woodcut { Damaged, Picture, pack, unpack }
import ./samples { Sample, SmallBandHeight, bands_of, negative, pattern }

fn damage_in(bytes: [u8]) -> Damaged? {
  _ = unpack(bytes) catch Damaged(damage) { return damage }
  none
}

fn small_picture() -> Picture {
  Sample { width: 13, height: 8, percent_black: 30, seed: 1 }.picture()
}

test "data that's cut short anywhere is truncated" (sample: Sample, band_height: SmallBandHeight) {
  packed = pack(sample.picture(), band_height)
  for size in 0..packed.size { expect damage_in(packed[..size]) == :truncated }
}

test "every flipped bit is reported" {
  (bands, number) = (bands_of(small_picture(), 3), each(0..3))
  for at in 0..bands[number].size {
    for bit in 0..8 {
      var damaged = copy bands
      damaged[number][at] ^= u8(1) << bit
      damage: Damaged = if at is 0..=3 | 44..=47 { :bad_signature } else { :bad_checksum }
      expect damage_in(damaged.join([])) == damage
    }
  }
}

test "a band that's missing, repeated or out of order is reported" {
  bands = bands_of(pattern(), 32)
  orders: List<List<Int>> = [[1, 2, 3], [0, 2, 3], [0, 2, 1, 3], [0, 1, 1, 2, 3]]
  for order in orders {
    expect damage_in(order.flat_map(number => copy bands[number])) == :bad_checksum
  }
}

test "a band from another picture is reported" {
  var bands = bands_of(pattern(), 32)
  number = each(0..4)
  bands[number] = bands_of(negative(pattern()), 32)[number]
  expect damage_in(bands.join([])) == :bad_checksum
}

test "data after the last band is reported" {
  expect damage_in(pack(pattern(), 32) + [0]) == :trailing_bytes
}
