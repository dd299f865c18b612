// What unpacking makes of a banded picture that's damaged.

import ../woodcut { Damaged, Picture, pack }
import ./forging { forged }
import ./reading { damage_in, read_by_rows }
import ./samples { Sample, SmallBandHeight, bands_of, negative, lattice }

// Returns how many of the lattice's rows an Unpacker gives.
fn good_rows_in(bytes: [u8]) -> Int {
  (rows, _) = read_by_rows(bytes, 7)
  expect lattice().bytes.starts_with(rows)
  rows.size / 8
}

fn small_picture() -> Picture {
  Sample { width: 13, height: 8, percent_black: 30, seed: 1 }.picture()
}

test "with bands, data that's cut short anywhere is truncated" (
  sample: Sample,
  band_height: SmallBandHeight,
) {
  packed = pack(sample.picture(), band_height)
  for size in 0..packed.size { expect damage_in(packed[..size]) == :truncated }
}

test "with bands, every flipped bit is reported" {
  (bands, number) = (bands_of(small_picture(), 3), each(0..3))
  for at in 0..bands[number].size {
    for bit in 0..8 {
      var damaged = copy bands
      damaged[number][at] ^= u8(1) << bit
      damage: Damaged = if at < 4 { :bad_signature } else { :bad_checksum }
      expect damage_in(damaged.join([])) == damage
    }
  }
}

test "a changed or lost byte fails after the rows above its band" {
  var bands = bands_of(lattice(), 32)
  middle = bands[1].size / 2
  if each(false, true) { bands[1][middle] ^= 1 } else { _ = bands[1].remove(middle) }
  expect damage_in(bands.join([])) == :bad_checksum
  expect good_rows_in(bands.join([])) == 32
}

test "a band that's missing, repeated or out of order fails after the rows above it" {
  bands = bands_of(lattice(), 32)
  cases: List<(List<Int>, Int)> = [
    ([1, 2, 3], 0),
    ([0, 2, 3], 32),
    ([0, 2, 1, 3], 32),
    ([0, 1, 1, 2, 3], 64),
  ]
  for (order, good_rows) in cases {
    damaged = order.flat_map(number => copy bands[number])
    expect damage_in(damaged) == :bad_checksum
    expect good_rows_in(damaged) == good_rows
  }
}

test "a band from another picture is reported" {
  var bands = bands_of(lattice(), 32)
  number = each(0..4)
  bands[number] = bands_of(negative(lattice()), 32)[number]
  expect damage_in(bands.join([])) == :bad_checksum

  // A first band can't be told from the start of its own picture.
  if number > 0 { expect good_rows_in(bands.join([])) == 32 * number }
}

test "a band is reported if it's from a picture that only differs by a dot, two bands higher" {
  var bands = bands_of(lattice(), 32), other = lattice()
  other.set(5, 5, not other.is_black(5, 5))
  bands[2] = bands_of(other, 32)[2]
  expect damage_in(bands.join([])) == :bad_checksum
}

test "an Unpacker gives the bands that a job finished before it died" {
  kept = bands_of(lattice(), 32)[..2].join([])
  expect damage_in(kept) == :truncated
  expect good_rows_in(kept) == 64
}

test "data after the last band is reported in place of the last row" {
  longer = pack(lattice(), 32) + [0]
  expect damage_in(longer) == :trailing_bytes
  expect good_rows_in(longer) == 99
}

test "a band's forged header is refused" {
  (at, word) = each(
    (4, u32(0)),   // The picture has no width.
    (8, u32(99)),  // The band ends below the picture.
    (20, u32(0)),  // It has no rows.
    (24, u32(0)),  // Its rows fail their checksum.
    (28, u32(1)),  // Its body is longer than its dots could need.
    (28, u32.max_value()),
  )

  damaged = forged(pack(lattice(), 100), at, word)
  expect damage_in(damaged) == :bad_checksum
  expect good_rows_in(damaged) == 0
}

test "with bands, a forged size takes only the work that its bytes pay for" {
  expect damage_in(forged(pack(lattice(), 100), 4, u32.max_value())) == :bad_checksum
  expect damage_in(forged(pack(lattice(), 100), 8, u32.max_value())) == :truncated
}
