import ../woodcut { Damaged, Picture, Salvaged, TooLarge, pack, salvage }
import ./forging { forged }
import ./plain { checksum }
import ./samples { Sample, bands_of, negative, lattice, without }

test "any changed byte costs just its own band" {
  (picture, number) = (lattice(), each(0..4))
  bands = bands_of(picture, 32)
  expected = without(picture, [(32 * number, min(32 * number + 31, 99))])
  for at in 0..bands[number].size {
    for bit in 0..8 {
      var damaged = copy bands
      damaged[number][at] ^= u8(1) << bit
      expect salvage(damaged.join([])) == expected
    }
  }
}

test "a changed byte costs just its band, even if the header then nearly fits the other form" {
  // For this size, such a header's checksum is 0, as are the same four bytes of a first band.
  picture = Picture.blank(75, 240_584)
  var packed = pack(picture, 200_000)
  expect packed[4..16] == pack(picture)[4..16]

  (at, byte) = each((2, u8('T')), (3, u8('1')))
  packed[at] = byte
  expect salvage(packed) == without(picture, [(0, 199_999)])
}

test "a byte that's taken out of the second band costs just that band" {
  (bands, expected) = (bands_of(lattice(), 32), without(lattice(), [(32, 63)]))
  for at in 0..bands[1].size {
    var damaged = copy bands
    _ = damaged[1].remove(at)
    expect salvage(damaged.join([])) == expected
  }
}

// The first band is zeroed, and the data is cut in the middle of the third.
fn only_the_second_band() -> List<u8> {
  bands = bands_of(lattice(), 32)
  List.filled(bands[0].size, u8(0)) + bands[1] + bands[2][..bands[2].size / 2]
}

test "one band is enough to salvage, and lost ranges that touch are joined" {
  expect salvage(only_the_second_band()) == without(lattice(), [(0, 31), (64, 99)])
}

test "swapped bands, a repeated one or an extra byte are damage that loses no rows" {
  [a, b, c, d] = bands_of(lattice(), 32) else panic("there are four")
  damaged = each(a + c + b + d, a + b + b + c + d, a + b + c + d + [0])
  expect salvage(damaged) == without(lattice(), [])
}

test "a start that only looks like a picture without bands is damage that loses no rows" {
  expect salvage(concat(["WCT1", pack(lattice(), 32)])) == without(lattice(), [])

  var unbanded = pack(lattice())
  unbanded[5] ^= 1
  expect salvage(unbanded + pack(lattice(), 32)) == without(lattice(), [])
  expect salvage(unbanded + pack(lattice(), 32), 799) fails TooLarge { max_bytes: 799, .. }
}

test "bands are salvaged even if the data starts and ends like a picture without them" {
  start = pack(lattice())[..16] + pack(lattice(), 32)
  var packed = start + checksum(start)
  packed[5] ^= 1
  expect salvage(packed) == without(lattice(), [])
}

test "a few bytes between two bands lose no rows" {
  (bands, number) = (bands_of(lattice(), 32), each(0..4))
  for size in 1..=50 {
    damaged = bands[..number].join([]) + List.filled(size, u8(0)) + bands[number..].join([])
    expect salvage(damaged) == without(lattice(), [])
  }
}

// The first band is 44 bytes longer than the last.
fn long_and_short_bands() -> (Picture, List<List<u8>>) {
  for seed in 0..1000 {
    picture = Sample { width: 40, height: 11, percent_black: 50, seed: u32(seed) }.picture()
    bands = bands_of(picture, 10)
    if bands[0].size == bands[1].size + 44 { return (picture, bands) }
  }

  panic("no picture had such bands")
}

test "a real band is found inside another, even if it ends where that one should" {
  (picture, bands) = long_and_short_bands()
  for at in 1..=44 {
    damaged = bands[0][..at] + bands[1] + bands[0][at + bands[1].size..]
    expect salvage(damaged) == without(picture, [(0, 9)])
  }
}

test "a real band is found if it has been moved to anywhere in another's place" {
  [a, b, c, d] = bands_of(lattice(), 32) else panic("there are four")
  for at in 0..=b.size - d.size {
    damaged = a + b[..at] + d + b[at + d.size..] + c
    expect salvage(damaged) == without(lattice(), [(32, 63)])
  }
}

test "salvage gives the bands that a job finished before it died" {
  expect salvage(bands_of(lattice(), 32)[..2].join([])) == without(lattice(), [(64, 99)])
}

test "an intact header gives the size, and with none, salvage fails" {
  last = bands_of(lattice(), 32)[3]
  expect salvage(last[..48]) == without(lattice(), [(0, 99)])
  expect salvage(last[..47]) fails Damaged(:truncated)
  expect salvage([]) fails Damaged(:truncated)
  expect salvage(List.filled(1000, u8(0))) fails Damaged(:bad_signature)
}

test "salvage's limit counts the lost rows too" {
  packed = each(pack(lattice(), 32), only_the_second_band())
  expect salvage(packed, 800) == salvage(packed)
  expect salvage(packed, 799) fails TooLarge { width: 64, height: 100, max_bytes: 799 }
}

test "salvage's limit counts empty rows" {
  packed = pack(Picture.blank(0, 4_294_967_295), band_height: 1)
  expect salvage(packed, 1000) fails TooLarge { width: 0, height: 4_294_967_295, max_bytes: 1000 }
}

test "a picture without bands is salvaged whole, or not at all" {
  var packed = pack(lattice())
  expect salvage(packed) == Salvaged { picture: lattice(), lost: [], is_damaged: false }

  packed[packed.size - 1] ^= 1
  expect salvage(packed) fails Damaged(:bad_checksum)
}

test "a band whose rows fail their checksum is lost, though its bytes pass theirs" {
  var bands = bands_of(lattice(), 32)
  bands[3] = forged(bands[3], 24, 0)
  expect salvage(bands.join([])) == without(lattice(), [(96, 99)])
}

test "a band is left out if it doesn't follow from the one just above" {
  var bands = bands_of(lattice(), 32)
  bands[1] = bands_of(negative(lattice()), 32)[1]
  expect salvage(bands.join([])) == without(lattice(), [(32, 63)])
}

test "of two pictures, the first whole band's is the one that's meant" {
  other = pack(each(negative(lattice()), Picture.blank(64, 200), Picture.blank(9, 100)), 20)
  expect salvage(other[..50] + pack(lattice(), 32) + other) == without(lattice(), [])
}

test "a whole band's picture is the one that's meant, even inside another's first band" {
  other = Picture.blank(9, 2)
  var packed = pack(lattice(), 100)
  inner = pack(other, 2)
  packed[48..48 + inner.size].copy_from(inner)
  expect salvage(packed) == without(other, [])
}

test "bands aren't looked for after the header of a picture without them" {
  expect salvage(pack(lattice()) + pack(lattice(), 32)) fails Damaged(:trailing_bytes)
}

test "a band from a copy with another band height can cost rows that the data has whole" {
  first = bands_of(lattice(), 20)[0]
  expect first.size == 86
  expect salvage(first + pack(lattice(), 32)) == without(lattice(), [(20, 31)])
}

test "of two pictures of one size, the second replaces the first if that loses its top band" {
  var packed = pack(lattice(), 32) + pack(negative(lattice()), 32)
  expect salvage(packed) == without(lattice(), [])

  packed[50] ^= 1
  expect salvage(packed) == without(negative(lattice()), [])
}
