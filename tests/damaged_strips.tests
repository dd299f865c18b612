// A strip is refused just as the whole picture is, even if the damage is far from its rows.

import ../woodcut { Damaged, pack, unpack, unpack_strip }
import ./forging { forged }
import ./plain
import ./samples { Sample, bands_of, negative, lattice }

fn expect_the_same_damage(bytes: [u8]) {
  _ = unpack(bytes) catch Damaged(damage) {
    for (first, last) in [(0, 0), (3, 4), (7, 200), (100, 200)] {
      expect unpack_strip(bytes, first, last) fails Damaged(found) and found == damage
    }

    return
  }

  panic("the data isn't damaged")
}

fn small_packed() -> List<u8> {
  (width, height, percent_black) = each((13, 8, 30), (20, 8, 0), (0, 8, 0), (3, 0, 0))
  pack(Sample { width, height, percent_black, seed: 1 }.picture(), each(none, some(3)))
}

test "a strip is refused if the data is cut short anywhere, or goes on after its end" {
  packed = small_packed()
  for size in 0..packed.size { expect_the_same_damage(packed[..size]) }
  expect_the_same_damage(packed + [0])
  expect_the_same_damage(packed + packed)
}

test "a strip is refused if any bit is flipped, or any byte lost or repeated" {
  packed = small_packed()
  for at in 0..packed.size {
    expect_the_same_damage(packed[..at] + packed[at + 1..])
    expect_the_same_damage(packed[..at + 1] + packed[at..])
    for bit in 0..8 {
      var damaged = copy packed
      damaged[at] ^= u8(1) << bit
      expect_the_same_damage(damaged)
    }
  }
}

test "a strip is refused if a band is missing, repeated, out of order or from another picture" {
  bands = bands_of(lattice(), 32) + bands_of(negative(lattice()), 32)
  orders: List<List<Int>> = [
    [1, 2, 3],
    [0, 1, 3],
    [0, 2, 1, 3],
    [0, 1, 1, 2, 3],
    [4, 1, 2, 3],
    [0, 1, 6, 3],
    [0, 1, 2, 7],
  ]
  for order in orders {
    expect_the_same_damage(order.flat_map(number => copy bands[number]))
  }
}

// In these, the packed bytes pass their checksums, so only decoding can show the damage.
test "a band's rows are checked if the strip has any of them" {
  var bands = bands_of(lattice(), 32)
  bands[3] = forged(bands[3], 24, 0)
  expect unpack_strip(bands.join([]), 95, 96) fails Damaged(:bad_checksum)
  expect unpack_strip(bands.join([]), 95, 95).bytes == lattice().row(95)
}

test "without bands, the rows are checked if the strip has the last of them" {
  packed = pack(lattice())
  unsealed = packed[..packed.size - 8] + [0, 0, 0, 0]
  damaged = unsealed + plain.checksum(unsealed)
  expect unpack_strip(damaged, 98, 99) fails Damaged(:bad_checksum)
  expect unpack_strip(damaged, 98, 98).bytes == lattice().row(98)
}
