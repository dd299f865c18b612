// What unpacking makes of a picture without bands that's damaged.

import random
import ../woodcut { Picture, Unpacker, pack }
import ./forging { forged_header }
import ./plain
import ./reading { damage_in }
import ./samples { Sample }

fn small_picture() -> Picture {
  (width, height, percent_black) = each((13, 9, 30), (20, 12, 0), (1, 1, 100), (0, 3, 0), (3, 0, 0))
  Sample { width, height, percent_black, seed: 1 }.picture()
}

// Paper or ink with a few short marks. It packs into so few bytes that all of them can be damaged,
// but it's mostly crossed by leaps. An Unpacker takes a row in two stretches, or in five, and the
// longer row is more than one crossing too.
fn wide_picture() -> Picture {
  (width, height, is_ink) = each((2101, 6, false), (2101, 6, true), (8300, 3, false))
  Picture.drawn(width, height, (x, y) => is_ink != (y > 0 and (x + 7 * y) % 2055 < 3 and x > 99))
}

fn any_picture() -> Picture {
  if each(false, true) { wide_picture() } else { small_picture() }
}

test "without bands, data that's cut short anywhere is truncated" (sample: Sample) {
  packed = pack(sample.picture())
  for size in 0..packed.size { expect damage_in(packed[..size]) == :truncated }
}

test "a wide, solid picture's data is truncated if it's cut short anywhere" {
  packed = pack(wide_picture())
  expect damage_in(packed) is none
  for size in 0..packed.size { expect damage_in(packed[..size]) == :truncated }
}

test "without bands, every flipped bit is reported" {
  packed = pack(any_picture())
  for at in 0..packed.size {
    for bit in 0..8 {
      var damaged = copy packed
      damaged[at] ^= u8(1) << bit
      damage = damage_in(damaged)
      if at < 4 {
        expect damage == :bad_signature
      } else if at < 16 or at >= packed.size - 8 {
        expect damage == :bad_checksum
      } else {
        expect damage is not none
      }
    }
  }
}

test "a lost or an extra byte is reported" {
  packed = pack(any_picture())
  for at in 0..packed.size {
    expect damage_in(packed[..at] + packed[at + 1..]) is not none
    expect damage_in(concat([packed[..at], [packed[at]], packed[at..]])) is not none
  }
}

test "data after the end is reported" (sample: Sample, extra: u8) {
  expect damage_in(pack(sample.picture()) + [extra]) == :trailing_bytes
}

// Each row has noise, paper and ink, and they pack into more than an Unpacker reads ahead.
fn large_picture() -> Picture {
  var rng = random.new(1), bytes = List<u8>()
  for _ in 0..48 {
    bytes.extend(rng.bytes(400))
    for byte in [u8(0), 0xff] { bytes.grow_by(200, byte) }
  }

  Picture.of_bytes(6395, 48, bytes) else panic("the size is right")
}

test "damage is reported anywhere in more data than an Unpacker holds" (place: u32, flips: u8) {
  packed = pack(large_picture())
  expect packed.size > 18_000

  at = Int(place *% 0x9e37_79b9) % packed.size
  var flipped = copy packed
  flipped[at] ^= max(flips, 1)
  expect damage_in(flipped) is not none
  expect damage_in(packed[..at] + packed[at + 1..]) is not none
  expect damage_in(packed[..at]) == :truncated
}

test "more data than an Unpacker holds is accepted whole, and not with a byte more" {
  packed = pack(large_picture())
  expect damage_in(packed) is none
  expect damage_in(packed + [0]) == :trailing_bytes
}

test "the wrong dots are reported, even if the packed bytes pass their checksum" {
  white = pack(Picture.blank(1, 1))
  black = pack(Picture.drawn(1, 1, (_, _) => true))
  mixed = black[..24] + white[24..28]
  expect damage_in(mixed + plain.checksum(mixed)) == :bad_checksum
}

test "data with another signature is refused" {
  expect damage_in("P4\n8 1\nU") == :bad_signature
  expect damage_in("WCT2") == :bad_signature
}

test "a good header before arbitrary bytes is damaged" (width: u8, height: u8, rest: List<u8>) {
  expect damage_in(forged_header(width, height) + rest) is not none
}

test "without bands, a forged size takes only the work that its bytes pay for" {
  (width, height) = each((u32.max_value(), u32(1000)), (u32(1), u32.max_value()))
  expect damage_in(forged_header(width, height) + List.filled(9, each(u8(0), 0x55, 0xff)))
    == :truncated
}
