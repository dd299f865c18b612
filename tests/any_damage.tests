// However a banded picture is damaged, no wrong row is given, and no band that survives is lost.

import random
import ../model { decode_rows }
import ../woodcut { Damaged, Picture, RowRange, pack, salvage, unpack, unpack_strip }
import ./samples { Sample, SmallBandHeight, bands_of, pattern, read_by_rows }

type Kind = flip | zero | drop | cut | insert_noise | repeat | move

// Damages a stretch of the data, which often starts or ends where a band did.
fn damage(edit bytes: List<u8>, kind: Kind, joins: [Int], edit rng: random.Rng) {
  places = List.filled_by(3, _ => {
    (if rng.below(2) == 0 { joins[rng.below(joins.size)] } else { rng.below(1 << 20) })
      % (bytes.size + 1)
  })

  (start, end, to) = (min(places[0], places[1]), max(places[0], places[1]), places[2])
  match kind {
    :flip => if to < bytes.size { bytes[to] ^= u8(1 + rng.below(255)) }
    :zero => bytes[start..end].fill(0)
    :drop => bytes.remove_range(start, end)
    :cut => bytes.truncate(end)
    :insert_noise => bytes = bytes[..to] + rng.bytes(rng.below(60)) + bytes[to..]
    :repeat => bytes = bytes[..to] + bytes[start..end] + bytes[to..]
    :move => bytes = bytes[start..end] + bytes[..start] + bytes[end..]
  }
}

fn expect_no_more_harm(picture: Picture, band_height: SmallBandHeight, bytes: [u8]) {
  bands = bands_of(picture, band_height)
  is_damaged = bytes != bands.join([])
  (rows, found) = read_by_rows(bytes, 7)
  expect picture.bytes.starts_with(rows) and (found is not none) == is_damaged
  expect (unpack(bytes) == picture) catch Damaged(failure) { found == failure }

  middle = picture.height / 2
  expect (unpack_strip(bytes, middle, middle).bytes == picture.row(middle)
      and not is_damaged) catch Damaged(failure) {
    found == failure
  }

  if not bands.any(band => bytes.contains(band[..48])) {
    expect salvage(bytes) fails Damaged(_)
    return
  }

  salvaged = salvage(bytes)
  expect salvaged.is_damaged == is_damaged
  expect (salvaged.picture.width, salvaged.picture.height) == (picture.width, picture.height)
  for y in 0..picture.height {
    is_lost = salvaged.lost.any(range => range.first <= y <= range.last)
    expect is_lost == not bytes.contains(bands[y / band_height])
    expect salvaged.picture.row(y) == picture.row(y).map(byte => if is_lost { u8(0) } else { byte })
  }

  for i in 1..salvaged.lost.size {
    expect salvaged.lost[i - 1].last + 1 < salvaged.lost[i].first
  }
}

test "damage of any kind costs just the bands that it touches" (
  sample: Sample,
  band_height: SmallBandHeight,
  seed: u32,
) {
  picture = sample.with_dots().picture()
  bands = bands_of(picture, band_height)
  joins = List.filled_by(bands.size + 1, count => bands[..count].sum(band => band.size))
  var rng = random.new(seed)
  for first in Kind.all {
    var bytes = bands.join([]), kind = first
    for _ in 0..4 {
      damage(edit bytes, kind, joins, edit rng)
      expect_no_more_harm(picture, band_height, bytes)
      kind = Kind.all[rng.below(Kind.all.size)]
    }
  }
}

test "two bands that share a byte both survive" {
  for seed in 0..10_000 {
    picture = Sample { width: 40, height: 4, percent_black: 50, seed: u32(seed) }.picture()
    bands = bands_of(picture, 2)
    if bands[0].last() == bands[1].first() {
      expect_no_more_harm(picture, 2, bands[0] + bands[1][1..])
      return
    }
  }

  panic("no band ended with the byte that the next starts with")
}

// Returns a picture of 64 by 100 whose top half has these bytes among its coded dots. Decoding them
// gives such rows, unless the rows run out first, which depends on the bytes before them.
fn picture_that_spells(bytes: [u8]) -> Picture {
  var rng = random.new(1)
  for _ in 0..1000 {
    (rows, used) = decode_rows(64, 50, rng.bytes(100) + bytes + rng.bytes(1000)) else continue
    if used < 120 + bytes.size { continue }
    return Picture.of_bytes(64, 100, rows + rows) else panic("the size is right")
  }

  panic("no picture spelled them out")
}

test "dots that spell out a band aren't taken for one" {
  decoy = bands_of(pattern(), 4)[0]
  picture = picture_that_spells(decoy)
  var packed = pack(picture, 50)
  expect unpack(packed) == picture
  packed[0] = 0
  expect salvage(packed).lost == [RowRange { first: 0, last: 49 }]

  unbanded = pack(picture)
  expect unbanded.contains(decoy)
  expect salvage(unbanded + [0]) fails Damaged(:trailing_bytes)
}
