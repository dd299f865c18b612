// However a banded picture is damaged, no wrong row is given, and no band that survives is lost.

import crc
import random
import ../banded_layout { Edge }
import ../model { Decoded, decode_rows }
import ../woodcut { Damaged, Picture, RowRange, pack, salvage, unpack, unpack_strip }
import ./reading { read_by_rows }
import ./samples { Sample, SmallBandHeight, bands_of, lattice }

type Kind = flip | zero | drop | cut | insert_noise | repeat | move

// Damages a stretch of the data, which often starts or ends where a band did.
fn damage(edit bytes: List<u8>, kind: Kind, joins: [Int], edit rng: random.Rng) {
  places = List.filled_by(3, _ => {
    (if rng.below(2) == 0 { joins[rng.below(joins.size)] } else { rng.below(1 << 20) })
      % (bytes.size + 1)
  })

  (start, end, to) = (min(places[0], places[1]), max(places[0], places[1]), places[2])
  match kind {
    :flip => if to < bytes.size { bytes[to] ^= u8(1 + rng.below(255)) }
    :zero => bytes[start..end].fill(0)
    :drop => bytes.remove_range(start, end)
    :cut => bytes.truncate(end)
    :insert_noise => bytes = bytes[..to] + rng.bytes(rng.below(60)) + bytes[to..]
    :repeat => bytes = bytes[..to] + bytes[start..end] + bytes[to..]
    :move => bytes = bytes[start..end] + bytes[..start] + bytes[end..]
  }
}

fn expect_no_more_harm(picture: Picture, bands: [List<u8>], bytes: [u8]) {
  is_damaged = bytes != bands.join([])
  (rows, found) = read_by_rows(bytes, 7)
  expect picture.bytes.starts_with(rows) and (found is not none) == is_damaged
  expect (unpack(bytes) == picture) catch Damaged(failure) { found == failure }

  middle = picture.height / 2
  expect (unpack_strip(bytes, middle, middle).bytes == picture.row(middle)
      and not is_damaged) catch Damaged(failure) {
    found == failure
  }

  expect_survivors(picture, bands, bytes)
}

// Salvage gives the rows of just those bands that the bytes still have.
fn expect_survivors(picture: Picture, bands: [List<u8>], bytes: [u8]) {
  if not bands.any(real => bytes.contains(real[..48])) {
    expect salvage(bytes) fails Damaged(_)
    return
  }

  (salvaged, band_height) = (salvage(bytes), banded_layout.read_header(bands[0]).bottom.y)
  expect salvaged.is_damaged == (bytes != bands.join([]))
  expect (salvaged.picture.width, salvaged.picture.height) == (picture.width, picture.height)
  for y in 0..picture.height {
    is_lost = salvaged.lost.any(range => range.first <= y <= range.last)
    expect is_lost == not bytes.contains(bands[y / band_height])
    expect salvaged.picture.row(y) == picture.row(y).map(byte => if is_lost { u8(0) } else { byte })
  }

  for i in 1..salvaged.lost.size {
    expect salvaged.lost[i - 1].last + 1 < salvaged.lost[i].first
  }
}

// Calls `check` with the bands after each kind of damage, and after some more on top of that.
fn with_each_damage<E>(bands: [List<u8>], edit rng: random.Rng, check: fn([u8]) fails E) {
  joins = List.filled_by(bands.size + 1, count => bands[..count].sum(real => real.size))
  for first in Kind.all {
    var bytes = bands.join([]), kind = first
    for _ in 0..4 {
      damage(edit bytes, kind, joins, edit rng)
      check(bytes)
      kind = Kind.all[rng.below(Kind.all.size)]
    }
  }
}

test "damage of any kind costs just the bands that it touches" (
  sample: Sample,
  band_height: SmallBandHeight,
  seed: u32,
) {
  picture = sample.with_dots().picture()
  bands = bands_of(picture, band_height)
  var rng = random.new(seed)
  with_each_damage(bands, edit rng, bytes => expect_no_more_harm(picture, bands, bytes))
}

test "two bands that share a byte both survive" {
  for seed in 0..10_000 {
    picture = Sample { width: 40, height: 4, percent_black: 50, seed: u32(seed) }.picture()
    bands = bands_of(picture, 2)
    if bands[0].last() == bands[1].first() {
      expect_no_more_harm(picture, bands, bands[0] + bands[1][1..])
      return
    }
  }

  panic("no band ended with the byte that the next starts with")
}

// Returns a picture of 64 by 100 whose top half has these bytes among its coded dots. Decoding them
// gives such rows, unless the rows run out first, which depends on the bytes before them.
fn picture_that_spells(bytes: [u8]) -> Picture {
  var rng = random.new(1)
  for _ in 0..1000 {
    Decoded { rows, used, .. } =
      decode_rows(64, 50, rng.bytes(100) + bytes + rng.bytes(1000)) else continue
    if used < 120 + bytes.size { continue }
    return Picture.of_bytes(64, 100, rows + rows) else panic("the size is right")
  }

  panic("no picture spelled them out")
}

test "dots that spell out a band aren't taken for one" {
  decoy = bands_of(lattice(), 4)[0]
  picture = picture_that_spells(decoy)
  var packed = pack(picture, 50)
  expect unpack(packed) == picture
  packed[0] = 0
  expect salvage(packed).lost == [RowRange { first: 0, last: 49 }]

  unbanded = pack(picture)
  expect unbanded.contains(decoy)
  expect salvage(unbanded + [0]) fails Damaged(:trailing_bytes)
}

// Returns a band's bytes, with a body that starts as the next band's fields do. It may name any
// size and any rows, and passes every check if that body happens to decode to them.
fn false_band_over(next: [u8], body_size: Size, edit rng: random.Rng) -> List<u8> {
  Edge { width, height, .. } = banded_layout.read_header(next).top
  top = Edge {
    width: if rng.below(4) == 0 { 1 + rng.below(40) } else { width },
    height,
    y: rng.below(2) * rng.below(height),
    checksum: 0,
  }

  (body, count) = (next[4..4 + body_size], 1 + rng.below(2) * rng.below(height - top.y))
  rows = decode_rows(top.width, count, body)?.rows else []
  banded_layout.write(top, Edge { ..top, y: top.y + count, checksum: crc.crc32(0, rows) }, body)
}

// Finding dots for a given body takes a long search, so this just writes it into a band. That band
// then passes its checksums, but its rows are lost. chosen_dots.tests has real dots.
test "a false band that overlaps a whole one costs no other rows" (sample: Sample, seed: u32) {
  picture = Sample { ..sample.with_dots(), height: 12 }.picture()
  var rng = random.new(seed)
  bands = bands_of(picture, 1 + rng.below(6))
  number = rng.below(bands.size - 1)
  (header, next) = (banded_layout.read_header(bands[number]), bands[number + 1])
  false_band = false_band_over(next, [8, 40, rng.below(41)][rng.below(3)], edit rng)

  var written = copy bands
  written[number] = banded_layout.write(header.top, header.bottom, false_band[4..44])
  expect written.join([]).contains(false_band)

  with_each_damage(written, edit rng, bytes => {
    // Nothing shows that it's false once both of the bands that it overlaps are damaged.
    for at in 0..bytes.size {
      if not bytes[at..].starts_with(false_band[..48]) { continue }
      is_over_whole_band =
        bytes[..at + 44].ends_with(written[number]) or bytes[at + 44..].starts_with(next)
      if not is_over_whole_band { return }
    }

    if bands.any(real => bytes.contains(real)) { expect_survivors(picture, bands, bytes) }
  })

  // These each leave one of the two whole, and the false band at an end of the data.
  expect_survivors(picture, bands, false_band[..44] + bands[number + 1..].join([]))
  if number > 0 {
    expect_survivors(picture, bands, written[..=number].join([]) + false_band[44..])
  }
}
