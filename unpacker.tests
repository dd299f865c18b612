import random
import streams
import ./picture { Picture }
import ./tests/reading { PieceSize, next_piece }
import ./tests/samples { Sample, SmallBandHeight, bands_of }
import ./woodcut { BandHeight, Packer, pack }

data Hiccup {}

// A source that gives its bytes in pieces, with an empty piece and a failure before each.
type Trickle {
  bytes: List<u8>,
  piece_size: Size,
  at: Size = 0,
  calls: Size = 0,
  can_fail: Bool = false,
}

fn Trickle.next(edit self) -> List<u8>? {
  @calls += 1
  if @calls % 3 == 1 { return some([]) }
  if @calls % 3 == 2 and @can_fail { fail Hiccup {} }
  next_piece(@bytes, edit @at, @piece_size)
}

fn expect_rows_from_trickle(picture: Picture, piece_size: Size, band_height: BandHeight? = none) {
  var source = Trickle { bytes: pack(picture, band_height), piece_size }
  var rows = Unpacker.open(() => source.next())
  source.can_fail = true  // Only `next_row` can be repeated after a failure.
  expect (rows.width, rows.height) == (picture.width, picture.height)
  for y in 0..picture.height {
    loop {
      row = rows.next_row(() => source.next()) catch Hiccup(_) { continue }
      expect row == some(copy picture.row(y))
      break
    }
  }

  expect rows.next_row(() => source.next()) is none
}

fn noise(width: Side, height: Side) -> Picture {
  var rng = random.new(1)
  Picture.of_bytes(width, height, rng.bytes(row_size(width) * height))
    else panic("the size is right")
}

test "rows come back from a source that trickles and fails" (sample: Sample, size: PieceSize) {
  expect_rows_from_trickle(sample.picture(), size)
}

test "a banded picture's rows come back from a source that trickles and fails" (
  sample: Sample,
  size: PieceSize,
  band_height: SmallBandHeight,
) {
  expect_rows_from_trickle(sample.picture(), size, band_height)
}

test "a source can fail in the middle of a long row" {
  expect_rows_from_trickle(noise(4100, 40), 100)
}

test "an Unpacker reads at most 16 KB ahead, and to the end before its last row" {
  picture = noise(4100, 60)
  var source = Trickle { bytes: pack(picture), piece_size: 100 }
  var rows = Unpacker.open(() => source.next())

  // The decoder always holds eight bytes more than the encoder had written by the same dot.
  var packer = Packer.new(4100, 60), needed = 8
  for y in 0..60 {
    expect rows.next_row(() => source.next()) == some(copy picture.row(y))
    needed += packer.add_row(picture.row(y)).size
    expect source.at < needed + 16_384 + source.piece_size
  }

  expect source.at == source.bytes.size > 30_000
}

test "with bands, an Unpacker reads no further than the band of the row that it returns" {
  picture = noise(100, 25)
  bands = bands_of(picture, 10)
  var source = Trickle { bytes: bands.join([]), piece_size: 1 }
  var rows = Unpacker.open(() => source.next())
  for y in 0..25 {
    expect rows.next_row(() => source.next()) == some(copy picture.row(y))
    expect source.at == bands[..y / 10 + 1].sum(bytes => bytes.size)
  }
}

test "a source's failure reaches the caller of `open`" {
  var source = Trickle { bytes: pack(noise(8, 8)), piece_size: 5, can_fail: true }
  expect Unpacker.open(() => source.next()) fails Hiccup {}
}

test "after a source fails in the header, `open` works on one that starts again" {
  packed = pack(Picture.blank(9, 5))
  var at: Size = 0
  expect Unpacker.open(
    () => some(streams.next_from(packed[..10], edit at) else fail Hiccup {})
  ) fails Hiccup {}
  expect at == 10

  at = 0
  var rows = Unpacker.open(() => streams.next_from(packed, edit at))
  for _ in 0..5 {
    expect rows.next_row(() => streams.next_from(packed, edit at)) == some([0, 0])
  }

  expect rows.next_row(() => streams.next_from(packed, edit at)) is none
}

test "a picture with no width has empty rows" {
  packed = pack(Picture.blank(0, 2))
  var at: Size = 0
  var rows = Unpacker.open(() => streams.next_from(packed, edit at))
  for _ in 0..2 {
    expect rows.next_row(() => streams.next_from(packed, edit at)) == some([])
  }

  expect rows.next_row(() => streams.next_from(packed, edit at)) is none
}

test "damaged data never yields its last row, however often it's asked" {
  (packed, bands) = (pack(noise(40, 2)), bands_of(noise(40, 2), 1))
  (bytes, damage) = each(
    (copy packed[..31], Damaged.truncated),
    (copy packed[..packed.size - 1], Damaged.truncated),
    (packed[..packed.size - 1] + [~packed[packed.size - 1]], Damaged.bad_checksum),
    (packed + [0], Damaged.trailing_bytes),
    (copy bands[0], Damaged.truncated),
    (bands[0] + bands[0], Damaged.bad_checksum),
    (bands.join([]) + [0], Damaged.trailing_bytes),
  )

  var at: Size = 0
  var rows = Unpacker.open(() => streams.next_from(bytes, edit at))
  expect rows.next_row(() => streams.next_from(bytes, edit at)) is not none
  for _ in 0..3 {
    _ = rows.next_row(() => streams.next_from(bytes, edit at)) catch failure {
      expect failure == damage
      continue
    }

    panic("the damage wasn't reported")
  }
}
