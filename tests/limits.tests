import codec
import system { no_limit }
import ../woodcut { Damaged, Picture, Side, TooLarge, Unpacker, pack, unpack }
import ./reading { PieceSize, next_piece, unpack_by_rows }
import ./samples { Sample, SmallBandHeight, lattice }

type Outcome = unpacked(Picture) | damaged(Damaged) | too_large(TooLarge)

// Unpacking whole and a row at a time have to end in the same way.
fn outcome(bytes: [u8], max_bytes: Size, piece_size: Size) -> Outcome {
  whole = outcome_of(() => unpack(bytes, max_bytes))
  var given = List<u8>()
  expect outcome_of(() => unpack_by_rows(bytes, max_bytes, piece_size, edit given)) == whole
  whole
}

// The same, for data that an Unpacker has to refuse before it's asked for a row.
fn refusal_at_open(bytes: [u8], max_bytes: Size) -> Outcome {
  var at: Size = 0
  expect Unpacker.open(() => next_piece(bytes, edit at, 7), max_bytes) fails
  outcome(bytes, max_bytes, 7)
}

fn too_large(width: Side, height: Side, max_bytes: Size) -> Outcome {
  :too_large(TooLarge { width, height, max_bytes })
}

fn outcome_of(unpacking: fn() -> Picture fails Damaged | TooLarge) -> Outcome {
  Outcome.unpacked(unpacking()) catch e {
    match e {
      Damaged(damage) => :damaged(damage)
      TooLarge(size) => :too_large(size)
    }
  }
}

// Tries the sample with no width and with one dot's, as well as with its own.
fn in_each_width(sample: Sample) -> Picture {
  Sample { ..sample, width: each(0, 1, sample.width) }.picture()
}

fn least_limit(picture: Picture) -> Size {
  if picture.width == 0 { picture.height } else { picture.bytes.size }
}

test "a picture that just fits the limit comes back" (sample: Sample, piece_size: PieceSize) {
  picture = in_each_width(sample)
  expect outcome(pack(picture), least_limit(picture), piece_size) == :unpacked(picture)
}

test "a picture that's a byte over the limit is too large as soon as its header is whole" (
  sample: Sample,
  piece_size: PieceSize,
) {
  picture = in_each_width(sample)
  max_bytes = Size.of(least_limit(picture) - 1) else return
  refusal = TooLarge { width: picture.width, height: picture.height, max_bytes }
  packed = pack(picture)
  for size in 0..=packed.size {
    expected: Outcome = if size < 16 { :damaged(:truncated) } else { :too_large(refusal) }
    expect outcome(packed[..size], max_bytes, piece_size) == expected
  }
}

test "a damaged size is damage, and not a picture that's too large" {
  var packed = pack(Picture.blank(9, 5))
  packed[each(4..12)] ^= 0x80
  expect outcome(packed, 10, 7) == :damaged(:bad_checksum)
}

type Limit = Int where 0 <= it <= 30

test "no caller gets more rows or more bytes than its limit" (sample: Sample, max_bytes: Limit) {
  if outcome(pack(in_each_width(sample)), max_bytes, 7) is :unpacked(picture) {
    expect picture.height <= max_bytes and picture.bytes.size <= max_bytes
  }
}

// Returns a packed picture of 0 by 4294967295.
fn tallest_with_no_width() -> List<u8> {
  codec.from_hex("5743543100000000ffffffff2b92d842000000000000000000000000bf9d33bb")
    else panic("it's hex")
}

test "32 bytes can't get four billion empty rows past a limit" {
  expect refusal_at_open(tallest_with_no_width(), 1000) == too_large(0, 0xffff_ffff, 1000)
}

test "with no limit, four billion empty rows are accepted at once" {
  packed = tallest_with_no_width()
  expect unpack(packed) == Picture.blank(0, 0xffff_ffff)

  var at: Size = 0
  var rows = Unpacker.open(() => next_piece(packed, edit at, 7))
  expect (rows.width, rows.height) == (0, 0xffff_ffff)
  expect rows.next_row(() => next_piece(packed, edit at, 7)) == some([])
}

test "empty rows count against the limit once the header is intact, and before any later damage" {
  var packed = tallest_with_no_width()
  expect refusal_at_open(packed[..15], 1000) == :damaged(:truncated)
  expect refusal_at_open(packed[..16], 1000) == too_large(0, 0xffff_ffff, 1000)
  expect refusal_at_open(packed + [0], 1000) == too_large(0, 0xffff_ffff, 1000)
  expect refusal_at_open(packed[..16], no_limit) == :damaged(:truncated)
  expect refusal_at_open(packed + [0], no_limit) == :damaged(:trailing_bytes)

  packed[8] = 0xfe
  expect refusal_at_open(packed, 1000) == :damaged(:bad_checksum)
}

test "a row counts against the limit as its bytes, or as one if it has none" {
  (width, height, limit) =
    each((0, 1, 1), (0, 1000, 1000), (1, 1000, 1000), (8, 1000, 1000), (9, 5, 10))
  picture = Picture.blank(width, height)
  expect outcome(pack(picture), limit, 7) == :unpacked(picture)
  expect refusal_at_open(pack(picture), limit - 1) == too_large(width, height, limit - 1)
}

test "a picture with no height passes any limit, however wide it is" {
  picture = Picture.blank(each(0, 0xffff_ffff), 0)
  expect outcome(pack(picture), 0, 7) == :unpacked(picture)
}

test "a banded picture is refused just when it's over the limit" (
  sample: Sample,
  band_height: SmallBandHeight,
) {
  picture = in_each_width(sample)
  packed = pack(picture, band_height)
  expect outcome(packed, least_limit(picture), 7) == :unpacked(picture)

  max_bytes = Size.of(least_limit(picture) - 1) else return
  expect refusal_at_open(packed, max_bytes) == too_large(picture.width, picture.height, max_bytes)
}

test "the limit counts all of a banded picture's rows, as soon as its first header is whole" {
  packed = pack(lattice(), 32)
  expect outcome(packed, 800, 7) == :unpacked(lattice())
  expect refusal_at_open(packed, 799) == too_large(64, 100, 799)
  expect refusal_at_open(packed[..48], 799) == too_large(64, 100, 799)
  expect refusal_at_open(packed[..47], 799) == :damaged(:truncated)

  no_width = pack(Picture.blank(0, 0xffff_ffff), band_height: 1)
  expect refusal_at_open(no_width, 1000) == too_large(0, 0xffff_ffff, 1000)
}
