import codec
import ../woodcut { Damaged, Picture, TooLarge, Unpacker, pack, unpack }
import ./samples { PieceSize, Sample, next_piece }

type Outcome = unpacked(Picture) | damaged(Damaged) | too_large(TooLarge)

// Unpacking whole and a row at a time have to end in the same way.
fn outcome(bytes: [u8], max_bytes: Size, piece_size: Size) -> Outcome {
  whole = outcome_of(() => unpack(bytes, max_bytes))
  expect outcome_of(() => unpack_in_pieces(bytes, max_bytes, piece_size)) == whole
  whole
}

fn outcome_of(unpacking: fn() -> Picture fails Damaged | TooLarge) -> Outcome {
  Outcome.unpacked(unpacking()) catch e {
    match e {
      Damaged(damage) => :damaged(damage)
      TooLarge(size) => :too_large(size)
    }
  }
}

fn unpack_in_pieces(bytes: [u8], max_bytes: Size, piece_size: Size) -> Picture {
  var at: Size = 0, found = List<u8>()
  var rows = Unpacker.open(() => next_piece(bytes, edit at, piece_size), max_bytes)
  while rows.next_row(() => next_piece(bytes, edit at, piece_size)) is some(row) {
    found.extend(row)
  }

  Picture.of_bytes(rows.width, rows.height, found) else panic("every row has been read")
}

test "a picture that just fits the limit comes back" (sample: Sample, piece_size: PieceSize) {
  picture = sample.picture()
  expect outcome(pack(picture), picture.bytes.size, piece_size) == :unpacked(picture)
}

test "one that's a byte over is too large as soon as its header is whole" (
  sample: Sample,
  piece_size: PieceSize,
) {
  picture = sample.picture()
  max_bytes = Size.of(picture.bytes.size - 1) else return
  refusal = TooLarge { width: sample.width, height: sample.height, max_bytes }
  packed = pack(picture)
  for size in 0..=packed.size {
    expected: Outcome = if size < 16 { :damaged(:truncated) } else { :too_large(refusal) }
    expect outcome(packed[..size], max_bytes, piece_size) == expected
  }
}

test "a damaged size is damage, and not a picture that's too large" {
  var packed = pack(Picture.blank(9, 5))
  packed[each(4..12)] ^= 0x80
  expect outcome(packed, 10, 7) == :damaged(:bad_checksum)
}

type Limit = Int where 0 <= it <= 30

test "no caller gets more rows or more bytes than its limit" (sample: Sample, max_bytes: Limit) {
  packed = pack(Sample { ..sample, width: each(0, 1, sample.width) }.picture())
  if outcome(packed, max_bytes, 7) is :unpacked(picture) {
    expect picture.height <= max_bytes and picture.bytes.size <= max_bytes
  }
}

// Returns a packed picture of 0 by 4294967295.
fn tallest_with_no_width() -> List<u8> {
  codec.from_hex("5743543100000000ffffffff2b92d842000000000000000000000000bf9d33bb")
    else panic("it's hex")
}

test "32 bytes can't get four billion empty rows past a limit" {
  packed = tallest_with_no_width()
  refusal = TooLarge { width: 0, height: 0xffff_ffff, max_bytes: 1000 }
  var at: Size = 0
  expect Unpacker.open(() => next_piece(packed, edit at, 7), 1000) fails TooLarge { .. }
  expect outcome(packed, 1000, 7) == :too_large(refusal)
}
