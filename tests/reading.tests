// Unpacks data whole or a row at a time, for tests that compare the two.

import system { no_limit }
import ../woodcut { Damaged, Picture, Unpacker, unpack }

pub type PieceSize = Int where 1 <= it <= 50

pub fn next_piece(bytes: [u8], edit at: Size, size: Size) -> List<u8>? {
  if at == bytes.size { return none }
  piece = copy bytes[at..].first_items(size)
  at += piece.size
  piece
}

// Returns the picture that an Unpacker gives. Its rows are also added to `given` as they come, so
// that the caller has them even if this fails.
pub fn unpack_by_rows(
  bytes: [u8],
  max_bytes: Size,
  piece_size: Size,
  edit given: List<u8>,
) -> Picture {
  var at: Size = 0, count = 0
  var rows = Unpacker.open(() => next_piece(bytes, edit at, piece_size), max_bytes)
  while rows.next_row(() => next_piece(bytes, edit at, piece_size)) is some(row) {
    count += 1
    given.extend(row)
  }

  expect count == rows.height
  Picture.of_bytes(rows.width, rows.height, given) else panic("every row has been read")
}

// Returns the rows that an Unpacker gives, one after another, and the damage that it then reports.
pub fn read_by_rows(bytes: [u8], piece_size: Size) -> (List<u8>, Damaged?) {
  var given = List<u8>()
  _ = unpack_by_rows(bytes, no_limit, piece_size, edit given) catch Damaged(damage) {
    return (given, damage)
  }

  (given, none)
}

// Unpacking whole and a row at a time have to find the same damage, however the bytes arrive.
pub fn damage_in(bytes: [u8]) -> Damaged? {
  damage = damage_in_whole(bytes)
  for piece_size in [7, 1 << 16] { expect read_by_rows(bytes, piece_size).1 == damage }
  damage
}

fn damage_in_whole(bytes: [u8]) -> Damaged? {
  _ = unpack(bytes) catch Damaged(damage) { return damage }
  none
}
