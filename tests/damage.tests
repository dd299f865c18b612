import streams
import ../woodcut { Damaged, Picture, Unpacker, pack, unpack }
import ./plain
import ./samples { Sample }

fn small_picture() -> Picture {
  (width, height, percent_black) = each((13, 9, 30), (20, 12, 0), (1, 1, 100), (0, 3, 0), (3, 0, 0))
  Sample { width, height, percent_black, seed: 1 }.picture()
}

// Unpacking whole and a row at a time have to find the same damage.
fn damage_in(bytes: [u8]) -> Damaged? {
  damage = damage_in_whole(bytes)
  expect damage_in_rows(bytes) == damage
  damage
}

fn damage_in_rows(bytes: [u8]) -> Damaged? {
  var at: Size = 0
  var rows = Unpacker.open(() => streams.next_from(bytes, edit at)) catch Damaged(damage) {
    return damage
  }

  for _ in 0..rows.height {
    _ = rows.next_row(() => streams.next_from(bytes, edit at)) catch damage { return damage }
  }

  none
}

fn damage_in_whole(bytes: [u8]) -> Damaged? {
  _ = unpack(bytes) catch Damaged(damage) { return damage }
  none
}

// Returns a header that passes its checksum.
fn header(width: u32, height: u32) -> List<u8> {
  sizes = concat(["WCT1", width.be_bytes(), height.be_bytes()])
  sizes + plain.checksum(sizes)
}

test "data that's cut short anywhere is truncated" (sample: Sample) {
  packed = pack(sample.picture())
  for size in 0..packed.size { expect damage_in(packed[..size]) == :truncated }
}

test "every flipped bit is reported" {
  packed = pack(small_picture())
  for at in 0..packed.size {
    for bit in 0..8 {
      var damaged = copy packed
      damaged[at] ^= u8(1) << bit
      damage = damage_in(damaged)
      if at < 4 {
        expect damage == :bad_signature
      } else if at < 16 or at >= packed.size - 8 {
        expect damage == :bad_checksum
      } else {
        expect damage is not none
      }
    }
  }
}

test "a lost or an extra byte is reported" {
  packed = pack(small_picture())
  for at in 0..packed.size {
    expect damage_in(packed[..at] + packed[at + 1..]) is not none
    expect damage_in(concat([packed[..at], [packed[at]], packed[at..]])) is not none
  }
}

test "data after the end is reported" (sample: Sample, extra: u8) {
  expect damage_in(pack(sample.picture()) + [extra]) == :trailing_bytes
}

test "the wrong dots are reported, even if the packed bytes pass their checksum" {
  white = pack(Picture.blank(1, 1))
  black = pack(Picture.drawn(1, 1, (_, _) => true))
  mixed = black[..24] + white[24..28]
  expect damage_in(mixed + plain.checksum(mixed)) == :bad_checksum
}

test "other kinds of data are refused" {
  expect damage_in("P4\n8 1\nU") == :bad_signature
  expect damage_in("WCT2") == :bad_signature
}

test "a good header before arbitrary bytes is damaged" (width: u8, height: u8, rest: List<u8>) {
  expect damage_in(header(width, height) + rest) is not none
}

test "a forged size takes only the work that its bytes pay for" {
  (width, height) = each((u32.max_value(), u32(1000)), (u32(1), u32.max_value()))
  expect damage_in(header(width, height) + List.filled(9, each(u8(0), 0x55, 0xff))) == :truncated
}
