// Unpacks a picture a row at a time.

import streams
import system
import ./coder { Decoder, Input, window_size }
import ./container { Checksums, Damaged, header_size, trailer_size }
import ./format { Unpacking }
import ./model { Model }
import ./picture { Side, row_size }

// A row is decoded in stretches of this many of its bytes. Before each, enough input is read for
// the costliest dots there could be, so this sets how far ahead an Unpacker reads: 16 KB.
const stretch_size = 256

// The picture's rows would take more than `max_bytes`.
pub data TooLarge { width: Side, height: Side, max_bytes: Size }

pub TooLarge is Shown {
  fn text(self) -> Text {
    "a picture of {@width} by {@height} dots takes more than max_bytes, which is {@max_bytes}"
  }
}

// How many bytes come before the first dot can be decoded.
pub const start_size = header_size + window_size

// Returns the width, the height and a decoder, from the bytes that packed data starts with.
pub fn read_start(bytes: [u8], max_bytes: Size) -> (Side, Side, Decoder) fails Damaged | TooLarge {
  claim if fails Damaged(damage) {
    format.damage_in(bytes) == damage and (damage != :truncated or bytes.size < start_size)
  }

  claim (fails TooLarge)
    == (container.damage_in_header(bytes) is none and container.size_in(bytes) > max_bytes)
  claim if succeeds {
    bytes.size >= start_size and container.damage_in_header(bytes) is none
  }

  claim if succeeds {
    result.0 == container.width_in(bytes) and result.1 == container.height_in(bytes)
  }

  claim if succeeds {
    result.2.reader(bytes[24..]) == Unpacking.at_first(bytes[16..]).reader
  }

  (width, height) = container.read_header(bytes)
  if row_size(width) * height > max_bytes { fail TooLarge { width, height, max_bytes } }
  number = bytes.be64(header_size) else fail Damaged.truncated
  prove bytes[16..][..8] == bytes[16..24] and number == big_endian(bytes[16..24])
  (width, height, Decoder.new(number))
}

// An Unpacker gets the packed data from a `source`, which returns the next piece, of any size, or
// none at the end. As in std/streams, an empty piece isn't the end, and the source is asked again.
// Pass the same source to every call. An Unpacker holds only three rows, the estimates and a little
// of the input.
pub unique type Unpacker {
  pub readonly width: Side,
  pub readonly height: Side,
  pub readonly rows_read: Side,
  input: streams.Buffer,
  model: Model,
  decoder: Decoder,
  checksums: Checksums,
  damage: Damaged?,
} where rows_read <= height
  claim @model.width == @width and @model.row.size <= row_size(@width)
  // Once it has found damage, nothing about it changes.
  claim every pub method {
    if old @damage is not none { identical(self, old self) }
  }

// Reads the picture's size, and refuses one whose rows would take more than `max_bytes` in all.
pub fn Unpacker.open<E>(
  source: fn() -> List<u8>? fails E,
  max_bytes: Size = system.default_decode_limit,
) -> Unpacker fails Damaged | TooLarge | E {
  var input = streams.Buffer.new()
  _ = input.fill(start_size, source)
  (width, height, decoder) = read_start(input.buffered(), max_bytes)
  var unpacker = Unpacker {
    width,
    height,
    rows_read: 0,
    input,
    model: Model.new(width),
    decoder,
    checksums: Checksums.new(),
    damage: none,
  }

  unpacker.consume(start_size)

  // The trailer is checked right after the last dot, and this picture has none.
  if width == 0 or height == 0 { unpacker.check_trailer(source) }
  unpacker
}

// Returns the next row down, or none after the last.
//
// The checksums come at the end, and are checked before the last row is returned. So don't trust
// any of the rows until you have them all. Once this has failed with Damaged, it always will. If
// `source` fails, nothing is lost, and the call can be repeated.
pub fn Unpacker.next_row<E>(edit self, source: fn() -> List<u8>? fails E) -> List<u8>?
    fails Damaged | E {
  claim if succeeds and result is some(row) {
    row.size == row_size(@width) and @rows_read == old @rows_read + 1
  }

  claim if succeeds and result is none { @rows_read == old @rows_read == @height }

  // Damage is remembered, and from then on every call fails in the same way.
  claim if fails Damaged(damage) { @damage == damage }
  claim if old @damage is some(damage) { fails Damaged(again) and again == damage }

  if @damage is some(damage) { fail damage }
  if @rows_read == @height { return none }

  size = row_size(@width)
  while @model.row.size < size {
    decreases size - @model.row.size

    stretch = min(size - @model.row.size, stretch_size)
    _ = @input.fill(8 * stretch * window_size, source)
    @decode_to(@model.row.size + stretch)
  }

  if @width > 0 and @rows_read == @height - 1 { @check_trailer(source) }
  row = copy @model.row
  @model.start_row()
  @rows_read += 1
  row
}

// Decodes the current row until it has `end` bytes. The input has to be buffered already.
fn Unpacker.decode_to(edit self, end: Size) fails Damaged {
  require @model.row.size <= end <= row_size(@width)

  claim if succeeds { @model.row.size == end }

  var input = Input { bytes: @input.buffered(), used: 0 }
  @model.decode_to(end, edit @decoder, edit input) catch _ { fail @refuse(:truncated) }
  @consume(input.used)
  if end == row_size(@width) { @checksums.add_rows(@model.row) }
}

fn Unpacker.consume(edit self, size: Size) {
  proved require size <= @input.size()

  @checksums.add_packed(@input.buffered()[..size])
  @input.skip(size)
}

fn Unpacker.check_trailer<E>(edit self, source: fn() -> List<u8>? fails E) fails Damaged | E {
  _ = @input.fill(trailer_size + 1, source)  // One more byte shows whether the data ends there.
  if @checksums.damage_in(@input.buffered()) is some(damage) { fail @refuse(damage) }
}

// Remembers the damage for later calls, and returns it.
fn Unpacker.refuse(edit self, damage: Damaged) -> Damaged {
  @damage = damage
  damage
}
