// Unpacks a picture a row at a time.

import system
import ./coder { Decoder, Input, window_size }
import ./container { Damaged, TooLarge, header_size }
import ./format { Unpacking }
import ./intake { Intake }
import ./model { Model }
import ./picture { Side, row_size }

// A row is decoded in stretches of this many of its bytes. Before each, enough input is read for
// the costliest dots there could be, so this sets how far ahead an Unpacker reads: 16 KB.
const stretch_size = 256

// How many bytes come before the first dot can be decoded.
pub const start_size = header_size + window_size

// Returns the width, the height and a decoder, from the bytes that packed data starts with.
pub fn read_start(bytes: [u8], max_bytes: Size) -> (Side, Side, Decoder) fails Damaged | TooLarge {
  claim if fails Damaged(damage) {
    format.damage_in(bytes) == damage and (damage != :truncated or bytes.size < start_size)
  }

  claim (fails TooLarge) == container.is_too_large(bytes, max_bytes)
  claim if succeeds {
    bytes.size >= start_size and container.damage_in_header(bytes) is none
  }

  claim if succeeds {
    result.0 == container.width_in(bytes) and result.1 == container.height_in(bytes)
  }

  claim if succeeds {
    result.2.reader(bytes[24..]) == Unpacking.at_first(bytes[16..]).reader
  }

  (width, height) = container.read_header(bytes)
  container.check_limit(width, height, max_bytes)
  number = bytes.be64(header_size) else fail Damaged.truncated
  prove bytes[16..][..8] == bytes[16..24] and number == big_endian(bytes[16..24])
  (width, height, Decoder.new(number))
}

// An Unpacker gets the packed data from a `source`, which returns the next piece, of any size, or
// none at the end. As in std/streams, an empty piece isn't the end, and the source is asked again.
// Pass the same source to every call. An Unpacker holds only three rows, the estimates and a little
// of the input.
pub unique type Unpacker {
  pub readonly width: Side,
  pub readonly height: Side,
  pub readonly rows_read: Side,
  intake: Intake,
  model: Model,
  decoder: Decoder,
  damage: Damaged?,
} where rows_read <= height
  claim @model.width == @width
  claim if @damage is some(damage) { @intake.shows(damage) } else { @is_on_track() }
  // Once it has found damage, nothing about it changes.
  claim every pub method {
    if old @damage is not none { identical(self, old self) }
  }

// It has read just what the format says, and if it has read every dot, the data is whole.
spec fn Unpacker.is_on_track(self) -> Bool {
  consumed = @intake.consumed
  is_row_done = @model.row.size == row_size(@width)
  format.is_reached(consumed, @rows_read, @model.unpacking(@decoder, []))
    and (@width, @height) == (container.width_in(consumed), container.height_in(consumed))
    and @intake.rows == @returned() + (if is_row_done { @model.row } else { [] })
    and (@width > 0 and @rows_read < @height
      or @intake.is_whole() and format.ends_dots(consumed, @intake.rows) and @model.row.size == 0)
}

// Returns the rows that `next_row` has returned, one after another.
internal spec fn Unpacker.returned(self) -> [u8] { format.rows_above(@intake.consumed, @rows_read) }

// Returns all that the source has given.
internal spec fn Unpacker.received(self) -> [u8] { @intake.received() }

internal spec fn Unpacker.is_sound(self) -> Bool { @damage is none }

internal spec fn Unpacker.has_source_ended(self) -> Bool { @intake.has_ended }

// Reads the picture's size, and refuses one whose rows would take more than `max_bytes` in all.
// Each row counts as at least one byte. With no limit, a picture with no width may have billions of
// empty rows. Its data is checked here, so those needn't be read.
//
// If `source` fails, this passes its failure on, and what had been read is lost. To try again, use
// a source that starts from the first byte.
pub fn Unpacker.open<E>(
  source: fn() -> List<u8>? fails E,
  max_bytes: Size = system.default_decode_limit,
) -> Unpacker fails Damaged | TooLarge | E {
  claim if succeeds {
    result.is_sound()
      and result.rows_read == 0
      and row_size(result.width) * result.height <= max_bytes
      and result.height <= max_bytes
  }

  claim if succeeds and (result.width == 0 or result.height == 0) {
    result.has_source_ended() and format.damage_in(result.received()) is none
  }

  // The bytes are gone if this fails, so it's `read_opening` that says when it may.
  claim before read_opening(_, _, limit) { limit == max_bytes }
  claim read_opening.calls.size == 1 and succeeds == (read_opening returned _)

  var intake = Intake.new()
  (width, height, decoder) = read_opening(edit intake, source, max_bytes)
  Unpacker { width, height, rows_read: 0, intake, model: Model.new(width), decoder, damage: none }
}

// Consumes all that comes before the first dot.
fn read_opening<E>(
  edit intake: Intake,
  source: fn() -> List<u8>? fails E,
  max_bytes: Size,
) -> (Side, Side, Decoder) fails Damaged | TooLarge | E {
  proved require intake.consumed == [] and intake.rows == []
  claim if fails Damaged(damage) { intake.shows(damage) }
  claim if fails Damaged(_) or fails TooLarge(_) {
    (fails TooLarge) == container.is_too_large(intake.received(), max_bytes)
  }

  claim if succeeds { intake.rows == [] and intake.consumed.size == 24 }
  claim if succeeds {
    row_size(result.0) * result.1 <= max_bytes and result.1 <= max_bytes
  }

  claim if succeeds {
    result.0 == container.width_in(intake.consumed)
      and result.1 == container.height_in(intake.consumed)
  }

  claim if succeeds {
    result.2.reader([]) == Unpacking.at_first(intake.consumed[16..]).reader
  }

  claim if succeeds {
    format.is_reached(intake.consumed, 0, Unpacking.at_first(intake.consumed[16..]))
  }

  claim if succeeds and (result.0 == 0 or result.1 == 0) {
    intake.is_whole() and format.ends_dots(intake.consumed, [])
  }

  intake.fill(start_size, source)
  (width, height, decoder) = read_start(intake.buffered(), max_bytes)
  proof format.the_start_is_read(intake.buffered())
  intake.consume(start_size)

  // The trailer is checked right after the last dot, and this picture has none.
  if width == 0 or height == 0 {
    if intake.damage_at_end(source) is some(damage) { fail damage }
  }

  (width, height, decoder)
}

// Returns the next row down, or none after the last.
//
// The checksums come at the end, and are checked before the last row is returned. So don't trust
// any of the rows until you have them all. Once this has failed with Damaged, it always will. If
// `source` fails, nothing is lost, and the call can be repeated.
pub fn Unpacker.next_row<E>(edit self, source: fn() -> List<u8>? fails E) -> List<u8>?
    fails Damaged | E {
  claim @width == old @width and @height == old @height
  claim (old self).received().is_prefix_of(@received())
  claim if succeeds {
    @width == container.width_in(@received()) and @height == container.height_in(@received())
  }

  claim if succeeds and result is some(row) {
    row.size == row_size(@width)
      and @rows_read == old @rows_read + 1
      and @returned() == (old self).returned() + row
  }

  claim if succeeds and result is none {
    @rows_read == old @rows_read == @height and @returned() == (old self).returned()
  }

  // The last row only comes once the source has ended, and only if the data is whole.
  claim if succeeds and @rows_read == @height {
    @has_source_ended()
      and format.damage_in(@received()) is none
      and @returned() == format.rows_in(@received())
  }

  // Damage is only reported if it's there.
  claim if fails Damaged(damage) {
    format.damage_in(@received()) == damage and (damage != :truncated or @has_source_ended())
  }

  // Damage is remembered, and from then on every call fails in the same way.
  claim if fails Damaged(damage) { @damage == damage }
  claim if old @damage is some(damage) { fails Damaged(again) and again == damage }

  // If only the source has failed, the next call takes up where this one left off.
  claim if not fails Damaged(_) { @is_sound() }
  claim if fails and @is_sound() {
    @rows_read == old @rows_read and @returned() == (old self).returned()
  }

  if @damage is some(damage) { fail damage }
  if @rows_read == @height { return none }

  size = row_size(@width)
  while @model.row.size < size {
    invariant @is_sound() and @is_on_track() and @model.width == @width
    invariant @returned() == (old self).returned()
      and (old self).received().is_prefix_of(@received())
    decreases size - @model.row.size

    stretch = min(size - @model.row.size, stretch_size)
    @intake.fill(8 * stretch * window_size, source)
    @decode_to(@model.row.size + stretch)
  }

  spec row_end = @model.unpacking(@decoder, [])
  proof format.a_row_is_read(@intake.consumed, @rows_read, row_end)
  if @width > 0 and @rows_read == @height - 1 {
    @damage = @intake.damage_at_end(source)
    if @damage is some(damage) { fail damage }
  }

  row = copy @model.row
  @model.start_row()

  // Without this step, each user's release would need a long search.
  prove @model.unpacking(@decoder, []) == row_end.moved_down()
  @rows_read += 1
  row
}

// Decodes the current row until it has `end` bytes.
fn Unpacker.decode_to(edit self, end: Size) fails Damaged {
  require @model.row.size < end <= row_size(@width)

  // If the bytes run out, it isn't for want of asking.
  proved require @intake.has_ended or @intake.buffered().size >= 64 * (end - @model.row.size)
  proved require @is_sound() and @rows_read < @height
  claim @received() == (old self).received()
  claim if fails Damaged(damage) { @damage == damage }
  claim if succeeds {
    @is_sound() and @model.row.size == end and @returned() == (old self).returned()
  }

  spec now = @model.unpacking(@decoder, [])
  proof format.running_short_is_truncation(
    @intake.consumed,
    @rows_read,
    now,
    @model.dots_in(end) - now.x,
    @intake.buffered(),
  )
  prove @model.unpacking(@decoder, @intake.buffered()) == now.with_more(@intake.buffered())

  var input = Input { bytes: @intake.buffered(), used: 0 }
  @model.decode_to(end, edit @decoder, edit input) catch _ {
    @damage = :truncated
    fail Damaged.truncated
  }

  proof format.a_stretch_is_read(
    @intake.consumed,
    @rows_read,
    now,
    @model.unpacking(@decoder, []),
    @intake.buffered(),
    input.used,
  )
  @intake.consume(input.used)
  if end == row_size(@width) { @intake.add_row(@model.row) }
}
