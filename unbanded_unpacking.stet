// Unpacks a picture that has no bands.

import ./coder { Decoder, Input, window_size }
import ./dots_format { Unpacking }
import ./failures { Damaged, TooLarge }
import ./intake { Intake, RowOutcome }
import ./model { Model, decode_rows }
import ./picture { Picture, Side, row_size }
import ./strip { Strip }
import ./unbanded_format
import ./unbanded_layout { Checksums, Header, header_size, trailer_size }

// Returns the strip's rows, which may be all of them.
pub fn unpack(packed: [u8], strip: Strip, max_bytes: Size) -> Picture fails Damaged | TooLarge {
  spec height_in = unbanded_format.height_in(packed)

  claim terminates
  claim never panics
  claim (fails TooLarge) == unbanded_format.is_too_large(packed, max_bytes)
  claim if fails Damaged(damage) { unbanded_format.damage_in(packed) == damage }
  claim if succeeds {
    unbanded_format.is_sealed(packed)
      and result.width == unbanded_format.width_in(packed)
      and result.height == strip.count_above(height_in)
      and result.bytes == strip.part_of(unbanded_format.rows_in(packed), result.width, 0)
  }

  // With all the rows, no damage goes unseen.
  claim if succeeds and strip.covers(height_in) {
    unbanded_format.damage_in(packed) is none
      and result.bytes == unbanded_format.rows_in(packed)
      and unbanded_format.is_intact(packed, result.width, result.height, result.bytes)
  }

  Header { width, height } = unbanded_layout.read_header(packed)
  failures.check_limit(width, height, max_bytes)

  // The last checksum vouches for the bytes below the strip. If it fails, only decoding them can
  // tell what the damage is. With no width, there's no time to save.
  can_stop_early =
    strip.depth_in(height) < height and width > 0 and unbanded_layout.has_good_seal(packed)
  depth = if can_stop_early { strip.depth_in(height) } else { height }
  proof if packed.size >= 24 {
    dots_format.short_rows_stay_short(Unpacking.at_first(packed[16..]), width, depth, height)
  }

  decoded = decode_rows(width, depth, packed[header_size..], strip) else fail Damaged.truncated
  proof dots_format.rows_only_grow(Unpacking.at_first(packed[16..]), width, depth, height)
  if depth == height {
    end = header_size + decoded.used
    checksums = Checksums.of(decoded.checksum, packed[..end])
    proof unbanded_layout.damage_is_found(checksums, unbanded_format.rows_in(packed), packed, end)
    if checksums.damage_in(packed[end..]) is some(damage) { fail damage }
  }

  Picture.of_bytes(width, strip.count_above(height), take decoded.rows)
    else panic("each of the strip's rows has been unpacked")
}

// A row is decoded in stretches of this many of its bytes. Before each, enough input is read for
// the costliest dots there could be, so this sets how far ahead an Unpacker reads: 16 KB.
const stretch_size = 256

// How many bytes come before the first dot can be decoded.
pub const start_size = header_size + window_size

data Start { width: Side, height: Side, decoder: Decoder, checksums: Checksums }

// Reads the bytes that packed data starts with.
fn read_start(bytes: [u8], max_bytes: Size) -> Start fails Damaged | TooLarge {
  claim if fails Damaged(damage) {
    unbanded_format.damage_in(bytes) == damage and (damage != :truncated or bytes.size < start_size)
  }

  claim (fails TooLarge) == unbanded_format.is_too_large(bytes, max_bytes)
  claim if succeeds {
    bytes.size >= start_size and unbanded_format.damage_in_header(bytes) is none
  }

  claim if succeeds {
    result.width == unbanded_format.width_in(bytes)
      and result.height == unbanded_format.height_in(bytes)
  }

  claim if succeeds { result.checksums.are_of([], bytes[..24]) }
  claim if succeeds {
    result.decoder.reader(bytes[24..]) == Unpacking.at_first(bytes[16..]).reader
  }

  Header { width, height } = unbanded_layout.read_header(bytes)
  failures.check_limit(width, height, max_bytes)
  number = bytes.be64(header_size) else fail Damaged.truncated
  prove bytes[16..][..8] == bytes[16..24] and number == big_endian(bytes[16..24])
  checksums = Checksums.of(0, bytes[..start_size])
  Start { width, height, decoder: Decoder.new(number), checksums }
}

// An Unpacker's state, for a picture without bands.
pub type UnbandedUnpacker {
  pub readonly height: Side,
  model: Model,
  decoder: Decoder,
  checksums: Checksums,
}

pub fn UnbandedUnpacker.width(self) -> Side { @model.width }

// The data really has this damage. It only counts as truncated if the source has no more.
pub spec fn shows(intake: Intake, damage: Damaged) -> Bool {
  unbanded_format.damage_in(intake.received()) == damage
    and (damage != :truncated or intake.has_ended)
}

// The source has no more, and what it gave is a whole packed picture with these rows.
spec fn is_whole(intake: Intake, rows: [u8]) -> Bool {
  intake.has_ended
    and unbanded_format.damage_in(intake.received()) is none
    and rows == unbanded_format.rows_in(intake.received())
}

// It has read just what the format says, down to row `y`, and if it has read every dot, the data is
// whole. `returned` has the rows above.
pub spec fn UnbandedUnpacker.is_at(self, intake: Intake, y: Int, returned: [u8]) -> Bool {
  consumed = intake.consumed
  decoded = returned + (if @model.row.size == row_size(@model.width) { @model.row } else { [] })
  unbanded_format.is_reached(consumed, y, @model.unpacking(@decoder, []))
    and @model.width == unbanded_format.width_in(consumed)
    and @height == unbanded_format.height_in(consumed)
    and returned == unbanded_format.rows_above(consumed, y)
    and @checksums.are_of(decoded, consumed)
    and (@model.width > 0 and y < @height
      or is_whole(intake, decoded)
        and unbanded_format.ends_dots(consumed, decoded)
        and @model.row.size == 0)
}

// Consumes all that comes before the first dot.
pub fn UnbandedUnpacker.open<E>(
  edit intake: Intake,
  source: fn() -> List<u8>? fails E,
  max_bytes: Size,
) -> UnbandedUnpacker fails Damaged | TooLarge | E {
  proved require intake.consumed == []
  proved require intake.has_ended or intake.buffered().size >= start_size
  claim (old intake).received().is_prefix_of(intake.received())
  claim (old intake).buffered().size >= start_size or intake.received() == (old intake).received()
  claim if fails Damaged(damage) { shows(intake, damage) }
  claim if fails Damaged(_) or fails TooLarge(_) {
    (fails TooLarge) == unbanded_format.is_too_large(intake.received(), max_bytes)
  }

  claim if succeeds {
    row_size(result.width()) * result.height <= max_bytes and result.height <= max_bytes
  }

  claim if succeeds { result.is_at(intake, 0, []) }

  Start { width, height, decoder, checksums } = read_start(intake.buffered(), max_bytes)
  proof unbanded_format.the_start_is_read(intake.buffered())
  intake.consume(start_size)

  // The trailer is checked right after the last dot, and this picture has none.
  if width == 0 or height == 0 {
    if damage_at_end(edit intake, checksums, proof_only([]), source) is some(damage) { fail damage }
  }

  prove unbanded_format.rows_above(intake.consumed, 0) == []
  UnbandedUnpacker { height, model: Model.new(width), decoder, checksums }
}

// Reads row `y`. If the source fails, this can be called again.
pub fn UnbandedUnpacker.read_row<E>(
  edit self,
  edit intake: Intake,
  y: Side,
  source: fn() -> List<u8>? fails E,
) -> RowOutcome fails E {
  spec returned = unbanded_format.rows_above(old intake.consumed, y)

  proved require @is_at(intake, y, returned) and y < @height
  claim (old intake).received().is_prefix_of(intake.received())
  claim @model.width == old @model.width and @height == old @height
  claim if fails { @is_at(intake, y, returned) }
  claim if succeeds and result is :damaged(damage) { shows(intake, damage) }
  claim if succeeds and result is :row(row) {
    row.size == row_size(@model.width) and @is_at(intake, y + 1, returned + row)
  }

  size = row_size(@model.width)
  while @model.row.size < size {
    invariant @is_at(intake, y, returned)
      and (old intake).received().is_prefix_of(intake.received())
    decreases size - @model.row.size

    stretch = min(size - @model.row.size, stretch_size)
    intake.fill(8 * stretch * window_size, source)
    @decode_to(@model.row.size + stretch, edit intake, proof_only(y)) catch _ {
      return :damaged(:truncated)
    }
  }

  spec row_end = @model.unpacking(@decoder, [])
  proof unbanded_format.a_row_is_read(intake.consumed, y, row_end)
  if @model.width > 0 and y == @height - 1 {
    spec rows = returned + @model.row
    if damage_at_end(edit intake, @checksums, proof_only(rows), source) is some(damage) {
      return :damaged(damage)
    }
  }

  row = copy @model.row
  @model.start_row()

  // Without this step, each user's release would need a long search.
  prove @model.unpacking(@decoder, []) == row_end.moved_down()
  :row(row)
}

// Decodes row `y` until it has `end` bytes. It fails if the data is truncated.
fn UnbandedUnpacker.decode_to(edit self, end: Size, edit intake: Intake, y: ProofOnly<Int>) {
  require @model.row.size < end <= row_size(@model.width)

  spec returned = unbanded_format.rows_above(old intake.consumed, y)

  // If the bytes run out, it isn't for want of asking.
  proved require intake.has_ended or intake.buffered().size >= 64 * (end - @model.row.size)
  proved require @is_at(intake, y, returned) and 0 <= y < @height
  claim intake.received() == (old intake).received()
  claim @model.width == old @model.width and @height == old @height
  claim if fails { shows(intake, :truncated) }
  claim if succeeds { @is_at(intake, y, returned) and @model.row.size == end }

  spec now = @model.unpacking(@decoder, [])
  proof unbanded_format.running_short_is_truncation(
    intake.consumed,
    y,
    now,
    @model.dots_in(end) - now.x,
    intake.buffered(),
  )
  prove @model.unpacking(@decoder, intake.buffered()) == now.with_more(intake.buffered())

  var input = Input { bytes: intake.buffered(), used: 0 }
  @model.decode_to(end, edit @decoder, edit input)
  proof unbanded_format.a_stretch_is_read(
    intake.consumed,
    y,
    now,
    @model.unpacking(@decoder, []),
    intake.buffered(),
    input.used,
  )
  @checksums.add_packed(input.bytes[..input.used])
  intake.consume(input.used)
  if end == row_size(@model.width) { @checksums.add_rows(@model.row) }
}

// Returns what's wrong with the rest of the data, once the coded dots of all its rows are consumed.
fn damage_at_end<E>(
  edit intake: Intake,
  checksums: Checksums,
  rows: ProofOnly<List<u8>>,
  source: fn() -> List<u8>? fails E,
) -> Damaged? fails E {
  proved require unbanded_format.ends_dots(intake.consumed, rows)
    and checksums.are_of(rows, intake.consumed)
  claim intake.consumed == old intake.consumed
  claim (old intake).buffered().is_prefix_of(intake.buffered())
  claim if succeeds {
    if result is some(damage) { shows(intake, damage) } else { is_whole(intake, rows) }
  }

  intake.fill(trailer_size + 1, source)  // One more byte shows whether the data ends there.
  proof {
    unbanded_format.only_the_trailer_is_left(intake.consumed, rows, intake.buffered())
    unbanded_layout.damage_is_found(checksums, rows, intake.received(), intake.consumed.size)
  }

  checksums.damage_in(intake.buffered())
}
