// Unpacks a picture a row at a time.

import system
import ./banded_layout
import ./banded_unpacking { BandedUnpacker }
import ./either_format
import ./failures { Damaged, TooLarge }
import ./intake { Intake, RowOutcome }
import ./picture { Side, row_size }
import ./unbanded_unpacking { UnbandedUnpacker }

// An Unpacker gets the packed data from a `source`, which returns the next piece, of any size, or
// none at the end. As in std/streams, an empty piece isn't the end, and the source is asked again.
// Pass the same source to every call. An Unpacker holds only three rows, the estimates and a little
// of the input, or one band of a picture that has them.
pub unique type Unpacker {
  pub readonly width: Side,
  pub readonly height: Side,
  pub readonly rows_read: Side,
  intake: Intake,
  form: FormUnpacker,
  damage: Damaged?,
  all_rows: ProofOnly<List<u8>>,
} where rows_read <= height
  claim if @damage is some(damage) { shows(@intake, damage, @all_rows) } else { @is_on_track() }
  claim @rows_read > 0 or @all_rows == []
  // Once it has found damage, nothing about it changes.
  claim every pub method {
    if old @damage is not none { identical(self, old self) }
  }

// The data really has this damage. It only counts as truncated if the source has no more. If it's
// in a band, these are all the rows above that band.
spec fn shows(intake: Intake, damage: Damaged, returned: [u8]) -> Bool {
  if either_format.is_banded(intake.received()) {
    banded_unpacking.shows(intake, damage, returned)
  } else {
    unbanded_unpacking.shows(intake, damage)
  }
}

spec fn Unpacker.is_on_track(self) -> Bool {
  @form.is_at(@intake, @width, @height, @rows_read, @all_rows)
}

// Returns the rows that `next_row` has returned, one after another.
internal spec fn Unpacker.returned(self) -> [u8] { @all_rows }

// Returns all that the source has given.
internal spec fn Unpacker.received(self) -> [u8] { @intake.received() }

internal spec fn Unpacker.is_sound(self) -> Bool { @damage is none }

internal spec fn Unpacker.has_source_ended(self) -> Bool { @intake.has_ended }

// Reads the picture's size, and refuses one whose rows would take more than `max_bytes` in all.
// Each row counts as at least one byte. With no limit, a picture with no width may have billions of
// empty rows. Its data is checked here, so those needn't be read.
//
// If `source` fails, this passes its failure on, and what had been read is lost. To try again, use
// a source that starts from the first byte.
pub fn Unpacker.open<E>(
  source: fn() -> List<u8>? fails E,
  max_bytes: Size = system.default_decode_limit,
) -> Unpacker fails Damaged | TooLarge | E {
  claim if succeeds {
    result.is_sound()
      and result.rows_read == 0
      and row_size(result.width) * result.height <= max_bytes
      and result.height <= max_bytes
  }

  claim if succeeds and (result.width == 0 or result.height == 0) {
    result.has_source_ended() and either_format.damage_in(result.received()) is none
  }

  // The bytes are gone if this fails, so it's `read_opening` that says when it may.
  claim before read_opening(_, _, limit) { limit == max_bytes }
  claim read_opening.calls.size == 1 and succeeds == (read_opening returned _)

  var intake = Intake.new()
  form = read_opening(edit intake, source, max_bytes)
  (width, height) = (form.width(), form.height())
  Unpacker { width, height, rows_read: 0, intake, form, damage: none, all_rows: proof_only([]) }
}

// Returns the next row down, or none after the last.
//
// Without bands, the checksums come at the end, and are checked before the last row is returned. So
// don't trust any of the rows until you have them all. With bands, a row only comes once its band
// has passed its checks. Either way, the last row waits until the source has ended.
//
// Once this has failed with Damaged, it always will. If `source` fails, nothing is lost, and the
// call can be repeated.
pub fn Unpacker.next_row<E>(edit self, source: fn() -> List<u8>? fails E) -> List<u8>?
    fails Damaged | E {
  claim @width == old @width and @height == old @height
  claim (old self).received().is_prefix_of(@received())
  claim if succeeds {
    @width == either_format.width_in(@received())
      and @height == either_format.height_in(@received())
  }

  claim if succeeds and result is some(row) {
    row.size == row_size(@width)
      and @rows_read == old @rows_read + 1
      and @returned() == (old self).returned() + row
  }

  claim if succeeds and result is none {
    @rows_read == old @rows_read == @height and @returned() == (old self).returned()
  }

  // The last row only comes once the source has ended, and only if the data is whole.
  claim if succeeds and @rows_read == @height {
    @has_source_ended()
      and either_format.damage_in(@received()) is none
      and @returned() == either_format.rows_in(@received())
  }

  // With bands, only the rows above the first damaged band are returned, and all of them are.
  claim if succeeds and either_format.is_banded(@received()) {
    @returned().is_prefix_of(either_format.rows_in(@received()))
  }

  claim if fails Damaged(damage) and either_format.is_banded(@received()) {
    damage == :trailing_bytes or @returned() == either_format.rows_in(@received())
  }

  // Damage is only reported if it's there.
  claim if fails Damaged(damage) {
    either_format.damage_in(@received()) == damage and (damage != :truncated or @has_source_ended())
  }

  // Damage is remembered, and from then on every call fails in the same way.
  claim if fails Damaged(damage) { @damage == damage }
  claim if old @damage is some(damage) { fails Damaged(again) and again == damage }

  // If only the source has failed, the next call takes up where this one left off.
  claim if not fails Damaged(_) { @is_sound() }
  claim if fails and @is_sound() {
    @rows_read == old @rows_read and @returned() == (old self).returned()
  }

  if @damage is some(damage) { fail damage }
  proof the_data_agrees(@form, @intake, @width, @height, @rows_read, @all_rows)
  if @rows_read == @height { return none }

  match take @form.read_row(edit @intake, @rows_read, @all_rows, source) {
    :damaged(damage) => {
      @damage = damage
      fail damage
    }

    :row(row) => {
      (@rows_read, @all_rows) = (@rows_read + 1, proof_only(@all_rows + row))
      proof the_data_agrees(@form, @intake, @width, @height, @rows_read, @all_rows)
      row
    }
  }
}

type FormUnpacker = banded(BandedUnpacker) | unbanded(UnbandedUnpacker)

fn FormUnpacker.width(self) -> Side {
  match self {
    :banded(unpacker) => unpacker.edge.width
    :unbanded(unpacker) => unpacker.width()
  }
}

fn FormUnpacker.height(self) -> Side {
  match self {
    :banded(unpacker) => unpacker.edge.height
    :unbanded(unpacker) => unpacker.height
  }
}

// Starts to read whichever form the data has.
fn read_opening<E>(
  edit intake: Intake,
  source: fn() -> List<u8>? fails E,
  max_bytes: Size,
) -> FormUnpacker fails Damaged | TooLarge | E {
  proved require intake.consumed == []
  claim if fails Damaged(damage) { shows(intake, damage, []) }
  claim if fails Damaged(_) or fails TooLarge(_) {
    (fails TooLarge) == either_format.is_too_large(intake.received(), max_bytes)
  }

  claim if succeeds {
    row_size(result.width()) * result.height() <= max_bytes and result.height() <= max_bytes
  }

  claim if succeeds { result.is_at(intake, result.width(), result.height(), 0, []) }

  intake.fill(unbanded_unpacking.start_size, source)
  if banded_layout.starts(intake.buffered()) {
    :banded(BandedUnpacker.open(edit intake, source, max_bytes))
  } else {
    :unbanded(UnbandedUnpacker.open(edit intake, source, max_bytes))
  }
}

fn FormUnpacker.read_row<E>(
  edit self,
  edit intake: Intake,
  y: Side,
  returned: ProofOnly<List<u8>>,
  source: fn() -> List<u8>? fails E,
) -> RowOutcome fails E {
  spec width = (old self).width()
  spec height = (old self).height()

  proved require @is_at(intake, width, height, y, returned) and y < height
  claim (old intake).received().is_prefix_of(intake.received())
  claim if fails { @is_at(intake, width, height, y, returned) }
  claim if succeeds and result is :damaged(damage) { shows(intake, damage, returned) }
  claim if succeeds and result is :row(row) {
    row.size == row_size(width) and @is_at(intake, width, height, y + 1, returned + row)
  }

  match edit self {
    :banded(unpacker) => unpacker.read_row(edit intake, y, returned, source)
    :unbanded(unpacker) => unpacker.read_row(edit intake, y, source)
  }
}

// It has read just what the format says, and has returned these rows, which are those above row
// `y`.
spec fn FormUnpacker.is_at(
  self,
  intake: Intake,
  width: Side,
  height: Side,
  y: Int,
  returned: [u8],
) -> Bool {
  intake.received().size >= 3
    and either_format.is_banded(intake.received()) == (self is :banded(_))
    and width == @width()
    and height == @height()
    and match self {
      :banded(unpacker) => unpacker.is_at(intake, y, returned)
      :unbanded(unpacker) => unpacker.is_at(intake, y, returned)
    }
}

proof fn the_data_agrees(
  form: FormUnpacker,
  intake: Intake,
  width: Side,
  height: Side,
  y: Int,
  returned: [u8],
) {
  spec received = intake.received()

  require form.is_at(intake, width, height, y, returned)

  claim width == either_format.width_in(received) and height == either_format.height_in(received)
  claim if either_format.is_banded(received) {
    returned.is_prefix_of(either_format.rows_in(received))
  }

  claim if y == height or width == 0 {
    intake.has_ended and either_format.damage_in(received) is none
  }

  claim if y == height { returned == either_format.rows_in(received) }

  if form is :banded(bands) {
    banded_unpacking.only_good_rows_are_returned(bands, intake, y, returned)
  }
}
