// The packed bytes that an Unpacker has been given, and the checksums of what it has used.

import streams
import ./container { Checksums, Damaged, trailer_size }
import ./format

// What came of reading a row. Damage isn't a failure here, so that it can't be mistaken for one of
// the source's.
pub type RowOutcome = row(List<u8>) | damaged(Damaged)

// `has_ended` says that the source ran out when it was last asked.
pub unique type Intake {
  buffer: streams.Buffer,
  checksums: Checksums,
  pub readonly consumed: ProofOnly<List<u8>>,
  pub readonly rows: ProofOnly<List<u8>>,
  pub readonly has_ended: ProofOnly<Bool>,
}
  claim @checksums.are_of(@rows, @consumed)

pub fn Intake.new() -> Intake {
  claim result.consumed == [] and result.rows == []

  Intake {
    buffer: streams.Buffer.new(),
    checksums: Checksums.new(),
    consumed: proof_only([]),
    rows: proof_only([]),
    has_ended: proof_only(false),
  }
}

pub inline fn Intake.buffered(self) -> [u8] { @buffer.buffered() }

// Returns all that the source has given.
pub spec fn Intake.received(self) -> [u8] { @consumed + @buffered() }

// The data really has this damage. It only counts as truncated if the source has no more.
pub spec fn Intake.shows(self, damage: Damaged) -> Bool {
  format.damage_in(@received()) == damage and (damage != :truncated or @has_ended)
}

// The source has no more, and what it gave is a whole packed picture with these rows.
pub spec fn Intake.is_whole(self) -> Bool {
  @has_ended and format.damage_in(@received()) is none and @rows == format.rows_in(@received())
}

// Reads until `count` bytes are buffered, or the source ends.
pub fn Intake.fill<E>(edit self, count: Int, source: fn() -> List<u8>? fails E) fails E {
  claim @consumed == old @consumed and @rows == old @rows
  claim (old self).buffered().is_prefix_of(@buffered())
  claim if succeeds { @has_ended == (@buffered().size < count) }

  size = @buffer.fill(count, source)
  @has_ended = proof_only(size < count)
}

pub fn Intake.consume(edit self, size: Size) {
  proved require size <= @buffered().size
  claim @consumed == old @consumed + (old self).buffered()[..size]
  claim @buffered() == (old self).buffered()[size..] and @rows == old @rows

  @checksums.add_packed(@buffer.buffered()[..size])
  @consumed = proof_only(@consumed + @buffer.buffered()[..size])
  @buffer.skip(size)
}

pub fn Intake.add_row(edit self, row: [u8]) {
  claim @rows == old @rows + row and @consumed == old @consumed
  claim @buffered() == (old self).buffered()

  @checksums.add_rows(row)
  @rows = proof_only(@rows + row)
}

// Returns what's wrong with the rest of the data, once all the coded dots have been consumed.
pub fn Intake.damage_at_end<E>(edit self, source: fn() -> List<u8>? fails E) -> Damaged? fails E {
  proved require format.ends_dots(@consumed, @rows)
  claim @consumed == old @consumed and @rows == old @rows
  claim (old self).buffered().is_prefix_of(@buffered())
  claim if succeeds {
    if result is some(damage) { @shows(damage) } else { @is_whole() }
  }

  @fill(trailer_size + 1, source)  // One more byte shows whether the data ends there.
  proof {
    format.only_the_trailer_is_left(@consumed, @rows, @buffered())
    container.damage_is_found(@checksums, @rows, @received(), @consumed.size)
  }

  @checksums.damage_in(@buffered())
}
