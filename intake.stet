// The packed bytes that an Unpacker has been given, in either form.

import streams
import ./failures { Damaged }

// What came of reading a row. Damage isn't a failure here, so that it can't be mistaken for one of
// the source's.
pub type RowOutcome = row(List<u8>) | damaged(Damaged)

// `has_ended` says that the source ran out when it was last asked.
pub unique type Intake {
  buffer: streams.Buffer,
  pub readonly consumed: ProofOnly<List<u8>>,
  pub readonly has_ended: ProofOnly<Bool>,
}

pub fn Intake.new() -> Intake {
  claim result.consumed == []

  Intake { buffer: streams.Buffer.new(), consumed: proof_only([]), has_ended: proof_only(false) }
}

pub inline fn Intake.buffered(self) -> [u8] { @buffer.buffered() }

// Returns all that the source has given.
pub spec fn Intake.received(self) -> [u8] { @consumed + @buffered() }

// Reads until `count` bytes are buffered, or the source ends.
pub fn Intake.fill<E>(edit self, count: Int, source: fn() -> List<u8>? fails E) fails E {
  claim @consumed == old @consumed
  claim (old self).buffered().is_prefix_of(@buffered())
  claim if succeeds { @has_ended == (@buffered().size < count) }

  size = @buffer.fill(count, source)
  @has_ended = proof_only(size < count)
}

pub fn Intake.consume(edit self, size: Size) {
  proved require size <= @buffered().size
  claim @consumed == old @consumed + (old self).buffered()[..size]
  claim @buffered() == (old self).buffered()[size..]

  @consumed = proof_only(@consumed + @buffer.buffered()[..size])
  @buffer.skip(size)
}
