// Unpacks a picture that has bands. Each has to follow from the one before it.

import ./banded_format { Progress }
import ./banded_layout { Band, Edge }
import ./failures { Damaged, TooLarge }
import ./intake { Intake, RowOutcome }
import ./picture { Picture, Side, row_size }
import ./strip { Strip, parts_join }

// Returns the top of the picture whose data starts with these bytes.
fn read_start(bytes: [u8], max_bytes: Size) -> Edge fails Damaged | TooLarge {
  claim (fails TooLarge) == banded_format.is_too_large(bytes, max_bytes)
  claim if fails Damaged(damage) { banded_format.damage_in_header(bytes) == damage }
  claim if succeeds {
    banded_format.has_size_of(bytes, result) and result.y == 0 and result.checksum == 0
  }

  Edge { width, height, .. } = banded_layout.read_header(bytes).top
  failures.check_limit(width, height, max_bytes)
  Edge.top_of(width, height)
}

// Returns the strip's rows, which may be all of them.
pub fn unpack(packed: [u8], strip: Strip, max_bytes: Size) -> Picture fails Damaged | TooLarge {
  spec top = banded_format.top_in(packed)

  claim terminates
  claim never panics
  claim (fails TooLarge) == banded_format.is_too_large(packed, max_bytes)

  // A band that's skipped may hide dots that fail their checksum.
  spec may_be_hidden =
    not strip.covers(top.height) and banded_format.damage_in(packed) == :bad_checksum
  claim if fails Damaged(damage) { banded_format.damage_in(packed) == damage or may_be_hidden }
  claim if succeeds { banded_format.damage_in(packed) is none or may_be_hidden }
  claim if succeeds {
    banded_format.is_sealed(packed)
      and banded_format.damage_in_header(packed) is none
      and result.width == top.width
      and result.height == strip.count_above(top.height)
  }

  claim if succeeds and banded_format.damage_in(packed) is none {
    result.bytes == strip.part_of(banded_format.rows_in(packed), result.width, 0)
  }

  claim if succeeds and strip.covers(top.height) { result.bytes == banded_format.rows_in(packed) }

  spec var rows: List<u8> = []
  var edge = read_start(packed, max_bytes), used: Size = 0, bytes = List<u8>()
  while edge.y < edge.height {
    invariant used <= packed.size
      and edge.y <= edge.height
      and banded_format.has_size_of(packed, edge)
    invariant banded_format.is_sealed(packed[used..]) == banded_format.is_sealed(packed)
    invariant may_be_hidden
      or Progress { edge, rows, unread: packed[used..] }.finished() == banded_format.end_of(packed)
        and rows.size == (edge.width + 7) / 8 * edge.y
        and bytes == strip.part_of(rows, edge.width, 0)
    decreases edge.height - edge.y

    next = banded_layout.read_below(packed[used..], edge, strip)
    proof {
      count = strip.count_above(edge.y)
      picture.rows_join(
        bytes,
        next.rows,
        edge.width,
        count,
        strip.count_above(next.bottom.y) - count,
      )
      banded_format.a_band_has_its_rows(packed[used..])
      if not may_be_hidden {
        parts_join(strip, rows, banded_format.rows_in_band(packed[used..]), edge.width, edge.y)
      }
    }

    spec rows = rows + banded_format.rows_in_band(packed[used..])
    bytes.extend(next.rows)
    (edge, used) = (next.bottom, used + next.size)
  }

  if used < packed.size { fail Damaged.trailing_bytes }
  Picture.of_bytes(edge.width, strip.count_above(edge.height), bytes)
    else panic("each of the strip's rows has been unpacked")
}

// An Unpacker's state, for a picture with bands. `rows` has the latest band, which ends at `edge`.
pub type BandedUnpacker { pub readonly edge: Edge, rows: List<u8> }

// Returns the rows from row `y` down to `edge`.
spec fn BandedUnpacker.waiting(self, y: Int) -> [u8] {
  start = @rows.size - (@edge.y - y) * ((@edge.width + 7) / 8)
  if 0 <= start <= @rows.size { @rows[start..] } else { [] }
}

// The intake has consumed just the good bands above `edge`, which have these rows.
pub spec fn has_read(intake: Intake, edge: Edge, rows: [u8]) -> Bool {
  intake.received().size >= 48
    and banded_format.has_size_of(intake.received()[..48], edge)
    and banded_format.is_reached(intake.consumed, edge, rows)
}

// It has returned these rows, which are those above row `y`, and holds the rest of their band.
pub spec fn BandedUnpacker.is_at(self, intake: Intake, y: Int, returned: [u8]) -> Bool {
  y <= @edge.y <= @edge.height
    and (@edge.y - y) * ((@edge.width + 7) / 8) <= @rows.size
    and has_read(intake, @edge, returned + @waiting(y))
    and (y < @edge.height or intake.has_ended and intake.buffered().size == 0)
}

// The data really has this damage. If it's in a band, these are all the rows above that band.
pub spec fn shows(intake: Intake, damage: Damaged, returned: [u8]) -> Bool {
  banded_format.damage_in(intake.received()) == damage
    and (damage != :truncated or intake.has_ended)
    and (damage == :trailing_bytes or returned == banded_format.rows_in(intake.received()))
}

pub proof fn only_good_rows_are_returned(
  unpacker: BandedUnpacker,
  intake: Intake,
  y: Int,
  returned: [u8],
) {
  spec received = intake.received()

  require unpacker.is_at(intake, y, returned)

  claim banded_format.has_size_of(received, unpacker.edge)
  claim returned.is_prefix_of(banded_format.rows_in(received))
  claim if y == unpacker.edge.height {
    intake.has_ended
      and banded_format.damage_in(received) is none
      and returned == banded_format.rows_in(received)
  }

  banded_format.reached_with_more(
    intake.consumed,
    unpacker.edge,
    returned + unpacker.waiting(y),
    intake.buffered(),
  )
}

// Reads the first band's header, and leaves it buffered.
pub fn BandedUnpacker.open<E>(
  edit intake: Intake,
  source: fn() -> List<u8>? fails E,
  max_bytes: Size,
) -> BandedUnpacker fails Damaged | TooLarge | E {
  proved require intake.consumed == []
  claim (old intake).received().is_prefix_of(intake.received())
  claim if fails Damaged(damage) { shows(intake, damage, []) }
  claim if fails Damaged(_) or fails TooLarge(_) {
    (fails TooLarge) == banded_format.is_too_large(intake.received(), max_bytes)
  }

  claim if succeeds {
    row_size(result.edge.width) * result.edge.height <= max_bytes
      and result.edge.height <= max_bytes
  }

  claim if succeeds {
    result.edge.width > 0 and result.edge.height > 0 and result.is_at(intake, 0, [])
  }

  intake.fill(banded_layout.header_size, source)
  edge = read_start(intake.buffered(), max_bytes)
  proof banded_format.the_start_is_read(intake.buffered(), edge)
  BandedUnpacker { edge, rows: [] }
}

// Reads row `y`. If the source fails, this can be called again.
pub fn BandedUnpacker.read_row<E>(
  edit self,
  edit intake: Intake,
  y: Side,
  returned: ProofOnly<List<u8>>,
  source: fn() -> List<u8>? fails E,
) -> RowOutcome fails E {
  proved require @is_at(intake, y, returned) and y < @edge.height
  claim (old intake).received().is_prefix_of(intake.received())
  claim @edge.width == old @edge.width and @edge.height == old @edge.height
  claim if fails { @is_at(intake, y, returned) }
  claim if succeeds and result is :damaged(damage) { shows(intake, damage, returned) }
  claim if succeeds and result is :row(row) {
    row.size == row_size(@edge.width) and @is_at(intake, y + 1, returned + row)
  }

  if y == @edge.y {
    @rows = []  // This frees one band before the next is read.
    buffer_band(edit intake, @edge, source)
    @read_band(edit intake, returned) catch damage { return :damaged(damage) }
  }

  if y == @edge.height - 1 {
    intake.fill(1, source)
    proof banded_format.reached_with_more(
      intake.consumed,
      @edge,
      returned + @waiting(y),
      intake.buffered(),
    )
    if not intake.buffered().is_empty() { return :damaged(:trailing_bytes) }
  }

  size = row_size(@edge.width)
  start = @rows.size - (@edge.y - y) * size
  row = @rows.slice(start, start + size) else panic("the latest band has this row")
  :row(row)
}

// Reads until the band below `edge` is buffered, or as much of it as is needed to refuse it.
fn buffer_band<E>(edit intake: Intake, edge: Edge, source: fn() -> List<u8>? fails E) fails E {
  claim intake.consumed == old intake.consumed
  claim (old intake).buffered().is_prefix_of(intake.buffered())
  claim if succeeds {
    intake.has_ended or banded_format.damage_in_band(intake.buffered(), edge) != :truncated
  }

  intake.fill(banded_layout.header_size, source)
  size = banded_layout.size_below(intake.buffered(), edge) else return
  intake.fill(size, source)
}

fn BandedUnpacker.read_band(edit self, edit intake: Intake, above: ProofOnly<List<u8>>)
    fails Damaged {
  proved require has_read(intake, @edge, above) and @edge.y < @edge.height
  proved require intake.has_ended
    or banded_format.damage_in_band(intake.buffered(), @edge) != :truncated
  claim intake.received() == (old intake).received()
  claim @edge.width == old @edge.width and @edge.height == old @edge.height
  claim if fails Damaged(damage) { shows(intake, damage, above) }
  claim if succeeds { @edge.y > old @edge.y and @is_at(intake, old @edge.y, above) }

  proof banded_format.reached_with_more(intake.consumed, @edge, above, intake.buffered())
  Band { rows, bottom, size } = banded_layout.read_below(intake.buffered(), @edge, Strip.whole())
  proof banded_format.a_band_is_read(intake.consumed, @edge, above, intake.buffered())
  intake.consume(size)
  (@edge, @rows) = (bottom, rows)
}
