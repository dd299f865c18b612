part of unbanded_format

// An Unpacker reads its data in pieces. These show that it gets just where it would with the whole.

// Reading `consumed` as far as a dot of row `y` takes all of its bytes, and leads to `now`.
pub spec fn is_reached(consumed: [u8], y: Int, now: Unpacking) -> Bool {
  consumed.size >= 24
    and damage_in_header(consumed) is none
    and now == Unpacking.at_first(consumed[16..]).at_row(width_in(consumed), y).after(now.x)
    and now.reader.unread == []
    and not now.reader.is_short
}

// Returns the rows above row `y`.
pub spec fn rows_above(packed: [u8], y: Int) -> [u8] {
  if packed.size < 24 {
    []
  } else {
    Unpacking.at_first(packed[16..]).first_rows(width_in(packed), y)
  }
}

// `consumed` stops just after the last dot, and has these rows.
pub spec fn ends_dots(consumed: [u8], rows: [u8]) -> Bool {
  (width, height) = (width_in(consumed), height_in(consumed))
  consumed.size >= 24
    and is_reached(consumed, height, Unpacking.at_first(consumed[16..]).at_row(width, height))
    and rows == rows_in(consumed)
}

pub proof fn reached_with_more(consumed: [u8], y: Int, now: Unpacking, more: [u8]) {
  spec all = consumed + more

  require is_reached(consumed, y, now)

  claim damage_in_header(all) is none
  claim width_in(all) == width_in(consumed) and height_in(all) == height_in(consumed)
  claim Unpacking.at_first(all[16..]).at_row(width_in(all), y).after(now.x) == now.with_more(more)
  claim rows_above(all, y) == rows_above(consumed, y)

  width = width_in(consumed)
  rows_with_more(consumed, width, y, more)
  dots_format.dots_with_more(Unpacking.at_first(consumed[16..]).at_row(width, y), now.x, more)
}

// Some more dots took the first `used` of the buffered bytes.
pub proof fn a_stretch_is_read(
  consumed: [u8],
  y: Int,
  now: Unpacking,
  next: Unpacking,
  buffered: [u8],
  used: Int,
) {
  spec all = consumed + buffered[..used]

  require is_reached(consumed, y, now), 0 <= used <= buffered.size, next.x >= now.x
  require next.reader.unread == [], not next.reader.is_short
  require now.with_more(buffered).after(next.x - now.x) == next.with_more(buffered[used..])

  claim is_reached(all, y, next) and rows_above(all, y) == rows_above(consumed, y)
  claim width_in(all) == width_in(consumed) and height_in(all) == height_in(consumed)

  reached_with_more(consumed, y, now, buffered[..used])
  prove now.with_more(buffered[..used]).with_more(buffered[used..]) == now.with_more(buffered)
  dots_format.dots_with_more(now.with_more(buffered[..used]), next.x - now.x, buffered[used..])
  prove now.with_more(buffered[..used]).after(next.x - now.x) == next
  dots_format.unpackings_join(
    Unpacking.at_first(all[16..]).at_row(width_in(all), y),
    now.x,
    next.x - now.x,
  )
}

pub proof fn running_short_is_truncation(
  consumed: [u8],
  y: Int,
  now: Unpacking,
  count: Int,
  buffered: [u8],
) {
  require is_reached(consumed, y, now), 0 <= y < height_in(consumed)
  require 0 <= count <= width_in(consumed) - now.x
  claim if now.with_more(buffered).after(count).reader.is_short {
    damage_in(consumed + buffered) == :truncated and buffered.size < 8 * count
  }

  (first, width) = (Unpacking.at_first((consumed + buffered)[16..]), width_in(consumed))
  if buffered.size >= 8 * count {
    dots_format.a_dot_takes_at_most_eight_bytes(now.with_more(buffered), count)
  }

  reached_with_more(consumed, y, now, buffered)
  dots_format.unpackings_join(first.at_row(width, y), now.x, count)
  dots_format.short_stays_short(first.at_row(width, y), now.x + count, width)
  dots_format.short_rows_stay_short(first, width, y + 1, height_in(consumed))
}

pub proof fn a_row_is_read(consumed: [u8], y: Int, now: Unpacking) {
  require is_reached(consumed, y, now), y >= 0, now.x == width_in(consumed)
  claim is_reached(consumed, y + 1, now.moved_down())
  claim rows_above(consumed, y + 1) == rows_above(consumed, y) + now.rows.row
  claim y + 1 != height_in(consumed) or ends_dots(consumed, rows_above(consumed, y + 1))
}

pub proof fn only_the_trailer_is_left(consumed: [u8], rows: [u8], rest: [u8]) {
  require ends_dots(consumed, rows)
  claim damage_in(consumed + rest) == damage_in_trailer(consumed + rest, rest.size, rows)
  claim rows_in(consumed + rest) == rows
  claim width_in(consumed + rest) == width_in(consumed)
  claim height_in(consumed + rest) == height_in(consumed)

  height = height_in(consumed)
  end = Unpacking.at_first(consumed[16..]).at_row(width_in(consumed), height)
  reached_with_more(consumed, height, end, rest)
}

pub proof fn the_start_is_read(buffered: [u8]) {
  spec consumed = buffered[..24]
  spec first = Unpacking.at_first(consumed[16..])

  require buffered.size >= 24, damage_in_header(buffered) is none

  claim width_in(consumed) == width_in(buffered) and height_in(consumed) == height_in(buffered)
  claim is_reached(consumed, 0, first)
    and first.with_more(buffered[24..]) == Unpacking.at_first(buffered[16..])
  claim size_in(buffered) > 0 or ends_dots(consumed, [])

  dots_format.empty_rows_read_nothing(first, height_in(buffered))
}
