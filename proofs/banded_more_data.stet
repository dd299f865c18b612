part of banded_format

// What difference it makes to have more bytes at the end of banded data. A band says where it ends,
// so they only matter to one that was cut short.

pub proof fn unmarked_bytes_stay(bytes: [u8], count: Int) {
  require 0 <= count <= bytes.size
  require every at in 0..bytes.size { not appears_at(bytes, "WCB", at) }
  claim unstuffed(bytes[..count]) == bytes[..count]

  if count > 0 {
    unmarked_bytes_stay(bytes, count - 1)
    prove not appears_at(bytes, "WCB", count - 4)
  }
}

pub proof fn header_with_more(bytes: [u8], more: [u8]) {
  spec all = bytes + more

  require damage_in_header(bytes) != :truncated

  claim damage_in_header(all) == damage_in_header(bytes)
  claim if bytes.size >= 48 {
    top_in(all) == top_in(bytes)
      and bottom_in(all) == bottom_in(bytes)
      and size_in(all) == size_in(bytes)
  }
}

pub proof fn band_with_more(bytes: [u8], top: Edge, more: [u8]) {
  spec all = bytes + more

  require damage_in_band(bytes, top) != :truncated

  claim damage_in_band(all, top) == damage_in_band(bytes, top)
  claim if damage_in_band(bytes, top) is none {
    rows_in_band(all) == rows_in_band(bytes)
      and bottom_in(all) == bottom_in(bytes)
      and size_in(all) == size_in(bytes)
  }

  header_with_more(bytes, more)
}

// A good band is still good without what follows it.
pub proof fn band_alone(bytes: [u8], top: Edge) {
  spec alone = bytes[..size_in(bytes)]

  require damage_in_band(bytes, top) is none

  claim damage_in_band(alone, top) is none and size_in(alone) == size_in(bytes)
  claim rows_in_band(alone) == rows_in_band(bytes) and bottom_in(alone) == bottom_in(bytes)
}

spec fn Progress.with_more(self, more: [u8]) -> Progress {
  Progress { ..self, unread: @unread + more }
}

proof fn bands_with_more(start: Progress, more: [u8]) {
  decreases start.unread.size
  claim start.with_more(more).finished() == start.finished().with_more(more).finished()

  if start.can_go_on() {
    band_with_more(start.unread, start.edge, more)
    prove start.with_more(more).next() == start.next().with_more(more)
    bands_with_more(start.next(), more)
  }
}

// `consumed` is just the good bands above `edge`, which have these rows.
pub spec fn is_reached(consumed: [u8], edge: Edge, rows: [u8]) -> Bool {
  Progress.at_first(edge.width, edge.height, consumed).finished()
    == Progress { edge, rows, unread: [] }
}

pub proof fn a_band_is_read(consumed: [u8], edge: Edge, rows: [u8], bytes: [u8]) {
  require is_reached(consumed, edge, rows), damage_in_band(bytes, edge) is none
  claim is_reached(consumed + bytes[..size_in(bytes)], bottom_in(bytes), rows + rows_in_band(bytes))

  alone = bytes[..size_in(bytes)]
  band_alone(bytes, edge)
  bands_with_more(Progress.at_first(edge.width, edge.height, consumed), alone)
  next = Progress { edge, rows, unread: alone }.next()
  prove next.unread == [] and next.finished() == next
}

// The data starts with an intact header, for a picture of the edge's size.
pub spec fn has_size_of(packed: [u8], edge: Edge) -> Bool {
  damage_in_header(packed) is none
    and top_in(packed).width == edge.width
    and top_in(packed).height == edge.height
}

pub proof fn the_start_is_read(packed: [u8], edge: Edge) {
  require has_size_of(packed, edge), edge.y == 0, edge.checksum == 0
  claim packed.size >= 48 and has_size_of(packed[..48], edge) and is_reached([], edge, [])
}

pub proof fn reached_with_more(consumed: [u8], edge: Edge, rows: [u8], more: [u8]) {
  spec all = consumed + more

  require is_reached(consumed, edge, rows), all.size >= 48, has_size_of(all[..48], edge)

  claim has_size_of(all, edge) and end_of(all) == Progress { edge, rows, unread: more }.finished()

  bands_with_more(Progress.at_first(edge.width, edge.height, consumed), more)
}

// More bytes can only mend data that was truncated, and they spoil data that was whole.
pub proof fn damage_with_more(packed: [u8], more: [u8]) {
  require more.size > 0, damage_in(packed) != :truncated
  claim damage_in(packed + more) == (damage_in(packed) else :trailing_bytes)

  header_with_more(packed, more)
  if damage_in_header(packed) is none {
    end = end_of(packed)
    bands_with_more(Progress.at_first(top_in(packed).width, top_in(packed).height, packed), more)
    if end.edge.y < end.edge.height { band_with_more(end.unread, end.edge, more) }
  }
}
