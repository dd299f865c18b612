part of salvaging

// Why the walk gets past any one changed byte, and finds every other band.

// Returns the edge below the first `count` survivors.
spec fn edge_below(mishap: Mishap, survivors: [Survivor], count: Int) -> Edge {
  if 0 < count <= survivors.size {
    survivors[count - 1].header.bottom
  } else {
    Edge { width: mishap.width, height: mishap.height, y: 0, checksum: 0 }
  }
}

// The survivor is the picture's next band below `edge`, not counting the one that was changed.
spec fn Survivor.is_next(self, edge: Edge, mishap: Mishap, packed: [u8]) -> Bool {
  Header { top, bottom, .. } = @header
  @is_in(packed)
    and mishap.has_band(packed[@at..])
    and (bottom.y <= mishap.lost_top or mishap.lost_bottom <= top.y)
    and if edge.y == mishap.lost_top { top.y == mishap.lost_bottom } else { top == edge }
}

// The survivors are the picture's bands above row `end`, but for the one that was changed.
spec fn are_spared(survivors: [Survivor], end: Int, mishap: Mishap, packed: [u8]) -> Bool {
  last = edge_below(mishap, survivors, survivors.size).y
  (last == end or last == mishap.lost_top and end == mishap.lost_bottom)
    and every i in 0..survivors.size {
      survivors[i].is_next(edge_below(mishap, survivors, i), mishap, packed)
    }
}

// The walk has got to `at`, where a band of the original starts or the last one ends.
spec fn Finds.are_above(
  self,
  at: Int,
  y: Side?,
  has_passed_damage: Bool,
  mishap: Mishap,
  packed: [u8],
) -> Bool {
  opaque

  if not (0 <= at <= mishap.original.size) { return false }
  (is_done, top) = (at == mishap.original.size, top_in(mishap.original[at..]))
  end = if is_done { mishap.height } else { top.y }
  last = edge_below(mishap, @survivors, @survivors.size)
  (is_done or mishap.has_bands_from(at))
    and has_passed_damage == (mishap.at < at)
    and (y is none or y == end)
    and are_spared(@survivors, end, mishap, packed)
    and (if has_passed_damage and last.y == mishap.lost_top {
      end == mishap.lost_bottom
    } else {
      is_done or top == last
    })
    and (not has_passed_damage or mishap.lost_bottom <= end)
    and (at == 0 or at >= 48)
    and if @first_header is some(header) {
      header.top.width == mishap.width
        and header.top.height == mishap.height
        and at > 0
        and not mishap.hides_size()
    } else {
      @survivors.size == 0
        and (at == 0 or y is none and mishap.at < 48 and end == mishap.lost_bottom)
    }
}

// The walk has found all that the changed byte left.
spec fn Finds.are_all(self, mishap: Mishap, packed: [u8]) -> Bool {
  are_spared(@survivors, mishap.height, mishap, packed)
    and if @sizing_edge() is some(edge) {
      edge.width == mishap.width and edge.height == mishap.height and not mishap.hides_size()
    } else {
      mishap.hides_size()
    }
}

proof fn a_changed_header_is_passed(original: [u8], bytes: [u8], at: Int) {
  spec size = size_in(original)

  require banded_format.damage_in_header(original) is none, size <= original.size
  require not body_in(original).contains("WCB2")
  require size == original.size or banded_format.damage_in_header(original[size..]) is none
  require 0 <= at < 48, bytes.size == original.size, bytes == original.with_item_at(at, bytes[at])

  claim size_with_changed_header(bytes) == size

  rest = bytes[48..]
  prove rest == original[48..]
  prove size == original.size or appears_at(rest, "WCB2", size - 48)
  prove every start in 0..size - 48 { not appears_at(rest, "WCB2", start) } by {
    prove not appears_at(body_in(original), "WCB2", start)
  }
}

// Signatures can't overlap, so a byte is in one at most.
proof fn a_byte_makes_one_signature(original: [u8], body: [u8], at: Int) {
  require not original.contains("WCB2"), 0 <= at < body.size == original.size
  require body == original.with_item_at(at, body[at])
  claim not has_two_signatures(body)

  prove every start in 0..body.size {
    if appears_at(body, "WCB2", start) { start <= at < start + 4 }
  }
}

proof fn another_band_is_spared(original: [u8], bytes: [u8]) {
  spec size = size_in(original)

  require banded_format.damage_in_band(original, top_in(original)) is none
  require size <= bytes.size, bytes[..size] == original[..size]

  claim banded_format.damage_in_band(bytes, top_in(original)) is none
  claim banded_format.rows_in_band(bytes) == banded_format.rows_in_band(original)
  claim bottom_in(bytes) == bottom_in(original) and size_in(bytes) == size

  banded_format.band_alone(original, top_in(original))
  banded_format.band_with_more(original[..size], top_in(original), bytes[size..])
}

proof fn a_changed_body_shows(original: [u8], bytes: [u8], at: Int) {
  spec size = size_in(original)

  require banded_format.is_sealed_band(original), not body_in(original).contains("WCB2")
  require 48 <= at < size, bytes.size == original.size, bytes[at] != original[at]
  require bytes == original.with_item_at(at, bytes[at])

  claim has_same_header(original, bytes) and not has_two_signatures(bytes[48..size])
  claim banded_format.word_at(bytes, 36) != crc.crc32_of(0, body_in(bytes))

  prove bytes[..48] == original[..48]
  banded_format.a_changed_header_shows(original, at, bytes[at])
  a_byte_makes_one_signature(body_in(original), bytes[48..size], at - 48)

  // Whatever the dots are, one changed byte can't keep the body's checksum.
  crc.crc32_shows_change(0, body_in(original), at - 48, bytes[at])
}

spec fn has_same_header(original: [u8], bytes: [u8]) -> Bool {
  banded_format.damage_in_header(bytes) is none
    and top_in(bytes) == top_in(original)
    and bottom_in(bytes) == bottom_in(original)
    and size_in(bytes) == size_in(original)
}

// What the walk meets where the original has a band.
proof fn a_band_is_met(mishap: Mishap, packed: [u8], start: Size) {
  spec original = mishap.original[start..]
  spec bytes = packed[start..]
  spec at = mishap.at - start
  spec size = size_in(original)

  require mishap.led_to(packed), start < packed.size, mishap.has_bands_from(start)

  claim size <= bytes.size
  claim if 0 <= at < 48 {
    banded_format.damage_in_header(bytes) is not none and size_with_changed_header(bytes) == size
  } else {
    has_same_header(original, bytes)
  }

  claim if 48 <= at < size {
    banded_format.word_at(bytes, 36) != crc.crc32_of(0, body_in(bytes))
      and not has_two_signatures(bytes[48..size])
  }

  claim if at < 0 or size <= at { mishap.has_band(bytes) }

  if at < 0 or size <= at {
    another_band_is_spared(original, bytes)
  } else {
    if at < 48 {
      banded_format.a_changed_header_shows(original, at, bytes[at])
      prove size == original.size or mishap.has_bands_from(start + size)
      a_changed_header_is_passed(original, bytes, at)
    } else {
      a_changed_body_shows(original, bytes, at)
    }
  }
}

// A damaged header is the one that was changed, and the next signature is the next band's.
proof fn a_header_is_passed(finds: Finds, at: Size, y: Side?, had_passed: Bool, packed: [u8]) {
  spec size = size_with_changed_header(packed[at..])

  require at < packed.size, banded_format.damage_in_header(packed[at..]) is not none

  claim every mishap: Mishap {
    if mishap.led_to(packed) and finds.are_above(at, y, had_passed, mishap, packed) {
      not had_passed
        and size is some(step)
        and finds.are_above(at + step, none, true, mishap, packed)
    }
  } by {
    a_band_is_met(mishap, packed, at)
  }
}

// A band whose header is intact gives the walk no reason to stop.
proof fn a_band_is_passed(
  finds: Finds,
  at: Size,
  y: Side?,
  had_passed: Bool,
  header: Header,
  packed: [u8],
) {
  spec end = at + 48 + header.body_size

  require at < packed.size, header.is_start_of(packed[at..])

  claim every mishap: Mishap {
    if mishap.led_to(packed) and finds.are_above(at, y, had_passed, mishap, packed) {
      (y is none or y == header.top.y)
        and end <= packed.size
        and (crc.crc32_of(0, packed[at + 48..end]) == header.body_checksum
          or not had_passed and not has_two_signatures(packed[at + 48..end]))
    }
  } by {
    a_band_is_met(mishap, packed, at)
  }
}

// That band is kept just if its body is whole.
proof fn a_step_is_taken(
  before: Finds,
  after: Finds,
  met: Survivor,
  y: Side?,
  had_passed: Bool,
  packed: [u8],
) {
  spec is_whole = crc.crc32_of(0, met.body) == met.header.body_checksum
  spec end = met.at + 48 + met.body.size

  require met.is_in(packed)
  require after.first_header == (before.first_header else met.header)
  require identical(
    after.survivors,
    if is_whole { before.survivors + [met] } else { before.survivors },
  )

  claim every mishap: Mishap {
    if mishap.led_to(packed) and before.are_above(met.at, y, had_passed, mishap, packed) {
      after.are_above(end, met.header.bottom.y, had_passed or not is_whole, mishap, packed)
    }
  } by {
    a_band_is_met(mishap, packed, met.at)
  }
}
