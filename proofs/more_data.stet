part of format

// What difference it makes to have more bytes at the end of the data. A reader only looks at a
// byte when it takes it. So until it runs short, the only difference is in what it hasn't read.

pub spec fn Reader.with_more(self, more: [u8]) -> Reader {
  Reader { ..self, unread: @unread + more }
}

pub spec fn Unpacking.with_more(self, more: [u8]) -> Unpacking {
  Unpacking { ..self, reader: @reader.with_more(more) }
}

// It has run short, or has taken some of the extra bytes.
spec fn Reader.has_begun(self, more: [u8]) -> Bool { @is_short or @unread.size < more.size }

proof fn refilling_with_more(start: Reader, more: [u8]) {
  spec longer = start.with_more(more).refilled()

  require not start.is_short
  decreases (1 << 64) - start.bounds.range

  claim if start.refilled().is_short {
    longer.has_begun(more)
  } else {
    longer == start.refilled().with_more(more)
  }

  if start.bounds.is_settled() and start.unread.size > 0 {
    prove start.with_more(more).shifted() == start.shifted().with_more(more)
    refilling_with_more(start.shifted(), more)
  }
}

pub proof fn dots_with_more(start: Unpacking, count: Int, more: [u8]) {
  spec longer = start.with_more(more).after(count)

  require not start.reader.is_short

  claim if start.after(count).reader.is_short {
    longer.reader.has_begun(more)
  } else {
    longer == start.after(count).with_more(more)
  }

  if count > 0 {
    dots_with_more(start, count - 1, more)
    last = start.after(count - 1)
    if not last.reader.is_short {
      bounds = last.reader.bounds.narrowed(last.is_black(), last.chance())
      refilling_with_more(Reader { ..last.reader, bounds }, more)
    }
  }
}

pub proof fn rows_with_more(packed: [u8], width: Side, count: Int, more: [u8]) {
  spec first = Unpacking.at_first(packed[16..])
  spec longer = Unpacking.at_first((packed + more)[16..])

  require packed.size >= 24, not first.at_row(width, count).reader.is_short

  claim longer.at_row(width, count) == first.at_row(width, count).with_more(more)
  claim longer.first_rows(width, count) == first.first_rows(width, count)

  if count > 0 {
    rows_with_more(packed, width, count - 1, more)
    dots_with_more(first.at_row(width, count - 1), width, more)
  } else {
    prove (packed + more)[16..][..8] == packed[16..][..8]
    prove (packed + more)[16..][8..] == packed[16..][8..] + more
  }
}

// More bytes can only mend data that was truncated, and they spoil data that was whole.
pub proof fn damage_with_more(packed: [u8], more: [u8]) {
  require more.size > 0, damage_in(packed) != :truncated
  claim damage_in(packed + more) == (damage_in(packed) else :trailing_bytes)

  unbanded_layout.header_with_more(packed, more)
  if unbanded_layout.damage_in_header(packed) is none {
    (width, height) = (unbanded_layout.width_in(packed), unbanded_layout.height_in(packed))
    rows_with_more(packed, width, height, more)
    left = Unpacking.at_first(packed[16..]).at_row(width, height).reader.unread.size
    prove (packed + more)[..packed.size - left] == packed[..packed.size - left]
  }
}
