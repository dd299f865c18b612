part of dots_format

// What difference it makes to have more bytes at the end of the data. A reader only looks at a
// byte when it takes it. So until it runs short, the only difference is in what it hasn't read.

pub spec fn Reader.with_more(self, more: [u8]) -> Reader {
  Reader { ..self, unread: @unread + more }
}

pub spec fn Unpacking.with_more(self, more: [u8]) -> Unpacking {
  Unpacking { ..self, reader: @reader.with_more(more) }
}

// It has run short, or has taken some of the extra bytes.
spec fn Reader.has_begun(self, more: [u8]) -> Bool { @is_short or @unread.size < more.size }

proof fn refilling_with_more(start: Reader, more: [u8]) {
  spec longer = start.with_more(more).refilled()

  require not start.is_short
  decreases (1 << 64) - start.bounds.range

  claim if start.refilled().is_short {
    longer.has_begun(more)
  } else {
    longer == start.refilled().with_more(more)
  }

  if start.bounds.is_settled() and start.unread.size > 0 {
    prove start.with_more(more).shifted() == start.shifted().with_more(more)
    refilling_with_more(start.shifted(), more)
  }
}

pub proof fn dots_with_more(start: Unpacking, count: Int, more: [u8]) {
  spec longer = start.with_more(more).after(count)

  require not start.reader.is_short

  claim if start.after(count).reader.is_short {
    longer.reader.has_begun(more)
  } else {
    longer == start.after(count).with_more(more)
  }

  if count > 0 {
    dots_with_more(start, count - 1, more)
    last = start.after(count - 1)
    if not last.reader.is_short {
      bounds = last.reader.bounds.narrowed(last.is_black(), last.chance())
      refilling_with_more(Reader { ..last.reader, bounds }, more)
    }
  }
}
