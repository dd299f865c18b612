part of format

pub proof fn packings_join(start: Packing, first: Int, second: Int) {
  require first >= 0, second >= 0
  claim start.after(first).after(second) == start.after(first + second)

  if second > 0 { packings_join(start, first, second - 1) }
}

pub proof fn empty_rows_write_nothing(start: Packing, bytes: [u8], count: Int) {
  claim start.after_rows(bytes, 0, count).writer == start.writer

  if count > 0 { empty_rows_write_nothing(start, bytes, count - 1) }
}

// A Packer hands its bytes over as it goes. These show that it makes no difference to later ones.
spec fn Writer.behind(self, earlier: [u8]) -> Writer { Writer { ..self, bytes: earlier + @bytes } }

pub spec fn Packing.behind(self, earlier: [u8]) -> Packing {
  Packing { ..self, writer: @writer.behind(earlier) }
}

proof fn flushing_only_adds(writer: Writer, earlier: [u8]) {
  decreases (1 << 64) - writer.bounds.range
  claim writer.behind(earlier).flushed() == writer.flushed().behind(earlier)

  if writer.bounds.is_settled() {
    next = Writer {
      bounds: writer.bounds.shifted(),
      bytes: writer.bytes + [writer.bounds.top_byte()],
    }

    flushing_only_adds(next, earlier)
  }
}

proof fn dots_only_add(start: Packing, count: Int, earlier: [u8]) {
  claim start.behind(earlier).after(count) == start.after(count).behind(earlier)

  if count > 0 {
    dots_only_add(start, count - 1, earlier)
    last = start.after(count - 1)
    bounds = last.writer.bounds.narrowed(last.is_black(), last.chance())
    flushing_only_adds(Writer { ..last.writer, bounds }, earlier)
  }
}

pub proof fn a_row_only_adds(start: Packing, row: [u8], width: Side, earlier: [u8]) {
  claim start.behind(earlier).after_row(row, width) == start.after_row(row, width).behind(earlier)

  dots_only_add(Packing { ..start, rows: start.rows.moved_down(row), x: 0 }, width, earlier)
}
