part of dots_format

pub proof fn packings_join(start: Packing, first: Int, second: Int) {
  require first >= 0, second >= 0
  claim start.after(first).after(second) == start.after(first + second)

  if second > 0 { packings_join(start, first, second - 1) }
}

pub proof fn empty_rows_write_nothing(start: Packing, bytes: [u8], count: Int) {
  claim start.after_rows(bytes, 0, count).writer == start.writer

  if count > 0 { empty_rows_write_nothing(start, bytes, count - 1) }
}

// A Packer hands its bytes over as it goes. These show that it makes no difference to later ones.
spec fn Writer.behind(self, earlier: [u8]) -> Writer { Writer { ..self, bytes: earlier + @bytes } }

pub spec fn Packing.behind(self, earlier: [u8]) -> Packing {
  Packing { ..self, writer: @writer.behind(earlier) }
}

proof fn flushing_only_adds(writer: Writer, earlier: [u8]) {
  decreases (1 << 64) - writer.bounds.range
  claim writer.behind(earlier).flushed() == writer.flushed().behind(earlier)

  if writer.bounds.is_settled() {
    next = Writer {
      bounds: writer.bounds.shifted(),
      bytes: writer.bytes + [writer.bounds.top_byte()],
    }

    flushing_only_adds(next, earlier)
  }
}

proof fn dots_only_add(start: Packing, count: Int, earlier: [u8]) {
  claim start.behind(earlier).after(count) == start.after(count).behind(earlier)

  if count > 0 {
    dots_only_add(start, count - 1, earlier)
    last = start.after(count - 1)
    bounds = last.writer.bounds.narrowed(last.is_black(), last.chance())
    flushing_only_adds(Writer { ..last.writer, bounds }, earlier)
  }
}

pub proof fn a_row_only_adds(start: Packing, row: [u8], width: Side, earlier: [u8]) {
  claim start.behind(earlier).after_row(row, width) == start.after_row(row, width).behind(earlier)

  dots_only_add(Packing { ..start, rows: start.rows.moved_down(row), x: 0 }, width, earlier)
}

// Each byte that's written makes the range 256 times as large, so a dot writes at most eight.
proof fn flushing_writes_few_bytes(writer: Writer, most: Int) {
  require 0 <= most <= 8, writer.bounds.range + 1 >= 1 << (64 - 8 * most)
  decreases most
  claim writer.flushed().bytes.size <= writer.bytes.size + most

  if writer.bounds.is_settled() {
    bytes = writer.bytes + [writer.bounds.top_byte()]
    flushing_writes_few_bytes(Writer { bounds: writer.bounds.shifted(), bytes }, most - 1)
  }
}

proof fn dots_write_few_bytes(start: Packing, count: Int) {
  require count >= 0
  claim start.after(count).writer.bytes.size <= start.writer.bytes.size + 8 * count

  if count > 0 {
    dots_write_few_bytes(start, count - 1)
    last = start.after(count - 1)
    bounds = last.writer.bounds.narrowed(last.is_black(), last.chance())
    flushing_writes_few_bytes(Writer { ..last.writer, bounds }, 8)
  }
}

pub proof fn rows_write_few_bytes(start: Packing, bytes: [u8], width: Side, count: Int) {
  require count >= 0
  claim start.after_rows(bytes, width, count).writer.bytes.size
    <= start.writer.bytes.size + 64 * ((width + 7) / 8 * count)

  if count > 0 {
    rows_write_few_bytes(start, bytes, width, count - 1)
    last = start.after_rows(bytes, width, count - 1)
    dots_write_few_bytes(last.moved_down(row_in(bytes, width, count - 1)), width)
  }
}

pub proof fn unpackings_join(start: Unpacking, first: Int, second: Int) {
  require first >= 0, second >= 0
  claim start.after(first).after(second) == start.after(first + second)

  if second > 0 { unpackings_join(start, first, second - 1) }
}

pub proof fn short_stays_short(start: Unpacking, fewer: Int, count: Int) {
  require 0 <= fewer <= count
  claim if start.after(fewer).reader.is_short { start.after(count).reader.is_short }

  if count > fewer { short_stays_short(start, fewer, count - 1) }
}

proof fn a_dot_stays(start: Unpacking, count: Int, x: Int) {
  require 0 <= x < start.x + count, count >= 0
  claim dot_at(start.after(count).rows.row, x)
    == if x < start.x { dot_at(start.rows.row, x) } else { start.after(x - start.x).is_black() }

  if count > 0 and x < start.x + count - 1 { a_dot_stays(start, count - 1, x) }
}

pub proof fn row_is_its_dots(start: Unpacking, count: Int, row: [u8]) {
  require count >= 0, is_clean(row, start.x + count)
  require every x in 0..start.x { dot_at(row, x) == dot_at(start.rows.row, x) }
  require every i in 0..count { dot_at(row, start.x + i) == start.after(i).is_black() }
  claim row == start.after(count).rows.row

  prove every x in 0..start.x + count {
    dot_at(row, x) == dot_at(start.after(count).rows.row, x)
  } by {
    a_dot_stays(start, count, x)
  }

  picture.same_dots_same_row(row, start.after(count).rows.row, start.x + count)
}

pub proof fn short_rows_stay_short(start: Unpacking, width: Side, fewer: Int, count: Int) {
  require 0 <= fewer <= count
  claim if start.at_row(width, fewer).reader.is_short { start.at_row(width, count).reader.is_short }

  if count > fewer { short_rows_stay_short(start, width, fewer, count - 1) }
}

pub proof fn empty_rows_read_nothing(start: Unpacking, count: Int) {
  require start.x == 0
  claim start.at_row(0, count).reader == start.reader and start.first_rows(0, count) == []

  if count > 0 { empty_rows_read_nothing(start, count - 1) }
}

pub proof fn rows_only_grow(start: Unpacking, width: Side, fewer: Int, count: Int) {
  require start.x == 0, 0 <= fewer <= count
  claim start.first_rows(width, fewer).size == (width + 7) / 8 * fewer
  claim start.first_rows(width, count).size == (width + 7) / 8 * count
  claim start.first_rows(width, fewer).is_prefix_of(start.first_rows(width, count))

  if count > 0 {
    rows_only_grow(start, width, min(fewer, count - 1), count - 1)
  }
}

pub proof fn rows_only_use_bytes(start: Unpacking, width: Side, count: Int) {
  claim start.at_row(width, count).reader.unread.size <= start.reader.unread.size

  if count > 0 { rows_only_use_bytes(start, width, count - 1) }
}

// Each byte that's taken makes the range 256 times as large.
proof fn refilling_takes_few_bytes(start: Reader, most: Int) {
  require 0 <= most <= 8, start.bounds.range + 1 >= 1 << (64 - 8 * most)
  require not start.is_short, start.unread.size >= most
  decreases most
  claim not start.refilled().is_short and start.refilled().unread.size >= start.unread.size - most

  if start.bounds.is_settled() { refilling_takes_few_bytes(start.shifted(), most - 1) }
}

pub proof fn a_dot_takes_at_most_eight_bytes(start: Unpacking, count: Int) {
  require count >= 0, not start.reader.is_short, start.reader.unread.size >= 8 * count
  claim not start.after(count).reader.is_short
  claim start.after(count).reader.unread.size >= start.reader.unread.size - 8 * count

  if count > 0 {
    a_dot_takes_at_most_eight_bytes(start, count - 1)
    last = start.after(count - 1)
    refilling_takes_few_bytes(
      Reader { ..last.reader, bounds: last.reader.bounds.narrowed(last.is_black(), last.chance()) },
      8,
    )
  }
}
