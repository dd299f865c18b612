part of dots_format

// Why reading gives back what was written. Each dot narrows the bounds, so the number that's
// written in the end is within all the bounds on the way. So at each dot, it's in the share of that
// dot's color, which is what a reader looks at.

spec fn number_at(packed: [u8], at: Int) -> u64 {
  if 0 <= at <= packed.size - 8 { u64(big_endian(packed[at..at + 8])) } else { 0 }
}

proof fn number_slides(packed: [u8], at: Int) {
  require 0 <= at <= packed.size - 9
  claim number_at(packed, at) / (1 << 56) == packed[at]
  claim number_at(packed, at + 1) == number_at(packed, at) % (1 << 56) * 256 + packed[at + 8]
}

// The data starts with what has been written, and goes on with a number within the bounds.
spec fn Writer.leads_to(self, packed: [u8]) -> Bool {
  @bytes.size + 8 <= packed.size
    and packed[..@bytes.size] == @bytes
    and @bounds.low <= number_at(packed, @bytes.size) <= @bounds.low + @bounds.range
}

// Returns the reader that has got just as far in the data.
spec fn Writer.reader(self, packed: [u8]) -> Reader {
  unread = packed[min(@bytes.size + 8, packed.size)..]
  Reader { bounds: @bounds, number: number_at(packed, @bytes.size), unread, is_short: false }
}

proof fn bytes_read_back(writer: Writer, packed: [u8]) {
  require writer.flushed().leads_to(packed)
  decreases (1 << 64) - writer.bounds.range
  claim writer.leads_to(packed)
  claim writer.reader(packed).refilled() == writer.flushed().reader(packed)

  if writer.bounds.is_settled() {
    next = Writer {
      bounds: writer.bounds.shifted(),
      bytes: writer.bytes + [writer.bounds.top_byte()],
    }

    bytes_read_back(next, packed)
    number_slides(packed, writer.bytes.size)
  }
}

proof fn a_dot_reads_back(writer: Writer, is_black: Bool, chance: Odds, packed: [u8]) {
  require writer.bounds.range > 0, writer.after(is_black, chance).leads_to(packed)
  claim writer.leads_to(packed) and writer.reader(packed).is_black(chance) == is_black
  claim writer.reader(packed).after(chance) == writer.after(is_black, chance).reader(packed)

  bytes_read_back(Writer { ..writer, bounds: writer.bounds.narrowed(is_black, chance) }, packed)
}

// Unpacking has got to the same dot, has learned the same, and has read all the dots before it.
spec fn Unpacking.mirrors(self, packing: Packing, packed: [u8]) -> Bool {
  @learned == packing.learned
    and @reader == packing.writer.reader(packed)
    and @x == packing.x
    and @rows.two_above == packing.rows.two_above
    and @rows.above == packing.rows.above
    and every x in 0..@x { dot_at(@rows.row, x) == dot_at(packing.rows.row, x) }
}

proof fn dots_read_back(packing: Packing, unpacking: Unpacking, count: Int, packed: [u8]) {
  require packing.writer.bounds.range > 0, packing.after(count).writer.leads_to(packed)
  claim packing.writer.leads_to(packed)
  claim if unpacking.mirrors(packing, packed) {
    unpacking.after(count).mirrors(packing.after(count), packed)
  }

  if count > 0 {
    (last, read) = (packing.after(count - 1), unpacking.after(count - 1))
    a_dot_reads_back(last.writer, last.is_black(), last.chance(), packed)
    dots_read_back(packing, unpacking, count - 1, packed)
    if read.mirrors(last, packed) {
      prove read.rows.pattern(read.x) == last.rows.pattern(last.x)
      prove read.next().mirrors(last.next(), packed)
    }
  }
}

proof fn there_is_always_room(start: Packing, bytes: [u8], width: Side, count: Int) {
  require start.writer.bounds.range > 0
  claim start.after_rows(bytes, width, count).writer.bounds.range > 0

  if count > 0 { there_is_always_room(start, bytes, width, count - 1) }
}

spec fn Packing.moved_down(self, row: [u8]) -> Packing {
  Packing { ..self, rows: @rows.moved_down(row), x: 0 }
}

proof fn rows_read_back(start: [u8], bytes: [u8], width: Side, count: Int, packed: [u8]) {
  spec packing = Packing.at_first(start).after_rows(bytes, width, count)
  spec first = Unpacking.at_first(packed[start.size..])

  require packed.size >= start.size + 8, 0 <= count, picture.are_clean(bytes, width, count)
  require count * ((width + 7) / 8) <= bytes.size
  require packing.writer.leads_to(packed)

  claim packed[..start.size] == start
  claim first.at_row(width, count).mirrors(packing.moved_down([]), packed)
  claim first.first_rows(width, count) == bytes[..count * ((width + 7) / 8)]

  if count > 0 {
    row = row_in(bytes, width, count - 1)
    last = Packing.at_first(start).after_rows(bytes, width, count - 1).moved_down(row)
    read = first.at_row(width, count - 1)
    there_is_always_room(Packing.at_first(start), bytes, width, count - 1)
    dots_read_back(last, read, width, packed)
    rows_read_back(start, bytes, width, count - 1, packed)
    picture.same_dots_same_row(read.after(width).rows.row, row, width)
  }
}

proof fn written_bytes_stay(start: [u8], bytes: [u8], width: Side, count: Int) {
  claim Packing.at_first(start).after_rows(bytes, width, count).writer.bytes.size >= start.size

  if count > 0 { written_bytes_stay(start, bytes, width, count - 1) }
}

// Whatever comes before the coded dots and after them, they give back their rows, and take just
// their own bytes.
pub proof fn coded_rows_read_back(start: [u8], bytes: [u8], width: Side, count: Int, rest: [u8]) {
  spec writer = Packing.at_first(start).after_rows(bytes, width, count).writer
  spec packed = writer.finished() + rest
  spec first = Unpacking.at_first(packed[start.size..])

  require count >= 0, picture.are_clean(bytes, width, count)
  require count * ((width + 7) / 8) <= bytes.size

  claim packed.size >= start.size + 8 + rest.size and packed[..start.size] == start
  claim not first.at_row(width, count).reader.is_short
  claim first.at_row(width, count).reader.unread.size == rest.size
  claim first.first_rows(width, count) == bytes[..count * ((width + 7) / 8)]

  written_bytes_stay(start, bytes, width, count)

  // The last eight coded bytes are the low end of the last bounds, which is within them.
  prove writer.leads_to(packed)
  rows_read_back(start, bytes, width, count, packed)
}
