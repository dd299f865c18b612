part of model

// These bytes of the row, and the one on each side, are all of one color.
spec fn is_solid(row: [u8], color: Color, start: Int, size: Int) -> Bool {
  every at in start - 1..start + size + 1 { byte_at(row, at) == u8.wrap(color) }
}

proof fn solid_dots(row: [u8], color: Color, start: Size, size: Size, x: Int) {
  require is_solid(row, color, start, size), 8 * start - 8 <= x < 8 * (start + size) + 8
  claim dot_at(row, x) == (color == black)

  prove byte_at(row, if x < 0 { -1 } else { x / 8 }) == u8.wrap(color)
}

proof fn solid_around(row: [u8], color: Color, start: Size, size: Size, x: Int) {
  require is_solid(row, color, start, size), 8 * start <= x < 8 * (start + size)
  claim around(row, x) == if color == black { 31 } else { 0 }

  // All five dots are in the solid bytes, or the ones beside them.
  prove every near in x - 2..=x + 2 { dot_at(row, near) == (color == black) } by {
    solid_dots(row, color, start, size, near)
  }
}

// A byte has no strays in two rows together only if it has none in either.
proof fn no_strays(first: Window, second: Window, color: Color, k: Int) {
  require 0 <= k < 8
  claim (byte_in(first | second, k) == 0)
    == (byte_in(first, k) == 0 and byte_in(second, k) == 0) by bits
  claim (byte_in(strays(first, color), k) == 0) == (byte_in(first, k) == u8.wrap(color)) by bits
  claim (byte_in(strays(second, color), k) == 0) == (byte_in(second, k) == u8.wrap(color)) by bits
}

spec fn crossing_from(learned: Learned, range: u64, color: Color) -> Crossing {
  Crossing { estimate: learned.estimates[solid_pattern(color)], range }
}

// `end` is where solid dots lead from these estimates and this range.
spec fn is_crossed(learned: Learned, range: u64, color: Color, end: Crossing) -> Bool {
  end.follows(crossing_from(learned, range, color), color)
    and (end.bytes_done == 0 or learned.weights[solid_pattern(color)] == 64)
}

spec fn learned_by(learned: Learned, color: Color, estimate: u32) -> Learned {
  Learned { ..learned, estimates: learned.estimates.with_item_at(solid_pattern(color), estimate) }
}

// Solid dots that settle no byte change just one estimate, and the range.
proof fn packing_solid(start: Packing, color: Color, at: Size, size: Size, count: Int) {
  spec crossing = crossing_from(start.learned, start.writer.bounds.range, color)
  spec bounds =
    start.writer.bounds.narrowed_to(color == black, range_after(crossing, color == black, count))

  require start.x == 8 * at, 0 <= count <= 8 * size
  require count == 0
    or is_solid(start.rows.two_above, color, at, size)
      and is_solid(start.rows.above, color, at, size)
      and is_solid(start.rows.row, color, at, size)
  require count == 0
    or start.learned.weights[solid_pattern(color)] == 64 and not bounds.is_settled()

  claim start.after(count).learned
    == learned_by(start.learned, color, estimate_after(crossing.estimate, color == black, count))
  claim start.after(count).writer == dots_format.Writer { ..start.writer, bounds }

  if count > 0 {
    packing_solid(start, color, at, size, count - 1)
    x = start.x + count - 1

    solid_around(start.rows.two_above, color, at, size, x)  // The top row is solid around the dot.
    solid_around(start.rows.above, color, at, size, x)      // So is the next.
    solid_around(start.rows.row, color, at, size, x)        // So is its own.
    prove start.rows.pattern(x) == solid_pattern(color)
    prove dot_at(start.rows.row, x) == (color == black)
  }
}

// While the number stays within the bounds, each dot under a solid area is read as its color.
proof fn unpacking_solid(start: Unpacking, color: Color, at: Size, size: Size, count: Int) {
  spec crossing = crossing_from(start.learned, start.reader.bounds.range, color)
  spec bounds =
    start.reader.bounds.narrowed_to(color == black, range_after(crossing, color == black, count))
  spec end = start.after(count)

  require start.x == 8 * at, 0 <= count <= 8 * size
  require is_solid(start.rows.two_above, color, at, size),
    is_solid(start.rows.above, color, at, size)
  require start.rows.left(start.x) == solid_pattern(color) % 4
  require count == 0
    or start.learned.weights[solid_pattern(color)] == 64 and not bounds.is_settled()
  require bounds.low <= start.reader.number <= bounds.low + bounds.range

  claim end.learned
    == learned_by(start.learned, color, estimate_after(crossing.estimate, color == black, count))
  claim end.reader == dots_format.Reader { ..start.reader, bounds }
  claim end.rows.left(end.x) == solid_pattern(color) % 4
  claim every i in 0..count { start.after(i).is_black() == (color == black) }

  if count > 0 {
    unpacking_solid(start, color, at, size, count - 1)
    last = start.after(count - 1)

    // The top row is solid around the dot.
    solid_around(start.rows.two_above, color, at, size, last.x)
    solid_around(start.rows.above, color, at, size, last.x)  // So is the next.
    prove last.rows.pattern(last.x) == solid_pattern(color)
    prove last.is_black() == (color == black)
  }
}

proof fn solid_bytes_are_read(start: Unpacking, color: Color, row: [u8], size: Size) {
  spec at = start.rows.row.size

  require start.x == 8 * at, row.size == at + size, row[..at] == start.rows.row
  require every i in at..at + size { row[i] == u8.wrap(color) }
  require every i in 0..8 * size { start.after(i).is_black() == (color == black) }

  claim row == start.after(8 * size).rows.row

  dots_format.row_is_its_dots(start, 8 * size, row)
}
