part of model

// Returns how many dots there are in a row's first `size` bytes.
pub spec fn Model.dots_in(self, size: Int) -> Int { min(8 * size, @width) }

// Returns how far unpacking has got.
pub spec fn Model.unpacking(self, decoder: Decoder, unread: [u8]) -> Unpacking {
  Unpacking {
    learned: @learned(),
    reader: decoder.reader(unread),
    rows: @rows(),
    x: @dots_in(@row.size),
  }
}

// `rows` has the rows that were kept, `used` is how many bytes were read, and `checksum` covers
// every row that was decoded.
pub data Decoded { rows: List<u8>, used: Size, checksum: u32 }

// Decodes the first `depth` rows of `coded`, and keeps those that are in the strip. Their checksum
// goes on from `checksum_above`. Returns none if there are too few bytes.
pub fn decode_rows(
  width: Side,
  depth: Side,
  coded: [u8],
  strip: Strip = Strip.whole(),
  checksum_above: u32 = 0,
) -> Decoded? {
  spec first = Unpacking.at_first(coded)

  claim terminates
  claim never panics
  claim (result is none) == (coded.size < 8 or first.at_row(width, depth).reader.is_short)
  claim if result is some(Decoded { rows, used, checksum }) {
    rows == strip.part_of(first.first_rows(width, depth), width, 0)
      and (not strip.covers(depth) or rows == first.first_rows(width, depth))
      and are_rows(rows, width, strip.count_above(depth))
      and used >= window_size
      and used + first.at_row(width, depth).reader.unread.size == coded.size
      and checksum == crc.crc32_of(checksum_above, first.first_rows(width, depth))
  }

  var decoder = Decoder.new(try coded.be64(0)), input = Input { bytes: coded, used: window_size }
  var model = Model.new(width), rows = List<u8>(), checksum = checksum_above

  // If the rows are all kept, one pass at the end gets their checksum faster than a call for each.
  keeps_all = strip.covers(depth)

  // There's no need to go through what could be billions of empty rows.
  if width > 0 {
    for y in 0..depth {
      invariant model.width == width and model.row.size == 0 and input.bytes == coded
      invariant model.unpacking(decoder, input.unread()) == first.at_row(width, y)
      invariant are_rows(rows, width, strip.count_above(y)) and input.used >= window_size
      invariant rows == strip.part_of(first.first_rows(width, y), width, 0)
      invariant if keeps_all {
        rows == first.first_rows(width, y) and checksum == checksum_above
      } else {
        checksum == crc.crc32_of(checksum_above, first.first_rows(width, y))
      }

      proof dots_format.short_rows_stay_short(first, width, y + 1, depth)
      model.decode_to(row_size(width), edit decoder, edit input) catch _ { return none }
      proof {
        dots_format.rows_only_grow(first, width, y, y)
        parts_join(strip, first.first_rows(width, y), model.row, width, y)
        picture.rows_join(rows, model.row, width, strip.count_above(y), 1)
      }

      if keeps_all {
        rows.extend(model.row)
      } else {
        checksum = crc.crc32(checksum, model.row)
        if strip.first <= y <= strip.last { rows.extend(model.row) }
      }

      model.start_row()
    }
  }

  proof dots_format.empty_rows_read_nothing(first, depth)
  if keeps_all { checksum = crc.crc32(checksum, rows) }
  Decoded { rows, used: input.used, checksum }
}

// Decodes the current row from where it left off until it has `end` bytes.
pub simd fn Model.decode_to(edit self, end: Size, edit decoder: Decoder, edit input: Input) {
  require @row.size <= end <= row_size(@width)

  spec first = (old self).unpacking(old decoder, (old input).unread())
  spec last = first.after((old self).dots_in(end) - first.x)

  claim never panics
  claim terminates
  claim @width == old @width and input.bytes == old input.bytes
  claim fails == last.reader.is_short
  claim if succeeds {
    @row.size == end and @unpacking(decoder, input.unread()) == last
  }

  while @row.size < end {
    invariant @unpacking(decoder, input.unread()) == first.after(@dots_in(@row.size) - first.x)
    decreases end - @row.size

    spec start = @dots_in(@row.size)
    @decode_solid(end, edit decoder, proof_only(input.unread()))
    proof dots_format.unpackings_join(first, start - first.x, @dots_in(@row.size) - start)
    if @row.size < end {
      spec middle = @dots_in(@row.size)
      proof dots_format.unpackings_join(first, middle - first.x, @dots_in(end) - middle)
      @decode_mixed(end, edit decoder, edit input)
      proof dots_format.unpackings_join(first, middle - first.x, @dots_in(@row.size) - middle)
    }
  }
}

// Returns the last two dots that were decoded in this row.
inline fn Model.left(self) -> u8 {
  claim result == @rows().left(8 * @row.size)

  (@row.last() else 0) & 0b11
}

// Decodes for as long as the row goes on in the color of a solid stretch above it.
inline fn Model.decode_solid(
  edit self,
  end: Size,
  edit decoder: Decoder,
  unread: ProofOnly<List<u8>>,
) {
  spec before = (old self).unpacking(old decoder, unread)

  proved require @row.size < end <= row_size(@width)
  claim never panics
  claim @width == old @width and old @row.size <= @row.size <= end
  claim @unpacking(decoder, unread) == before.after(@dots_in(@row.size) - before.x)

  if end - @row.size < block_size { return }

  color: Color = match @left() {
    0b00 => white
    0b11 => black
    else => return
  }

  size = solid_size(@row.size, min(end, @width / 8), at => {
    strays(window(@two_above, at), color) | strays(window(@above, at), color)
  })

  if size == 0 { return }
  spec start = @row.size
  prove every at in start - 1..start + size + 1 {
    byte_at(@two_above, at) == u8.wrap(color) and byte_at(@above, at) == u8.wrap(color)
  } by {
    j = at - start + 1
    (top, middle) = (window(@two_above, start + j / 8 * 8), window(@above, start + j / 8 * 8))
    no_strays(strays(top, color), strays(middle, color), color, j % 8)
    no_strays(top, middle, color, j % 8)
  }

  decoder.decode_many(color, (range, least_range) => {
    crossed = @tables.cross(color, size, range, least_range)
    @row.grow_by(crossed.bytes_done, u8.wrap(color))
    crossed.range
  })

  proof unpacking_solid(before, color, start, size, 8 * (@row.size - start))
  proof solid_bytes_are_read(before, color, @row, @row.size - start)
}

// Decodes a span, up to the next solid stretch in the rows above.
inline fn Model.decode_mixed(edit self, end: Size, edit decoder: Decoder, edit input: Input) {
  require @row.size < end <= row_size(@width)

  spec before = (old self).unpacking(old decoder, (old input).unread())

  claim never panics
  claim terminates
  claim @width == old @width and input.bytes == old input.bytes
  claim if fails {
    before.after((old self).dots_in(end) - before.x).reader.is_short
  }

  claim if succeeds { old @row.size < @row.size <= end }
  claim if succeeds {
    @unpacking(decoder, input.unread()) == before.after(@dots_in(@row.size) - before.x)
  }

  start = @row.size
  most = min(min(@width, 8 * end) - 8 * start, span_dots)
  var count = 0
  while count < most {
    invariant count % block_dots == 0 and count < most + block_dots

    // The patterns so far are the format's.
    invariant @learned() == before.learned and @tables.has_patterns_above(before, count)

    at = start + count / 8
    (two_above, above) = (window(@two_above, at), window(@above, at))
    color = first_color(above)
    is_solid_above = strays(two_above, color) | strays(above, color) == 0
    if count > 0 and is_solid_above and @tables.is_likely_to_stay(color) { break }
    @tables.set_patterns_above(count, two_above, above)
    prove every i in count..count + block_dots {
      @tables.patterns[i] == before.rows.pattern_above(before.x + i)
    } by {
      // Each of the two rows gives five of the pattern's dots.
      window_has_five(two_above, @two_above, at, i - count)
      window_has_five(above, @above, at, i - count)
    }

    count += block_dots
  }

  spec read = min(count, most)
  proof dots_format.short_stays_short(before, read, @dots_in(end) - before.x)
  @tables.decode_span(min(count, most), @left(), edit decoder, edit input, proof_only(before))
  for first in 0..count by block_dots {
    invariant first % block_dots == 0 and @row.size == start + first / 8
    invariant every i in 0..first { dot_at(@row, 8 * start + i) == (@tables.colors[i] == black) }

    spec earlier = @row
    @row.put_be32(@tables.block(first))
    prove every i in first..first + block_dots {
      dot_at(@row, 8 * start + i) == (@tables.colors[i] == black)
    } by {
      block_has_dot(earlier, @tables.block(first), i - first)
    }
  }

  @row.truncate(end)
  prove every x in 0..8 * start { dot_at(@row, x) == dot_at(before.rows.row, x) }
  prove every i in 0..read { dot_at(@row, 8 * start + i) == before.after(i).is_black() }
  if @row.size == row_size(@width) { clear_spare_bits(edit @row, @width) }
  proof dots_format.row_is_its_dots(before, read, @row)
}

// Returns whether a solid area has lately gone on in its color for 15 dots out of 16. If it hasn't,
// as when a noisy row lies under blank ones, it isn't worth ending a span to try a crossing.
inline fn Tables.is_likely_to_stay(self, color: Color) -> Bool {
  @estimates.get(solid_pattern(color)) ^ u32.wrap(color) < 1 << 28
}

spec fn Tables.has_patterns_above(self, before: Unpacking, count: Int) -> Bool {
  count <= span_dots
    and every i in 0..count { @patterns[i] == before.rows.pattern_above(before.x + i) }
}

// Sets the patterns of the block that starts at dot `first` of the span, as if the two dots to the
// left of each were white.
inline fn Tables.set_patterns_above(edit self, first: Size, two_above: Window, above: Window) {
  require first <= span_dots - block_dots

  claim never panics
  claim @estimates == old @estimates
  claim every i in 0..first { @patterns[i] == old @patterns[i] }
  claim every i in first..first + block_dots {
    @patterns[i] == 128 * around_in(two_above, i - first) + 4 * around_in(above, i - first)
  }

  for half in 0..2 {
    (top, middle) = (around_each(two_above, half), around_each(above, half))
    for k in 0..16 {
      @patterns[first + 16 * half + k] = pattern_above(top[k], middle[k])
    }
  }
}

// Returns the colors of the block that starts at dot `first` of the span, as bits.
inline fn Tables.block(self, first: Size) -> u32 {
  require first <= span_dots - block_dots

  claim every i in 0..block_dots {
    ((result >> (31 - i)) & 1 == 1) == (@colors[first + i] == black)
  }

  masks.bitmask_x32(k => @colors[first + 31 - k] < 0)
}

// Decodes the colors of a span. `left` has the two dots before it.
//
// There's a loop for each color, so the processor runs ahead as if the color won't change. That
// measured faster than having no branch at all, or one on whether the likelier color came up.
simd fn Tables.decode_span(
  edit self,
  count: DotCount,
  left: u8,
  edit decoder: Decoder,
  edit input: Input,
  before: ProofOnly<Unpacking>,
) {
  require left <= 0b11

  proved require count > 0 and left == before.rows.left(before.x)
  proved require @has_read(before, 0, count) and decoder.reader(input.unread()) == before.reader
  claim never panics
  claim terminates
  claim input.bytes == old input.bytes
  claim if fails { before.after(count).reader.is_short }
  claim if succeeds {
    @has_read(before, count, count) and decoder.reader(input.unread()) == before.after(count).reader
  }

  var local = decoder  // A local copy can stay in registers.
  pattern = @patterns[0] | u16(left)
  var next = NextDot { at: 0, pattern, estimate: @estimates.get(pattern) }
  proof left_fills_pattern(before.rows, before.x, @patterns[0], u16(left))
  if left & 1 == 1 {
    @decode_streak(black, count, edit next, edit local, edit input, before)
  }

  while next.at < count {
    invariant @is_ready(before, count, next, white) and input.bytes == old input.bytes
    decreases count - next.at

    @decode_streak(white, count, edit next, edit local, edit input, before)
    @decode_streak(black, count, edit next, edit local, edit input, before)
  }

  decoder = local
}

type NextDot { at: DotCount, pattern: Pattern, estimate: Estimate }

// The first `done` dots of a span of `count` have been decoded, and learned from.
spec fn Tables.has_read(self, before: Unpacking, done: Int, count: Int) -> Bool {
  done <= count
    and @has_patterns_above(before, count)
    and @estimates.learned() == before.after(done).learned
    and every i in 0..done { (@colors[i] == black) == before.after(i).is_black() }
}

// The dots before `next` have been decoded. If the span goes on, the last of them has this color.
spec fn Tables.is_ready(self, before: Unpacking, count: Int, next: NextDot, color: Color) -> Bool {
  now = before.after(next.at)
  @has_read(before, next.at, count)
    and (next.at == count
      or next.pattern == now.rows.pattern(now.x)
        and next.estimate == @estimates.get(next.pattern)
        and dot_at(now.rows.row, now.x - 1) == (color == black))
}

// Decodes dots until one isn't `color`, or the span ends. The dot before them has to be `color`.
inline fn Tables.decode_streak(
  edit self,
  color: Color,
  count: DotCount,
  edit next: NextDot,
  edit decoder: Decoder,
  edit input: Input,
  before: ProofOnly<Unpacking>,
) {
  proved require @is_ready(before, count, next, color)
  proved require decoder.reader(input.unread()) == before.after(next.at).reader
  claim never panics
  claim terminates
  claim input.bytes == old input.bytes
  claim if fails { before.after(count).reader.is_short }
  claim if succeeds {
    @is_ready(before, count, next, ~color) and next.at >= min(old next.at + 1, count)
  }

  claim if succeeds {
    decoder.reader(input.unread()) == before.after(next.at).reader
  }

  (same_left, changed_left) = if color == black {
    (u16(0b11), u16(0b10))
  } else {
    (u16(0b00), u16(0b01))
  }

  if next.at >= count { return }

  var streak = decoder.start_streak(color)
  loop {
    invariant old next.at <= next.at < count and input.bytes == old input.bytes
    invariant @is_ready(before, count, next, color)
    invariant streak.color == color and streak.belongs_to(decoder)
    invariant streak.reader(decoder, input.unread()) == before.after(next.at).reader
    decreases count - next.at

    proof {
      dots_format.short_stays_short(before, next.at + 1, count)
      prove chance_of(next.estimate) == before.after(next.at).chance()
      prove before.after(next.at + 1) == before.after(next.at).next()
      if next.at + 1 < count {
        next_pattern(before.after(next.at), @patterns[next.at + 1], color)
      }
    }

    if not decoder.extend_streak(edit streak, chance_of(next.estimate), edit input) { break }

    // Reading an estimate that was just written is slow, so the next is read before this one
    // learns.
    following = @patterns[next.at + 1] | same_left
    stale = @estimates.get(following)
    learned = @estimates.learn(next.pattern, next.estimate, color)
    @colors[next.at] = color
    estimate = if following == next.pattern { learned } else { stale }
    next = NextDot { at: next.at + 1, pattern: following, estimate }
    if next.at >= count {
      decoder.end_streak(streak)
      return
    }
  }

  @estimates.learn(next.pattern, next.estimate, ~color)
  @colors[next.at] = ~color
  following = @patterns[next.at + 1] | changed_left
  next = NextDot { at: next.at + 1, pattern: following, estimate: @estimates.get(following) }
}
