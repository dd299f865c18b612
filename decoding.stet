part of model

// Decodes the current row from where it left off until it has `end` bytes.
pub simd fn Model.decode_to(edit self, end: Size, edit decoder: Decoder, edit input: Input) {
  require @row.size <= end <= row_size(@width)

  claim never panics
  claim terminates
  claim @row.size <= end and input.used >= old input.used
  claim if succeeds { @row.size == end }
  claim if succeeds and old @row.size < end == row_size(@width) { is_clean(@row, @width) }

  while @row.size < end {
    invariant if old @row.size < @row.size == row_size(@width) { is_clean(@row, @width) }

    @decode_solid(end, edit decoder)
    if @row.size < end { @decode_mixed(end, edit decoder, edit input) }
  }
}

// Returns the last two dots that were decoded in this row.
inline fn Model.left(self) -> u8 { (@row.last() else 0) & 0b11 }

// Decodes for as long as the row goes on in the color of a solid stretch above it.
inline fn Model.decode_solid(edit self, end: Size, edit decoder: Decoder) {
  if end - @row.size < block_size { return }

  color: Color = match @left() {
    0b00 => white
    0b11 => black
    else => return
  }

  size = solid_size(@row.size, min(end, @width / 8), at => {
    strays(window(@two_above, at), color) | strays(window(@above, at), color)
  })

  if size == 0 { return }
  decoder.decode_many(color, (range, least_range) => {
    crossed = @tables.cross(color, size, range, least_range)
    @row.grow_by(crossed.bytes_done, u8.wrap(color))
    crossed.range
  })
}

// Decodes a span, up to the next solid stretch in the rows above.
inline fn Model.decode_mixed(edit self, end: Size, edit decoder: Decoder, edit input: Input) {
  require @row.size < end <= row_size(@width)

  start = @row.size
  most = min(min(@width, 8 * end) - 8 * start, span_dots)
  var count = 0
  while count < most {
    invariant count % block_dots == 0 and count < most + block_dots

    at = start + count / 8
    (two_above, above) = (window(@two_above, at), window(@above, at))
    color = first_color(above)
    is_solid_above = strays(two_above, color) | strays(above, color) == 0
    if count > 0 and is_solid_above and @tables.is_likely_to_stay(color) { break }
    @tables.set_patterns_above(count, two_above, above)
    count += block_dots
  }

  @tables.decode_span(min(count, most), @left(), edit decoder, edit input)
  for first in 0..count by block_dots {
    invariant first % block_dots == 0 and @row.size == start + first / 8

    @row.put_be32(@tables.block(first))
  }

  @row.truncate(end)
  if @row.size == row_size(@width) { clear_spare_bits(edit @row, @width) }
}

// Returns whether a solid area has lately gone on in its color for 15 dots out of 16. If it hasn't,
// as when a noisy row lies under blank ones, it isn't worth ending a span to try a crossing.
inline fn Tables.is_likely_to_stay(self, color: Color) -> Bool {
  @estimates.get(solid_pattern(color)) ^ u32.wrap(color) < 1 << 28
}

// Sets the patterns of the block that starts at dot `first` of the span, as if the two dots to the
// left of each were white.
inline fn Tables.set_patterns_above(edit self, first: Size, two_above: Window, above: Window) {
  require first <= span_dots - block_dots

  for half in 0..2 {
    (top, middle) = (around_each(two_above, half), around_each(above, half))
    for k in 0..16 {
      @patterns[first + 16 * half + k] = pattern_above(top[k], middle[k])
    }
  }
}

// Returns the colors of the block that starts at dot `first` of the span, as bits.
inline fn Tables.block(self, first: Size) -> u32 {
  require first <= span_dots - block_dots

  masks.bitmask_x32(k => @colors[first + 31 - k] < 0)
}

// Decodes the colors of a span. `left` has the two dots before it.
//
// There's a loop for each color, so the processor runs ahead as if the color won't change. That
// measured faster than having no branch at all, or one on whether the likelier color came up.
simd fn Tables.decode_span(
  edit self,
  count: DotCount,
  left: u8,
  edit decoder: Decoder,
  edit input: Input,
) {
  require left <= 0b11

  var local = decoder  // A local copy can stay in registers.
  pattern = @patterns[0] | u16(left)
  var next = NextDot { at: 0, pattern, estimate: @estimates.get(pattern) }
  if left & 1 == 1 {
    @decode_streak(black, count, edit next, edit local, edit input)
  }

  while next.at < count {
    @decode_streak(white, count, edit next, edit local, edit input)
    @decode_streak(black, count, edit next, edit local, edit input)
  }

  decoder = local
}

type NextDot { at: DotCount, pattern: Pattern, estimate: Estimate }

// Decodes dots until one isn't `color`, or the span ends. The dot before them has to be `color`.
inline fn Tables.decode_streak(
  edit self,
  color: Color,
  count: DotCount,
  edit next: NextDot,
  edit decoder: Decoder,
  edit input: Input,
) {
  (same_left, changed_left) = if color == black {
    (u16(0b11), u16(0b10))
  } else {
    (u16(0b00), u16(0b01))
  }

  if next.at >= count { return }

  var streak = decoder.start_streak(color)
  loop {
    if not decoder.extend_streak(edit streak, chance_of(next.estimate), edit input) { break }

    // Reading an estimate that was just written is slow, so the next is read before this one
    // learns.
    following = @patterns[next.at + 1] | same_left
    stale = @estimates.get(following)
    learned = @estimates.learn(next.pattern, next.estimate, color)
    @colors[next.at] = color
    estimate = if following == next.pattern { learned } else { stale }
    next = NextDot { at: next.at + 1, pattern: following, estimate }
    if next.at >= count {
      decoder.end_streak(streak)
      return
    }
  }

  @estimates.learn(next.pattern, next.estimate, ~color)
  @colors[next.at] = ~color
  following = @patterns[next.at + 1] | changed_left
  next = NextDot { at: next.at + 1, pattern: following, estimate: @estimates.get(following) }
}
