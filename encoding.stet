part of model

// Encodes the next row down. Afterward `row` has it too, without any bits past its right edge.
pub simd fn Model.encode_row(edit self, row: [u8], edit encoder: Encoder, edit output: List<u8>) {
  require row.size == row_size(@width)

  @start_row()
  @row.extend(row)
  clear_spare_bits(edit @row, @width)

  var at: Size = 0
  while at < row.size {
    at += @encode_solid(at, edit encoder)
    if at < row.size { at += @encode_mixed(at, edit encoder, edit output) }
  }
}

// Encodes the solid stretch at byte `start`, if there is one, and returns its size.
inline fn Model.encode_solid(edit self, start: Size, edit encoder: Encoder) -> Size {
  if @row.size - start < block_size { return 0 }

  color = first_color(window(@row, start))
  size = solid_size(start, @width / 8, at => {
    strays(window(@two_above, at), color)
      | strays(window(@above, at), color)
      | strays(window(@row, at), color)
  })

  if size == 0 { return 0 }
  var done: Size = 0
  encoder.encode_many(color, (range, least_range) => {
    end = @tables.cross(color, size, range, least_range)
    done = end.bytes_done
    end.range
  })

  done
}

// Encodes a span from byte `start` up to the next solid stretch, and returns its size.
inline fn Model.encode_mixed(
  edit self,
  start: Size,
  edit encoder: Encoder,
  edit output: List<u8>,
) -> Size {
  require start < row_size(@width)

  most = min(@width - 8 * start, span_dots)
  var count = 0
  while count < most {
    invariant count % block_dots == 0 and count < most + block_dots

    at = start + count / 8
    (two_above, above, own) = (window(@two_above, at), window(@above, at), window(@row, at))
    color = first_color(own)
    if count > 0 and strays(two_above, color) | strays(above, color) | strays(own, color) == 0 {
      break
    }

    @tables.set_block(count, two_above, above, own)
    count += block_dots
  }

  @tables.encode_span(min(count, most), edit encoder, edit output)
  count / 8
}

// Sets the patterns and colors of the block that starts at dot `first` of the span.
inline fn Tables.set_block(edit self, first: Size, two_above: Window, above: Window, row: Window) {
  require first <= span_dots - block_dots

  for half in 0..2 {
    top = around_each(two_above, half)
    middle = around_each(above, half)
    own = around_each(row, half)
    for k in 0..16 {
      @patterns[first + 16 * half + k] = pattern_above(top[k], middle[k]) | (own[k] >> 14)
    }
  }

  dots = u32.wrap(row >> 24)
  for k in 0..block_dots {
    @colors[first + k] = if dots & (u32(1) << (31 - k)) != 0 { black } else { white }
  }
}

// Nothing here branches on a dot's color, since a ragged edge can't be predicted.
simd fn Tables.encode_span(
  edit self,
  count: DotCount,
  edit encoder: Encoder,
  edit output: List<u8>,
) {
  var local = encoder  // A local copy can stay in registers.
  for i in 0..count {
    (pattern, color) = (@patterns[i], @colors[i])
    estimate = @estimates.get(pattern)
    @estimates.learn(pattern, estimate, color)
    local.encode(color, chance_of(estimate), edit output)
  }

  encoder = local
}
