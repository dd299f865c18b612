part of model

// Encodes the next row down. Afterward `row` has it too, without any bits past its right edge.
pub simd fn Model.encode_row(edit self, row: [u8], edit encoder: Encoder, edit output: List<u8>) {
  require row.size == row_size(@width)

  @start_row()
  @row.extend(row)
  clear_spare_bits(edit @row, @width)

  var at: Size = 0
  while at < row.size {
    start = at
    var count = 0
    while at < row.size and count <= span_dots - block_dots {
      @tables.set_block(count, window(@two_above, at), window(@above, at), window(@row, at))
      count += block_dots
      at += block_size
    }

    @tables.encode_span(min(count, @width - 8 * start), edit encoder, edit output)
  }
}

// Sets the patterns and colors of the block that starts at dot `first` of the span.
inline fn Tables.set_block(edit self, first: Size, two_above: Window, above: Window, row: Window) {
  require first <= span_dots - block_dots

  for half in 0..2 {
    (top, middle, own) =
      (around_half(two_above, half), around_half(above, half), around_half(row, half))
    for k in 0..16 {
      @patterns[first + 16 * half + k] =
        u16(pattern_above(top, middle, k) | ((own >> (18 - k)) & 0b11))
    }
  }

  dots = u32.wrap(row >> 16)
  for k in 0..block_dots {
    @colors[first + k] = if dots & (u32(1) << (31 - k)) != 0 { black } else { white }
  }
}

// Nothing here branches on a dot's color, since a ragged edge can't be predicted.
simd fn Tables.encode_span(
  edit self,
  count: DotCount,
  edit encoder: Encoder,
  edit output: List<u8>,
) {
  hint.no_inline()

  var local = encoder  // A local copy can stay in registers.
  for i in 0..count {
    (pattern, color) = (@patterns[i], @colors[i])
    estimate = @estimates.get(pattern)
    @estimates.learn(pattern, estimate, color)
    local.encode(color, chance_of(estimate), edit output)
  }

  encoder = local
}
