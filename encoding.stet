part of model

// Returns how far packing has got, between rows.
pub spec fn Model.packing(self, encoder: Encoder, output: [u8]) -> Packing {
  Packing { learned: @learned(), writer: encoder.writer(output), rows: @rows(), x: 0 }
}

spec fn Model.is_at(self, packing: Packing, encoder: Encoder, output: [u8]) -> Bool {
  @learned() == packing.learned
    and @rows() == packing.rows
    and encoder.writer(output) == packing.writer
}

// Encodes the next row down. Afterward `row` has it too, without any bits past its right edge.
pub simd fn Model.encode_row(edit self, row: [u8], edit encoder: Encoder, edit output: List<u8>) {
  require row.size == row_size(@width)

  claim terminates
  claim never panics
  claim @width == old @width and is_clean(@row, @width)
  claim every x in 0..@width { dot_at(@row, x) == dot_at(row, x) }
  claim if is_clean(row, @width) { @row == row }
  claim @packing(encoder, output)
    == (old self).packing(old encoder, old output).after_row(@row, @width)

  @start_row()
  @row.extend(row)
  clear_spare_bits(edit @row, @width)

  spec first = @packing(encoder, output)
  var at: Size = 0
  while at < row.size {
    invariant @width == old @width and @is_at(first.after(min(8 * at, @width)), encoder, output)
    decreases row.size - at

    spec before = at
    at += @encode_solid(at, edit encoder, proof_only(first.after(8 * at)))
    proof dots_format.packings_join(first, 8 * before, 8 * (at - before))
    if at < row.size {
      at += @encode_mixed(at, edit encoder, edit output, proof_only(first.after(8 * at)))
    }
  }
}

// Encodes the solid stretch at byte `start`, if there is one, and returns its size.
inline fn Model.encode_solid(
  edit self,
  start: Size,
  edit encoder: Encoder,
  before: ProofOnly<Packing>,
) -> Size {
  proved require before.x == 8 * start and start < row_size(@width)
  proved require @is_at(before, encoder, before.writer.bytes)
  claim never panics
  claim @width == old @width and 8 * (start + result) <= @width
  claim @is_at(before.after(8 * result), encoder, before.writer.bytes)

  if @row.size - start < block_size { return 0 }

  color = first_color(window(@row, start))
  size = solid_size(start, @width / 8, at => {
    strays(window(@two_above, at), color)
      | strays(window(@above, at), color)
      | strays(window(@row, at), color)
  })

  if size == 0 { return 0 }
  prove every at in start - 1..start + size + 1 {
    byte_at(@two_above, at) == u8.wrap(color)
      and byte_at(@above, at) == u8.wrap(color)
      and byte_at(@row, at) == u8.wrap(color)
  } by {
    j = at - start + 1
    (top, middle) = (window(@two_above, start + j / 8 * 8), window(@above, start + j / 8 * 8))
    own = window(@row, start + j / 8 * 8)
    no_strays(strays(top, color) | strays(middle, color), strays(own, color), color, j % 8)
    no_strays(strays(top, color), strays(middle, color), color, j % 8)
    no_strays(top, middle, color, j % 8)
    no_strays(own, own, color, j % 8)
  }

  var done: Size = 0
  encoder.encode_many(color, (range, least_range) => {
    end = @tables.cross(color, size, range, least_range)
    done = end.bytes_done
    end.range
  })

  proof packing_solid(before, color, start, size, 8 * done)
  done
}

// Encodes a span from byte `start` up to the next solid stretch, and returns its size.
inline fn Model.encode_mixed(
  edit self,
  start: Size,
  edit encoder: Encoder,
  edit output: List<u8>,
  before: ProofOnly<Packing>,
) -> Size {
  require start < row_size(@width)

  proved require before.x == 8 * start and @is_at(before, encoder, output)
  claim never panics
  claim @width == old @width and 0 < result <= span_dots / 8
  claim @is_at(before.after(min(8 * result, @width - 8 * start)), encoder, output)

  most = min(@width - 8 * start, span_dots)
  var count = 0
  while count < most {
    invariant count % block_dots == 0 and count < most + block_dots

    // The patterns and colors so far are the format's.
    invariant @learned() == before.learned and @tables.has_dots(before.rows, before.x, count)

    at = start + count / 8
    (two_above, above, own) = (window(@two_above, at), window(@above, at), window(@row, at))
    color = first_color(own)
    if count > 0 and strays(two_above, color) | strays(above, color) | strays(own, color) == 0 {
      break
    }

    @tables.set_block(count, two_above, above, own)
    prove every i in count..count + block_dots { @tables.has_dot(before.rows, before.x, i) } by {
      window_has_five(two_above, @two_above, at, i - count)
      window_has_five(above, @above, at, i - count)
      window_has_five(own, @row, at, i - count)
    }

    count += block_dots
  }

  @tables.encode_span(min(count, most), edit encoder, edit output, before)
  count / 8
}

// The span starts at dot `x` of the row, and has the right pattern and color for its dot `i`.
spec fn Tables.has_dot(self, rows: Rows, x: Int, i: Int) -> Bool {
  0 <= i < span_dots
    and @patterns[i] == rows.pattern(x + i)
    and (@colors[i] == black) == dot_at(rows.row, x + i)
}

spec fn Tables.has_dots(self, rows: Rows, x: Int, count: Int) -> Bool {
  every i in 0..count { @has_dot(rows, x, i) }
}

// Sets the patterns and colors of the block that starts at dot `first` of the span.
inline fn Tables.set_block(edit self, first: Size, two_above: Window, above: Window, row: Window) {
  require first <= span_dots - block_dots

  claim never panics
  claim @estimates == old @estimates
  claim every i in 0..first {
    @patterns[i] == old @patterns[i] and @colors[i] == old @colors[i]
  }

  claim every i in first..first + block_dots {
    @patterns[i]
      == 128 * around_in(two_above, i - first)
        + 4 * around_in(above, i - first)
        + around_in(row, i - first) / 8
  }

  claim every i in first..first + block_dots {
    (@colors[i] == black) == (around_in(row, i - first) / 4 % 2 == 1)
  }

  for half in 0..2 {
    top = around_each(two_above, half)
    middle = around_each(above, half)
    own = around_each(row, half)
    for k in 0..16 {
      @patterns[first + 16 * half + k] = pattern_above(top[k], middle[k]) | (own[k] >> 14)
    }
  }

  dots = u32.wrap(row >> 24)
  for k in 0..block_dots {
    @colors[first + k] = if dots & (u32(1) << (31 - k)) != 0 { black } else { white }
  }
}

// Nothing here branches on a dot's color, since a ragged edge can't be predicted.
simd fn Tables.encode_span(
  edit self,
  count: DotCount,
  edit encoder: Encoder,
  edit output: List<u8>,
  before: ProofOnly<Packing>,
) {
  proved require @has_dots(before.rows, before.x, count)
  proved require @estimates.learned() == before.learned and encoder.writer(output) == before.writer
  claim never panics
  claim @estimates.learned() == before.after(count).learned
  claim encoder.writer(output) == before.after(count).writer

  var local = encoder  // A local copy can stay in registers.
  for i in 0..count {
    invariant @estimates.learned() == before.after(i).learned
    invariant local.writer(output) == before.after(i).writer

    (pattern, color) = (@patterns[i], @colors[i])
    estimate = @estimates.get(pattern)
    @estimates.learn(pattern, estimate, color)
    local.encode(color, chance_of(estimate), edit output)
  }

  encoder = local
}
