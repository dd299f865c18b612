part of banded_format

// Why the bands that are written read back.

// Stuffing leaves the start of a marker at the end alone, and never leaves a whole one there.
proof fn stuffing_comes_out(bytes: [u8]) {
  claim not ends_with_marker(stuffed(bytes))
  claim ends_with_marker(stuffed(bytes) + "B") == ends_with_marker(bytes + "B")
  claim ends_with_marker(stuffed(bytes) + "CB") == ends_with_marker(bytes + "CB")
  claim unstuffed(stuffed(bytes)) == bytes

  if bytes.last() is some(last) {
    earlier = bytes[..bytes.size - 1]
    stuffing_comes_out(earlier)
  }
}

proof fn fields_read_back(top: Edge, bottom: Edge, body: [u8]) {
  spec bytes = band_form(top, bottom, body)

  require top.width == bottom.width,
    top.height == bottom.height,
    is_possible(top, bottom, body.size)

  claim top_in(bytes) == top and bottom_in(bytes) == bottom and size_in(bytes) == bytes.size
  claim body_in(bytes) == body and word_at(bytes, 36) == crc.crc32_of(0, body)
  claim damage_in_header(bytes) is none
}

// `below` has the band's rows, and may have more after them.
proof fn a_band_reads_back(top: Edge, bottom: Edge, below: [u8]) {
  spec count = bottom.y - top.y
  spec rows = below[..count * ((top.width + 7) / 8)]
  spec coded = fresh_packing().after_rows(below, top.width, count).writer.finished()
  spec bytes = band_form(top, bottom, stuffed(coded))

  require top.width == bottom.width > 0, top.y < bottom.y <= top.height == bottom.height
  require are_clean(below, top.width, count), count * ((top.width + 7) / 8) <= below.size
  require bottom.checksum == crc.crc32_of(top.checksum, rows), bytes.size <= 1 << 56

  claim damage_in_band(bytes, top) is none and size_in(bytes) == bytes.size
  claim bottom_in(bytes) == bottom and rows_in_band(bytes) == rows

  dots_format.rows_write_few_bytes(fresh_packing(), below, top.width, count)
  fields_read_back(top, bottom, stuffed(coded))
  stuffing_comes_out(coded)
  dots_format.coded_rows_read_back([], below, top.width, count, [])
}

spec fn Banding.size_above(self) -> Int { @top.y * ((@top.width + 7) / 8) }

// The bands so far hold the picture's rows above `top`, and the rows since then have been coded.
spec fn Banding.follows(self, bytes: [u8]) -> Bool {
  @top.width > 0
    and 0 <= @size_above() <= @y * ((@top.width + 7) / 8) <= bytes.size
    and @top.y <= @y
    and (@y < min(@top.y + @band_height, @top.height) or @top.y == @y == @top.height)
    and @rows == bytes[..@y * ((@top.width + 7) / 8)]
    and @top.checksum == crc.crc32_of(0, bytes[..@size_above()])
    and are_clean(bytes[@size_above()..], @top.width, @y - @top.y)
    and @packing == fresh_packing().after_rows(bytes[@size_above()..], @top.width, @y - @top.y)
    and is_reached(@written, @top, bytes[..@size_above()])
}

proof fn a_row_is_banded(now: Banding, bytes: [u8]) {
  spec row = row_in(bytes, now.top.width, now.y)
  spec next = now.after_row(row)

  require are_rows(bytes, now.top.width, now.top.height), now.follows(bytes)
  require now.y < now.top.height, next.written.size <= 1 << 56

  claim next.follows(bytes)

  (width, count) = (now.top.width, now.y + 1 - now.top.y)
  (above, below) = (bytes[..now.size_above()], bytes[now.size_above()..])
  rows = below[..count * ((width + 7) / 8)]
  prove row_in(below, width, count - 1) == row
  prove are_clean(below, width, count)
  prove next.rows == above + rows and next.rows == bytes[..next.y * ((width + 7) / 8)]
  packing = now.packing.after_row(row, width)
  prove packing == fresh_packing().after_rows(below, width, count)
  if next.top.y > now.top.y {
    added = band_form(now.top, next.top, stuffed(packing.writer.finished()))
    crc.crc32_of_concatenation(0, above, rows)
    a_band_reads_back(now.top, next.top, below)
    a_band_is_read(now.written, now.top, above, added)
  }
}

proof fn rows_are_banded(first: Banding, bytes: [u8], count: Int) {
  spec now = first.after_rows(bytes, count)

  require are_rows(bytes, first.top.width, first.top.height), first.follows(bytes)
  require first.y == 0 <= count <= first.top.height

  claim now.y == count and now.top.width == first.top.width and now.top.height == first.top.height
  claim if now.written.size <= 1 << 56 { now.follows(bytes) }

  if count > 0 {
    rows_are_banded(first, bytes, count - 1)
    if now.written.size <= 1 << 56 { a_row_is_banded(first.after_rows(bytes, count - 1), bytes) }
  }
}

// What a picture packs into isn't damaged, and holds that very picture. No list in memory is over
// the size that this requires.
pub proof fn a_picture_reads_back(width: Side, height: Side, bytes: [u8], band_height: BandHeight) {
  spec packed = packed_form(width, height, bytes, band_height)

  require width > 0, height > 0, are_rows(bytes, width, height), packed.size <= 1 << 56

  claim damage_in(packed) is none and rows_in(packed) == bytes
  claim top_in(packed).width == width and top_in(packed).height == height

  rows_are_banded(Banding.at_first(width, height, band_height), bytes, height)
  prove Progress.at_first(width, height, packed).can_go_on()
}

pub proof fn a_band_has_its_rows(bytes: [u8]) {
  spec top = top_in(bytes)
  spec count = bottom_in(bytes).y - top.y

  require damage_in_header(bytes) is none

  claim rows_in_band(bytes).size <= (top.width + 7) / 8 * count
  claim if damage_in_band(bytes, top) is none {
    rows_in_band(bytes).size == (top.width + 7) / 8 * count
  }

  coded = unstuffed(body_in(bytes))
  if coded.size >= 8 {
    dots_format.rows_only_grow(Unpacking.at_first(coded), top.width, 0, count)
  }
}
