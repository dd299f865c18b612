part of unbanded_format

// What a picture packs into isn't damaged, and holds that very picture.
pub proof fn a_picture_reads_back(width: Side, height: Side, bytes: [u8]) {
  spec packed = packed_form(width, height, bytes)

  require bytes.size == (width + 7) / 8 * height, picture.are_clean(bytes, width, height)

  claim damage_in(packed) is none
  claim width_in(packed) == width and height_in(packed) == height
  claim rows_in(packed) == bytes

  start = first_packing(width, height).after_rows(bytes, width, height).writer.finished()
  prove packed == start + packed[start.size..]
  dots_format.coded_rows_read_back(
    header(width, height),
    bytes,
    width,
    height,
    packed[start.size..],
  )
}

pub proof fn good_data_is_sealed(packed: [u8]) {
  require damage_in(packed) is none
  claim is_sealed(packed)

  start = Unpacking.at_first(packed[16..])
  dots_format.rows_only_use_bytes(start, width_in(packed), height_in(packed))
}

pub proof fn a_changed_byte_unseals(packed: [u8], at: Int, byte: u8) {
  require packed.size >= 4, packed == sealed(packed[..packed.size - 4])
  require 0 <= at < packed.size, byte != packed[at]
  claim not is_sealed(packed.with_item_at(at, byte))

  end = packed.size - 4
  if at < end { crc.crc32_shows_change(0, packed[..end], at, byte) }
}

pub proof fn header_with_more(packed: [u8], more: [u8]) {
  require damage_in_header(packed) != :truncated
  claim damage_in_header(packed + more) == damage_in_header(packed)
  claim packed.size < 16
    or width_in(packed + more) == width_in(packed) and height_in(packed + more) == height_in(packed)
}

pub proof fn rows_with_more(packed: [u8], width: Side, count: Int, more: [u8]) {
  spec first = Unpacking.at_first(packed[16..])
  spec longer = Unpacking.at_first((packed + more)[16..])

  require packed.size >= 24, not first.at_row(width, count).reader.is_short

  claim longer.at_row(width, count) == first.at_row(width, count).with_more(more)
  claim longer.first_rows(width, count) == first.first_rows(width, count)

  if count > 0 {
    rows_with_more(packed, width, count - 1, more)
    dots_format.dots_with_more(first.at_row(width, count - 1), width, more)
  } else {
    prove (packed + more)[16..][..8] == packed[16..][..8]
    prove (packed + more)[16..][8..] == packed[16..][8..] + more
  }
}

// More bytes can only mend data that was truncated, and they spoil data that was whole.
pub proof fn damage_with_more(packed: [u8], more: [u8]) {
  require more.size > 0, damage_in(packed) != :truncated
  claim damage_in(packed + more) == (damage_in(packed) else :trailing_bytes)

  header_with_more(packed, more)
  if damage_in_header(packed) is none {
    (width, height) = (width_in(packed), height_in(packed))
    rows_with_more(packed, width, height, more)
    left = Unpacking.at_first(packed[16..]).at_row(width, height).reader.unread.size
    prove (packed + more)[..packed.size - left] == packed[..packed.size - left]
  }
}
