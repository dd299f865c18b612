// The rules that a user relies on. Each takes several calls, and makes them as a user would.

import streams
import ./banded_format { Banding }
import ./either_format
import ./mishap { Mishap }
import ./salvaged { is_lost }
import ./unbanded_detection
import ./unbanded_format
import ./woodcut {
  BandHeight, Damaged, Packer, Picture, Salvaged, TooLarge, Unpacker, pack, salvage, unpack,
  unpack_strip,
}

spec fn is_within(picture: Picture, max_bytes: Size) -> Bool {
  picture.bytes.size <= max_bytes and picture.height <= max_bytes
}

// The picture that's unpacked is the very picture that was packed.
pub proof fn a_picture_comes_back(picture: Picture, band_height: BandHeight?, max_bytes: Size) {
  require is_within(picture, max_bytes)
  claim unpack(pack(picture, band_height), max_bytes) == picture

  either_format.a_picture_reads_back(picture, band_height, pack(picture, band_height))
}

// A strip has the very rows that were packed there, and stops at the picture's bottom.
pub fn a_strip_comes_back(
  picture: Picture,
  band_height: BandHeight?,
  first: Int,
  last: Int,
  max_bytes: Size,
) -> Picture {
  proved require is_within(picture, max_bytes) and 0 <= first <= last

  claim succeeds
  claim if succeeds {
    result.width == picture.width
      and result.height == max(min(last + 1, picture.height) - first, 0)
      and every y in 0..result.height { result.row(y) == picture.row(first + y) }
  }

  packed = pack(picture, band_height)
  proof either_format.a_picture_reads_back(picture, band_height, packed)
  unpack_strip(packed, first, last, max_bytes)
}

// Data that's cut short anywhere is reported as truncated.
pub proof fn a_cut_is_reported(
  picture: Picture,
  band_height: BandHeight?,
  size: Size,
  max_bytes: Size,
) {
  spec packed = pack(picture, band_height)

  require is_within(picture, max_bytes), size < packed.size

  claim unpack(packed[..size], max_bytes) fails Damaged(:truncated)

  either_format.a_picture_reads_back(picture, band_height, packed)
  if either_format.damage_in(packed[..size]) != :truncated {
    either_format.damage_with_more(packed[..size], packed[size..])
  }

  // A cut can't put the picture over the limit, so it isn't refused for that first.
  either_format.limit_with_more(packed[..size], packed[size..], max_bytes)
}

// So are any bytes after the end.
pub proof fn extra_bytes_are_reported(
  picture: Picture,
  band_height: BandHeight?,
  longer: [u8],
  max_bytes: Size,
) {
  spec packed = pack(picture, band_height)

  require is_within(picture, max_bytes), longer.size > packed.size, longer[..packed.size] == packed

  claim unpack(longer, max_bytes) fails Damaged(:trailing_bytes)

  either_format.a_picture_reads_back(picture, band_height, packed)
  either_format.damage_with_more(packed, longer[packed.size..])
  either_format.limit_with_more(packed, longer[packed.size..], max_bytes)
}

// Data with one byte changed, in any of its bits, never passes for a picture.
pub proof fn a_changed_byte_is_refused(
  picture: Picture,
  band_height: BandHeight?,
  changed: [u8],
  at: Size,
  max_bytes: Size,
) {
  spec packed = pack(picture, band_height)

  require at < changed.size == packed.size, changed != packed
  require changed == packed.with_item_at(at, changed[at])

  claim unpack(changed, max_bytes) fails

  either_format.a_picture_reads_back(picture, band_height, packed)
  either_format.a_changed_byte_shows(packed, at, changed[at])
}

// Nor does it give a strip, however far the byte is from the strip's rows.
pub proof fn a_changed_byte_refuses_a_strip(
  picture: Picture,
  band_height: BandHeight?,
  changed: [u8],
  at: Size,
  first: Int,
  last: Int,
  max_bytes: Size,
) {
  spec packed = pack(picture, band_height)

  require at < changed.size == packed.size, changed != packed, 0 <= first <= last
  require changed == packed.with_item_at(at, changed[at])

  claim unpack_strip(changed, first, last, max_bytes) fails

  either_format.a_picture_reads_back(picture, band_height, packed)
  either_format.a_changed_byte_shows(packed, at, changed[at])
}

// Whatever the dots are, a changed byte loses just the band that it's in, and every other row is
// the one that was packed there.
pub fn a_changed_byte_costs_its_band(
  picture: Picture,
  band_height: BandHeight,
  changed: [u8],
  at: Size,
  max_bytes: Size,
) -> Salvaged {
  spec packed = either_format.packed_form(picture, band_height)
  spec hit = packed[banded_format.start_of_band(packed, at)..]
  spec top = banded_format.top_in(hit).y

  proved require is_within(picture, max_bytes) and picture.width > 0 and picture.height > 0
  proved require at < changed.size == packed.size and changed != packed
  proved require changed == packed.with_item_at(at, changed[at])

  // It only fails if nothing intact gives the picture's size, or if the very same bytes are also a
  // picture without bands whose signature has a changed byte.
  spec is_in_only_header = at < 48 and picture.height <= band_height
  spec is_either_form = changed.size >= 4
    and (changed[..4] == "WCT2".bytes or changed[..4] == "WCB1".bytes)
    and unbanded_format.damage_in("WCT1" + changed[4..]) is none
  claim fails == (is_in_only_header or is_either_form)
  claim if succeeds {
    result.picture.width == picture.width and result.picture.height == picture.height
  }

  claim if succeeds {
    every y in 0..picture.height {
      is_lost(result.lost, y) == (top <= y < top + band_height)
        and (is_lost(result.lost, y) or result.picture.row(y) == picture.row(y))
    }
  }

  spec change = Mishap {
    width: picture.width,
    height: picture.height,
    rows: picture.bytes,
    original: packed,
    at,
    lost_top: top,
    lost_bottom: banded_format.bottom_in(hit).y,
  }

  proof {
    mishap.any_change_is_one(change, band_height, changed)
    either_format.a_picture_reads_back(picture, band_height, packed)
    either_format.a_changed_byte_shows(packed, at, changed[at])
    unbanded_detection.the_form_is_seldom_in_doubt(packed, changed, at, max_bytes)
  }

  salvage(changed, max_bytes)
}

// Without bands, a changed byte makes salvage fail as `unpack` does, whatever the dots are.
pub proof fn a_changed_byte_is_not_salvaged(
  picture: Picture,
  changed: [u8],
  at: Size,
  max_bytes: Size,
) {
  spec packed = pack(picture)

  require at < changed.size == packed.size, changed != packed
  require changed == packed.with_item_at(at, changed[at])

  claim if unpack(changed, max_bytes) fails Damaged(damage) {
    salvage(changed, max_bytes) fails Damaged(found) and found == damage
  } else {
    salvage(changed, max_bytes) fails TooLarge(_)
  }

  either_format.a_picture_reads_back(picture, none, packed)
  either_format.a_changed_byte_shows(packed, at, changed[at])
  unbanded_format.a_picture_reads_back(picture.width, picture.height, picture.bytes)
  if at < 16 {
    // Putting the byte back gives the good picture, which is how salvage knows its form.
    prove changed.with_item_at(at, packed[at]) == packed
    unbanded_detection.a_byte_mends_it(changed, at, packed[at], max_bytes)
  }
}

// A Packer writes the same bytes as `pack`.
pub fn pack_rows(picture: Picture) -> List<u8> {
  claim terminates
  claim never panics
  claim result == pack(picture)

  spec first = unbanded_format.first_packing(picture.width, picture.height)
  var rows = Packer.new(picture.width, picture.height), packed = List<u8>()
  for y in 0..picture.height {
    invariant rows.is_at(
      picture.bytes[..y * woodcut.row_size(picture.width)],
      packed,
      first.after_rows(picture.bytes, picture.width, y),
    )

    packed.extend(rows.add_row(picture.row(y)))
  }

  packed.extend(rows.finish())
  packed
}

// It also does with a band height. A picture with no dots then has no bands.
pub fn pack_rows_in_bands(picture: Picture, band_height: BandHeight) -> List<u8> {
  claim terminates
  claim never panics
  claim result == pack(picture, band_height)

  spec first = unbanded_format.first_packing(picture.width, picture.height)
  spec bands = Banding.at_first(picture.width, picture.height, band_height)
  var rows = Packer.new(picture.width, picture.height, band_height), packed = List<u8>()
  for y in 0..picture.height {
    invariant if picture.width > 0 and picture.height > 0 {
      rows.banding() == bands.after_rows(picture.bytes, y)
        and packed == bands.after_rows(picture.bytes, y).written
    } else {
      rows.is_at([], packed, first.after_rows(picture.bytes, picture.width, y))
    }

    packed.extend(rows.add_row(picture.row(y)))
  }

  packed.extend(rows.finish())
  packed
}

// Returns all the rows, one after another. However the source cuts the data into pieces, an
// Unpacker comes to the same answer as `unpack` would for the bytes that it was given.
pub fn read_rows<E>(edit rows: Unpacker, source: fn() -> List<u8>? fails E) -> List<u8>
    fails Damaged | E {
  require rows.rows_read == 0

  claim if succeeds {
    rows.has_source_ended() and either_format.damage_in(rows.received()) is none
  }

  claim if succeeds { result == either_format.rows_in(rows.received()) }
  claim if succeeds {
    rows.width == either_format.width_in(rows.received())
      and rows.height == either_format.height_in(rows.received())
  }

  claim if fails Damaged(damage) {
    either_format.damage_in(rows.received()) == damage
      and (damage != :truncated or rows.has_source_ended())
  }

  var bytes = List<u8>()
  while rows.next_row(source) is some(row) { bytes.extend(row) }
  bytes
}

pub data Given { rows: Int, bytes: Int }

// Whatever the data is, an Unpacker gives no more than `max_bytes` rows, or bytes of rows.
pub fn unpack_rows(packed: [u8], max_bytes: Size) -> Given {
  claim terminates
  claim never panics
  claim if succeeds { result.rows <= max_bytes and result.bytes <= max_bytes }

  var at: Size = 0, count = 0, size = 0
  var rows = Unpacker.open(() => streams.next_from(packed, edit at), max_bytes)
  while rows.next_row(() => streams.next_from(packed, edit at)) is some(row) {
    invariant count == rows.rows_read and size == woodcut.row_size(rows.width) * rows.rows_read
    decreases rows.height - rows.rows_read

    count += 1
    size += row.size

    // The limit holds at every row, so it also holds for data that turns out to be damaged.
    prove count <= max_bytes and size <= max_bytes
  }

  Given { rows: count, bytes: size }
}
