part of mishap

// Why any changed byte of a packed picture is a Mishap.

proof fn a_band_has_rows(mishap: Mishap, now: Progress) {
  require now.can_go_on(), now.finished().rows == mishap.rows
  require now.edge.width == mishap.width, now.edge.height == mishap.height
  require now.rows.size == (mishap.width + 7) / 8 * now.edge.y

  claim mishap.has_band(now.unread)
  claim now.next().rows.size == (mishap.width + 7) / 8 * now.next().edge.y

  banded_format.a_band_has_its_rows(now.unread)
  prove now.next().rows.is_prefix_of(mishap.rows)
}

proof fn bands_go_on(mishap: Mishap, now: Progress, start: Int, band_height: BandHeight) {
  spec hit = now.unread[banded_format.start_of_band(now.unread, mishap.at - start)..]
  spec end = now.finished()

  require 0 <= start < mishap.original.size, now.unread == mishap.original[start..]
  require mishap.at < mishap.original.size, banded_format.are_as_packed(now.unread, band_height)
  require end.rows == mishap.rows, end.unread == [], end.edge.y >= end.edge.height
  require now.edge.width == mishap.width, now.edge.height == mishap.height
  require now.rows.size == (mishap.width + 7) / 8 * now.edge.y
  require if start <= mishap.at {
    mishap.lost_top == top_in(hit).y and mishap.lost_bottom == bottom_in(hit).y
  } else {
    mishap.lost_bottom <= now.edge.y
  }

  decreases now.unread.size

  claim mishap.has_bands_from(start) and top_in(now.unread) == now.edge
  claim if start <= mishap.at {
    now.edge.y <= mishap.lost_top < mishap.lost_bottom
      and mishap.lost_bottom == min(mishap.lost_top + band_height, mishap.height)
  }

  a_band_has_rows(mishap, now)
  (next, size) = (now.next(), size_in(now.unread))
  prove next.finished() == end and next.unread == mishap.original[start + size..]
  if mishap.at < start + size { prove start > mishap.at or hit == now.unread }

  if next.unread.size > 0 { bands_go_on(mishap, next, start + size, band_height) }
}

pub proof fn any_change_is_one(mishap: Mishap, band_height: BandHeight, packed: [u8]) {
  spec original = mishap.original
  spec hit = original[banded_format.start_of_band(original, mishap.at)..]

  require mishap.width > 0, mishap.height > 0, are_rows(mishap.rows, mishap.width, mishap.height)
  require original
    == banded_format.packed_form(mishap.width, mishap.height, mishap.rows, band_height)
  require 0 <= mishap.at < packed.size == original.size, packed.size <= 1 << 56, packed != original
  require packed == original.with_item_at(mishap.at, packed[mishap.at])
  require mishap.lost_top == top_in(hit).y, mishap.lost_bottom == bottom_in(hit).y

  claim mishap.led_to(packed) and (mishap.at >= 48 or mishap.lost_top == 0)
  claim mishap.lost_bottom == min(mishap.lost_top + band_height, mishap.height)

  banded_format.a_picture_reads_back(mishap.width, mishap.height, mishap.rows, band_height)
  banded_format.a_picture_is_as_packed(mishap.width, mishap.height, mishap.rows, band_height)
  bands_go_on(mishap, Progress.at_first(mishap.width, mishap.height, original), 0, band_height)
}
