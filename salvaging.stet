// Recovers the bands that damage has spared, wherever in the data they've ended up.

part finding, proofs/salvaging, proofs/walking

import crc
import ./band { Edge, Header }
import ./band_format { body_in, bottom_in, size_in, top_in }
import ./coder { window_size }
import ./container { TooLarge }
import ./format
import ./forms
import ./mishap { Mishap }
import ./picture { Picture, Side, are_rows, row_in, row_size }
import ./strip { Strip }
import ./unbanded

// The rows from `first` to `last`, both included.
pub data RowRange { first: Side, last: Side } where first <= last

// `picture` has its full size, with the `lost` rows white. Those are listed from the top down, and
// no two ranges touch. The data may be damaged even if no row is lost.
pub data Salvaged { picture: Picture, lost: List<RowRange>, is_damaged: Bool }

pub spec fn is_lost(lost: [RowRange], y: Int) -> Bool {
  any range in lost { range.first <= y <= range.last }
}

// The ranges are above row `end`, go from the top down, and don't touch.
spec fn are_apart(lost: [RowRange], end: Int) -> Bool {
  every i in 0..lost.size {
    lost[i].last < end and (i == 0 or lost[i - 1].last + 1 < lost[i].first)
  }
}

// `bytes` starts with a band that passes all its checks, and says that this is row `y` of a picture
// of this size.
spec fn vouches_for(bytes: [u8], width: Side, height: Side, y: Int, row: [u8]) -> Bool {
  top = top_in(bytes)
  band_format.damage_in_band(bytes, top) is none
    and top.width == width
    and top.height == height
    and top.y <= y < bottom_in(bytes).y
    and row == row_in(band_format.rows_in_band(bytes), width, y - top.y)
}

spec fn is_found(packed: [u8], width: Side, height: Side, y: Int, row: [u8]) -> Bool {
  opaque

  any at in 0..packed.size { vouches_for(packed[at..], width, height, y, row) }
}

// Each row is either lost and white, or comes from a good band somewhere in the data.
pub spec fn Salvaged.is_from(self, packed: [u8]) -> Bool {
  are_apart(@lost, @picture.height)
    and is_laid_out(packed, @picture.width, @picture.height, @picture.bytes, @lost, @picture.height)
}

// That's so above row `end`, and the rest are white.
spec fn is_laid_out(
  packed: [u8],
  width: Side,
  height: Side,
  bytes: [u8],
  lost: [RowRange],
  end: Int,
) -> Bool {
  every y in 0..height {
    if y >= end or is_lost(lost, y) {
      is_white(row_in(bytes, width, y))
    } else {
      is_found(packed, width, height, y, row_in(bytes, width, y))
    }
  }
}

// Just the changed byte's band is lost, and every other row is the one that was packed there.
pub spec fn is_all_but_band(found: Salvaged, mishap: Mishap) -> Bool {
  found.picture.width == mishap.width
    and found.picture.height == mishap.height
    and has_own_rows(mishap, found.picture.bytes, found.lost, mishap.height)
}

// That's so above row `end`.
spec fn has_own_rows(mishap: Mishap, bytes: [u8], lost: [RowRange], end: Int) -> Bool {
  opaque

  every y in 0..end {
    is_lost(lost, y) == (mishap.lost_top <= y < mishap.lost_bottom)
      and (is_lost(lost, y)
        or row_in(bytes, mishap.width, y) == row_in(mishap.rows, mishap.width, y))
  }
}

spec fn is_white(row: [u8]) -> Bool {
  every byte in row { byte == 0 }
}

// Changing one byte of the header gives a good picture without bands. If it's too large to unpack,
// its bytes only have to pass their checksums.
pub spec fn is_nearly_unbanded(packed: [u8], max_bytes: Size) -> Bool {
  any at in 0..16 { can_be_mended_at(packed, at, max_bytes) }
}

spec fn can_be_mended_at(packed: [u8], at: Int, max_bytes: Size) -> Bool {
  opaque

  0 <= at < packed.size
    and any byte: u8 { passes_as_unbanded(packed.with_item_at(at, byte), max_bytes) }
}

spec fn passes_as_unbanded(packed: [u8], max_bytes: Size) -> Bool {
  opaque

  container.is_sealed(packed)
    and (container.is_too_large(packed, max_bytes) or format.damage_in(packed) is none)
}

// Takes data that unpacking has called damaged. Returns none if it's a picture without bands, or if
// no band's header is intact.
pub fn recover(packed: [u8], max_bytes: Size) -> Salvaged? fails TooLarge {
  claim terminates
  claim never panics
  claim if container.damage_in_header(packed) is none or is_nearly_unbanded(packed, max_bytes) {
    succeeds and result is none
  }

  claim if succeeds and result is some(found) {
    found.is_damaged
      and found.is_from(packed)
      and found.picture.bytes.size <= max_bytes
      and found.picture.height <= max_bytes
  }

  claim every mishap: Mishap {
    if mishap.led_to(packed)
        and mishap.is_within(max_bytes)
        and not is_nearly_unbanded(packed, max_bytes) {
      succeeds
        and if result is some(found) {
          not mishap.hides_size() and is_all_but_band(found, mishap)
        } else {
          mishap.hides_size() or container.damage_in_header(packed) is none
        }
    }
  }

  if has_unbanded_header(packed) { return none }

  finds = walk(packed) else search(packed)
  Edge { width, height, .. } = try finds.sizing_edge()

  // This may decode a whole picture, so it waits until there's a band to be wrong about.
  if is_unbanded_but_for_a_byte(packed, max_bytes) { return none }

  container.check_limit(width, height, max_bytes)
  assemble(width, height, take finds.survivors, proof_only(packed))
}

// Such a picture's dots aren't stuffed, so they could spell out a band, and mustn't be searched.
fn has_unbanded_header(packed: [u8]) -> Bool {
  _ = container.read_header(packed) catch _ { return false }
  true
}

// Tries each change of one byte in the header, which is the only place that hides the form.
fn is_unbanded_but_for_a_byte(packed: [u8], max_bytes: Size) -> Bool {
  claim terminates
  claim never panics
  claim result == is_nearly_unbanded(packed, max_bytes)

  size = container.header_size
  var header = copy (packed.slice(0, size) else return false)
  for at in 0..size {
    invariant every earlier in 0..at { not can_be_mended_at(packed, earlier, max_bytes) }

    for byte in 0..256 {
      invariant header.size == size and header.with_item_at(at, packed[at]) == packed[..size]
      invariant every lower: u8 {
        lower >= byte or not passes_as_unbanded(packed.with_item_at(at, lower), max_bytes)
      }

      header[at] = u8(byte)
      if is_unbanded(header, packed[size..], max_bytes) {
        proof a_byte_mends_it(packed, at, u8(byte), max_bytes)
        return true
      }
    }

    header[at] = packed[at]
  }

  false
}

// A banded picture's dots can be chosen to pass the last checksum, so that's only taken as enough
// if the picture is too large to unpack.
fn is_unbanded(header: [u8], rest: [u8], max_bytes: Size) -> Bool {
  proved require header.size == 16
  claim terminates
  claim never panics
  claim result == passes_as_unbanded(header + rest, max_bytes)

  if not has_unbanded_header(header) { return false }
  packed = concat([header, rest])
  if not container.has_good_seal(packed) { return false }
  _ = unbanded.unpack(packed, Strip.whole(), max_bytes) catch failure {
    return failure is TooLarge(_)
  }

  true
}

// Lays the survivors out from the top down. No row is decoded twice, however often its band comes.
fn assemble(
  width: Side,
  height: Side,
  take survivors: List<Survivor>,
  packed: ProofOnly<List<u8>>,
) -> Salvaged {
  require row_size(width) * height <= Size.largest()

  proved require every survivor in survivors { survivor.is_in(packed) }
  claim terminates
  claim never panics
  claim result.picture.width == width and result.picture.height == height
  claim result.is_damaged and result.is_from(packed)
  claim every mishap: Mishap {
    if are_all_spared(old survivors, width, height, mishap, packed) {
      is_all_but_band(result, mishap)
    }
  }

  size = row_size(width)
  var bytes = List.filled(size * height, u8(0)), lost = List<RowRange>()
  var edge = Edge.top_of(width, height)
  survivors.sort_by_int(survivor => survivor.header.top.y)
  proof sorting_moves_none(old survivors, survivors, packed)
  for i, survivor in survivors {
    invariant edge.width == width and edge.y <= edge.height == height
    invariant are_rows(bytes, width, height) and are_apart(lost, edge.y)
    invariant is_laid_out(packed, width, height, bytes, lost, edge.y)
    invariant every mishap: Mishap {
      if are_all_spared(survivors, width, height, mishap, packed) {
        edge == edge_below(mishap, survivors, i) and has_own_rows(mishap, bytes, lost, edge.y)
      }
    }

    proof the_next_is_good(survivors, i, width, height, packed)
    spec lost_before = lost
    Header { top, bottom, .. } = survivor.header
    if not can_follow(edge, top) { continue }

    lose(edit lost, edge.y, top.y)
    if survivor.header.decode(survivor.body) is some(rows) {
      spec before = bytes
      bytes[top.y * size..bottom.y * size].copy_from(rows)
      proof a_band_is_laid(packed, survivor, before, bytes, lost)
      proof own_rows_are_laid(packed, survivor, edge, before, bytes, lost_before, lost)
    } else {
      lose(edit lost, top.y, bottom.y)
    }

    edge = bottom
  }

  lose(edit lost, edge.y, height)
  found = Picture.of_bytes(width, height, bytes) else panic("it was made at its full size")
  Salvaged { picture: found, lost, is_damaged: true }
}

// Returns whether a band that starts at `top` may be the next one after `edge`. Across a gap, only
// the picture's size can show that a band is from another picture.
fn can_follow(edge: Edge, top: Edge) -> Bool {
  top == edge or top.y > edge.y and top.width == edge.width and top.height == edge.height
}

// Adds the rows from `start` to just above `end`, if there are any.
fn lose(edit lost: List<RowRange>, start: Side, end: Side) {
  require start <= end

  proved require are_apart(lost, start)
  claim are_apart(lost, end)
  claim every y: Int {
    is_lost(lost, y) == (is_lost(old lost, y) or start <= y < end)
  }

  if start == end { return }
  if lost.last() is some(above) and above.last + 1 == start {
    lost[lost.size - 1].last = end - 1
  } else {
    lost.push(RowRange { first: start, last: end - 1 })
  }
}
