// Recovers the bands that damage has spared, wherever in the data they've ended up.

part proofs/salvaging, proofs/walking

import crc
import ./band { Edge, Header }
import ./band_format { body_in, bottom_in, size_in, top_in }
import ./coder { window_size }
import ./container { TooLarge }
import ./format
import ./forms
import ./mishap { Mishap }
import ./picture { Picture, Side, are_rows, row_in, row_size }
import ./unbanded

// The rows from `first` to `last`, both included.
pub data RowRange { first: Side, last: Side } where first <= last

// `picture` has its full size, with the `lost` rows white. Those are listed from the top down, and
// no two ranges touch. The data may be damaged even if no row is lost.
pub data Salvaged { picture: Picture, lost: List<RowRange>, is_damaged: Bool }

pub spec fn is_lost(lost: [RowRange], y: Int) -> Bool {
  any range in lost { range.first <= y <= range.last }
}

// The ranges are above row `end`, go from the top down, and don't touch.
spec fn are_apart(lost: [RowRange], end: Int) -> Bool {
  every i in 0..lost.size {
    lost[i].last < end and (i == 0 or lost[i - 1].last + 1 < lost[i].first)
  }
}

// `bytes` starts with a band that passes all its checks, and says that this is row `y` of a picture
// of this size.
spec fn vouches_for(bytes: [u8], width: Side, height: Side, y: Int, row: [u8]) -> Bool {
  top = top_in(bytes)
  band_format.damage_in_band(bytes, top) is none
    and top.width == width
    and top.height == height
    and top.y <= y < bottom_in(bytes).y
    and row == row_in(band_format.rows_in_band(bytes), width, y - top.y)
}

spec fn is_found(packed: [u8], width: Side, height: Side, y: Int, row: [u8]) -> Bool {
  opaque

  any at in 0..packed.size { vouches_for(packed[at..], width, height, y, row) }
}

// Each row is either lost and white, or comes from a good band somewhere in the data.
pub spec fn Salvaged.is_from(self, packed: [u8]) -> Bool {
  are_apart(@lost, @picture.height)
    and is_laid_out(packed, @picture.width, @picture.height, @picture.bytes, @lost, @picture.height)
}

// That's so above row `end`, and the rest are white.
spec fn is_laid_out(
  packed: [u8],
  width: Side,
  height: Side,
  bytes: [u8],
  lost: [RowRange],
  end: Int,
) -> Bool {
  every y in 0..height {
    if y >= end or is_lost(lost, y) {
      is_white(row_in(bytes, width, y))
    } else {
      is_found(packed, width, height, y, row_in(bytes, width, y))
    }
  }
}

// Just the changed byte's band is lost, and every other row is the one that was packed there.
pub spec fn is_all_but_band(found: Salvaged, mishap: Mishap) -> Bool {
  found.picture.width == mishap.width
    and found.picture.height == mishap.height
    and has_own_rows(mishap, found.picture.bytes, found.lost, mishap.height)
}

// That's so above row `end`.
spec fn has_own_rows(mishap: Mishap, bytes: [u8], lost: [RowRange], end: Int) -> Bool {
  opaque

  every y in 0..end {
    is_lost(lost, y) == (mishap.lost_top <= y < mishap.lost_bottom)
      and (is_lost(lost, y)
        or row_in(bytes, mishap.width, y) == row_in(mishap.rows, mishap.width, y))
  }
}

spec fn is_white(row: [u8]) -> Bool {
  every byte in row { byte == 0 }
}

// A band whose bytes pass their checksums, and where it starts in the data.
type Survivor { header: Header, body: [u8], at: Size }

spec fn Survivor.is_in(self, packed: [u8]) -> Bool {
  0 <= @at <= packed.size - 48 - @header.body_size
    and @header.is_start_of(packed[@at..])
    and @body == band_format.body_in(packed[@at..])
}

fn Survivor.end(self) -> Int { @at + band.header_size + @body.size }

// Returns whether what comes right after it starts as a band of the same picture would.
fn Survivor.is_followed_in(self, packed: [u8]) -> Bool {
  proved require @is_in(packed)

  packed[@end()..].starts_with(packed[@at..@at + band.shared_size])
}

// The first header that's intact, and the survivors in the order that they come.
type Finds { first_header: Header? = none, survivors: List<Survivor> = [] }

// The picture's size is the first survivor's, or if there's none, the first intact header's.
fn Finds.sizing_edge(self) -> Edge? { @survivors.first()?.header.top else @first_header?.top }

// Changing one byte of the header gives a good picture without bands. If it's too large to unpack,
// its bytes only have to pass their checksums.
pub spec fn is_nearly_unbanded(packed: [u8], max_bytes: Size) -> Bool {
  any at in 0..16 { can_be_mended_at(packed, at, max_bytes) }
}

spec fn can_be_mended_at(packed: [u8], at: Int, max_bytes: Size) -> Bool {
  opaque

  0 <= at < packed.size
    and any byte: u8 { passes_as_unbanded(packed.with_item_at(at, byte), max_bytes) }
}

pub spec fn passes_as_unbanded(packed: [u8], max_bytes: Size) -> Bool {
  opaque

  container.is_sealed(packed)
    and (container.is_too_large(packed, max_bytes) or format.damage_in(packed) is none)
}

// Takes data that unpacking has called damaged. Returns none if it's a picture without bands, or if
// no band's header is intact.
pub fn recover(packed: [u8], max_bytes: Size) -> Salvaged? fails TooLarge {
  claim terminates
  claim never panics
  claim if container.damage_in_header(packed) is none or is_nearly_unbanded(packed, max_bytes) {
    succeeds and result is none
  }

  claim if succeeds and result is some(found) {
    found.is_damaged
      and found.is_from(packed)
      and found.picture.bytes.size <= max_bytes
      and found.picture.height <= max_bytes
  }

  claim every mishap: Mishap {
    if mishap.led_to(packed)
        and mishap.is_within(max_bytes)
        and not is_nearly_unbanded(packed, max_bytes) {
      succeeds
        and if result is some(found) {
          not mishap.hides_size() and is_all_but_band(found, mishap)
        } else {
          mishap.hides_size() or container.damage_in_header(packed) is none
        }
    }
  }

  if has_unbanded_header(packed) { return none }

  finds = walk(packed) else search(packed)
  Edge { width, height, .. } = try finds.sizing_edge()

  // This may decode a whole picture, so it waits until there's a band to be wrong about.
  if is_unbanded_but_for_a_byte(packed, max_bytes) { return none }

  container.check_limit(width, height, max_bytes)
  assemble(width, height, take finds.survivors, proof_only(packed))
}

// Such a picture's dots aren't stuffed, so they could spell out a band, and mustn't be searched.
fn has_unbanded_header(packed: [u8]) -> Bool {
  _ = container.read_header(packed) catch _ { return false }
  true
}

// Tries each change of one byte in the header, which is the only place that hides the form.
fn is_unbanded_but_for_a_byte(packed: [u8], max_bytes: Size) -> Bool {
  claim terminates
  claim never panics
  claim result == is_nearly_unbanded(packed, max_bytes)

  size = container.header_size
  var header = copy (packed.slice(0, size) else return false)
  for at in 0..size {
    invariant every earlier in 0..at { not can_be_mended_at(packed, earlier, max_bytes) }

    for byte in 0..256 {
      invariant header.size == size and header.with_item_at(at, packed[at]) == packed[..size]
      invariant every lower: u8 {
        lower >= byte or not passes_as_unbanded(packed.with_item_at(at, lower), max_bytes)
      }

      header[at] = u8(byte)
      if is_unbanded(header, packed[size..], max_bytes) {
        proof a_byte_mends_it(packed, at, u8(byte), max_bytes)
        return true
      }
    }

    header[at] = packed[at]
  }

  false
}

// A banded picture's dots can be chosen to pass the last checksum, so that's only taken as enough
// if the picture is too large to unpack.
fn is_unbanded(header: [u8], rest: [u8], max_bytes: Size) -> Bool {
  proved require header.size == 16
  claim terminates
  claim never panics
  claim result == passes_as_unbanded(header + rest, max_bytes)

  if not has_unbanded_header(header) { return false }
  packed = concat([header, rest])
  if not container.has_good_seal(packed) { return false }
  _ = unbanded.unpack(packed, max_bytes) catch failure { return failure is TooLarge(_) }
  true
}

// Steps from each band to the next, and never looks for one inside another, where dots could spell
// it out. It always gets past one changed byte. It returns none for other damage that could have
// put a real band where it doesn't look.
fn walk(packed: [u8]) -> Finds? {
  claim terminates
  claim if result is some(finds) {
    every survivor in finds.survivors { survivor.is_in(packed) }
  }

  claim every mishap: Mishap {
    if mishap.led_to(packed) { result is some(finds) and finds.are_all(mishap, packed) }
  }

  // `y` is the row that the next band starts at, unless the last header was damaged.
  var finds = Finds {}, at: Size = 0, y: Side? = 0, has_passed_damage = false
  while at < packed.size {
    invariant every mishap: Mishap {
      if mishap.led_to(packed) { finds.are_above(at, y, has_passed_damage, mishap, packed) }
    }

    decreases packed.size - at

    header = band.read_header(packed[at..]) catch _ {
      proof a_header_is_passed(finds, at, y, has_passed_damage, packed)
      if has_passed_damage { return none }
      at += try size_with_changed_header(packed[at..])
      (y, has_passed_damage) = (none, true)
      continue
    }

    spec before = finds
    spec had_passed = has_passed_damage
    proof a_band_is_passed(finds, at, y, has_passed_damage, header, packed)
    if y is not none and y != header.top.y { return none }
    if finds.first_header is none { finds.first_header = header }

    body = try header.body_in(packed[at..])
    if header.matches(body) {
      finds.survivors.push(Survivor { header, body, at })
    } else {
      if has_passed_damage or has_two_signatures(body) { return none }
      has_passed_damage = true
    }

    proof a_step_is_taken(before, finds, Survivor { header, body, at }, y, had_passed, packed)
    (at, y) = (at + band.header_size + body.size, header.bottom.y)
  }

  if y is not none and y != finds.first_header?.top.height { return none }
  finds
}

// Returns how many bytes a band takes if one byte of its header has changed, or none if the
// header's signatures show more damage than that. The body has no signature, so the next starts a
// band.
fn size_with_changed_header(bytes: [u8]) -> Size? {
  header = try bytes.slice(0, band.header_size)
  if changes_in(header.first_items(4)) + changes_in(header.last_items(4)) > 1 { return none }
  rest = bytes[band.header_size..]
  band.header_size + (rest.find_bytes(band.signature) else rest.size)
}

fn changes_in(signature: [u8]) -> Size {
  require signature.size == band.signature.size

  var count = 0
  for at, byte in band.signature.bytes {
    if signature[at] != byte { count += 1 }
  }

  count
}

// A changed byte can only make one. A band that has been written over this body brings two.
fn has_two_signatures(body: [u8]) -> Bool {
  at = body.find_bytes(band.signature) else return false
  body[at + band.signature.size..].contains(band.signature)
}

// Looks for bands at every signature in the data.
fn search(packed: [u8]) -> Finds {
  claim terminates
  claim every survivor in result.survivors { survivor.is_in(packed) }

  var finds = Finds {}, at: Size = 0
  while packed[at..].find_bytes(band.signature) is some(offset) {
    decreases packed.size - at

    // The search goes on from here, and not from the band's end. A band that has lost its last byte
    // can be made whole by the first byte of the next.
    start = at + offset
    at = start + band.signature.size

    header = band.read_header(packed[start..]) catch _ { continue }
    if finds.first_header is none { finds.first_header = header }

    // No real body is that short, or has a signature in it. Looking for one first keeps the search
    // linear, even if a long band's header has been repeated thousands of times.
    body = header.body_in(packed[start..]) else continue
    if body.size < window_size or body.contains(band.signature) { continue }
    if not header.matches(body) { continue }

    // If this signature is inside the last survivor, one of the two was spelled out by dots. A
    // false band ends inside a real header, and a real band that it overlaps ends where that one
    // starts.
    if finds.survivors.last() is some(earlier) and at <= earlier.end() {
      if earlier.is_followed_in(packed) { continue }
      _ = finds.survivors.pop()
    }

    finds.survivors.push(Survivor { header, body, at: start })
  }

  finds
}

// Lays the survivors out from the top down. No row is decoded twice, however often its band comes.
fn assemble(
  width: Side,
  height: Side,
  take survivors: List<Survivor>,
  packed: ProofOnly<List<u8>>,
) -> Salvaged {
  require row_size(width) * height <= Size.largest()

  proved require every survivor in survivors { survivor.is_in(packed) }
  claim terminates
  claim never panics
  claim result.picture.width == width and result.picture.height == height
  claim result.is_damaged and result.is_from(packed)
  claim every mishap: Mishap {
    if are_all_spared(old survivors, width, height, mishap, packed) {
      is_all_but_band(result, mishap)
    }
  }

  size = row_size(width)
  var bytes = List.filled(size * height, u8(0)), lost = List<RowRange>()
  var edge = Edge.top_of(width, height)
  survivors.sort_by_int(survivor => survivor.header.top.y)
  proof sorting_moves_none(old survivors, survivors, packed)
  for i, survivor in survivors {
    invariant edge.width == width and edge.y <= edge.height == height
    invariant are_rows(bytes, width, height) and are_apart(lost, edge.y)
    invariant is_laid_out(packed, width, height, bytes, lost, edge.y)
    invariant every mishap: Mishap {
      if are_all_spared(survivors, width, height, mishap, packed) {
        edge == edge_below(mishap, survivors, i) and has_own_rows(mishap, bytes, lost, edge.y)
      }
    }

    proof the_next_is_good(survivors, i, width, height, packed)
    spec lost_before = lost
    Header { top, bottom, .. } = survivor.header
    if not can_follow(edge, top) { continue }

    lose(edit lost, edge.y, top.y)
    if survivor.header.decode(survivor.body) is some(rows) {
      spec before = bytes
      bytes[top.y * size..bottom.y * size].copy_from(rows)
      proof a_band_is_laid(packed, survivor, before, bytes, lost)
      proof own_rows_are_laid(packed, survivor, edge, before, bytes, lost_before, lost)
    } else {
      lose(edit lost, top.y, bottom.y)
    }

    edge = bottom
  }

  lose(edit lost, edge.y, height)
  found = Picture.of_bytes(width, height, bytes) else panic("it was made at its full size")
  Salvaged { picture: found, lost, is_damaged: true }
}

// Returns whether a band that starts at `top` may be the next one after `edge`. Across a gap, only
// the picture's size can show that a band is from another picture.
fn can_follow(edge: Edge, top: Edge) -> Bool {
  top == edge or top.y > edge.y and top.width == edge.width and top.height == edge.height
}

// Adds the rows from `start` to just above `end`, if there are any.
fn lose(edit lost: List<RowRange>, start: Side, end: Side) {
  require start <= end

  proved require are_apart(lost, start)
  claim are_apart(lost, end)
  claim every y: Int {
    is_lost(lost, y) == (is_lost(old lost, y) or start <= y < end)
  }

  if start == end { return }
  if lost.last() is some(above) and above.last + 1 == start {
    lost[lost.size - 1].last = end - 1
  } else {
    lost.push(RowRange { first: start, last: end - 1 })
  }
}
