// Recovers the bands that damage has spared, wherever in the data they've ended up.

import ./band { Edge, Header }
import ./container { TooLarge }
import ./picture { Picture, Side, row_size }

// The rows from `first` to `last`, both included.
pub data RowRange { first: Side, last: Side } where first <= last

// `picture` has its full size, with the `lost` rows white. Those are listed from the top down, and
// no two ranges touch. The data may be damaged even if no row is lost.
pub data Salvaged { picture: Picture, lost: List<RowRange>, is_damaged: Bool }

// A band whose bytes pass their checksums.
type Survivor { header: Header, body: [u8] }

// Takes data that unpacking has called damaged. Returns none if it's a picture without bands, or if
// no band's header is intact.
pub fn recover(packed: [u8], max_bytes: Size) -> Salvaged? fails TooLarge {
  if has_unbanded_header(packed) { return none }

  (first, survivors) = search(packed)
  Edge { width, height, .. } = (try first).top
  container.check_limit(width, height, max_bytes)
  assemble(width, height, survivors)
}

// Such a picture's dots aren't stuffed, so they could spell out a band, and mustn't be searched.
fn has_unbanded_header(packed: [u8]) -> Bool {
  _ = container.read_header(packed) catch _ { return false }
  true
}

// Returns the header that gives the picture's size, and the survivors in the order that they come.
// That header is the first survivor's, or if there's none, the first that's intact.
fn search(packed: [u8]) -> (Header?, List<Survivor>) {
  var first: Header? = none, survivors = List<Survivor>(), at: Size = 0
  while packed[at..].find_bytes(band.signature) is some(offset) {
    decreases packed.size - at

    // The search goes on from here, and not from the band's end. A band that has lost its last byte
    // can be made whole by the first byte of the next.
    bytes = packed[at + offset..]
    at += offset + band.signature.size

    header = band.read_header(bytes) catch _ { continue }
    if first is none { first = header }

    // No real body has a signature in it. Looking for one first keeps the search linear, even if a
    // long band's header has been repeated thousands of times.
    body = header.body_in(bytes) else continue
    if body.contains(band.signature) or not header.matches(body) { continue }

    if survivors.is_empty() { first = header }
    survivors.push(Survivor { header, body })
  }

  (first, survivors)
}

// Lays the survivors out from the top down. No row is decoded twice, however often its band comes.
fn assemble(width: Side, height: Side, take survivors: List<Survivor>) -> Salvaged {
  size = row_size(width)
  var bytes = List.filled(size * height, u8(0)), lost = List<RowRange>()
  var edge = Edge.top_of(width, height)
  survivors.sort_by_int(survivor => survivor.header.top.y)
  for survivor in survivors {
    Header { top, bottom, .. } = survivor.header
    if not can_follow(edge, top) { continue }

    lose(edit lost, edge.y, top.y)
    if survivor.header.decode(survivor.body) is some(rows) {
      bytes[top.y * size..bottom.y * size].copy_from(rows)
    } else {
      lose(edit lost, top.y, bottom.y)
    }

    edge = bottom
  }

  lose(edit lost, edge.y, height)
  found = Picture.of_bytes(width, height, bytes) else panic("it was made at its full size")
  Salvaged { picture: found, lost, is_damaged: true }
}

// Returns whether a band that starts at `top` may be the next one after `edge`. Across a gap, only
// the picture's size can show that a band is from another picture.
fn can_follow(edge: Edge, top: Edge) -> Bool {
  top == edge or top.y > edge.y and top.width == edge.width and top.height == edge.height
}

// Adds the rows from `start` to just above `end`, if there are any.
fn lose(edit lost: List<RowRange>, start: Side, end: Side) {
  require start <= end

  if start == end { return }
  if lost.last() is some(above) and above.last + 1 == start {
    lost[lost.size - 1].last = end - 1
  } else {
    lost.push(RowRange { first: start, last: end - 1 })
  }
}
