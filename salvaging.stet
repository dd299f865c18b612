// Recovers the bands that damage has spared, wherever in the data they've ended up.

part finding, proofs/salvaging, proofs/walking

import crc
import ./banded_format { body_in, bottom_in, size_in, top_in }
import ./banded_layout { Edge, Header }
import ./coder { window_size }
import ./failures { TooLarge }
import ./mishap { Mishap, has_own_rows, is_all_but_band }
import ./picture { Picture, Side, are_rows, row_in, row_size }
import ./salvaged { RowRange, Salvaged, are_apart, is_found, is_laid_out, is_lost, vouches_for }
import ./unbanded_detection { has_unbanded_header, is_nearly_unbanded, is_unbanded_but_for_a_byte }
import ./unbanded_format

// Takes data that unpacking has called damaged. Returns none if it's a picture without bands, or if
// no band's header is intact.
pub fn recover(packed: [u8], max_bytes: Size) -> Salvaged? fails TooLarge {
  claim terminates
  claim never panics
  claim if unbanded_format.damage_in_header(packed) is none
      or is_nearly_unbanded(packed, max_bytes) {
    succeeds and result is none
  }

  claim if succeeds and result is some(found) {
    found.is_damaged
      and found.is_from(packed)
      and found.picture.bytes.size <= max_bytes
      and found.picture.height <= max_bytes
  }

  claim every mishap: Mishap {
    if mishap.led_to(packed)
        and mishap.is_within(max_bytes)
        and not is_nearly_unbanded(packed, max_bytes) {
      succeeds
        and if result is some(found) {
          not mishap.hides_size() and is_all_but_band(found, mishap)
        } else {
          mishap.hides_size() or unbanded_format.damage_in_header(packed) is none
        }
    }
  }

  if has_unbanded_header(packed) { return none }

  // The search copes with any damage, but chosen dots can fool it with a false band. The walk never
  // looks inside a band, so it's tried first, but it only copes with the likes of one changed byte.
  finds = walk(packed) else search(packed)
  Edge { width, height, .. } = try finds.sizing_edge()

  // This may decode a whole picture, so it waits until there's a band to be wrong about.
  if is_unbanded_but_for_a_byte(packed, max_bytes) { return none }

  failures.check_limit(width, height, max_bytes)
  assemble(width, height, take finds.survivors, proof_only(packed))
}

// Lays the survivors out from the top down. No row is decoded twice, however often its band comes.
fn assemble(
  width: Side,
  height: Side,
  take survivors: List<Survivor>,
  packed: ProofOnly<List<u8>>,
) -> Salvaged {
  require row_size(width) * height <= Size.largest()

  proved require every survivor in survivors { survivor.is_in(packed) }
  claim terminates
  claim never panics
  claim result.picture.width == width and result.picture.height == height
  claim result.is_damaged and result.is_from(packed)
  claim every mishap: Mishap {
    if are_all_spared(old survivors, width, height, mishap, packed) {
      is_all_but_band(result, mishap)
    }
  }

  size = row_size(width)
  var bytes = List.filled(size * height, u8(0)), lost = List<RowRange>()
  var edge = Edge.top_of(width, height)
  survivors.sort_by_int(survivor => survivor.header.top.y)
  proof sorting_moves_none(old survivors, survivors, packed)
  for i, survivor in survivors {
    invariant edge.width == width and edge.y <= edge.height == height
    invariant are_rows(bytes, width, height) and are_apart(lost, edge.y)
    invariant is_laid_out(packed, width, height, bytes, lost, edge.y)
    invariant every mishap: Mishap {
      if are_all_spared(survivors, width, height, mishap, packed) {
        edge == edge_below(mishap, survivors, i) and has_own_rows(mishap, bytes, lost, edge.y)
      }
    }

    proof the_next_is_good(survivors, i, width, height, packed)
    spec lost_before = lost
    Header { top, bottom, .. } = survivor.header
    if not can_follow(edge, top) { continue }

    lose(edit lost, edge.y, top.y)
    if survivor.header.decode(survivor.body) is some(rows) {
      spec before = bytes
      bytes[top.y * size..bottom.y * size].copy_from(rows)
      proof a_band_is_laid(packed, survivor, before, bytes, lost)
      proof own_rows_are_laid(packed, survivor, edge, before, bytes, lost_before, lost)
    } else {
      lose(edit lost, top.y, bottom.y)
    }

    edge = bottom
  }

  lose(edit lost, edge.y, height)
  found = Picture.of_bytes(width, height, bytes) else panic("it was made at its full size")
  Salvaged { picture: found, lost, is_damaged: true }
}

// Returns whether a band that starts at `top` may be the next one after `edge`. Across a gap, only
// the picture's size can show that a band is from another picture.
fn can_follow(edge: Edge, top: Edge) -> Bool {
  top == edge or top.y > edge.y and top.width == edge.width and top.height == edge.height
}

// Adds the rows from `start` to just above `end`, if there are any.
fn lose(edit lost: List<RowRange>, start: Side, end: Side) {
  require start <= end

  proved require are_apart(lost, start)
  claim are_apart(lost, end)
  claim every y: Int {
    is_lost(lost, y) == (is_lost(old lost, y) or start <= y < end)
  }

  if start == end { return }
  if lost.last() is some(above) and above.last + 1 == start {
    lost[lost.size - 1].last = end - 1
  } else {
    lost.push(RowRange { first: start, last: end - 1 })
  }
}
