// A caller's mistake has to panic. Otherwise it would write data that can't be unpacked, or reach
// the wrong dot.

import sim
import tasks
import ../woodcut { BandHeight, Packer, Picture, pack, unpack_strip }
import ./samples { lattice }

// Gives a Packer of 9 by 2 dots rows of these sizes, and returns whether it got through.
fn can_pack(row_sizes: List<Size>, should_finish: Bool) -> Bool {
  tasks.isolated(() => {
    var packer = Packer.new(9, 2)
    for size in row_sizes { _ = packer.add_row(List.filled(size, u8(0))) }
    if should_finish { _ = packer.finish() }
    true
  }) catch _ {
    false
  }
}

test "a Packer only takes rows of the right size, and just as many as it was promised" {
  sim.allow_panics(5)
  expect can_pack([2, 2], true) and can_pack([2], false)
  expect not can_pack([1], false) and not can_pack([3], false)
  expect not can_pack([2, 2, 2], false)
  expect not can_pack([2], true) and not can_pack([], true)
}

fn can_pack_in_bands(band_height: Int, is_whole: Bool) -> Bool {
  sim.allow_panics(1)
  tasks.isolated(() => {
    if is_whole {
      _ = pack(Picture.blank(9, 2), band_height)
    } else {
      _ = Packer.new(9, 2, band_height)
    }

    true
  }) catch _ {
    false
  }
}

test "a band height is from 1 to 4294967295" {
  band_height = each(-1, 0, 1, 4_294_967_295, 4_294_967_296)
  expect can_pack_in_bands(band_height, each(false, true)) == (band_height is 1 | 4_294_967_295)
}

fn can_unpack_strip(first: Int, last: Int, band_height: BandHeight?) -> Bool {
  sim.allow_panics(1)
  tasks.isolated(() => {
    _ = unpack_strip(pack(lattice(), band_height), first, last)
    true
  }) catch _ {
    false
  }
}

test "a strip's first row is from 0 to its last, even below the picture" {
  band_height = each(none, some(1), some(32), some(100))
  expect can_unpack_strip(5, 5, band_height) and not can_unpack_strip(5, 4, band_height)
  expect not can_unpack_strip(201, 200, band_height) and not can_unpack_strip(-1, 4, band_height)
}

type Access = get_dot | set_dot | get_row

fn can_reach(access: Access, x: Int, y: Int) -> Bool {
  sim.allow_panics(1)
  tasks.isolated(() => {
    var picture = Picture.blank(9, 2)
    match access {
      :get_dot => _ = picture.is_black(x, y)
      :set_dot => picture.set(x, y, true)
      :get_row => _ = picture.row(y)
    }

    true
  }) catch _ {
    false
  }
}

// Dot 9 is past the edge, though its row has a bit for it.
test "a Picture only has the dots and rows within its edges" {
  (access, x, y) = (each(Access.all), each(-1, 0, 8, 9), each(-1, 0, 1, 2))
  expect can_reach(access, x, y) == (0 <= y < 2 and (access == :get_row or 0 <= x < 9))
}
