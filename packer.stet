// Packs a picture a row at a time, in either form.

import ./banded_format { Banding }
import ./banded_layout { BandHeight }
import ./banded_packing { BandedPacker, band_height_for }
import ./dots_format { Packing }
import ./picture { Side, is_clean, row_size }
import ./unbanded_format
import ./unbanded_packing { UnbandedPacker }

// The packed data is what `add_row` returns for each row, and then what `finish` returns. A Packer
// holds only three rows, the estimates and, if it packs in bands, one band's packed bytes.
pub unique type Packer {
  pub readonly width: Side,
  pub readonly height: Side,
  pub readonly rows_added: Side,
  form: FormPacker,
}
  claim match @form {
    :banded(packer) =>
      packer.top.width == @width and packer.top.height == @height and packer.y == @rows_added
    :unbanded(packer) => packer.width() == @width
  }

type FormPacker = banded(BandedPacker) | unbanded(UnbandedPacker)

// This Packer has no bands. It has been given these rows, has returned these bytes, and has got
// this far.
internal spec fn Packer.is_at(self, rows: [u8], returned: [u8], packing: Packing) -> Bool {
  @form is :unbanded(packer)
    and packer.all_rows == rows
    and packer.returned == returned
    and packer.packing() == packing
}

// Returns how far this Packer has got, if it packs in bands.
internal spec fn Packer.banding(self) -> Banding? {
  if @form is :banded(packer) { packer.banding() } else { none }
}

// With a `band_height`, it packs in bands of that many rows, so that damage only costs the bands
// that it touches. A picture with no dots has no bands.
pub fn Packer.new(width: Side, height: Side, band_height: BandHeight? = none) -> Packer {
  claim result.width == width and result.height == height and result.rows_added == 0
  claim if band_height is some(rows) and width > 0 and height > 0 {
    result.banding() == Banding.at_first(width, height, rows)
  } else {
    result.is_at([], [], unbanded_format.first_packing(width, height))
  }

  form: FormPacker = if band_height_for(width, height, band_height) is some(rows) {
    :banded(BandedPacker.new(width, height, rows))
  } else {
    :unbanded(UnbandedPacker.new(width, height))
  }

  Packer { width, height, rows_added: 0, form }
}

// Packs the next row down, and returns the bytes that are ready, which may be none. Bits past the
// row's right edge are ignored. All of a band's bytes are returned with its last row.
pub fn Packer.add_row(edit self, row: [u8]) -> List<u8> {
  require row.size == row_size(@width), @rows_added < @height

  claim @width == old @width and @height == old @height and @rows_added == old @rows_added + 1
  claim if is_clean(row, @width) and (old self).banding() is some(before) {
    @banding() == before.after_row(row) and before.after_row(row).written == before.written + result
  }

  claim if is_clean(row, @width) and old @form is :unbanded(before) {
    @is_at(before.all_rows + row, before.returned + result, before.packing().after_row(row, @width))
  }

  @rows_added += 1
  match edit @form {
    :banded(packer) => packer.add_row(row)
    :unbanded(packer) => packer.add_row(row)
  }
}

// Returns the last of the packed bytes. Every row has to have been added, unless they're all empty.
pub fn Packer.finish(take self) -> List<u8> {
  require @rows_added == @height or @width == 0

  claim if old @form is :unbanded(before) {
    before.returned + result
      == unbanded_format.with_trailer(before.packing().writer.finished(), before.all_rows)
  } else {
    result == []
  }

  match take @form {
    :banded(_) => []
    :unbanded(packer) => packer.finish()
  }
}
