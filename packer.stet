// Packs a picture a row at a time.

import ./band { BandHeight, Edge }
import ./band_format { Banding }
import ./coder { Encoder }
import ./container { Checksums }
import ./format { Packing }
import ./model { Model }
import ./picture { Side, is_clean, row_size }
import ./stuffing

// The packed data is what `add_row` returns for each row, and then what `finish` returns. A Packer
// holds only three rows, the estimates and, if it packs in bands, one band's packed bytes.
pub unique type Packer {
  pub readonly width: Side,
  pub readonly height: Side,
  pub readonly rows_added: Side,
  band_height: BandHeight?,
  top: Edge,  // This is where the current band starts.
  model: Model,
  encoder: Encoder,
  checksums: Checksums,
  output: List<u8>,  // These bytes haven't been returned yet.
  all_rows: ProofOnly<List<u8>>,
  returned: ProofOnly<List<u8>>,
}
  claim @model.width == @width and @checksums.are_of(@all_rows, @returned)
  claim @top.width == @width and @top.height == @height

// This Packer has no bands. It has been given these rows, has returned these bytes, and has got
// this far.
internal spec fn Packer.is_at(self, rows: [u8], returned: [u8], packing: Packing) -> Bool {
  @band_height is none
    and @all_rows == rows
    and @returned == returned
    and @model.packing(@encoder, @output).behind(returned) == packing
}

// Returns how far this Packer has got, if it packs in bands.
internal spec fn Packer.banding(self) -> Banding? {
  band_height = try @band_height
  Banding {
    band_height,
    top: @top,
    y: @rows_added,
    rows: @all_rows,
    packing: @model.packing(@encoder, @output),
    written: @returned,
  }
}

// With a `band_height`, it packs in bands of that many rows, so that damage only costs the bands
// that it touches. A picture with no dots has no bands.
pub fn Packer.new(width: Side, height: Side, band_height: BandHeight? = none) -> Packer {
  claim result.width == width and result.height == height and result.rows_added == 0
  claim if band_height is some(rows) and width > 0 and height > 0 {
    result.banding() == Banding.at_first(width, height, rows)
  } else {
    result.is_at([], [], Packing.at_first(width, height))
  }

  has_bands = band_height is not none and width > 0 and height > 0
  var output = List<u8>()
  if not has_bands { container.put_header(edit output, width, height) }
  Packer {
    width,
    height,
    rows_added: 0,
    band_height: if has_bands { band_height } else { none },
    top: Edge.top_of(width, height),
    model: Model.new(width),
    encoder: Encoder.new(),
    checksums: Checksums.new(),
    output,
    all_rows: proof_only([]),
    returned: proof_only([]),
  }
}

// Packs the next row down, and returns the bytes that are ready, which may be none. Bits past the
// row's right edge are ignored. All of a band's bytes are returned with its last row.
pub fn Packer.add_row(edit self, row: [u8]) -> List<u8> {
  require row.size == row_size(@width), @rows_added < @height

  spec before = (old self).model.packing(old @encoder, old @output)
  claim @width == old @width and @height == old @height and @rows_added == old @rows_added + 1
  claim if is_clean(row, @width) and (old self).banding() is some(banding) {
    @banding() == banding.after_row(row) and @returned == old @returned + result
  }

  claim if is_clean(row, @width) and old @band_height is none {
    @is_at(
      old @all_rows + row,
      old @returned + result,
      before.behind(old @returned).after_row(row, @width),
    )
  }

  @model.encode_row(row, edit @encoder, edit @output)
  proof format.a_row_only_adds(before, @model.row, @width, @returned)
  @rows_added += 1
  @checksums.add_rows(@model.row)  // This has none of the spare bits that `row` may have.
  @all_rows = proof_only(@all_rows + @model.row)
  if @band_height is some(band_height) {
    end = min(@top.y + band_height, @height)
    if @rows_added < end { return [] }

    bottom = Edge { ..@top, y: end, checksum: @checksums.rows }
    @encoder.finish(edit @output)
    prove @output == before.after_row(@model.row, @width).writer.finished()
    @output = stuffing.stuff(@output)
    @output = band.write(@top, bottom, @output)
    (@top, @model, @encoder) = (bottom, Model.new(@width), Encoder.new())
    prove @model.packing(@encoder, []) == band_format.fresh_packing()
  }

  @checksums.add_packed(@output)
  @returned = proof_only(@returned + @output)
  replace(edit @output, [])
}

// Returns the last of the packed bytes. Every row has to have been added, unless they're all empty.
pub fn Packer.finish(take self) -> List<u8> {
  require @rows_added == @height or @width == 0

  claim if old @band_height is none {
    old @returned + result == container.with_trailer(
      old @returned + (old @encoder).writer(old @output).finished(),
      old @all_rows,
    )
  } else {
    result == []
  }

  if @band_height is not none { return [] }

  @encoder.finish(edit @output)
  @checksums.add_packed(@output)
  proof container.pieces_add_up(@returned, @output)
  @output.extend(@checksums.trailer())
  @output
}
