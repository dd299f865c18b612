// Packs a picture a row at a time.

import ./coder { Encoder }
import ./container { Checksums }
import ./model { Model }
import ./picture { Side, row_size }

// The packed data is what `add_row` returns for each row, and then what `finish` returns. A Packer
// holds only three rows and the estimates.
pub unique type Packer {
  pub readonly width: Side,
  pub readonly height: Side,
  pub readonly rows_added: Side,
  model: Model,
  encoder: Encoder,
  checksums: Checksums,
  output: List<u8>,  // These bytes haven't been returned yet.
}
  claim @model.width == @width

pub fn Packer.new(width: Side, height: Side) -> Packer {
  var output = List<u8>()
  container.put_header(edit output, width, height)
  Packer {
    width,
    height,
    rows_added: 0,
    model: Model.new(width),
    encoder: Encoder.new(),
    checksums: Checksums.new(),
    output,
  }
}

// Packs the next row down, and returns the bytes that are ready, which may be none. Bits past the
// row's right edge are ignored.
pub fn Packer.add_row(edit self, row: [u8]) -> List<u8> {
  require row.size == row_size(@width), @rows_added < @height

  @model.encode_row(row, edit @encoder, edit @output)
  @rows_added += 1
  @checksums.add_rows(@model.row)  // This has none of the spare bits that `row` may have.
  @checksums.add_packed(@output)
  replace(edit @output, [])
}

// Returns the last of the packed bytes. Every row has to have been added, unless they're all empty.
pub fn Packer.finish(take self) -> List<u8> {
  require @rows_added == @height or @width == 0

  @encoder.finish(edit @output)
  @checksums.add_packed(@output)
  @output.extend(@checksums.trailer())
  @output
}
