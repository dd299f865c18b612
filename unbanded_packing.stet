// Packs a picture without bands, whole or a row at a time.

import crc
import ./coder { Encoder }
import ./dots_format { Packing }
import ./model { Model }
import ./picture { Picture, Side, is_clean, row_size }
import ./unbanded_format
import ./unbanded_layout { Checksums }

// This doesn't use an UnbandedPacker, which updates two checksums and hands over its bytes at every
// row. That takes about a third longer for a narrow picture. Bands have less to gain, since their
// bytes are only checked and handed over once for each band.
pub fn pack(picture: Picture) -> List<u8> {
  claim terminates
  claim never panics
  claim result == unbanded_format.packed_form(picture.width, picture.height, picture.bytes)

  spec first = unbanded_format.first_packing(picture.width, picture.height)
  var model = Model.new(picture.width), encoder = Encoder.new(), packed = List<u8>()
  unbanded_layout.put_header(edit packed, picture.width, picture.height)
  if picture.width > 0 {
    for y in 0..picture.height {
      invariant model.packing(encoder, packed) == first.after_rows(picture.bytes, picture.width, y)

      model.encode_row(picture.row(y), edit encoder, edit packed)
    }
  }

  proof dots_format.empty_rows_write_nothing(first, picture.bytes, picture.height)
  encoder.finish(edit packed)
  checksums = Checksums.of(crc.crc32(0, picture.bytes), packed)
  packed.extend(checksums.trailer())
  packed
}

// A Packer's state, for a picture without bands.
pub type UnbandedPacker {
  model: Model,
  encoder: Encoder,
  checksums: Checksums,
  output: List<u8>,  // These bytes haven't been returned yet.
  pub readonly all_rows: ProofOnly<List<u8>>,
  pub readonly returned: ProofOnly<List<u8>>,
}
  claim @checksums.are_of(@all_rows, @returned)

pub spec fn UnbandedPacker.width(self) -> Side { @model.width }

// Returns how far it has got, counting the bytes that it has returned.
pub spec fn UnbandedPacker.packing(self) -> Packing {
  @model.packing(@encoder, @output).behind(@returned)
}

pub fn UnbandedPacker.new(width: Side, height: Side) -> UnbandedPacker {
  claim result.width() == width and result.all_rows == [] and result.returned == []
  claim result.packing() == unbanded_format.first_packing(width, height)

  var output = List<u8>()
  unbanded_layout.put_header(edit output, width, height)
  UnbandedPacker {
    model: Model.new(width),
    encoder: Encoder.new(),
    checksums: Checksums.new(),
    output,
    all_rows: proof_only([]),
    returned: proof_only([]),
  }
}

// Packs the next row down, and returns the bytes that are ready, which may be none.
pub fn UnbandedPacker.add_row(edit self, row: [u8]) -> List<u8> {
  proved require row.size == row_size(@width())
  claim @width() == (old self).width() and @returned == old @returned + result
  claim if is_clean(row, @width()) {
    @all_rows == old @all_rows + row and @packing() == (old self).packing().after_row(row, @width())
  }

  spec before = @model.packing(@encoder, @output)
  @model.encode_row(row, edit @encoder, edit @output)
  proof dots_format.a_row_only_adds(before, @model.row, @width(), @returned)
  @checksums.add_rows(@model.row)  // This has none of the spare bits that `row` may have.
  @all_rows = proof_only(@all_rows + @model.row)
  @checksums.add_packed(@output)
  @returned = proof_only(@returned + @output)
  replace(edit @output, [])
}

// Returns the last of the packed bytes.
pub fn UnbandedPacker.finish(take self) -> List<u8> {
  claim old @returned + result
    == unbanded_format.with_trailer((old self).packing().writer.finished(), old @all_rows)

  @encoder.finish(edit @output)
  @checksums.add_packed(@output)
  proof crc.crc32_of_concatenation(0, @returned, @output)
  @output.extend(@checksums.trailer())
  @output
}
