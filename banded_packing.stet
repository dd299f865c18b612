// Packs a picture in bands, whole or a row at a time.

import crc
import ./banded_format { Banding }
import ./banded_layout { BandHeight, Edge }
import ./coder { Encoder }
import ./model { Model }
import ./picture { Picture, Side, is_clean, row_size }
import ./stuffing

// Returns the band height to pack with, given the one that was asked for. A picture with no dots
// has no bands.
pub fn band_height_for(width: Side, height: Side, wanted: BandHeight?) -> BandHeight? {
  if width > 0 and height > 0 { wanted } else { none }
}

pub fn pack(picture: Picture, band_height: BandHeight) -> List<u8> {
  proved require picture.width > 0 and picture.height > 0
  claim terminates
  claim never panics
  claim result
    == banded_format.packed_form(picture.width, picture.height, picture.bytes, band_height)

  spec first = Banding.at_first(picture.width, picture.height, band_height)
  var packer = BandedPacker.new(picture.width, picture.height, band_height), packed = List<u8>()
  for y in 0..picture.height {
    invariant packer.banding() == first.after_rows(picture.bytes, y)
    invariant packed == first.after_rows(picture.bytes, y).written

    packed.extend(packer.add_row(picture.row(y)))
  }

  packed
}

// A Packer's state, for a picture with bands. The current band starts at `top`, and `coded` has its
// dots down to just above row `y`.
pub type BandedPacker {
  band_height: BandHeight,
  pub readonly top: Edge,
  pub readonly y: Side,
  checksum: u32,  // This is of all the rows above `y`.
  model: Model,
  encoder: Encoder,
  coded: List<u8>,
  all_rows: ProofOnly<List<u8>>,
  returned: ProofOnly<List<u8>>,
}
  claim @model.width == @top.width and @checksum == crc.crc32_of(0, @all_rows)

// Returns how far it has got.
pub spec fn BandedPacker.banding(self) -> Banding {
  Banding {
    band_height: @band_height,
    top: @top,
    y: @y,
    rows: @all_rows,
    packing: @model.packing(@encoder, @coded),
    written: @returned,
  }
}

pub fn BandedPacker.new(width: Side, height: Side, band_height: BandHeight) -> BandedPacker {
  claim result.banding() == Banding.at_first(width, height, band_height)

  BandedPacker {
    band_height,
    top: Edge.top_of(width, height),
    y: 0,
    checksum: 0,
    model: Model.new(width),
    encoder: Encoder.new(),
    coded: [],
    all_rows: proof_only([]),
    returned: proof_only([]),
  }
}

// Packs the next row down. Returns a band's bytes with its last row, and none before that.
pub fn BandedPacker.add_row(edit self, row: [u8]) -> List<u8> {
  proved require row.size == row_size(@top.width) and @y < @top.height
  claim @top.width == old @top.width and @top.height == old @top.height and @y == old @y + 1
  claim if is_clean(row, @top.width) {
    @banding() == (old self).banding().after_row(row) and @returned == old @returned + result
  }

  @model.encode_row(row, edit @encoder, edit @coded)
  @y += 1
  @checksum = crc.crc32(@checksum, @model.row)  // Unlike `row`, this has no spare bits set.
  @all_rows = proof_only(@all_rows + @model.row)

  end = min(@top.y + @band_height, @top.height)
  if @y < end { [] } else { @close_band(end) }
}

// Returns the bytes of the band that ends above row `end`, and starts the next with nothing
// learned.
fn BandedPacker.close_band(edit self, end: Side) -> List<u8> {
  spec before = (old self).banding()

  claim @top == Edge { ..before.top, y: end, checksum: crc.crc32_of(0, before.rows) }
  claim result == banded_format.band_form(
    before.top,
    @top,
    banded_format.stuffed(before.packing.writer.finished()),
  )
  claim @banding() == Banding {
    ..before,
    top: @top,
    packing: banded_format.fresh_packing(),
    written: before.written + result,
  }

  bottom = Edge { ..@top, y: end, checksum: @checksum }
  @encoder.finish(edit @coded)
  body = stuffing.stuff(@coded)
  @coded = []  // This frees one copy of the band before the next is made.
  bytes = banded_layout.write(@top, bottom, body)
  (@top, @model, @encoder) = (bottom, Model.new(@top.width), Encoder.new())
  @returned = proof_only(@returned + bytes)
  bytes
}
