// Pictures for the tests, and what packing or salvage should make of them.

import random
import ../woodcut { BandHeight, Packer, Picture, RowRange, Salvaged }

// Sparse and dense pictures repeat their patterns, so that their estimates settle.
pub data Sample { width: Width, height: Height, percent_black: Percent, seed: u32 }

type Width = Int where 0 <= it <= 40
type Height = Int where 0 <= it <= 12
type Percent = Int where 0 <= it <= 100

pub fn Sample.dots(self) -> List<List<Bool>> {
  var rng = random.new(@seed)
  List.filled_by(@height, _ => List.filled_by(@width, _ => rng.below(100) < @percent_black))
}

pub fn Sample.picture(self) -> Picture {
  dots = @dots()
  Picture.drawn(@width, @height, (x, y) => dots[y][x])
}

pub fn Sample.with_dots(self) -> Sample {
  Sample { ..self, width: max(@width, 1), height: max(@height, 1) }
}

pub fn dots_of(picture: Picture) -> List<List<Bool>> {
  List.filled_by(picture.height, y => List.filled_by(picture.width, x => picture.is_black(x, y)))
}

// In bands of 32, this has three full bands and one of four rows.
pub fn lattice() -> Picture { Picture.drawn(64, 100, (x, y) => (x * x + 3 * y) % 7 < 3) }

pub fn negative(picture: Picture) -> Picture {
  Picture.drawn(picture.width, picture.height, (x, y) => not picture.is_black(x, y))
}

// This goes just past the tallest Sample.
pub type SmallBandHeight = Int where 1 <= it <= 13

// Returns the bytes that a Packer hands back while each band's rows are added.
pub fn bands_of(picture: Picture, band_height: BandHeight) -> List<List<u8>> {
  var packer = Packer.new(picture.width, picture.height, band_height), bands = List<List<u8>>()
  for y in 0..picture.height {
    if y % band_height == 0 { bands.push([]) }
    bands[y / band_height].extend(packer.add_row(picture.row(y)))
  }

  expect packer.finish() == []
  bands
}

// Returns what salvage should make of a damaged picture that has lost these ranges of rows.
pub fn without(picture: Picture, ranges: List<(Int, Int)>) -> Salvaged {
  size = picture.bytes.size / picture.height
  var bytes = copy picture.bytes
  for (first, last) in ranges { bytes[first * size..(last + 1) * size].fill(0) }
  Salvaged {
    picture: Picture.of_bytes(picture.width, picture.height, bytes) else panic("the size is right"),
    lost: ranges.map(((first, last)) => RowRange { first, last }),
    is_damaged: true,
  }
}
