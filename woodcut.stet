// Packs black-and-white pictures without losing a dot.

pub module

import ./packer
import ./picture as pictures

pub type Picture = pictures.Picture
pub type Side = pictures.Side
pub type Packer = packer.Packer

// Returns how many bytes a row takes. A row has eight dots in each byte, with the leftmost in the
// highest bit and 1 for black, as in a PBM file.
pub fn row_size(width: Side) -> Size { pictures.row_size(width) }

// Packs a whole picture. To pack one a row at a time, use a Packer.
pub fn pack(picture: Picture) -> List<u8> {
  var rows = Packer.new(picture.width, picture.height), packed = List<u8>()
  for y in 0..picture.height { packed.extend(rows.add_row(picture.row(y))) }
  packed.extend(rows.finish())
  packed
}
