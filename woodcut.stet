// Packs black-and-white pictures without losing a dot.

pub module

import ./picture

pub type Picture = picture.Picture
pub type Side = picture.Side

// Returns how many bytes a row takes. A row has eight dots in each byte, with the leftmost in the
// highest bit and 1 for black, as in a PBM file.
pub fn row_size(width: Side) -> Size { picture.row_size(width) }
