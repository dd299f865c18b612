// A black-and-white picture that's held whole in memory.

// A width or a height, in dots. The packed format has four bytes for each.
pub type Side = Int where 0 <= it <= 0xffff_ffff

// Returns how many bytes a row takes. A row has eight dots in each byte, with the leftmost in the
// highest bit and 1 for black, as in a PBM file.
pub fn row_size(width: Side) -> Size { (width + 7) / 8 }

// Makes the bits past a row's right edge zero. They aren't dots, so they mustn't tell two pictures
// apart.
pub fn clear_spare_bits(edit row: [u8], width: Side) {
  require row.size == row_size(width)

  if width % 8 != 0 { row[width / 8] &= ~(u8(0xff) >> (width % 8)) }
}

// `bytes` has the rows one after another, from the top.
pub type Picture {
  pub readonly width: Side,
  pub readonly height: Side,
  pub readonly bytes: List<u8>,
} where bytes.size == row_size(width) * height

pub Picture is Equal

// Returns a picture that's all white.
pub fn Picture.blank(width: Side, height: Side) -> Picture {
  Picture { width, height, bytes: List.filled(row_size(width) * height, u8(0)) }
}

// Returns the picture that's black wherever `is_black(x, y)` is true.
pub fn Picture.drawn(width: Side, height: Side, is_black: fn(Int, Int) -> Bool) -> Picture {
  var picture = Picture.blank(width, height)
  for y in 0..height {
    for x in 0..width { picture.set(x, y, is_black(x, y)) }
  }

  picture
}

// Returns the picture that has these rows, or none if there are too many bytes or too few. Bits
// past the right edge are ignored.
pub fn Picture.of_bytes(width: Side, height: Side, take bytes: List<u8>) -> Picture? {
  size = row_size(width)
  if bytes.size != size * height { return none }
  if width % 8 != 0 {
    for y in 0..height {
      clear_spare_bits(edit bytes[y * size..(y + 1) * size], width)
    }
  }

  Picture { width, height, bytes }
}

pub fn Picture.row(self, y: Int) -> [u8] {
  require 0 <= y < @height

  size = row_size(@width)
  @bytes[y * size..(y + 1) * size]
}

// x counts from the left and y from the top, both from 0.
pub fn Picture.is_black(self, x: Int, y: Int) -> Bool {
  require 0 <= x < @width, 0 <= y < @height

  @row(y)[x / 8] & bit_of(x) != 0
}

pub fn Picture.set(edit self, x: Int, y: Int, is_black: Bool) {
  require 0 <= x < @width, 0 <= y < @height

  at = y * row_size(@width) + x / 8
  @bytes[at] = if is_black { @bytes[at] | bit_of(x) } else { @bytes[at] & ~bit_of(x) }
}

fn bit_of(x: Size) -> u8 { u8(0x80) >> (x % 8) }
