// A black-and-white picture that's held whole in memory.

// A width or a height, in dots. The packed format has four bytes for each.
pub type Side = Int where 0 <= it <= 0xffff_ffff

// Returns how many bytes a row takes. A row has eight dots in each byte, with the leftmost in the
// highest bit and 1 for black, as in a PBM file.
pub fn row_size(width: Side) -> Size { (width + 7) / 8 }

// Returns a row's byte. A row is white beyond both its ends.
pub spec fn byte_at(row: [u8], at: Int) -> u8 {
  if 0 <= at < row.size { row[at] } else { 0 }
}

// Returns whether a row's dot is black.
pub spec fn dot_at(row: [u8], x: Int) -> Bool {
  x >= 0 and (byte_at(row, x / 8) >> (7 - x % 8)) & 1 == 1
}

// The row has the right size, and no bit is set past its right edge.
pub spec fn is_clean(row: [u8], width: Int) -> Bool {
  width >= 0
    and row.size == (width + 7) / 8
    and (width % 8 == 0 or row[width / 8] & (u8(0xff) >> (width % 8)) == 0)
}

// Returns one of the rows that `bytes` has one after another, or no bytes if it isn't there.
pub spec fn row_in(bytes: [u8], width: Side, y: Int) -> [u8] {
  start = y * ((width + 7) / 8)
  end = start + (width + 7) / 8
  if 0 <= start and end <= bytes.size { bytes[start..end] } else { [] }
}

// A row is no more than its dots.
pub proof fn same_dots_same_row(first: [u8], second: [u8], width: Int) {
  require is_clean(first, width), is_clean(second, width)
  require every x in 0..width { dot_at(first, x) == dot_at(second, x) }
  claim first == second

  prove every at in 0..first.size { first[at] == second[at] } by {
    prove every bit in 0..8 {
      (first[at] >> (7 - bit)) & 1 == (second[at] >> (7 - bit)) & 1
    } by {
      prove dot_at(first, 8 * at + bit) == dot_at(second, 8 * at + bit)
    }
  }
}

pub spec fn are_clean(bytes: [u8], width: Side, height: Int) -> Bool {
  every y in 0..height { is_clean(row_in(bytes, width, y), width) }
}

// The bytes are just this many clean rows.
pub spec fn are_rows(bytes: [u8], width: Side, count: Int) -> Bool {
  count >= 0 and bytes.size == (width + 7) / 8 * count and are_clean(bytes, width, count)
}

pub proof fn rows_join(upper: [u8], lower: [u8], width: Side, above: Int, below: Int) {
  require are_rows(upper, width, above), are_rows(lower, width, below)
  claim are_rows(upper + lower, width, above + below)

  prove every y in 0..above + below { is_clean(row_in(upper + lower, width, y), width) } by {
    prove row_in(upper + lower, width, y)
      == if y < above { row_in(upper, width, y) } else { row_in(lower, width, y - above) }
  }
}

pub proof fn rows_are_cut(bytes: [u8], width: Side, count: Int, start: Int, end: Int) {
  spec cut = bytes[start * ((width + 7) / 8)..end * ((width + 7) / 8)]

  require 0 <= start <= end <= count, bytes.size == (width + 7) / 8 * count

  claim every y in 0..end - start { row_in(cut, width, y) == row_in(bytes, width, start + y) }
  claim if are_rows(bytes, width, count) { are_rows(cut, width, end - start) }
}

spec fn has_same_dots(first: [u8], second: [u8], width: Side, y: Int) -> Bool {
  every x in 0..width {
    dot_at(row_in(first, width, y), x) == dot_at(row_in(second, width, y), x)
  }
}

// Makes the bits past a row's right edge zero. They aren't dots, so they mustn't tell two pictures
// apart.
pub fn clear_spare_bits(edit row: [u8], width: Side) {
  require row.size == row_size(width)

  claim is_clean(row, width)
  claim if is_clean(old row, width) { row == old row }
  claim every x in 0..width { dot_at(row, x) == dot_at(old row, x) }

  if width % 8 != 0 { row[width / 8] &= ~(u8(0xff) >> (width % 8)) }
}

// `bytes` has the rows one after another, from the top.
pub type Picture {
  pub readonly width: Side,
  pub readonly height: Side,
  pub readonly bytes: List<u8>,
} where bytes.size == row_size(width) * height
  claim are_clean(@bytes, @width, @height)

pub Picture is Equal

spec fn Picture.dot(self, x: Int, y: Int) -> Bool { dot_at(row_in(@bytes, @width, y), x) }

// Returns a picture that's all white.
pub fn Picture.blank(width: Side, height: Side) -> Picture {
  Picture { width, height, bytes: List.filled(row_size(width) * height, u8(0)) }
}

// Returns the picture that's black wherever `is_black(x, y)` is true.
pub fn Picture.drawn(width: Side, height: Side, is_black: fn(Int, Int) -> Bool) -> Picture {
  var picture = Picture.blank(width, height)

  // There's no need to go through what could be billions of empty rows.
  if width == 0 { return picture }
  for y in 0..height {
    for x in 0..width { picture.set(x, y, is_black(x, y)) }
  }

  picture
}

// Returns the picture that has these rows, or none if there are too many bytes or too few. Bits
// past the right edge are ignored.
pub fn Picture.of_bytes(width: Side, height: Side, take bytes: List<u8>) -> Picture? {
  claim (result is not none) == (bytes.size == row_size(width) * height)
  claim if result is some(picture) {
    picture.width == width
      and picture.height == height
      and (not are_clean(bytes, width, height) or picture.bytes == bytes)
  }

  claim if result is some(picture) {
    every y in 0..height { has_same_dots(picture.bytes, bytes, width, y) }
  }

  size = row_size(width)
  if bytes.size != size * height { return none }
  if width % 8 != 0 {
    for y in 0..height {
      invariant bytes.size == size * height and are_clean(bytes, width, y)
      invariant every any_y in 0..height { has_same_dots(bytes, old bytes, width, any_y) }

      spec before = bytes
      clear_spare_bits(edit bytes[y * size..(y + 1) * size], width)
      prove every other in 0..height {
        other == y or row_in(bytes, width, other) == row_in(before, width, other)
      }

      prove has_same_dots(bytes, before, width, y)
    }
  }

  Picture { width, height, bytes }
}

pub fn Picture.row(self, y: Int) -> [u8] {
  require 0 <= y < @height

  claim result == row_in(@bytes, @width, y) and is_clean(result, @width)

  size = row_size(@width)
  @bytes[y * size..(y + 1) * size]
}

// x counts from the left and y from the top, both from 0.
pub fn Picture.is_black(self, x: Int, y: Int) -> Bool {
  require 0 <= x < @width, 0 <= y < @height

  claim result == @dot(x, y)

  @row(y)[x / 8] & bit_of(x) != 0
}

pub fn Picture.set(edit self, x: Int, y: Int, is_black: Bool) {
  require 0 <= x < @width, 0 <= y < @height

  claim @width == old @width and @height == old @height and @dot(x, y) == is_black
  claim every down in 0..@height {
    every across in 0..@width {
      (across, down) == (x, y) or @dot(across, down) == (old self).dot(across, down)
    }
  }

  at = y * row_size(@width) + x / 8
  @bytes[at] = if is_black { @bytes[at] | bit_of(x) } else { @bytes[at] & ~bit_of(x) }
}

fn bit_of(x: Size) -> u8 { u8(0x80) >> (x % 8) }
