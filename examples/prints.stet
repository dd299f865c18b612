// Made-up prints, for the examples and the tests. Each says whether the dot at (x, y) is black, so
// that a print of any size can be made a row at a time.

pub type Print = landscape | hatching | cross_hatching | rings | blank | solid | speckle

pub fn Print.is_black(self, x: Int, y: Int, width: Int, height: Int) -> Bool {
  match self {
    :landscape => is_black_in_landscape(x, y, width, height)
    :hatching => (x + 2 * y) % 11 < 3
    :cross_hatching => is_cross_hatched(x, y)
    :rings => distance(x - width / 2, y - height / 2) % 24 < 3
    :blank => false
    :solid => true
    :speckle => is_speck(x, y)
  }
}

// A sun over two hills and the sea, in a frame. The shapes grow with the print, and the cuts stay
// as fine as they are.
fn is_black_in_landscape(x: Int, y: Int, width: Int, height: Int) -> Bool {
  line = 1 + width / 300
  from_edge = min(min(x, width - 1 - x), min(y, height - 1 - y))
  if from_edge < 5 * line { return from_edge < 3 * line }

  across = F64(x) / F64(width)
  shore = wave(0.78, 0.01, across * 19.0, height)
  if y >= shore { return (y + wave(0.5, 0.5, F64(x) / 9.0, 6)) % 9 < 3 }

  near_hill = wave(0.66, 0.10, across * 5.0 + 3.4, height)
  if y >= near_hill - line { return y >= near_hill }

  far_hill = wave(0.52, 0.07, across * 9.0 + 1.0, height)
  if y >= far_hill - line { return y < far_hill or is_cross_hatched(x, y) }

  from_sun = distance(x - width * 7 / 10, y - height / 4) - height / 8
  if from_sun < 5 * line { return 0 <= from_sun < 2 * line }

  // The sky's lines thin out toward the hills.
  y % 8 < 4 - 10 * y / height
}

fn is_cross_hatched(x: Int, y: Int) -> Bool { (x + y) % 7 == 0 or (x - y) % 7 == 0 }

fn distance(across: Int, down: Int) -> Int { (across * across + down * down).isqrt() }

// `middle` and `swing` are fractions of `size`.
fn wave(middle: F64, swing: F64, angle: F64, size: Int) -> Int {
  ((middle + swing * angle.sin()) * F64(size)).to_int_clamped(0, size)
}

// Half of the dots are black, by a hash of their place.
fn is_speck(x: Int, y: Int) -> Bool {
  var hash = (u64.wrap(y) <<% 32) ^ u64.wrap(x)
  for _ in 0..3 { hash = (hash ^ (hash >> 31)) *% 0x9e37_79b9_7f4a_7c15 }
  hash >> 63 == 1
}
