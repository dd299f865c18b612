// The format, written out slowly, a dot at a time. It shares no code with the package, and keeps
// its own copy of each number.

// A picture's rows, with true for black.
pub type Dots = List<List<Bool>>

fn is_black(dots: Dots, x: Int, y: Int) -> Bool { 0 <= y and 0 <= x < dots[y].size and dots[y][x] }

fn neighbours(dots: Dots, x: Int, y: Int) -> List<Bool> {
  [-2, -1, 0, 1, 2].map(across => is_black(dots, x + across, y - 2))
    + [-2, -1, 0, 1, 2].map(across => is_black(dots, x + across, y - 1))
    + [-2, -1].map(across => is_black(dots, x + across, y))
}

// Returns each dot in reading order, with the chance of black that it's coded by, in 65536ths.
pub fn predictions(dots: Dots) -> List<(Bool, Int)> {
  var learned = Map<List<Bool>, (Int, Int)>(), predicted = List<(Bool, Int)>()
  for y, row in dots {
    for x, dot in row {
      pattern = neighbours(dots, x, y)
      (black, seen) = learned.get(pattern) else (0x8000_0000, 0)
      predicted.push((dot, black / 131_072 * 2 + 1))
      target = if dot { 0xffff_ffff } else { 0 }
      learned[pattern] = (black + (target - black) / divisor(seen), seen + 1)
    }
  }

  predicted
}

table divisor(dots_seen: Int) -> Int {
  0..=1   => 2
  2..=5   => 4
  6..=13  => 8
  14..=29 => 16
  30..=61 => 32
  else    => 64
}
