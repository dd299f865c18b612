// The format, written out slowly, a dot at a time. It shares no code with the package, and keeps
// its own copy of each number.

// A picture's rows, with true for black.
pub type Dots = List<List<Bool>>

fn is_black(dots: Dots, x: Int, y: Int) -> Bool { 0 <= y and 0 <= x < dots[y].size and dots[y][x] }

fn neighbours(dots: Dots, x: Int, y: Int) -> List<Bool> {
  [-2, -1, 0, 1, 2].map(across => is_black(dots, x + across, y - 2))
    + [-2, -1, 0, 1, 2].map(across => is_black(dots, x + across, y - 1))
    + [-2, -1].map(across => is_black(dots, x + across, y))
}

// Returns each dot in reading order, with the chance of black that it's coded by, in 65536ths.
pub fn predictions(dots: Dots) -> List<(Bool, Int)> {
  var learned = Map<List<Bool>, (Int, Int)>(), predicted = List<(Bool, Int)>()
  for y, row in dots {
    for x, dot in row {
      pattern = neighbours(dots, x, y)
      (black, seen) = learned.get(pattern) else (0x8000_0000, 0)
      predicted.push((dot, black / 131_072 * 2 + 1))
      target = if dot { 0xffff_ffff } else { 0 }
      learned[pattern] = (black + (target - black) / divisor(seen), seen + 1)
    }
  }

  predicted
}

table divisor(dots_seen: Int) -> Int {
  0..=1   => 2
  2..=5   => 4
  6..=13  => 8
  14..=29 => 16
  30..=61 => 32
  else    => 64
}

pub fn pack(width: Int, dots: Dots) -> List<u8> {
  sizes = "WCT1".bytes + big_endian(i128(width), 4) + big_endian(i128(dots.size), 4)
  rows = dots.flat_map(row => row_bytes(row))
  packed = sizes + checksum(sizes) + coded(predictions(dots)) + checksum(rows)
  packed + checksum(packed)
}

// Returns each band's bytes, for a picture that has some dots.
pub fn bands(width: Int, dots: Dots, band_height: Int) -> List<List<u8>> {
  List.filled_by(dots.size.ceil_div(band_height), number => {
    (top, bottom) = (number * band_height, min((number + 1) * band_height, dots.size))
    body = coded(predictions(copy dots[top..bottom])).replace("WCB", "WCB\0")
    fields = concat([
      "WCB2",
      big_endian(i128(width), 4),
      big_endian(i128(dots.size), 4),
      edge_below(dots[..top]),
      edge_below(dots[..bottom]),
      big_endian(i128(body.size), 8),
      checksum(body),
    ])

    concat([fields, checksum(fields), "WCB2", body])
  })
}

fn edge_below(rows: [List<Bool>]) -> List<u8> {
  big_endian(i128(rows.size), 4) + checksum(rows.flat_map(row => row_bytes(row)))
}

pub fn coded(predicted: [(Bool, Int)]) -> List<u8> {
  top_byte = i128(1) << 56
  var low = i128(0), high = 256 * top_byte - 1, bytes = List<u8>()
  for (dot, chance) in predicted {
    last_black = low + (high - low) / 65_536 * i128(chance)
    if dot { high = last_black } else { low = last_black + 1 }
    while low / top_byte == high / top_byte {
      bytes.push(u8(low / top_byte))
      low = low % top_byte * 256
      high = high % top_byte * 256 + 255
    }
  }

  bytes + big_endian(low, 8)
}

fn row_bytes(row: [Bool]) -> List<u8> {
  var bytes = List<u8>()
  for x, dot in row {
    if x % 8 == 0 { bytes.push(0) }
    if dot { bytes[x / 8] += u8(2.pow(7 - x % 8)) }
  }

  bytes
}

// CRC-32, a bit at a time.
pub fn checksum(bytes: [u8]) -> List<u8> {
  var register = u32(0xffff_ffff)
  for byte in bytes {
    register ^= u32(byte)
    for _ in 0..8 { register = (register >> 1) ^ (register % 2 * 0xedb8_8320) }
  }

  big_endian(i128(~register), 4)
}

fn big_endian(number: i128, size: Size) -> List<u8> {
  List.filled_by(size, i => u8((number >> (8 * (size - 1 - i))) % 256))
}
