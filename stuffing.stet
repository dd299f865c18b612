// Keeps a band's signature out of its coded dots, by putting a zero byte after each "WCB".
//
// Coded dots can be any bytes at all, so some pictures' would spell out a whole band. Without this,
// salvage would find that band, and give rows that were never packed. Dots can still spell out one
// that borrows its signatures from real headers, or from damage, which is left to finding.stet.

import ./banded_format { ends_with_marker, stuffed, unstuffed }

// The signature is these bytes and then a digit.
pub const marker = "WCB"

pub fn stuff(bytes: [u8]) -> List<u8> {
  claim result == stuffed(bytes)

  var output = List<u8>()
  output.reserve(bytes.size)
  for at, byte in bytes {
    output.push(byte)
    if is_after_marker(bytes, at + 1) { output.push(0) }
  }

  output
}

pub fn unstuff(bytes: [u8]) -> List<u8> {
  claim result == unstuffed(bytes)

  var output = List<u8>()
  output.reserve(bytes.size)
  for at, byte in bytes {
    if not is_after_marker(bytes, at) { output.push(byte) }
  }

  output
}

inline fn is_after_marker(bytes: [u8], at: Size) -> Bool {
  require at <= bytes.size
  claim result == ends_with_marker(bytes[..at])

  bytes[..at].ends_with(marker)
}
