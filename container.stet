// The bytes around the coded dots. Every number is big-endian.
//
//   4 bytes   "WCT1". A new format would get a new digit
//   4 bytes   the width
//   4 bytes   the height
//   4 bytes   the CRC-32 of those twelve bytes, so that a damaged size is never acted on
//   8 or more the dots in reading order, as model.stet predicts them and coder.stet codes them
//   4 bytes   the CRC-32 of the picture's rows, which shows that the right dots came out
//   4 bytes   the CRC-32 of all the bytes before it, which shows damage even if no dot changed

import crc
import ./picture { Side }

const signature = "WCT1"

pub fn put_header(edit output: List<u8>, width: Side, height: Side) {
  start = output.size
  output.extend(signature)
  output.put_be32(u32(width))
  output.put_be32(u32(height))
  output.put_be32(crc.crc32(0, output[start..]))
}

// The checksums of the rows and of the packed bytes so far.
pub type Checksums { rows: u32, packed: u32 }

pub fn Checksums.new() -> Checksums { Checksums { rows: 0, packed: 0 } }

pub fn Checksums.add_row(edit self, row: [u8]) { @rows = crc.crc32(@rows, row) }

pub fn Checksums.add_packed(edit self, bytes: [u8]) { @packed = crc.crc32(@packed, bytes) }

// Returns the bytes that end the data.
pub fn Checksums.trailer(self) -> List<u8> {
  var trailer = List<u8>()
  trailer.put_be32(@rows)
  trailer.put_be32(crc.crc32(@packed, trailer))
  trailer
}
