// One band's bytes. A banded picture is just its bands, from the top down, and each can be read
// without the others. Every number is big-endian.
//
//   4 bytes   "WCB2". It's two bytes away from "WCT1", so no changed byte turns one into the other
//   4 bytes   the picture's width
//   4 bytes   the picture's height
//   4 bytes   how many rows are above the band
//   4 bytes   the CRC-32 of those rows, which ties the band to the picture that it's from
//   4 bytes   how many rows there are down to the band's end
//   4 bytes   the CRC-32 of those rows, which shows that the right dots came out
//   8 bytes   the size of the body
//   4 bytes   the CRC-32 of the body, which shows damage even if no dot changed
//   4 bytes   the CRC-32 of those forty bytes
//   4 bytes   "WCB2" again, so that no header can start in this one and end in the body
//   8 or more the body: the band's dots, coded as a picture of their own, and then stuffed as
//             stuffing.stet says

import crc
import ./picture { Side }
import ./stuffing

pub const signature = "WCB2"
pub const header_size = 48

// How many rows each band has. The last may have fewer.
pub type BandHeight = Int where 1 <= it <= 0xffff_ffff

// Where one band ends and the next starts: below `y` rows, which have this checksum.
pub data Edge { width: Side, height: Side, y: Side, checksum: u32 }

pub fn Edge.top_of(width: Side, height: Side) -> Edge { Edge { width, height, y: 0, checksum: 0 } }

// Returns the bytes of the band between two edges, given its coded dots.
pub fn write(top: Edge, bottom: Edge, coded: [u8]) -> List<u8> {
  body = stuffing.stuff(coded)
  var output = List<u8>()
  output.reserve(header_size + body.size)
  output.extend(signature)
  output.put_be32(u32(top.width))
  output.put_be32(u32(top.height))
  output.put_be32(u32(top.y))
  output.put_be32(top.checksum)
  output.put_be32(u32(bottom.y))
  output.put_be32(bottom.checksum)
  output.put_be64(u64(body.size))
  output.put_be32(crc.crc32(0, body))
  output.put_be32(crc.crc32(0, output))
  output.extend(signature)
  output.extend(body)
  output
}
