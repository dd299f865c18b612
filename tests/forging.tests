// Headers that no Packer wrote, but that pass their checksums.

import ./plain { checksum }

// Returns the header of a picture without bands.
pub fn forged_header(width: u32, height: u32) -> List<u8> {
  sizes = concat(["WCT1", width.be_bytes(), height.be_bytes()])
  sizes + checksum(sizes)
}

// Returns a band with one of its header's words replaced, and a checksum to match.
pub fn forged(band: [u8], at: Size, word: u32) -> List<u8> {
  fields = concat([band[..at], word.be_bytes(), band[at + 4..40]])
  concat([fields, checksum(fields), band[44..]])
}
