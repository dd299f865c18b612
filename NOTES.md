# Notes

## Open questions
None.

## What must always hold
1. The picture that I unpack is the very picture that I packed, dot for dot, whether it's blank,
   pure noise or one dot wide.
2. If my data is cut short or fails its checksum, I'm told that it's damaged. It never passes for a
   good picture.
3. Unpacking always ends, and never crashes, whatever bytes I give it.
4. What I pack today can be unpacked by every later version.
5. A print with solid areas, outlines and regular hatching costs me well under a bit a dot.
6. Twenty million dots pack or unpack in seconds, in the memory of a few rows and the estimates.

## Other rules
- A row of the wrong size, a row too many, or `finish` before the last row is the caller's mistake,
  and panics. So does asking a Picture for a dot or a row that it doesn't have.
- A picture may have no width or no height. One with no width unpacks as that many empty rows, and
  they needn't be added to a Packer.
- Bytes after the end of a packed picture count as damage, so two can't be joined in one file.
- Data that's cut short is always `:truncated`, even if it's empty.
- An Unpacker reads up to 16 KB ahead of the row that it returns, and to the end of its source
  before it returns the last.
- Once an Unpacker has found damage, every later call fails in the same way. If its source fails,
  `next_row` can be called again and nothing is lost, but `open` has to start over.
