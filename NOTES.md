# Notes

## What must always hold
1. The picture that I unpack is the very picture that I packed, dot for dot, whether it's blank,
   pure noise or one dot wide.
2. If my data is cut short or fails its checksum, I'm told that it's damaged. It never passes for a
   good picture.
3. Unpacking always ends, and never crashes, whatever bytes I give it.
4. What I pack today can be unpacked by every later version.
5. A print with solid areas, outlines and regular hatching costs me well under a bit a dot.
6. Twenty million dots pack or unpack in seconds, in the memory of a few rows and the estimates.
7. I can release a program that imports the package.
8. If I pass `max_bytes`, I never get more than that many bytes of rows, nor more than that many
   rows, whatever the data is.
9. A good picture that's within my limit is never refused.

## Other rules
- A row of the wrong size, a row too many, or `finish` before the last row is the caller's mistake,
  and panics. So does asking a Picture for a dot or a row that it doesn't have.
- A picture may have no width or no height. One with no width unpacks as that many empty rows, and
  they needn't be added to a Packer.
- Bytes after the end of a packed picture count as damage, so two can't be joined in one file.
- Data that's cut short is `:truncated`, even if it's empty. But if its header is intact and says
  that the picture is over `max_bytes`, it's `TooLarge`, whatever is wrong with the rest.
- An Unpacker asks for pieces until it's up to 16 KB ahead of the row that it returns, and reads to
  the end of its source before it returns the last.
- Once an Unpacker has found damage, every later call fails in the same way.
- There's one packed format, and speed alone is no reason to add a second.
