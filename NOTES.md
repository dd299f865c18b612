# Notes

## Open questions
There are none.

## What must always hold
These hold with any band height, and with none.

1. The picture or the strip that I unpack has the very dots that I packed there, whether the picture
   is blank, pure noise or one dot wide.
2. If my data is cut short or fails its checksum, I'm told that it's damaged. It never passes for a
   good picture.
3. Unpacking always ends, and never crashes, whatever bytes I give it.
4. What I pack today can be unpacked by every later version. There are two packed forms, and speed
   alone is no reason to add a third.
5. A print with solid areas, outlines and regular hatching costs me well under a bit a dot. That
   isn't promised for bands of a few rows.
6. Twenty million dots pack or unpack in seconds, in the memory of a few rows and the estimates.
   With bands, it may take about one band more, as rows and as packed bytes.
7. I can release a program that imports the package.
8. Whatever the data is, I never get more rows than my limit, or more bytes of rows, from the
   package or from the converter. A good picture that's within the limit is never refused.
9. However a banded picture's own bytes are damaged, salvage loses only the bands that were touched,
   and each row that I'm given, and not told is lost, is the very row that I packed there. The
   exception is dots that were chosen to spell out a band, with more than one byte damaged. Salvage
   may then take that false band for a real one.
10. Whatever the dots are, one changed byte costs me only the band that it's in, and never gets a
    picture without bands salvaged as some other picture. In two cases, salvage refuses a banded
    picture instead:
    - The byte is in the header of the only band, so nothing gives the picture's size.
    - The same bytes fit both forms, since a wrong picture is worse than none. They would have to
      start with "WCT2" or "WCB1", and no such bytes are known.

## Other rules
- A picture with no width unpacks as that many empty rows, and they needn't be added to a Packer.
- Data that's cut short is `:truncated`, even if it's empty. But if its header is intact and says
  that the picture is over `max_bytes`, it's `TooLarge`, whatever is wrong with the rest.
- A band that's whole, but doesn't follow from the one before it, is `:bad_checksum`.
- An Unpacker asks for pieces until it's up to 16 KB ahead of the row that it returns, or with
  bands, until it has that row's band.
- With bytes after the last band, an Unpacker fails in place of the very last row.
- With bands, a Packer's `finish` has no bytes left to return.
- Salvage takes the picture's size from the first whole band in the data, or if there's none, from
  the first intact header.
- It lays bands of that size from the top down, and leaves one out if its place is taken, or if it
  doesn't follow from the band that was laid just above it.
- Of two whole bands that overlap, it keeps the earlier if the signature and size of another of its
  picture's bands come right after it, and otherwise the later.
- It passes over another picture's band if that's inside one of mine, and could be a false band that
  one changed byte has made there.
- It takes data that starts with the intact header of a picture without bands as that picture,
  whatever follows.
- Salvage is `TooLarge` whenever unpacking is, and also if the size that it finds is over the limit.
- A strip's row numbers have no upper limit.
- Even a strip with no rows is refused if the data is damaged, or the picture is over the limit.
- The converter takes a strip's first and last rows together, and refuses one without the other.
- The converter treats a `--max-bytes` that's negative, or over the package's 2^56, as a mistake in
  its command line, and exits with 2.
