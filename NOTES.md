# Notes

## Open questions
- Is a refusal right if the same bytes fit both rule 11 and rule 14? The two signatures are two
  bytes apart, so "WCT2" and "WCB1" are one changed byte from each. If dots could be chosen so that
  all the rest is a good picture in both forms, salvage couldn't keep both rules. It then fails,
  since a wrong picture is worse than none. No such bytes are known.

## What must always hold
1. The picture that I unpack is the very picture that I packed, dot for dot, whether it's blank,
   pure noise or one dot wide.
2. If my data is cut short or fails its checksum, I'm told that it's damaged. It never passes for a
   good picture.
3. Unpacking always ends, and never crashes, whatever bytes I give it.
4. What I pack today can be unpacked by every later version.
5. A print with solid areas, outlines and regular hatching costs me well under a bit a dot. That
   isn't promised for bands of a few rows.
6. Twenty million dots pack or unpack in seconds, in the memory of a few rows and the estimates.
   With bands, it may take about one band more, as rows and as packed bytes.
7. I can release a program that imports the package.
8. If I pass `max_bytes`, I never get more than that many bytes of rows, nor more than that many
   rows, whatever the data is.
9. A good picture that's within my limit is never refused.
10. However a banded picture's own bytes are damaged, each row that I'm given, and not told is lost,
    is the very row that I packed there. The limit is dots that were chosen to spell out a band,
    with more than one byte damaged. Salvage may then take that false band for a real one.
11. Salvage loses only the bands whose bytes were damaged, with the same limit, since a false band
    can take their place. Whatever the dots are, one changed byte costs me only the band that it's
    in, and every other row is the very row that I packed there.
12. All that must hold for a picture without bands holds for one with them, but for that band of
    memory, and rule 5's limit.
13. A strip has the very rows that I packed there, dot for dot, with any band height or none.
14. Whatever its dots are, a picture without bands that has one changed byte is never salvaged as
    some other picture.
15. The converter's salvage never makes a picture that's over its limit.

## Other rules
- A band height of zero, a row of the wrong size, a row too many, or `finish` before the last row is
  the caller's mistake, and panics. So does asking a Picture for a dot or a row that it doesn't have.
- A picture may have no width or no height. One with no width unpacks as that many empty rows, and
  they needn't be added to a Packer.
- Bytes after the end of a packed picture count as damage, so two can't be joined in one file.
- Data that's cut short is `:truncated`, even if it's empty. But if its header is intact and says
  that the picture is over `max_bytes`, it's `TooLarge`, whatever is wrong with the rest.
- An Unpacker asks for pieces until it's up to 16 KB ahead of the row that it returns, or with
  bands, until it has that row's band. It reads to the end of its source before it returns the
  last row.
- With bytes after the last band, an Unpacker fails in place of the very last row.
- Once an Unpacker has found damage, every later call fails in the same way.
- There are two packed forms, with bands and without, and speed alone is no reason to add a third.
- A Packer hands back all of a band's bytes with the band's last row, so `finish` has none left.
- A picture with no dots packs into the same bytes with a band height as without one.
- A band that's whole, but doesn't follow from the one before it, is `:bad_checksum`.
- Any band's intact header gives salvage the picture's size, even if the rest of that band is lost.
- Salvage is `TooLarge` whenever unpacking is, and also if the size that it finds is over the limit.
- The package's salvage has no limit unless it's given one.
- A negative first row for a strip is the caller's mistake. Row numbers have no upper limit.
- Even a strip with no rows is refused if the data is damaged, or the picture is over the limit.
- The converter takes a strip's first and last rows together, and refuses one without the other.
- The converter treats a `--max-bytes` that's negative, or over the package's 2^56, as a mistake in
  its command line, and exits with 2.
