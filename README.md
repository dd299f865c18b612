# woodcut
This Stet package packs black-and-white pictures, such as a printmaker's woodcuts, without losing a
dot. It predicts each dot from twelve neighbours, so prints with solid areas, outlines and hatching
take a small fraction of a bit a dot. Random speckle doesn't shrink.

## Pack a print and get it back
Start a program and add the package to it. DIR stands for this folder's full path.

    stet new prints tool empty
    cd prints
    stet add DIR prints/woodcut

Put this in src/main.stet, and run it with `stet run`.

```stet
import prints/woodcut { Picture }

fn main() {
  hatching = Picture.drawn(800, 600, (x, y) => (x + y) % 6 < 2)
  packed = woodcut.pack(hatching)
  Console.print("{hatching.bytes.size} bytes pack into {packed.size}")

  picture = woodcut.unpack(packed)  // This fails with woodcut.Damaged if the data is.
  Console.print("the same picture: {picture == hatching}")
}
```

The first time, expect to wait about a minute while Stet checks the package. `stet build` also
prints a `counted` note about guards in coder.stet. It's only about speed, and you can ignore it.

You can also make a Picture with `Picture.blank` and `set`, or from its rows with
`Picture.of_bytes`. A row has eight dots in each byte, with the leftmost in the highest bit and 1
for black, as in a PBM file. Bits past the right edge are ignored, and come back as 0. Each side can
be from 0 to 4294967295 dots. Bytes after the end of a packed picture count as damage, so you can't
join two in one file.

**Always pass `max_bytes` for a stranger's data.** A few bytes can stand for a picture that's larger
than your memory, or for four billion empty rows. `unpack`, `unpack_strip`, `salvage` and
`Unpacker.open` each take that limit, and have none without it. They fail with `TooLarge` if the
full picture's rows would take more, counting each row as at least one byte. If you set no limit,
check that the width isn't 0 before you loop over the rows.

## Convert a PBM file
If your print is a binary PBM file, you don't need to write a program. Run these in this folder.

    stet build examples/pbm.stet
    tmp/pbm pack tests/kept/landscape.pbm tmp/print.wct
    tmp/pbm unpack tmp/print.wct tmp/print.pbm

The converter also has the bands, strips and salvage that the next sections explain.

    tmp/pbm pack --band-height 256 tmp/print.pbm tmp/banded.wct
    tmp/pbm unpack --first-row 31 --last-row 32 tmp/banded.wct tmp/strip.pbm
    tmp/pbm salvage --max-bytes 2500000 tmp/banded.wct tmp/saved.pbm

Its `salvage` saves what it can, prints the lost rows, and exits with 1 if there was damage. Both
`salvage` and `unpack` take `--max-bytes`. Without it, `salvage` uses 1073741824, and `unpack` has
no limit. If the converter refuses a picture, it says why, saves nothing, and exits with 1.

## Bands and salvage
One flipped bit costs you the whole picture, unless you pack it in bands. `unpack` takes either
form, and refuses any damage. `salvage` then recovers every band whose bytes have survived, wherever
in the data they are.

```stet
import prints/woodcut { Picture }

fn main() {
  hatching = Picture.drawn(800, 600, (x, y) => (x + y) % 6 < 2)
  var packed = woodcut.pack(hatching, band_height: 256)
  packed[0] ^= 1

  salvaged = woodcut.salvage(packed)
  Console.print("{salvaged.picture.height} rows, damaged: {salvaged.is_damaged}")
  for rows in salvaged.lost { Console.print("lost rows {rows.first} to {rows.last}") }
}
```

The picture has its full size, with the lost rows white. They're listed from the top down, as ranges
that include both ends and never touch. `is_damaged` is true just when `unpack` would call the data
damaged, even if no row is lost. If the picture has no bands, or no band's header is intact to give
its size, `salvage` fails as `unpack` does. A picture with no dots never has bands.

**256 rows is a good band height,** and it can be from 1 to 4294967295. That makes a scanned woodcut
about 1.2% larger, and takes about the same time. Tiny bands cost far more, since each takes at
least 56 bytes and has to learn the print afresh. In bands of one row, even hatching can cost over a
bit a dot, and a picture of 1 by 20,000,000 takes 1.1 GB and 10 to 25 seconds.

**Give salvage one print's bytes at a time.** It goes by the size in the first whole band, and can
take another print's bands of that size for yours. They may even replace all of yours, with no row
listed as lost. Two copies of one print with different band heights can also cost you rows that one
of them has whole.

**A stranger's dots can mislead salvage if more than one byte is damaged.** Dots can be chosen so
that their packed bytes spell out a false band, though a real print won't do that by chance. You may
then get wrong rows that aren't listed as lost, or lose bands that weren't touched. That goes for a
picture without bands too, if its header is among the damage. You're still told that the data is
damaged.

## Just a strip
For a quick look, `unpack_strip` gives a picture of the full width with just the rows that you ask
for. They count from 0, and both the first and the last are included. A strip that runs past the
bottom stops there, and one that starts below it has no rows.

```stet
import prints/woodcut { Picture }

fn main() {
  hatching = Picture.drawn(800, 600, (x, y) => (x + y) % 6 < 2)
  packed = woodcut.pack(hatching, band_height: 256)

  title = woodcut.unpack_strip(packed, 500, 599)
  Console.print("a strip of {title.width} by {title.height}")
}
```

With bands, it decodes just those that the strip touches. In bands of 256, any 100 rows of a scanned
woodcut of 5000 by 4000 take up to 10 ms, against 60 ms for all of it. Without bands, it decodes
from the top down to the strip's last row, and may go to the bottom if the data is damaged.

**To vouch for a print, unpack it whole.** A strip checks every packed byte against its checksum, so
it's refused even if the damage is far from its rows. But damage that still matches those checksums
can give you a wrong strip where `unpack` would refuse. That takes a forgery, or a chance of one in
four billion. Without bands, a header that's been replaced by another print's gets through about one
time in 65,536.

## A row at a time
A Packer or an Unpacker holds only three rows, 23 KB of working space and a little of the packed
data. This program writes a file, so run `stet needs --fix` first to allow that.

```stet
import codec
import io
import prints/woodcut { Packer, Unpacker }

fn main() {
  io.save_with("stripes.wct", add => {
    var packer = Packer.new(16, 3)
    for _ in 0..3 { add(packer.add_row([0xf0, 0xf0])) }
    add(packer.finish())
  })

  var file = io.reader("stripes.wct")
  var unpacker = Unpacker.open(() => file.next())
  while unpacker.next_row(() => file.next()) is some(row) { Console.print(codec.hex(row)) }
}
```

To pack in bands, write `Packer.new(width, height, band_height: 256)`. Packing and unpacking then
hold about one band more. A Packer hands back all of a band with its last row, so if you write the
bytes out as they come, a job that dies keeps every band that it finished. `io.save_with` doesn't do
that, since it saves a whole file or nothing.

**Without bands, don't trust any row until you have the last one,** because the checksums come at
the end. With bands, a row only comes once its band has passed its checks. But a band from another
print with the same size, and the same rows above it, only shows when the next band doesn't follow.
By then you have its rows.

The source has to return none when its data ends, since an empty piece only makes the Unpacker ask
again. If the source fails, you get its own failure, and can call `next_row` again. But
`Unpacker.open` loses what it had read, so to try that again, start the source from the first byte.

## Size and speed
These are made-up prints of about 5000 by 4000 dots (2,500,000 bytes), packed without bands on one
core of a Xeon server.

| Print | Packed bytes | Bits a dot | Pack | Unpack |
|-|-:|-:|-:|-:|
| Blank | 87 | 0.00003 | 6 ms | 6 ms |
| Cross-hatching | 1,682 | 0.0007 | 56 ms | 51 ms |
| Landscape | 85,675 | 0.034 | 40 ms | 35 ms |
| Rings | 196,577 | 0.079 | 72 ms | 65 ms |
| Clean woodcut | 206,079 | 0.082 | 45 ms | 43 ms |
| Scanned woodcut | 363,859 | 0.146 | 53 ms | 59 ms |
| Random speckle | 2,516,019 | 1.006 | 110 ms | 225 ms |

Each row also costs up to about 50 ns, which only shows in a picture that's a few dots wide. The
package uses one core, so to get through an archive sooner, pack several pictures at once. To try it
on your machine, build and run examples/demo.stet for sizes, or bench/archive.stet for times.

## Mistakes that panic
It's your mistake, and a panic, to ask a Picture for a dot or a row that it doesn't have, to give a
band height of zero, or to ask for a strip whose first row is negative or greater than its last. So
is giving a Packer a row of the wrong size or a row too many, or calling `finish` too soon.

Your own function that calls `pack`, `unpack` or `unpack_strip` can still `claim never panics`. But
a file that says `must not panic` can't call them or an Unpacker. It can say
`must only panic explicitly`.

## What's proved
These hold for the code that really runs, with any band height and with none. They assume that
memory doesn't run out, and rely on the standard library's own claims, such as for CRC-32. Where one
promises a picture or names the damage, the picture has to be within `max_bytes`. proved.stet has
the main claims.

- **The picture comes back.** `unpack(pack(picture))` is that very picture, and a strip has the very
  rows that you packed there. A Picture keeps the dots that `set` and `of_bytes` give it.
- **Damage is refused.** `unpack` only accepts data whose checksums all match, and a strip only
  accepts packed bytes that match theirs. Any one changed byte makes both fail. For `unpack`, data
  that's cut short is `:truncated`, and data with more at its end has `:trailing_bytes`. Other
  damage can pass the checksums by chance, and a forger can make it pass.
- **The calls end, and don't panic.** That holds for `pack` with any picture, for a Packer that's
  given a Picture's rows, and for `unpack`, `salvage`, a valid strip and an Unpacker that reads from
  memory, with any bytes.
- **The limit holds.** You never get more than `max_bytes` rows, or bytes of rows. `unpack` and
  `unpack_strip` fail with `TooLarge` just when an intact header asks for more. The converter always
  gives salvage its limit.
- **The shortcuts change nothing.** `pack` and `unpack` agree with a description of the two forms
  that goes a dot at a time. A Packer that's given a Picture's rows writes the same bytes as `pack`.
- **An Unpacker ends with the same answer as `unpack`** for the bytes that it has received, however
  they were cut into pieces. It only returns the last row, or calls the data truncated, once the
  source has ended. If the picture has no dots, `open` checks all of the data.
- **An Unpacker remembers damage,** and fails in the same way from then on. With bands, you get the
  rows above the first damaged band, and no others. If only the source fails, it keeps its place.
- **Salvage makes up no rows.** Each is either listed as lost and white, or comes from a band in the
  data that passes all its checks and names that place in a picture of that size. Salvage reports
  damage just when `unpack` does, and gives an undamaged picture whole.
- **One changed byte costs just its own band,** whatever the dots are. Salvage only fails if the
  byte is in the header of the only band, or if the same bytes fit both forms, and no such bytes are
  known. Without bands, one changed byte makes salvage fail just as `unpack` does.

## What's only tested
- After any damage but one changed byte, salvage finds the size and every band that survives.
- A lost or repeated byte is reported, as is a band that's missing, repeated, out of order or from
  another picture. A strip is refused for those too, and if the data is cut short or too long.
- A strip and `Unpacker.open` name the same damage as `unpack`, and `TooLarge` has the right size.
- An Unpacker receives every piece from its source, and reads only a little ahead.
- A Packer hands back each band with its last row, ignores bits past the right edge, and needn't be
  given rows that have no width. `Picture.drawn` and `Picture.blank` make the dots that they say.
- Today's packed bytes are the ones that the first version of each form wrote.
- The converter reads its files and options, and exits, as this page says.
- Prints pack small, and twenty million dots take little time and memory.
- The programs on this page can be released, and so can one that calls every function.
