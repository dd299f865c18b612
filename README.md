# woodcut
Packs black-and-white pictures without losing a dot. Twelve neighbours pick a running estimate of
how likely the next dot is to be black, and an arithmetic coder spends bits to match. Prints with
solid areas, outlines and hatching take a small fraction of a bit a dot. Random speckle doesn't
shrink.

Add it to a program with `stet add DIR prints/woodcut`, where DIR is this folder.

```stet
import prints/woodcut { Picture }

fn main() {
  hatching = Picture.drawn(800, 600, (x, y) => (x + y) % 6 < 2)
  packed = woodcut.pack(hatching)
  Console.print("{hatching.bytes.size} bytes pack into {packed.size}")

  picture = woodcut.unpack(packed)  // This fails with woodcut.Damaged if the data is.
  Console.print("the same picture: {picture == hatching}")
}
```

A Picture can also be made by `Picture.blank` and `set`, or from its rows by `Picture.of_bytes`. A
row has eight dots in each byte, with the leftmost in the highest bit and 1 for black, as in a PBM
file. Bits past the right edge are ignored, and come back as 0. Each side can be up to 2^32 - 1 dots.

A few bytes can stand for a huge picture, so for a stranger's data, pass `max_bytes` to `unpack`,
`unpack_strip`, `salvage` or `Unpacker.open`. A picture whose rows would take more fails with
`TooLarge`. Each row counts as at least one byte, so you never get more than `max_bytes` rows, even
from a picture with no width. One with no height has no rows, and passes any limit.

If you set no limit, 32 bytes can stand for four billion empty rows, so look at the width before you
loop over the rows, as examples/pbm.stet does.

## Bands and salvage
One flipped bit costs you the whole picture, unless you pack it in bands. **256 rows is a good band
height,** and it can be from 1 to 4294967295. Unpacking takes either form, and refuses any damage.
`salvage` then recovers every band whose bytes have survived, wherever in the data they are.

```stet
import prints/woodcut { Picture }

fn main() {
  hatching = Picture.drawn(800, 600, (x, y) => (x + y) % 6 < 2)
  var packed = woodcut.pack(hatching, band_height: 256)
  packed[0] ^= 1

  salvaged = woodcut.salvage(packed)
  Console.print("{salvaged.picture.height} rows, damaged: {salvaged.is_damaged}")
  for rows in salvaged.lost { Console.print("lost rows {rows.first} to {rows.last}") }
}
```

The picture has its full size, with the lost rows white. They're listed from the top down, as ranges
that include both ends and never touch. `is_damaged` is true just when `unpack` would call the data
damaged, even if no row is lost. If the picture has no bands, or no band's header is intact to give
its size, `salvage` fails as `unpack` does. A picture with no dots has no bands.

`salvage` has to make the lost rows too, so one forged header can ask it for more memory than there
is. **Always give it `max_bytes` for a stranger's data.**

### What bands cost
A band takes at least 56 bytes and about a microsecond, and has to learn its estimates afresh. In
bands of 256, a scanned woodcut of 5000 by 4000 takes 368,336 bytes in place of 363,823, which is
1.2% more, and about the same time. Tiny bands cost far more. At worst, a picture of 1 by 20,000,000
in bands of one row takes 1.1 GB, and 10 to 25 seconds to pack, unpack or salvage. In bands of one
row, even regular hatching can cost over a bit a dot.

### When dots spell out a band
A stranger can choose a picture's dots so that its packed bytes hold a false band, which passes
every check. A real print won't do that by chance.

**One changed byte is safe, whatever the dots are.** With bands, it costs just the band that it's
in. Without them, salvage fails as `unpack` does.

If such dots meet damage to more than one byte, the bytes can't always show what was packed. Salvage
then believes any band that passes its checksums, unless two of them overlap. Of those, it keeps the
earlier if the signature and size of another of its picture's bands come right after it, and
otherwise the later. So a false band can still get in, and then **you may get wrong rows that aren't
listed as lost, or lose bands that weren't touched.** That goes for a picture without bands too, if
its header is among the damage. You're still told that the data is damaged.

### When two pictures are mixed
A band is written before the rows below it are known, so it can only name its picture by the size
and a checksum of the rows so far. Unpacking refuses a band that doesn't follow from those above it.
But if another picture has the same size and the same rows above a band, as it always does above
the first, its band only shows when the next one doesn't follow. By then an Unpacker has given you
its rows.

Salvage takes the size from the first whole band in the data, and lays bands of that size from the
top down. It leaves one out if its place is taken, or if it doesn't follow from the band that was
laid just above it. So another picture of the same size can get a band in, at the top, below lost
rows or below rows that the two share, and then costs you your own band just below. If the rest of
that picture is there too, it can replace all the rest of yours, with no row listed as lost. So
**give salvage one print's bytes at a time.** Data that starts with the intact header of a picture
without bands counts as that picture, whatever follows.

Two copies of one print with different band heights count as mixed. A band from one can cost you
rows that the other has whole.

Another picture's band is passed over if it's inside one of yours, and could be a false band that
one changed byte has made there.

## Just a strip
For a quick look, `unpack_strip` takes packed bytes of either form, a first row and a last row. It
gives a picture of the full width with just those rows. They count from 0, and both are included.

```stet
import prints/woodcut { Picture }

fn main() {
  hatching = Picture.drawn(800, 600, (x, y) => (x + y) % 6 < 2)
  packed = woodcut.pack(hatching, band_height: 256)

  title = woodcut.unpack_strip(packed, 500, 599)
  Console.print("a strip of {title.width} by {title.height}")
}
```

A strip that runs past the bottom stops there, and one that starts below it has no rows. `max_bytes`
counts the full picture, as it does for `unpack`.

Every packed byte is checked against its checksum, so damage refuses a strip even if it's far from
those rows. But only decoding can check the rows themselves, or without bands, find where the data
should end. So damage that still matches the bytes' checksums can give a strip where `unpack`
refuses, and its rows may be wrong. That takes a forgery, or for random damage, a chance of one in
four billion. But without bands, a header that's been replaced by another print's gets through about
one time in 65,536. **To vouch for a print, unpack it whole.**

### What a strip costs
With bands, it decodes each band that the strip touches, in full. Without them, it decodes from the
top down to the strip's last row, and may go to the bottom if the data is damaged. Checking the
other bytes takes next to no time. These are for a scanned woodcut of 5000 by 4000, which unpacks
whole in about 60 ms.

| Packed | Strip | Time | Share of the whole |
|-|-|-:|-:|
| In bands of 256 | Any 100 rows | up to 10 ms | up to 16% |
| Without bands | The top 100 rows | under 1 ms | 1% |
| Without bands | The bottom 100 rows, or all of them | about 60 ms | about 100% |

## A row at a time
A Packer or an Unpacker holds three rows, 23 KB of estimates and scratch space, and a little of the
packed data: a row's worth for a Packer, and some 16 KB and a piece of its source for an Unpacker.
To pack in bands, write `Packer.new(width, height, band_height: 256)`. Each then holds about one
band more, as rows and as packed bytes. A Packer hands back all of a band with its last row, so if
you write the bytes out as they come, a job that dies keeps every band that it finished. The
`io.save_with` below doesn't do that, since it saves a whole file or nothing.

```stet
import codec
import io
import prints/woodcut { Packer, Unpacker }

fn main() {
  io.save_with("stripes.wct", add => {
    var packer = Packer.new(16, 3)
    for _ in 0..3 { add(packer.add_row([0xf0, 0xf0])) }
    add(packer.finish())
  })

  var file = io.reader("stripes.wct")
  var unpacker = Unpacker.open(() => file.next())
  while unpacker.next_row(() => file.next()) is some(row) { Console.print(codec.hex(row)) }
}
```

Without bands, the checksums come at the end, so **don't trust any row until you have the last
one.** With bands, a row only comes once its band has passed its checks, and you get all the rows
above the first damaged band before the failure.

The source has to return none when its data ends. An empty piece only makes the Unpacker ask again.

If the source fails, you get its own failure. `next_row` loses nothing, and can be called again. But
`Unpacker.open` loses what it had read, so to try again, start the source from the first byte.

## Examples
    stet build examples/demo.stet && tmp/demo   # packs some made-up prints, and says what they cost
    stet build examples/pbm.stet                # converts PBM files, a row at a time
    tmp/pbm unpack tests/kept/landscape.wct tmp/landscape.pbm
    tmp/pbm pack tmp/landscape.pbm tmp/landscape.wct
    tmp/pbm pack --band-height 256 tmp/landscape.pbm tmp/banded.wct
    tmp/pbm unpack --first-row 31 --last-row 32 tmp/banded.wct tmp/strip.pbm
    tmp/pbm salvage tmp/banded.wct tmp/saved.pbm  # prints the lost rows, and exits with 1 on damage
    tmp/pbm salvage --max-bytes 2500000 tmp/banded.wct tmp/saved.pbm

The converter's `salvage` and `unpack`, whole or a strip, take `--max-bytes`, which means what
`max_bytes` does. If it isn't given, `salvage` uses 1073741824, and `unpack` has no limit. For a
picture that's over the limit, the converter prints its size and the limit, saves nothing, and exits
with 1.

## Size and speed
These are made-up prints of about 5000 by 4000 dots (2,500,000 bytes), on one core of a Xeon server,
from test/full_size.stet. They have no bands. That format, which is described in unbanded_layout.stet,
takes 32 of the packed bytes. banded_layout.stet describes the other.

| Print | Packed bytes | Bits a dot | Pack | Unpack |
|-|-:|-:|-:|-:|
| Blank | 87 | 0.00003 | 6 ms | 6 ms |
| Cross-hatching | 1,682 | 0.0007 | 56 ms | 51 ms |
| Landscape | 85,675 | 0.034 | 40 ms | 35 ms |
| Rings | 196,577 | 0.079 | 72 ms | 65 ms |
| Clean woodcut | 206,079 | 0.082 | 45 ms | 43 ms |
| Scanned woodcut | 363,859 | 0.146 | 53 ms | 59 ms |
| Random speckle | 2,516,019 | 1.006 | 110 ms | 225 ms |

Each row also costs up to about 50 ns, which only shows in a picture that's a few dots wide. The
package uses one core, so to get through an archive sooner, pack several pictures at once.

    stet build bench/archive.stet && tmp/archive   # times forty woodcuts, packed and unpacked

## What's proved
These hold for the fast code that really runs, with any band height and with none. They assume that
memory doesn't run out, and rely on the standard library's own claims, such as for CRC-32. Where one
promises a picture or names the damage, the picture has to be within `max_bytes`. proved.stet has
the main claims.

- **The picture comes back.** `unpack(pack(picture))` is that very picture.
- **Damage is refused.** `unpack` only accepts data whose checksums all match, with nothing after
  its end. A packed picture with any one byte changed is refused. It's `:truncated` when it's cut
  short anywhere, and has `:trailing_bytes` when any are added at its end.
- **They always end, and never panic.** That's `pack` for any picture, and `unpack`, `unpack_strip`
  and `salvage` for any bytes. A strip's first row has to be from 0 to its last.
- **The limit holds.** Whatever the data is, you never get more than `max_bytes` bytes of rows, or
  more than that many rows. `unpack` and `unpack_strip` fail with `TooLarge` just when an intact
  header asks for more of either.
- **The shortcuts change nothing.** format.stet and banded_format.stet write the formats out a dot at
  a time. `pack` writes just the bytes that they ask for, and `unpack` finds just the picture or the
  damage that they do.
- **A Packer writes the same bytes as `pack`** when it's given a Picture's rows, and doesn't panic.
- **An Unpacker ends with the same answer as `unpack`,** however the data is cut into pieces. It
  only returns the last row, or calls the data truncated, once the source has ended. If the picture
  has no dots, `open` checks all of the data.
- **An Unpacker remembers damage.** Once it has found some, every `next_row` fails in the same way.
  With bands, you get all the rows above the first damaged band, and no others. If only the source
  fails, `next_row` keeps its place and all that it has received.
- **A strip has the rows that you packed there.** From undamaged data, `unpack_strip` gives the full
  width and just the rows that you asked for, as far as the bottom. It only accepts packed bytes
  that all match their checksums, and any one changed byte refuses it.
- **Salvage makes up no rows.** Each row is either listed as lost and white, or comes from a band in
  the data that passes all its checks and names that place in a picture of that size. The lost
  ranges are in order, and don't touch. It says that the data is damaged just when `unpack` does,
  and gives an undamaged picture whole.
- **One changed byte costs just its own band,** whatever the dots are. Salvage gives the picture's
  size, lists that band's rows as lost and no others, and gives every other row as you packed it.
  It only fails if the byte is in the header of the only band, or if the very same bytes are also a
  good picture without bands that has a changed byte in its signature. No such bytes are known.
- **Without bands, one changed byte makes salvage fail,** just as `unpack` does, whatever the dots
  are.
- **The converter always gives salvage its limit.** Reading that limit from the command line, and
  its default, are only tested.
- **A Picture keeps its dots.** `set` changes one dot and no other, `is_black` reads it, and
  `of_bytes` keeps every dot of the rows that it's given.

Where the proofs stop:
- Damage to more than one byte can pass the checksums by chance, and a forger can make it pass. A
  strip checks less than `unpack` does, as "Just a strip" says.
- A band that passes its checks needn't be yours. It may be from another picture of the same size,
  as "When two pictures are mixed" says, or a false one, as "When dots spell out a band" does.
- Without bands, an Unpacker can give you wrong rows before it reports the damage.
- For any damage but one changed byte, it's only tested that salvage finds the picture's size and
  every band that survives, and that it doesn't give up when it could save something.
- It's only tested that a strip is refused if the data is cut short, has bytes added, or has bands
  missing or out of order.
- `unpack_strip` and `Unpacker.open` are proved to refuse only data that's damaged or too large.
  That they name the same damage as `unpack` is only tested, as are the numbers in a `TooLarge`.
- An Unpacker's proofs are about the bytes in its buffer. That the buffer gets every piece from the
  source, up to the source's end, is left to std/streams and to tests.
- That an Unpacker ends and never panics is only proved for one that reads from memory.
- Your own function that calls `pack`, `unpack` or `unpack_strip` can `claim never panics`, as in
  slow/everything.stet. But a file that says `must not panic` can't call them or an Unpacker. It
  can say `must only panic explicitly`.

## What's only tested
- Today's format is the first version's. A change to both the code and format.stet would pass every
  proof. So the packed bytes are compared with those of a slow, plain version, full-size prints pack
  into the bytes that the first version wrote, going by their checksums, and a print that it packed
  still unpacks.
- A lost or repeated byte in the middle is reported. That's tried at every place in small pictures
  and in wide, solid ones, as are every cut and flipped bit. In a large picture, a lost byte, a cut
  and a changed byte are tried at generated places. Each is unpacked whole and a row at a time.
- Salvage loses just the bands that damage touched, and neither it nor an Unpacker gives a wrong
  row. That's tried with generated damage that changes, zeroes, drops, inserts, repeats and moves
  bytes. It's also tried with dots that spell out a band, and with generated false bands that
  overlap a whole one.
- A band that's missing, repeated, out of order or from another picture is refused, and what
  salvage makes of two pictures.
- A strip reports the same damage as `unpack`. That's tried with every cut, flipped bit and lost or
  repeated byte of small pictures, with bands out of place, and with salvage's generated damage.
- A Packer hands back each band by its last row.
- Sources that trickle or fail, starting again after `open` has failed, and how far an Unpacker
  reads ahead.
- A Packer ignores bits past the right edge, and needn't be given rows that have no width.
- `Picture.drawn` and `Picture.blank` make the dots that they say.
- The sizes, the speed and the memory.
- A program that adds the package can be released. Its release proves some of the package's claims
  again, so test/importers.sh tries the last program on this page. slow/everything.sh, which the
  gate doesn't run, tries the other three, and one that calls every function.

## What's checked as it runs
A caller's mistakes panic: a band height of zero, a row of the wrong size, a row too many, `finish`
before the last row, a dot or a row that a Picture doesn't have, or a strip whose first row is
negative or greater than its last.
