# woodcut
Packs black-and-white pictures without losing a dot. Twelve neighbours pick a running estimate of
how likely the next dot is to be black, and an arithmetic coder spends bits to match. Prints with
solid areas, outlines and hatching take a small fraction of a bit a dot. Random speckle doesn't
shrink.

Add it to a program with `stet add DIR prints/woodcut`, where DIR is this folder.

```stet
import prints/woodcut { Picture }

fn main() {
  hatching = Picture.drawn(800, 600, (x, y) => (x + y) % 6 < 2)
  packed = woodcut.pack(hatching)
  Console.print("{hatching.bytes.size} bytes pack into {packed.size}")

  picture = woodcut.unpack(packed)  // This fails with woodcut.Damaged if the data is.
  Console.print("the same picture: {picture == hatching}")
}
```

A Picture can also be made by `Picture.blank` and `set`, or from its rows by `Picture.of_bytes`. A
row has eight dots in each byte, with the leftmost in the highest bit and 1 for black, as in a PBM
file. Bits past the right edge are ignored, and come back as 0. Each side can be up to 2^32 - 1 dots.

A few bytes can stand for a huge picture, so for a stranger's data, pass `max_bytes` to `unpack` or
`Unpacker.open`. A picture whose rows would take more fails with `TooLarge`.

## A row at a time
A Packer or an Unpacker holds three rows, 23 KB of estimates and scratch space, and a little of the
packed data.

```stet
import codec
import io
import prints/woodcut { Packer, Unpacker }

fn main() {
  io.save_with("stripes.wct", add => {
    var packer = Packer.new(16, 3)
    for _ in 0..3 { add(packer.add_row([0xf0, 0xf0])) }
    add(packer.finish())
  })

  var file = io.reader("stripes.wct")
  var unpacker = Unpacker.open(() => file.next())
  while unpacker.next_row(() => file.next()) is some(row) { Console.print(codec.hex(row)) }
}
```

The checksums come at the end, so **don't trust any row until you have the last one.** The source
has to return none when its data ends. An empty piece only makes the Unpacker ask again.

## Examples
    stet build examples/demo.stet && tmp/demo   # packs some made-up prints, and says what they cost
    stet build examples/pbm.stet                # converts PBM files, a row at a time
    tmp/pbm unpack tests/kept/landscape.wct tmp/landscape.pbm
    tmp/pbm pack tmp/landscape.pbm tmp/landscape.wct

## Size and speed
These are made-up prints of about 5000 by 4000 dots (2,500,000 bytes), on one core of a Xeon server,
from test/full_size.stet. The format, which is described in container.stet, takes 32 of the packed
bytes.

| Print | Packed bytes | Bits a dot | Pack | Unpack |
|-|-:|-:|-:|-:|
| Blank | 87 | 0.00003 | 6 ms | 6 ms |
| Cross-hatching | 1,682 | 0.0007 | 56 ms | 51 ms |
| Landscape | 85,675 | 0.034 | 40 ms | 35 ms |
| Rings | 196,577 | 0.079 | 72 ms | 65 ms |
| Clean woodcut | 206,079 | 0.082 | 45 ms | 43 ms |
| Scanned woodcut | 363,859 | 0.146 | 53 ms | 59 ms |
| Random speckle | 2,516,019 | 1.006 | 110 ms | 225 ms |

Each row also costs up to about 50 ns, which only shows in a picture that's a few dots wide. The
package uses one core, so to get through an archive sooner, pack several pictures at once.

    stet build bench/archive.stet && tmp/archive   # times forty woodcuts, packed and unpacked

## What's proved
Short of running out of memory:
- `unpack` always ends and never panics, whatever bytes it's given, and never returns a picture
  that's larger than `max_bytes`. The same holds for an Unpacker that reads from memory, but the
  proofs don't cover a source of your own.
- `pack` never panics, and nor does a Packer that's given a picture's rows.

## What's only tested
- The picture that comes out is the one that went in. That's tested on generated pictures, and on
  blank, solid and noisy ones, from no dots to twenty million in one row or one column. It's also
  checked on every unpacking, against a CRC-32 of the rows that were packed.
- Damage is reported. That's tested for every cut, flipped bit, and lost or extra byte in small
  pictures. The checksums catch accidents, and not forgery.
- The packed bytes match those of a slow, plain version, whole or a row at a time. That includes the
  shortcuts across solid areas. Full-size prints pack into the bytes that the first version wrote,
  going by their checksums, and a print that it packed still unpacks.
- The sizes, the speed and the memory.
