# woodcut
Packs black-and-white pictures without losing a dot. Twelve neighbours pick a running estimate of
how likely the next dot is to be black, and an arithmetic coder spends bits to match. Prints with
solid areas, outlines and hatching take a small fraction of a bit a dot. Random speckle doesn't
shrink.

Add it to a program with `stet add DIR prints/woodcut`, where DIR is this folder.

```stet
import prints/woodcut { Picture }

fn main() {
  hatching = Picture.drawn(800, 600, (x, y) => (x + y) % 6 < 2)
  packed = woodcut.pack(hatching)
  Console.print("{hatching.bytes.size} bytes pack into {packed.size}")

  picture = woodcut.unpack(packed)  // This fails with woodcut.Damaged if the data is.
  Console.print("the same picture: {picture == hatching}")
}
```

A Picture can also be made by `Picture.blank` and `set`, or from its rows by `Picture.of_bytes`. A
row has eight dots in each byte, with the leftmost in the highest bit and 1 for black, as in a PBM
file. Bits past the right edge are ignored, and come back as 0. Each side can be up to 2^32 - 1 dots.

A few bytes can stand for a huge picture, so for a stranger's data, pass `max_bytes` to `unpack` or
`Unpacker.open`. A picture whose rows would take more fails with `TooLarge`.

## A row at a time
A Packer or an Unpacker holds three rows, 32 KB of estimates and a little of the packed data.

```stet
import codec
import io
import prints/woodcut { Packer, Unpacker }

fn main() {
  io.save_with("stripes.wct", add => {
    var packer = Packer.new(16, 3)
    for _ in 0..3 { add(packer.add_row([0xf0, 0xf0])) }
    add(packer.finish())
  })

  var file = io.reader("stripes.wct")
  var unpacker = Unpacker.open(() => file.next())
  while unpacker.next_row(() => file.next()) is some(row) { Console.print(codec.hex(row)) }
}
```

The checksums come at the end, so **don't trust any row until you have the last one.** The source
has to return none when its data ends. An empty piece only makes the Unpacker ask again.

## Examples
    stet build examples/demo.stet && tmp/demo   # packs some made-up prints, and says what they cost
    stet build examples/pbm.stet                # converts PBM files, a row at a time
    tmp/pbm unpack tests/kept/landscape.wct tmp/landscape.pbm
    tmp/pbm pack tmp/landscape.pbm tmp/landscape.wct

## Size and speed
These are made-up prints of 5000 by 4000 dots (2,500,000 bytes), on one core of a Xeon server, from
test/full_size.stet. The format, which is described in container.stet, takes 32 of those bytes.

| Print | Packed bytes | Bits a dot | Pack | Unpack |
|-|-:|-:|-:|-:|
| Blank | 87 | 0.00003 | 0.09 s | 0.08 s |
| Cross-hatching | 1,682 | 0.0007 | 0.09 s | 0.07 s |
| Landscape | 85,675 | 0.034 | 0.09 s | 0.08 s |
| Rings | 196,577 | 0.079 | 0.10 s | 0.10 s |
| Random speckle | 2,516,019 | 1.006 | 0.27 s | 0.30 s |

## What's proved
Short of running out of memory:
- `unpack` always ends and never panics, whatever bytes it's given, and never returns a picture
  that's larger than `max_bytes`. An Unpacker runs the same code, but the proofs don't cover a source
  of your own.
- `pack` never panics.

## What's only tested
- The picture that comes out is the one that went in. That's tested on generated pictures, and on
  blank, solid and noisy ones, from no dots to twenty million in one row or one column. It's also
  checked on every unpacking, against a CRC-32 of the rows that were packed.
- Damage is reported. That's tested for every cut, flipped bit, and lost or extra byte in small
  pictures. The checksums catch accidents, and not forgery.
- The packed bytes match those of a slow, plain version, and a print that the first version packed
  still unpacks.
- The sizes, the speed and the memory.
