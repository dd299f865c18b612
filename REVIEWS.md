# Reviews

## 2027-01-07, at 1e82b67
I found no bug outside the gaps that README.md and NOTES.md name. But the first two gaps below are
worse than those pages said.

### What I tried
- 13,000 generated pictures through the converter, 1 to 20,000 dots wide, with bands and without,
  and with bits set past the right edge. Each was unpacked, salvaged and cut into strips.
- 40,000 damaged copies of them, with bytes changed, lost, added, zeroed or cut, bands shuffled or
  repeated, and files padded or doubled. All were refused, a strip reported the same damage as the
  whole, and salvage lost just the bands that were touched.
- An Unpacker on noise of 5000 by 4000, 1 by 1,000,000 and 20,000,000 by 1, fed a byte at a time,
  all at once, and by a source that keeps failing. The rows were right, in about a second at most.
- The converter on 40000 by 40000, odd PBM headers, forged sizes, a pipe, a link, one file as both
  input and output, and a kill while it saves, which leaves the old file as it was.

### For the owner to decide
The worst is first. P is 64 by 100, and is black where (x * x + 3 * y) mod 7 is under 3.

1. **With two prints of one size in the data, one flipped bit can make salvage drop all of the
   first.** Pack P and its negative in bands of 32, and join the two in that order. Salvage gives P.
   Now flip the lowest bit of byte 50, which is in P's first band.
   - I'd expect P with rows 0 to 31 lost, as it is when P is alone. Three of its bands survive, and
     rule 11 says that one changed byte costs one band at most.
   - It gives all 100 rows of the negative, and lists no lost rows. It does say that the data is
     damaged, but it said so before the flip too.

   That follows from "When two pictures are mixed", which only warned of losing one band. It
   matters if you salvage from a disk image or an archive file that holds several prints.
2. **Without bands, a strip can be garbage with no warning, at odds of one in 65,536 and not one in
   four billion.** That's when a file's first 16 bytes are those of a print of another size, as they
   might be if a job died while it wrote over the file. Pack P, and replace its first 16 bytes with
   those of any packed picture of 87 by 302. Ask for rows 0 to 1.
   - It should be refused, by rule 2. `unpack` says that it ends too soon.
   - The converter exits with 0, and saves a picture of 87 by 2. Its second row is
     4a 6b f6 6f f1 aa 25 fa 24 92 7c, which was never packed.

   A print of 5000 by 4000 does the same under the header of 5023 by 3818, or of 4855 by 4036. I
   searched for those sizes, and altered no checksum. The headers of four million sizes have only
   65,536 different CRC-32s, so that's how often the last checksum misses such a swap. The open
   question in NOTES.md still gives the longer odds.
3. **100 rows in bands of 256 can take more than the ticket's quarter of the time.** Eight scanned
   woodcuts that fill a sheet of 5000 by 4000 took 16% to 19% at worst. But with the block in the
   middle of that sheet and bare scanned paper above and below, rows 1791 to 1890 took 27% of the
   whole if the block is 2000 rows tall, and 39% if it's 1000. The strip still takes just 9 ms.
4. **The converter's salvage can't be given a limit.** README.md says always to give one for a
   stranger's data. A forged band header of 48 bytes that names 4294967295 by 100000 stops
   `pbm salvage` with "The program ran out of memory", and exit code 102. Nothing is saved or lost.

## 2027-01-07, at e6faf0d
I found two bugs, both in salvage. Each needs a picture whose dots were chosen to cause it, as a
stranger's could be, and a real print won't meet them by chance. But the package packed these
pictures itself, and the damage is one flipped bit, with no checksum altered.

### What I tried
- A separate coder, written from format.stet. It agreed with the package, byte for byte, on 1,500
  pictures that were built backward from their packed bytes, to hold signatures and long runs of 00
  or ff. Each came back whole and as a strip, with bands and without, and by salvage with bands.
- Pictures whose packed bytes look like a band, or nearly do. That found the bugs.
- 4,000 stretches lost or repeated in and around band headers. Salvage gave just the survivors.
- Twelve hatchings and awkward patterns of 5000 by 4000, in bands of 1, 256 and 4000. None took
  over 0.2 s to pack or unpack.
- From a program that adds the package: 64 tasks at once, one Unpacker as another's source, and the
  largest row numbers. slow/everything.sh still passes.

### Bugs
The worst is first. Each picture is given in hex, packed without bands. To get it, save those bytes
and run `pbm unpack`. Bytes count from 0.

1. **One flipped bit can make salvage give rows that were never packed, and list none as lost.**
   This picture is 5000 by 512, and its rows 256 to 511 are white:

       574354310000138800000200c3cb11450000138800000200000000000000000000000200a1fd47b500000000
       00000012671bcf4d9e53959157434332000000000000000000000000000056390b6bfa71cce711306ca60342
       6a7b5febda1f40

   Pack it with `--band-height 256`, which gives 173 bytes that unpack correctly. Change byte 90,
   which is in the first band, from 43 to 42 in hex, and run `pbm salvage`.
   - It should list rows 0 to 255 as lost, and give an all-white picture, by rules 10 and 11. It
     lists one lost range when the lowest bit of any other byte is flipped.
   - It saves an all-black picture, and lists no lost rows. 285 rows are wrong, including the whole
     of the second band, whose bytes weren't touched. It does say that the data is damaged.

   README.md's warnings don't cover this, since only one byte changed, and only one picture was
   packed.
2. **One flipped bit can make salvage lose every band.** This picture is 5000 by 600:

       574354310000138800000258a67bc883fce64bbaea6d702889bd64fb25f56fb6a72462c7d3d84dcefe750179
       5ed044c2d07e4958edfffffffffffffffd6f7ae93ed56afc66a4e8236dac34d4d8b5e77ee176d1a3ea1314d4
       80fb6dc2b323fffffffffffad5f8ab85a9ac8abebf84cb74e208fb

   Pack it with `--band-height 33`, which gives 19 bands in 1,104 bytes that unpack correctly. The
   first band is bytes 0 to 55. Flip the lowest bit of byte 0, or of byte 50, and run `pbm salvage`.
   - It should lose just rows 0 to 32, by rule 11, since the other 18 bands are untouched.
   - It prints "lost rows 0 to 599", and saves an all-white picture.

   Unlike in bug 1, the damage is in a plain white band, and not among the chosen dots.

### For the owner to decide
The last review's four points are still open. P is as it was there.

1. **Salvage can give a wrong picture for one that has no bands.** README.md says that it fails as
   `unpack` does. These bytes are a good picture of 5000 by 512, again with chosen dots:

       574354310000138800000200c3cb1145574342320000138800000200000000000000000000000200a1fd47b5
       0000000000000012671bcf4d9e539591574342320000000000000000000000000000000000006c6b0854ab27
       aefffffffff8011883175bd023eea1eb5b18740cf8

   Flip the lowest bit of byte 5. Salvage gives an all-black picture, though the lower half was
   white. It says that the data is damaged, but lists no lost rows. I don't call it a bug, since
   those bytes could also be a band with junk around it, which salvage has to recover.
2. **Salvage can lose rows that a whole copy in the data has, if it's mixed with a copy that has
   another band height.** Take the first 86 bytes of P in bands of 20, which are its first band, and
   add all of P in bands of 32. Salvage loses rows 20 to 31, and without those 86 bytes it loses
   none. That follows from "When two pictures are mixed", but here they're the same print.
3. **In bands of one row, regular hatching can cost over a bit a dot,** against rules 5 and 12. Take
   5000 by 4000, black where (5x + 13y) mod 37 is under 12, or (11x - 7y) mod 29 is under 9. It
   costs 1.06 bits a dot, and 0.15 in bands of 256. README.md only says that tiny bands cost far
   more.
