# Reviews

## 2027-01-07, at 1e82b67
I found no bug outside the gaps that README.md and NOTES.md name. But the first two gaps below are
worse than those pages said.

### What I tried
- 13,000 generated pictures through the converter, 1 to 20,000 dots wide, with bands and without,
  and with bits set past the right edge. Each was unpacked, salvaged and cut into strips.
- 40,000 damaged copies of them, with bytes changed, lost, added, zeroed or cut, bands shuffled or
  repeated, and files padded or doubled. All were refused, a strip reported the same damage as the
  whole, and salvage lost just the bands that were touched.
- An Unpacker on noise of 5000 by 4000, 1 by 1,000,000 and 20,000,000 by 1, fed a byte at a time,
  all at once, and by a source that keeps failing. The rows were right, in about a second at most.
- The converter on 40000 by 40000, odd PBM headers, forged sizes, a pipe, a link, one file as both
  input and output, and a kill while it saves, which leaves the old file as it was.

### For the owner to decide
The worst is first. P is 64 by 100, and is black where (x * x + 3 * y) mod 7 is under 3.

1. **With two prints of one size in the data, one flipped bit can make salvage drop all of the
   first.** Pack P and its negative in bands of 32, and join the two in that order. Salvage gives P.
   Now flip the lowest bit of byte 50, which is in P's first band.
   - I'd expect P with rows 0 to 31 lost, as it is when P is alone. Three of its bands survive, and
     rule 11 says that one changed byte costs one band at most.
   - It gives all 100 rows of the negative, and lists no lost rows. It does say that the data is
     damaged, but it said so before the flip too.

   That follows from "When two pictures are mixed", which only warned of losing one band. It
   matters if you salvage from a disk image or an archive file that holds several prints.
2. **Without bands, a strip can be garbage with no warning, at odds of one in 65,536 and not one in
   four billion.** That's when a file's first 16 bytes are those of a print of another size, as they
   might be if a job died while it wrote over the file. Pack P, and replace its first 16 bytes with
   those of any packed picture of 87 by 302. Ask for rows 0 to 1.
   - It should be refused, by rule 2. `unpack` says that it ends too soon.
   - The converter exits with 0, and saves a picture of 87 by 2. Its second row is
     4a 6b f6 6f f1 aa 25 fa 24 92 7c, which was never packed.

   A print of 5000 by 4000 does the same under the header of 5023 by 3818, or of 4855 by 4036. I
   searched for those sizes, and altered no checksum. The headers of four million sizes have only
   65,536 different CRC-32s, so that's how often the last checksum misses such a swap. The open
   question in NOTES.md still gives the longer odds.
3. **100 rows in bands of 256 can take more than the ticket's quarter of the time.** Eight scanned
   woodcuts that fill a sheet of 5000 by 4000 took 16% to 19% at worst. But with the block in the
   middle of that sheet and bare scanned paper above and below, rows 1791 to 1890 took 27% of the
   whole if the block is 2000 rows tall, and 39% if it's 1000. The strip still takes just 9 ms.
4. **The converter's salvage can't be given a limit.** README.md says always to give one for a
   stranger's data. A forged band header of 48 bytes that names 4294967295 by 100000 stops
   `pbm salvage` with "The program ran out of memory", and exit code 102. Nothing is saved or lost.
