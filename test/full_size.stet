// Runs twenty million dots through the built package, and checks the memory and time that they
// take, and that they pack into the bytes that the first version wrote.

import crc
import error
import random
import unix
import woodcut { BandHeight, Packer, Picture, RowRange, Unpacker }
import ../bench/woodcuts { Woodcut }
import ../examples/prints { Print }

// The real figures are far lower. These leave room for a slow, busy machine.
const time_limit = 20s
const memory_limit = 1 << 20

fn main() {
  // These come first, before a whole picture has raised the peak.
  check_memory(5000, 4000, none)
  check_memory(5000, 4000, 256)
  for print in Print.all { check_print(print, 5000, 4000, first_checksum(print)) }
  check_print(:speckle, 1, 20_000_000, 0x601c_2fa8)
  check_print(:speckle, 20_000_000, 1, 0x55fe_8e7b)
  check_woodcut("clean woodcut", false, 0x0782_691a)
  check_woodcut("scanned woodcut", true, 0x4ced_8101)
  check_bands()
  check_salvage_time()
  check_strips()
}

// The checksum that ends the packed data, and covers all the rest. The first version worked these
// out, a dot at a time. If one differs, mend the code and leave the number.
table first_checksum(print: Print) -> u32 {
  :landscape      => 0xc42d_4b2e
  :hatching       => 0x7966_ce54
  :cross_hatching => 0x6991_90e1
  :rings          => 0x4f24_2e5f
  :blank          => 0xb7ac_08e9
  :solid          => 0x986a_e71a
  :speckle        => 0x5df5_490a
}

// Feeds noise through a Packer straight into an Unpacker. The picture and its packed bytes are each
// larger than the limit, so neither can be kept.
fn check_memory(width: woodcut.Side, height: woodcut.Side, band_height: BandHeight?) {
  before = peak_memory()
  var source = PackedNoise { packer: Packer.new(width, height, band_height), rng: random.new(1) }
  var expected = random.new(1)
  var unpacker = Unpacker.open(() => source.next())
  for y in 0..height {
    row = unpacker.next_row(() => source.next()) else fail error.other("row {y} is missing")
    if row != expected.bytes(woodcut.row_size(width)) { fail error.other("row {y} changed") }
  }

  growth = peak_memory() - before
  form = if band_height is some(rows) { "in bands of {rows}" } else { "without bands" }
  Console.print("streaming {width} x {height} {form}: the peak memory grew by {growth / 1024} KB")
  if growth > memory_limit { fail error.other("that's too much memory") }
}

type PackedNoise { packer: Packer?, rng: random.Rng }

fn PackedNoise.next(edit self) -> List<u8>? {
  if edit @packer is some(packer) and packer.rows_added < packer.height {
    return packer.add_row(@rng.bytes(woodcut.row_size(packer.width)))
  }

  (try @packer.take()).finish()
}

fn peak_memory() -> Int {
  :ok(_, _, peak) = Process.resource_usage() else fail error.other("can't measure memory")
  peak
}

fn check_print(print: Print, width: woodcut.Side, height: woodcut.Side, checksum: u32) {
  picture = Picture.drawn(width, height, (x, y) => print.is_black(x, y, width, height))
  check_picture(print.name, picture, checksum)
}

fn check_woodcut(name: Str, is_scan: Bool, checksum: u32) {
  print = Woodcut.new(4999, 4001, is_scan, 1)
  check_picture(name, Picture.drawn(4999, 4001, (x, y) => print.is_black(x, y)), checksum)
}

fn check_picture(name: Str, picture: Picture, checksum: u32) {
  (width, height) = (picture.width, picture.height)
  start = Clock.monotonic()
  packed = woodcut.pack(picture)
  middle = Clock.monotonic()
  unpacked = woodcut.unpack(packed)
  (packing, unpacking) = (middle - start, Clock.monotonic() - middle)

  bits = (F64(8 * packed.size) / F64(width * height)).to_fixed(4)
  times = "packs in {packing.ms()} ms, unpacks in {unpacking.ms()} ms"
  Console.print("{name} {width} x {height}: {packed.size} bytes, {bits} bits a dot, {times}")
  if unpacked != picture { fail error.other("the picture changed") }
  if packed.be32(packed.size - 4) != checksum { fail error.other("the packed bytes changed") }
  if max(packing, unpacking) > time_limit { fail error.other("that's too slow") }
}

// Checks what bands of 256 rows cost a scanned woodcut, and what a flipped bit does.
fn check_bands() {
  print = Woodcut.new(5000, 4000, true, 1)
  picture = Picture.drawn(5000, 4000, (x, y) => print.is_black(x, y))
  unbanded_size = woodcut.pack(picture).size
  var packed = timed("packing in bands", () => woodcut.pack(picture, 256))
  Console.print("{packed.size} bytes in bands, and {unbanded_size} without")
  if 100 * packed.size > 103 * unbanded_size { fail error.other("bands cost too many bytes") }

  // The first version with bands wrote these bytes. If they differ, mend the code.
  if crc.crc32c(0, packed) != 0x7901_8b29 { fail error.other("the packed bytes changed") }

  if timed("unpacking them", () => woodcut.unpack(packed)) != picture {
    fail error.other("the picture changed")
  }

  packed[100] ^= 1
  check_salvage("a flipped bit", packed, picture, [RowRange { first: 0, last: 255 }])
}

// Tries the damage that would make a careless search take quadratic time.
fn check_salvage_time() {
  noise = Picture.drawn(5000, 4000, (x, y) => Print.speckle.is_black(x, y, 5000, 4000))
  band = woodcut.pack(noise, 4000)
  check_salvage("a repeated header", band[..48].repeat(500_000) + band, noise, [])
  check_salvage("a repeated signature", band[..4].repeat(1_000_000) + band, noise, [])

  blank = Picture.blank(5000, 4000)
  check_salvage("a repeated band", woodcut.pack(blank, 4000).repeat(50_000), blank, [])
}

fn check_salvage(name: Str, packed: [u8], picture: Picture, lost: [RowRange]) {
  salvaged = timed("salvage after {name}", () => woodcut.salvage(packed))
  if salvaged.lost != lost { fail error.other("the wrong rows were lost") }
  for y in 0..picture.height {
    if lost.any(rows => rows.first <= y <= rows.last) { continue }
    if salvaged.picture.row(y) != picture.row(y) { fail error.other("row {y} changed") }
  }
}

// Checks what share of the whole picture's time a strip of a scanned woodcut takes.
fn check_strips() {
  print = Woodcut.new(5000, 4000, true, 1)
  picture = Picture.drawn(5000, 4000, (x, y) => print.is_black(x, y))

  // The slowest 100 rows are among those that lie across two bands.
  banded = woodcut.pack(picture, 256)
  for edge in 256..4000 by 256 {
    check_strip("in bands", banded, picture, edge - 1, edge + 98, 25)
  }

  unbanded = woodcut.pack(picture)
  check_strip("without bands", unbanded, picture, 0, 99, 25)
  check_strip("without bands", unbanded, picture, 3900, 3999, 150)
  check_strip("without bands", unbanded, picture, 0, 3999, 150)
}

fn check_strip(form: Str, packed: [u8], picture: Picture, first: Int, last: Int, max_percent: Int) {
  size = woodcut.row_size(picture.width)

  // The two take turns, and each one's best time counts, so that a busy machine favors neither.
  var strip_time = time_limit, whole_time = time_limit
  for _ in 0..7 {
    start = Clock.monotonic()
    strip = woodcut.unpack_strip(packed, first, last)
    middle = Clock.monotonic()
    whole = woodcut.unpack(packed)
    strip_time = min(strip_time, middle - start)
    whole_time = min(whole_time, Clock.monotonic() - middle)
    if whole != picture or strip.bytes != picture.bytes[first * size..(last + 1) * size] {
      fail error.other("the rows changed")
    }
  }

  percent = (100 * strip_time.micros()).ceil_div(whole_time.micros())
  Console.print("rows {first} to {last} {form} take {strip_time.ms()} ms, {percent}% of the whole")
  if percent > max_percent { fail error.other("that's too slow") }
}

fn timed<T, E>(name: Str, work: fn() -> T fails E) -> T {
  start = Clock.monotonic()
  answer = work()
  taken = Clock.monotonic() - start
  Console.print("{name} takes {taken.ms()} ms")
  if taken > time_limit { fail error.other("that's too slow") }
  answer
}
