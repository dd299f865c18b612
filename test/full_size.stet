// Runs twenty million dots through the built package, and checks the memory and time that they
// take.

import error
import random
import unix
import woodcut { Packer, Picture, Unpacker }
import ../examples/prints { Print }

// The real figures are far lower. These leave room for a slow, busy machine.
const time_limit = 20s
const memory_limit = 1 << 20

fn main() {
  // This comes first, before a whole picture has raised the peak.
  check_memory(5000, 4000)
  for print in Print.all { check_time(print, 5000, 4000) }
  check_time(:speckle, 1, 20_000_000)
  check_time(:speckle, 20_000_000, 1)
}

// Feeds noise through a Packer straight into an Unpacker. The picture and its packed bytes are each
// larger than the limit, so neither can be kept.
fn check_memory(width: woodcut.Side, height: woodcut.Side) {
  before = peak_memory()
  var source = PackedNoise { packer: Packer.new(width, height), rng: random.new(1) }
  var expected = random.new(1)
  var unpacker = Unpacker.open(() => source.next())
  for y in 0..height {
    row = unpacker.next_row(() => source.next()) else fail error.other("row {y} is missing")
    if row != expected.bytes(woodcut.row_size(width)) { fail error.other("row {y} changed") }
  }

  growth = peak_memory() - before
  Console.print("streaming {width} x {height}: the peak memory grew by {growth / 1024} KB")
  if growth > memory_limit { fail error.other("that's too much memory") }
}

type PackedNoise { packer: Packer?, rng: random.Rng }

fn PackedNoise.next(edit self) -> List<u8>? {
  if edit @packer is some(packer) and packer.rows_added < packer.height {
    return packer.add_row(@rng.bytes(woodcut.row_size(packer.width)))
  }

  (try @packer.take()).finish()
}

fn peak_memory() -> Int {
  :ok(_, _, peak) = Process.resource_usage() else fail error.other("can't measure memory")
  peak
}

fn check_time(print: Print, width: woodcut.Side, height: woodcut.Side) {
  picture = Picture.drawn(width, height, (x, y) => print.is_black(x, y, width, height))
  start = Clock.monotonic()
  packed = woodcut.pack(picture)
  middle = Clock.monotonic()
  unpacked = woodcut.unpack(packed)
  (packing, unpacking) = (middle - start, Clock.monotonic() - middle)

  bits = (F64(8 * packed.size) / F64(width * height)).to_fixed(4)
  times = "packs in {packing.ms()} ms, unpacks in {unpacking.ms()} ms"
  Console.print("{print.name} {width} x {height}: {packed.size} bytes, {bits} bits a dot, {times}")
  if unpacked != picture { fail error.other("the picture changed") }
  if max(packing, unpacking) > time_limit { fail error.other("that's too slow") }
}
