// Packs some made-up prints, says what each one costs, and shows that damage is noticed.

import woodcut { Picture }
import ./prints { Print }

const width = 1200
const height = 900

fn main() {
  for print in Print.all {
    picture = draw(print)
    packed = woodcut.pack(picture)
    verdict = if woodcut.unpack(packed) == picture { "the same" } else { "DIFFERENT" }
    bits = F64(8 * packed.size) / F64(width * height)
    cost = "{"{packed.size}".pad_start(6)} bytes, {bits.to_fixed(4)} bits a dot"
    Console.print("{print.name.pad_end(14)} {cost}, comes back {verdict}")
  }

  packed = woodcut.pack(draw(:landscape))
  _ = woodcut.unpack(packed[..packed.size / 2]) catch e {
    Console.print("With half of its bytes, {e}")
  }
}

fn draw(print: Print) -> Picture {
  Picture.drawn(width, height, (x, y) => print.is_black(x, y, width, height))
}
