// Pictures and sources for tests with generated inputs.

import random
import ../picture { Picture }

// Sparse and dense pictures repeat their patterns, so that their estimates settle.
pub data Sample { width: Width, height: Height, percent_black: Percent, seed: u32 }

type Width = Int where 0 <= it <= 40
type Height = Int where 0 <= it <= 12
type Percent = Int where 0 <= it <= 100

pub fn Sample.dots(self) -> List<List<Bool>> {
  var rng = random.new(@seed)
  List.filled_by(@height, _ => List.filled_by(@width, _ => rng.below(100) < @percent_black))
}

pub fn Sample.picture(self) -> Picture {
  dots = @dots()
  Picture.drawn(@width, @height, (x, y) => dots[y][x])
}

pub fn dots_of(picture: Picture) -> List<List<Bool>> {
  List.filled_by(picture.height, y => List.filled_by(picture.width, x => picture.is_black(x, y)))
}

pub type PieceSize = Int where 1 <= it <= 50

pub fn next_piece(bytes: [u8], edit at: Size, size: Size) -> List<u8>? {
  if at == bytes.size { return none }
  piece = copy bytes[at..].first_items(size)
  at += piece.size
  piece
}
