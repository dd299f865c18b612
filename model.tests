import random
import ./bench/woodcuts { Woodcut }
import ./coder { window_size }
import ./picture { Picture }
import ./tests/plain
import ./tests/samples { Sample, dots_of }

// In bytes.
type Stretch = Int where 1 <= it <= 300

fn encoded(picture: Picture) -> List<u8> {
  var model = Model.new(picture.width), encoder = Encoder.new(), bytes = List<u8>()
  for y in 0..picture.height { model.encode_row(picture.row(y), edit encoder, edit bytes) }
  encoder.finish(edit bytes)
  bytes
}

// Decodes each row a stretch at a time. Returns the picture, and how many bytes were read.
fn decoded(bytes: [u8], width: Side, height: Side, stretch: Stretch) -> (Picture, Size) {
  var model = Model.new(width), decoder = Decoder.new(bytes.load_be64(0))
  var input = Input { bytes, used: window_size }, rows = List<u8>()
  for _ in 0..height {
    model.start_row()
    while model.row.size < row_size(width) {
      end = min(model.row.size + stretch, row_size(width))
      model.decode_to(end, edit decoder, edit input)
    }

    rows.extend(model.row)
  }

  picture = Picture.of_bytes(width, height, rows) else panic("every row is whole")
  expect picture.bytes == rows  // So there were no bits past the right edge.
  (picture, input.used)
}

fn plainly_encoded(picture: Picture) -> List<u8> {
  plain.coded(plain.predictions(dots_of(picture)))
}

fn expect_same_as_plain(picture: Picture, stretch: Stretch) {
  bytes = plainly_encoded(picture)
  expect encoded(picture) == bytes
  expect decoded(bytes, picture.width, picture.height, stretch) == (picture, bytes.size)
}

test "the model codes as the plain version does" (sample: Sample, stretch: Stretch) {
  expect_same_as_plain(sample.picture(), stretch)
}

test "the model matches the plain version at every width, wherever the row is broken off" {
  sample = Sample { width: each(1..=40), height: 12, percent_black: each(5, 50, 95), seed: 1 }
  expect_same_as_plain(sample.picture(), each(1, 4))
}

test "the model matches the plain version where a row ends near the end of a block or a span" {
  width = each(64, 96, span_dots) + each(-9, -1, 0, 1, 2, 9, 17)
  expect_same_as_plain(Picture.drawn(width, 4, (x, y) => (x * x + 3 * y) % 7 < 4), each(1, 256))
}

// Paper or ink, with a few marks of the other color.
data Marked { width: MarkedWidth, is_ink: Bool, marks: List<(u16, u8, u8)> }
type MarkedWidth = Int where 1 <= it <= 400

fn Marked.picture(self) -> Picture {
  var picture = Picture.drawn(@width, 7, (_, _) => @is_ink)
  for (across, down, length) in @marks {
    start = Int(across) % @width
    for x in start..min(start + 1 + Int(length) % 3 * Int(length), @width) {
      picture.set(x, Int(down) % 7, not @is_ink)
    }
  }

  picture
}

test "the model matches the plain version on solid areas with marks in them" (
  marked: Marked,
  stretch: Stretch,
) {
  expect_same_as_plain(marked.picture(), stretch)
}

test "the model matches the plain version wherever a speck falls in a solid area" {
  marked = Marked { width: 101, is_ink: each(false, true), marks: [(u16(each(0..101)), 3, 0)] }
  expect_same_as_plain(marked.picture(), 256)
}

test "the model matches the plain version on solid rows that are longer than a crossing" {
  is_ink = each(false, true)
  expect_same_as_plain(Picture.drawn(8 * crossing_size + 77, 3, (_, _) => is_ink), 256)
}

test "the model matches the plain version on a woodcut, clean or scanned" {
  print = Woodcut.new(701, 96, each(false, true), 3)
  expect_same_as_plain(Picture.drawn(701, 96, (x, y) => print.is_black(x, y)), 256)
}

// A number that lies right at a change of byte keeps the interval narrow, which no picture that a
// test could draw would do.
test "any bytes decode to the dots that the plain version would code as them" (seed: u32) {
  var rng = random.new(seed), bytes = List<u8>()
  while bytes.size < 8 * 600 + window_size {
    bytes.extend(rng.bytes(rng.below(3)))
    bytes.grow_by(rng.below(12), if rng.below(2) == 0 { 0 } else { 0xff })
  }

  (picture, used) = decoded(bytes, 150, 4, 256)
  again = plainly_encoded(picture)
  expect again.size == used and bytes.starts_with(again[..used - window_size])
  expect encoded(picture) == again
}
