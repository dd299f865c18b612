import ./coder { window_size }
import ./picture { Picture }
import ./tests/plain
import ./tests/samples { Sample, dots_of }

// In blocks.
type Stretch = Int where 1 <= it <= 100

fn encoded(picture: Picture) -> List<u8> {
  var model = Model.new(picture.width), encoder = Encoder.new(), bytes = List<u8>()
  for y in 0..picture.height { model.encode_row(picture.row(y), edit encoder, edit bytes) }
  encoder.finish(edit bytes)
  bytes
}

// Decodes each row a stretch at a time. Returns the picture, and how many bytes were read.
fn decoded(bytes: [u8], width: Side, height: Side, stretch: Stretch) -> (Picture, Size) {
  var model = Model.new(width), decoder = Decoder.new(bytes.load_be64(0))
  var input = Input { bytes, used: window_size }, rows = List<u8>()
  for _ in 0..height {
    model.start_row()
    while model.row.size < row_size(width) {
      end = min(model.row.size + stretch * block_size, row_size(width))
      model.decode_to(end, edit decoder, edit input)
    }

    rows.extend(model.row)
  }

  picture = Picture.of_bytes(width, height, rows) else panic("every row is whole")
  expect picture.bytes == rows  // So there were no bits past the right edge.
  (picture, input.used)
}

fn plainly_encoded(picture: Picture) -> List<u8> {
  plain.coded(plain.predictions(dots_of(picture)))
}

fn expect_same_as_plain(picture: Picture, stretch: Stretch) {
  bytes = plainly_encoded(picture)
  expect encoded(picture) == bytes
  expect decoded(bytes, picture.width, picture.height, stretch) == (picture, bytes.size)
}

test "the model codes as the plain version does" (sample: Sample, stretch: Stretch) {
  expect_same_as_plain(sample.picture(), stretch)
}

test "it does so at every width, wherever the row is broken off" {
  sample = Sample { width: each(1..=40), height: 12, percent_black: each(5, 50, 95), seed: 1 }
  expect_same_as_plain(sample.picture(), each(1, 4))
}

test "it does so where a row ends near the end of a later block, or of a span" {
  width = each(64, 96, span_dots) + each(-9, -1, 0, 1, 2, 9, 17)
  expect_same_as_plain(Picture.drawn(width, 4, (x, y) => (x * x + 3 * y) % 7 < 4), each(1, 64))
}
