import ./tests/plain
import ./tests/samples { Sample }

type Stretch = Int where 1 <= it <= 6

// Codes each row `stretch` bytes at a time.
fn predictions(sample: Sample, stretch: Stretch) -> List<(Bool, Int)> {
  picture = sample.picture()
  size = row_size(picture.width)
  var model = Model.new(picture.width), predicted = List<(Bool, Int)>()
  for y in 0..picture.height {
    model.start_row()
    while model.row.size < size {
      model.code_row(min(model.row.size + stretch, size), (chance, x) => {
        predicted.push((picture.is_black(x, y), Int(chance)))
        picture.is_black(x, y)
      })
    }

    expect model.row == picture.row(y)
  }

  predicted
}

test "the model predicts as the plain version does" (sample: Sample, stretch: Stretch) {
  expect predictions(sample, stretch) == plain.predictions(sample.dots())
}

test "it does so at every width, wherever the row is broken off" {
  sample = Sample { width: each(1..=26), height: 12, percent_black: each(5, 50, 95), seed: 1 }
  expect predictions(sample, each(1, 4)) == plain.predictions(sample.dots())
}

test "an estimate starts at evens, and learns either color fully without becoming certain" {
  var estimate = Estimate {}
  expect estimate.chance() == 0x8001
  for _ in 0..2000 { estimate.learn(true) }
  expect estimate.chance() == 0xffff
  for _ in 0..2000 { estimate.learn(false) }
  expect estimate.chance() == 1
}
