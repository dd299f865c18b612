import ./coder { black, white }

test "an estimate starts at evens, and learns either color fully without becoming certain" {
  var estimates = Box.of(Estimates.new())
  expect chance_of(estimates.get(7)) == 0x8001
  for _ in 0..2000 { estimates.learn(7, estimates.get(7), black) }
  expect chance_of(estimates.get(7)) == 0xffff
  for _ in 0..2000 { estimates.learn(7, estimates.get(7), white) }
  expect chance_of(estimates.get(7)) == 1
}

test "skipping sure dots leaves an estimate where it would have got to" {
  (color, doubt) = (each(black, white), u32(each(0, 63, 64, 5000, 0x1_ffff)))
  start = doubt ^ u32.wrap(color)
  var estimate = start
  for size in 0..80 {
    expect after_sure_bytes(start, color, size) == estimate
    for _ in 0..8 { estimate = settled_step(estimate, color) }
  }
}
