import ./coder { black, white }

test "an estimate starts at evens, and learns either color fully without becoming certain" {
  var estimates = Box.of(Estimates.new())
  expect chance_of(estimates.get(7)) == 0x8001
  for _ in 0..2000 { estimates.learn(7, estimates.get(7), black) }
  expect chance_of(estimates.get(7)) == 0xffff
  for _ in 0..2000 { estimates.learn(7, estimates.get(7), white) }
  expect chance_of(estimates.get(7)) == 1
}
