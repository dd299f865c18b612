part of leap

// Returns what a lane holds after this many white dots. One that starts from a wild guess may wrap.
spec fn in_lane(start: u64, count: Int) -> u64 {
  decreases count

  if count <= 0 { return start }
  before = in_lane(start, count - 1)
  before -% 1 -% (before >> 16)
}

// Returns where a lane starts, once all those before it are right.
spec fn true_start(range: u64, strides: Strides, lane: Int) -> u64 {
  in_lane(range, lane_dots * strides * lane)
}

proof fn lanes_join(start: u64, first: Int, second: Int) {
  require first >= 0, second >= 0
  claim in_lane(in_lane(start, first), second) == in_lane(start, first + second)
}

proof fn next_lane(range: u64, strides: Strides, lane: Int) {
  require lane >= 0
  claim in_lane(true_start(range, strides, lane), lane_dots * strides)
    == true_start(range, strides, lane + 1)

  lanes_join(range, lane_dots * strides * lane, lane_dots * strides)
}

proof fn lanes_never_wrap(range: u64, count: Int) {
  require range >= 0x1_0000, 0 <= count <= 0x4000
  claim in_lane(range, count) == after_sure_dots(range, false, count)
  claim in_lane(range, count) >= 0x1_0000 - 2 * count

  if count > 0 { lanes_never_wrap(range, count - 1) }
}

proof fn black_shrinks_like_white(range: u64, earlier: u64, count: Int) {
  require range >= least_leap_range, 1 <= count <= 0x4000
  require earlier == range / 0x1_0000 + (range / 0x1_0000 + 0xfffe) / 0xffff
  claim after_sure_dots(range, true, count)
    == (after_sure_dots(earlier - 1, false, count) + 1) * 0xffff
  claim after_sure_dots(range, true, count) <= range

  lanes_never_wrap(earlier - 1, count - 1)
  if count > 1 { black_shrinks_like_white(range, earlier, count - 1) }
}
