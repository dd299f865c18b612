part of estimates

// An estimate's doubt is its distance from being certain of a color. This is what's left of that
// after more dots of the color.
spec fn doubt_after(doubt: u32, count: Int) -> u32 {
  decreases count
  claim min(doubt, 63) <= result <= doubt

  if count <= 0 { doubt } else { doubt_after(u32(doubt - doubt / 64), count - 1) }
}

proof fn last_doubt(doubt: u32, count: Int) {
  require count >= 1
  claim doubt_after(doubt, count)
    == doubt_after(doubt, count - 1) - doubt_after(doubt, count - 1) / 64

  if count > 1 { last_doubt(u32(doubt - doubt / 64), count - 1) }
}

proof fn doubt_stands_for_estimate(estimate: u32, color: Color, count: Int) {
  claim estimate_after(estimate, color == black, count)
    == doubt_after(estimate ^ u32.wrap(color), count) ^ u32.wrap(color)
  claim if is_sure(estimate, color == black) { estimate ^ u32.wrap(color) < 0x2_0000 }

  if count > 0 {
    doubt_stands_for_estimate(estimate, color, count - 1)
    last_doubt(estimate ^ u32.wrap(color), count)
    one_step_of_doubt(doubt_after(estimate ^ u32.wrap(color), count - 1), color)
  }
}

proof fn one_step_of_doubt(doubt: u32, color: Color) {
  claim moved(doubt ^ u32.wrap(color), color == black, 64)
    == u32(doubt - doubt / 64) ^ u32.wrap(color)
}

proof fn less_doubt_stays_less(less: u32, more: u32, fewer: Int, count: Int) {
  require less <= more, fewer <= count
  decreases fewer
  claim doubt_after(less, count) <= doubt_after(more, fewer)

  if fewer > 0 {
    less_doubt_stays_less(u32(less - less / 64), u32(more - more / 64), fewer - 1, count - 1)
  }
}

proof fn doubt_runs_out(doubt: u32, count: Int) {
  require doubt < 0x2_0000, count >= 8 * bytes_to_least_doubt
  claim doubt_after(doubt, count) == min(doubt, least_doubt)

  // Even the most doubt that a sure estimate can have is gone by then.
  prove doubt_after(0x1_ffff, 528) == least_doubt

  less_doubt_stays_less(doubt, 0x1_ffff, 528, count)
}
