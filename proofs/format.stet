part of format

pub proof fn packings_join(start: Packing, first: Int, second: Int) {
  require first >= 0, second >= 0
  claim start.after(first).after(second) == start.after(first + second)

  if second > 0 { packings_join(start, first, second - 1) }
}
