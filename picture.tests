type Small = Int where 1 <= it <= 20

test "the leftmost dot is the highest bit, and each row starts a new byte" {
  picture = Picture.drawn(10, 2, (x, y) => x == y or x == 9)
  expect picture.bytes == [0b1000_0000, 0b0100_0000, 0b0100_0000, 0b0100_0000]
  expect picture.row(1) == [0b0100_0000, 0b0100_0000]
}

test "setting a dot changes no other" (width: Small, height: Small, marks: List<(u8, u8, Bool)>) {
  var picture = Picture.blank(width, height), dots = List.filled(width * height, false)
  for (across, down, is_black) in marks {
    (x, y) = (Int(across) % width, Int(down) % height)
    picture.set(x, y, is_black)
    dots[y * width + x] = is_black
  }

  for at, is_black in dots { expect picture.is_black(at % width, at / width) == is_black }
}

test "a Picture ignores bits past the right edge" {
  width = each(0..=17)
  bytes = List.filled(row_size(width) * 3, u8(0xff))
  expect Picture.of_bytes(width, 3, bytes) == Picture.drawn(width, 3, (_, _) => true)
}

test "a Picture isn't made from the wrong number of bytes" {
  expect Picture.of_bytes(9, 2, [0, 0, 0]) is none
  expect Picture.of_bytes(9, 2, [0, 0, 0, 0, 0]) is none
  expect Picture.of_bytes(0xffff_ffff, 0xffff_ffff, []) is none
}

test "a picture with no dots is made at once, however long its other side" (short_by: u16) {
  side = 0xffff_ffff - Int(short_by)
  (width, height) = each((0, side), (side, 0))
  blank = Picture.blank(width, height)
  expect Picture.drawn(width, height, (_, _) => true) == blank
  expect Picture.of_bytes(width, height, []) == blank
}
