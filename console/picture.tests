test "bytes are read a row at a time, and written back the same" {
  bytes = List.filled_by(18, i => u8(i))
  picture = Picture.from_rgb_bytes(3, 2, bytes)
  expect picture.at(1, 0) == Rgb(3, 4, 5) and picture.at(0, 1) == Rgb(9, 10, 11)
  expect picture.row(:blue, 1) == [11, 14, 17]
  expect picture.rgb_bytes() == bytes
}

test "a filled picture has one shade" {
  expect Picture.filled(1, 2, Rgb(7, 8, 9)).rgb_bytes() == [7, 8, 9, 7, 8, 9]
}

test "too few or too many bytes are refused, before anything is allocated" {
  expect Picture.from_rgb_bytes(1, 1, [1, 2]) fails WrongSize { expected: 3, found: 2 }
  expect Picture.from_rgb_bytes(1, 1, [1, 2, 3, 4]) fails WrongSize { expected: 3, found: 4 }
  expect Picture.from_rgb_bytes(0x7fff_ffff, 0x7fff_ffff, []) fails WrongSize { found: 0, .. }
}

test "a refusal says how many bytes the picture needs" {
  refusal = "{Picture.from_rgb_bytes(2, 1, [1, 2, 3, 4, 5]).width}" catch e { "{e}" }
  expect refusal == "the picture needs 6 bytes, but was given 5"
}
