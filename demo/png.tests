import colorwheel { Rgb }

expect adler32("Wikipedia") == 0x11e6_0398
expect chunk("IEND", []) == [0, 0, 0, 0, 'I', 'E', 'N', 'D', 0xae, 0x42, 0x60, 0x82]
expect zlib_stored("a") == [0x78, 1, 1, 1, 0, 0xfe, 0xff, 'a', 0, 0x62, 0, 0x62]

test "half the light is written as a monitor's level for it" {
  expect encode(Picture.filled(1, 1, Rgb(0, 128, 255))).contains(zlib_stored([0, 0, 186, 255]))
}
