import system { FakeDisk, FakeStdout }

with Fs, Disk, FileInfo, FileControl = FakeDisk.new()

// Blue comes two thirds of a turn after red, and the sprite goes 12 pixels in a frame.
test "fringes are as wide as the sprite's travel from red to blue" {
  for projector in projectors[..2] {
    apart = 8.0 / F64(projector.turns)
    expect viewings.map(viewing => fringe_width(projector.schedule(), viewing).to_fixed(1))
      == [0.0, apart, apart, 0.0].map(width => width.to_fixed(1))
  }
}

test "it prints the table and saves the picture" {
  var stdout = FakeStdout.new()
  code = with Console = edit stdout { main() }
  expect code == 0
  expect stdout.out.contains("\n6x, slow loads         4       65%")
  expect stdout.out.contains("0.4\n6x, slow, staggered    8       69%")
  expect io.read("fringes.png")[1..4] == "PNG"
}
