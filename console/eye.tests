type WhiteTicks = u32 where it >= 1

test "floats round as integers would, on both sides of every step" (white: WhiteTicks) {
  var ticks: List<u32> = [0, white]
  for level in 0..255 {
    below_half = (2 * level + 1) * Int(white) / 510
    ticks.extend([u32(max(below_half - 1, 0)), u32(below_half), u32(below_half + 1)])
  }

  var levels = List.filled(ticks.size, u8(0))
  to_levels(ticks, white, edit levels)
  expect levels == ticks.map(lit => u8((255 * Int(lit) + white / 2) / white))
}
