// A picture of one row, with these levels of red.
fn reds(levels: [u8]) -> Picture {
  Picture.filled_by(levels.size, 1, (x, _) => Rgb(levels[x], 0, 0))
}

// Draws the sprites over a row of five 9s, in a frame of 100 ticks.
fn drawn(take sprites: List<Sprite>, tick: Ticks = 0) -> List<u8> {
  scene = Scene { background: reds([9, 9, 9, 9, 9]), sprites }
  var levels = List.filled(5, u8(0))
  draw_row(scene, places_at(scene, tick, 100), :red, 0, edit levels)
  levels
}

test "a sprite is cut off at the edges of the screen" {
  picture = reds([1, 2, 3])
  expect drawn([Sprite { picture, x: 1, y: 0 }]) == [9, 1, 2, 3, 9]
  expect drawn([Sprite { picture, x: -2, y: 0 }]) == [3, 9, 9, 9, 9]
  expect drawn([Sprite { picture, x: 4, y: 0 }]) == [9, 9, 9, 9, 1]
  expect drawn([Sprite { picture: reds([1, 2, 3, 4, 5, 6, 7]), x: -1, y: 0 }]) == [2, 3, 4, 5, 6]
}

test "a sprite that's off the screen draws nothing" {
  (x, y) = each((-3, 0), (5, 0), (0, -1), (0, 1), (-0x8000_0000, 0), (0x7fff_ffff, 0))
  expect drawn([Sprite { picture: reds([1, 2, 3]), x: i32(x), y: i32(y) }]) == [9, 9, 9, 9, 9]
}

test "a later sprite is in front, except where it's transparent" {
  back = Sprite { picture: reds([1, 2, 3]), x: 0, y: 0 }
  front = Sprite { picture: reds([7, 0, 0, 8]), x: 1, y: 0 }
  expect drawn([back, front]) == [1, 7, 0, 0, 8]
  expect drawn([back, Sprite { ..front, transparent: Rgb(0, 0, 0) }]) == [1, 7, 3, 9, 8]
}

test "a pixel is transparent only if all three of its colors match" {
  shades = [Rgb(1, 2, 3), Rgb(0, 2, 3), Rgb(1, 0, 3), Rgb(1, 2, 0)]
  picture = Picture.filled_by(4, 1, (x, _) => shades[x])
  expect drawn([Sprite { picture, x: 0, y: 0, transparent: Rgb(1, 2, 3) }]) == [9, 0, 1, 1, 9]
}

test "a sprite moves as the frame goes on" {
  sprite = Sprite { picture: reds([1]), x: 0, y: 1, velocity: Velocity { x: 4, y: -2 } }
  expect drawn([sprite], tick: 0) == [9, 9, 9, 9, 9]
  expect drawn([sprite], tick: 25) == [9, 1, 9, 9, 9]
  expect drawn([sprite], tick: 70) == [9, 9, 9, 1, 9]
}
