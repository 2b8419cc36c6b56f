import colorwheel {
  Color, Exposure, Eye, Frame, Picture, Rgb, Scene, Schedule, Segment, Sprite, SpriteMotion,
  Velocity, Wheel,
}
import random
import ./model
import ./samples { any_picture, any_scene, any_schedule, any_velocity }

const black = Rgb(0, 0, 0)
const white = Rgb(255, 255, 255)

fn ticks_at(seen: Exposure, x: Int, y: Int) -> List<Int> {
  Color.all.map(color => seen.lit_ticks(x, y, color))
}

// Names the colors that reach each cell of the top row, as in "y" for red and green.
fn hues(seen: Exposure) -> Text {
  var text = ""
  for x in 0..seen.width {
    mix = Color.all.sum(color => Int(seen.lit_ticks(x, 0, color) > 0) << Int(color))
    text.add(".rgybmcW"[mix..mix + 1])
  }

  text
}

test "a tracked sprite has fringes, unless it moves between colors, and then a still eye sees them" {
  schedule = Schedule.new(Wheel.rgb(255, 4000), 0)
  velocity = Velocity { x: 6 }
  scene = Scene {
    background: Picture.filled(18, 1, black),
    sprites: [Sprite { picture: Picture.filled(6, 1, white), x: 6, y: 0, velocity }],
  }

  held = Frame.new(schedule, scene, :between_frames)
  expect hues(Eye.still.watch(held)) == "......WWWWWW......"
  expect hues(Eye.tracking(velocity).watch(held)) == "..bbccWWyyrr......"

  moved = Frame.new(schedule, scene, :between_colors)
  expect hues(Eye.still.watch(moved)) == "......rryyWWccbb.."
  expect hues(Eye.tracking(velocity).watch(moved)) == "......WWWWWW......"
}

// This is README.md's example.
test "a tracked white square has a red leading edge and a blue trailing one" {
  schedule = Schedule.new(Wheel.rgb(5200, 350), 30)
  velocity = Velocity { x: 12 }
  square = Sprite { picture: Picture.filled(16, 16, white), x: 40, y: 20, velocity }
  scene = Scene { background: Picture.filled(96, 64, black), sprites: [square] }
  seen = Eye.tracking(velocity).watch(Frame.new(schedule, scene, :between_frames)).picture()
  expect (seen.at(52, 28), seen.at(31, 28)) == (Rgb(243, 0, 0), Rgb(0, 0, 220))
}

test "a fast wheel with two greens has only narrow fringes" {
  colors: List<Color> = [:red, :green, :blue, :green]
  wheel = Wheel.new(colors.map(color => Segment { color, ticks: 468, spoke_ticks: 52 }), turns: 8)
  velocity = Velocity { x: 8 }
  scene = Scene {
    background: Picture.filled(12, 1, black),
    sprites: [Sprite { picture: Picture.filled(1, 1, white), x: 10, y: 0, velocity }],
  }

  // The eye moves a pixel in each turn, so the colors can't land more than a pixel apart.
  seen = Eye.tracking(velocity).watch(Frame.new(Schedule.new(wheel, 10), scene, :between_frames))
  expect hues(seen) == "..cWWWWWWWr."
}

test "a falling dot leaves no ghost in the rows that it has passed" {
  turns = each(3, 4, 8, 20)
  velocity = Velocity { y: i32(3 * turns) }
  scene = Scene {
    background: Picture.filled(1, 3 * turns + 1, black),
    sprites: [Sprite { picture: Picture.filled(1, 1, white), x: 0, y: 0, velocity }],
  }

  schedule = Schedule.new(Wheel.rgb(255, 0, turns), 0)
  seen = Eye.still.watch(Frame.new(schedule, scene, :between_colors))

  // The dot falls a row for each segment, so each row gets one segment's light.
  for y in 0..3 * turns {
    expect ticks_at(seen, 0, y) == [[255, 0, 0], [0, 255, 0], [0, 0, 255]][y % 3]
  }

  expect ticks_at(seen, 0, 3 * turns) == [0, 0, 0]
}

test "a fast eye on a fast wheel gets all the light of a white screen" {
  schedule = Schedule.new(Wheel.rgb(8325, 925, turns: 6), 300)
  speed = each(400, -400, 5000)
  width = speed.abs() + 240
  frame =
    Frame.new(schedule, Scene { background: Picture.filled(width, 1, white) }, :between_frames)
  seen = Eye.tracking(Velocity { x: i32(speed) }).watch(frame)

  // These cells stay on the screen for the whole frame.
  for x in if speed > 0 { [0, 239] } else { [width - 240, width - 1] } {
    expect ticks_at(seen, x, 0) == [45_900, 45_900, 45_900]
  }
}

test "a still picture's light is proportional to its levels, less their dropped bits" (seed: u32) {
  var rng = random.new(seed)
  schedule = any_schedule(edit rng)
  picture = any_picture(edit rng, 1 + rng.below(140), 3)
  seen = Eye.still.watch(Frame.new(schedule, Scene { background: picture }, :between_colors))
  step = 1 << (8 - schedule.depth)
  for y in 0..picture.height {
    for x in 0..picture.width {
      shade = picture.at(x, y)
      expect ticks_at(seen, x, y)
        == Color.all.map(color => schedule.unit * (Int(shade.level(color)) / step))
    }
  }
}

test "with all eight planes, a still eye gets back the picture that was shown" {
  var rng = random.new(3)
  picture = any_picture(edit rng, 70, 50)
  schedule = Schedule.new(Wheel.rgb(2000, 100, turns: 3), 40)
  frame = Frame.new(schedule, Scene { background: picture }, :between_frames)
  expect Eye.still.watch(frame).picture() == picture
}

test "with two planes, a picture has four levels, and white is still white" {
  levels: List<u8> = [63, 64, 191, 192]
  picture = Picture.filled_by(4, 1, (x, _) => Rgb(levels[x], 0, 0))
  frame =
    Frame.new(Schedule.new(Wheel.rgb(6, 1), 0), Scene { background: picture }, :between_frames)
  expect Eye.still.watch(frame).picture().row(:red, 0) == [0, 85, 170, 255]
}

test "a smeared edge is rounded to the nearest level" {
  // The eye moves on after 4 of red's 7 ticks.
  picture = Picture.filled_by(2, 1, (x, _) => [black, white][x])
  frame =
    Frame.new(Schedule.new(Wheel.rgb(7, 0), 0), Scene { background: picture }, :between_frames)
  expect Eye.tracking(Velocity { x: 3 }).watch(frame).picture().row(:red, 0) == [109, 146]
}

test "every cell of a small view matches the model" (seed: u32, motion: SpriteMotion) {
  var rng = random.new(seed)
  schedule = any_schedule(edit rng)
  scene = any_scene(edit rng, 6, 4)
  velocity = any_velocity(edit rng, 6, 4)
  seen = Eye.tracking(velocity).watch(Frame.new(schedule, scene, motion))
  for y in 0..seen.height {
    for x in 0..seen.width {
      expect ticks_at(seen, x, y) == model.seen_at(schedule, scene, motion, velocity, x, y)
    }
  }
}

// These views span several words, and several batches of lines, rows and glimpses.
test "sampled cells of a large view match the model" (seed: u32, motion: SpriteMotion) {
  var rng = random.new(seed)
  schedule = any_schedule(edit rng)
  (width, height) = ([63, 64, 65, 128, 300][rng.below(5)], 1 + rng.below(40))
  scene = any_scene(edit rng, width, height)
  velocity = any_velocity(edit rng, width, height / 4)
  seen = Eye.tracking(velocity).watch(Frame.new(schedule, scene, motion))
  for x in [0, width - 1] + List.filled_by(14, _ => rng.below(width)) {
    y = rng.below(height)
    expect ticks_at(seen, x, y) == model.seen_at(schedule, scene, motion, velocity, x, y)
  }
}

test "a fast eye matches the model on a fast wheel with all eight planes" (seed: u32) {
  var rng = random.new(seed)
  schedule = Schedule.new(Wheel.rgb(255 + rng.below(40), 2, turns: 3 + rng.below(8)), rng.below(2))
  scene = any_scene(edit rng, 700, 4)
  speed = 400 + rng.below(200)
  (x, velocity) = if rng.chance(0.5) {
    (rng.below(100), Velocity { x: i32(speed), y: 1 })
  } else {
    (699 - rng.below(100), Velocity { x: i32(-speed), y: -1 })
  }

  seen = Eye.tracking(velocity).watch(Frame.new(schedule, scene, :between_colors))
  y = 1 + rng.below(2)
  expect schedule.depth == 8
  expect ticks_at(seen, x, y) == model.seen_at(schedule, scene, :between_colors, velocity, x, y)
}

test "a moving eye spreads light out, and neither loses nor gains any" (seed: u32, speed: u8) {
  var rng = random.new(seed)
  schedule = any_schedule(edit rng)
  star = Picture.filled_by(256, 3, (x, y) => if (x, y) == (255, 0) { white } else { black })
  frame = Frame.new(schedule, Scene { background: star }, :between_frames)
  seen = Eye.tracking(Velocity { x: speed, y: -2 }).watch(frame)
  for color in Color.all {
    light = List.filled_by(256 * 3, at => seen.lit_ticks(at % 256, at / 256, color))
    expect light.sum() == schedule.lit_ticks(255)
  }
}

test "the longest frame is counted exactly, and the fastest eye leaves it at once" {
  third = 0xffff_ffff / 3 / 255 * 255
  scene = Scene { background: Picture.filled(2, 1, white) }
  frame = Frame.new(Schedule.new(Wheel.rgb(third, 0), 0), scene, :between_colors)
  expect ticks_at(Eye.still.watch(frame), 1, 0) == [third, third, third]
  expect ticks_at(Eye.tracking(Velocity { x: i32.min_value() }).watch(frame), 1, 0) == [3, 0, 0]
}
