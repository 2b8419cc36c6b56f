import colorwheel {
  Color, Frame, Picture, Rgb, Scene, Schedule, Segment, Sprite, SpriteMotion, Velocity, Wheel,
}
import random
import ./model
import ./samples { any_scene, any_schedule }

test "a still mirror is lit for the same ticks for each step of its level, and never under a spoke" {
  ramps = Picture.filled_by(256, 1, (x, _) => Rgb(u8(x), u8(255 - x), u8(x * 7 % 256)))
  wheel = Wheel.rgb(300, 10, turns: 2)
  frame = Frame.new(Schedule.new(wheel, 8), Scene { background: ramps }, :between_frames)
  for x in 0..256 {
    var lit = [0; 3]
    for tick in 0..wheel.frame_ticks {
      if frame.is_lit(x, 0, tick) {
        lit[Int(wheel.color_at(tick) else panic("a lit spoke"))] += 1
      }
    }

    for color in Color.all {
      expect lit[Int(color)] == 2 * Int(ramps.at(x, 0).level(color))
    }
  }
}

test "every mirror matches the model at every tick" (seed: u32, motion: SpriteMotion) {
  var rng = random.new(seed)
  schedule = any_schedule(edit rng)
  scene = any_scene(edit rng, 5, 4)
  frame = Frame.new(schedule, scene, motion)
  for tick in -1..=schedule.wheel.frame_ticks {
    for y in 0..frame.height {
      for x in 0..frame.width {
        light = model.light_at(schedule, scene, motion, x, y, tick)
        expect frame.is_lit(x, y, tick) == (light is not none)
      }
    }
  }
}

test "a frame can end with a segment that takes no time" {
  var segments = Color.all.map(color => Segment { color, ticks: 1, spoke_ticks: 0 })
  segments.push(Segment { color: :red, ticks: 0, spoke_ticks: 0 })
  white = Picture.filled(1, 1, Rgb(255, 255, 255))
  scene = Scene { background: white, sprites: [Sprite { picture: white, x: 0, y: 0 }] }
  frame = Frame.new(Schedule.new(Wheel.new(segments), 0), scene, :between_colors)
  expect frame.is_lit(0, 0, 2) and not frame.is_lit(0, 0, 3)
}

// The proofs leave out calls that panic, so this tries the largest numbers that a caller can give.
test "the farthest and fastest sprites don't overflow in the longest frame" {
  far = [i32.min_value(), i32.max_value()]
  sprite = Sprite {
    picture: Picture.filled(2, 2, Rgb(0, 0, 0)),
    x: each(far),
    y: each(far),
    velocity: Velocity { x: each(far), y: each(far) },
  }

  wheel = Wheel.rgb(0xffff_ffff / 15, 0, turns: 5)
  scene = Scene { background: Picture.filled(1, 1, Rgb(255, 255, 255)), sprites: [sprite] }
  frame = Frame.new(Schedule.new(wheel, 0), scene, :between_colors)
  expect wheel.windows.all(window => frame.is_lit(0, 0, window.start))
  expect not frame.is_lit(0, 0, Int.min_value()) and not frame.is_lit(0, 0, Int.max_value())
}
