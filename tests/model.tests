// A slow console that works a pixel and a tick at a time, and has no bitplanes. It takes the times
// of the flashes from a Schedule, whose rules are proved.

import colorwheel { Color, Pass, Rgb, Scene, Schedule, SpriteMotion, Velocity, Window }

// At one tick, the mirrors show this bit of this color, with the sprites as they are at
// `sprite_tick`.
data Showing { color: Color, bit: Int, sprite_tick: Int }

fn showing_at(schedule: Schedule, motion: SpriteMotion, tick: Int) -> Showing? {
  for pass in schedule.passes {
    for flash in pass.flashes {
      if flash.start <= tick < flash.start + flash.ticks {
        sprite_tick = if motion is :between_colors { half_light(pass) } else { 0 }
        return Showing { color: pass.window.color, bit: flash.bit, sprite_tick }
      }
    }
  }

  none
}

// Numbers the ticks of the flashes from 0, and returns the one whose number is half their count.
pub fn half_light(pass: Pass) -> Int {
  var ticks = List<Int>()
  for flash in pass.flashes {
    for tick in flash.start..flash.start + flash.ticks { ticks.push(tick) }
  }

  ticks[ticks.size / 2]
}

fn travel(schedule: Schedule, speed: Int, tick: Int) -> Int {
  (F64(speed * tick) / F64(schedule.wheel.frame_ticks)).round().to_int() else panic("too far")
}

fn shade_at(schedule: Schedule, scene: Scene, x: Int, y: Int, tick: Int) -> Rgb {
  for sprite in reverse scene.sprites {
    column = x - sprite.x - travel(schedule, sprite.velocity.x, tick)
    row = y - sprite.y - travel(schedule, sprite.velocity.y, tick)
    if 0 <= column < sprite.picture.width and 0 <= row < sprite.picture.height {
      shade = sprite.picture.at(column, row)
      if sprite.transparent != shade { return shade }
    }
  }

  scene.background.at(x, y)
}

// Returns the color that a mirror sends to the screen, or none if it's dark.
pub fn light_at(
  schedule: Schedule,
  scene: Scene,
  motion: SpriteMotion,
  x: Int,
  y: Int,
  tick: Int,
) -> Color? {
  showing = try showing_at(schedule, motion, tick)
  level = shade_at(schedule, scene, x, y, showing.sprite_tick).level(showing.color)
  if (level >> showing.bit) % 2 == 1 { showing.color } else { none }
}

// Returns the ticks of red, green and blue that reach one cell of an eye's view.
pub fn seen_at(
  schedule: Schedule,
  scene: Scene,
  motion: SpriteMotion,
  eye: Velocity,
  x: Int,
  y: Int,
) -> List<Int> {
  var ticks = List.filled(3, 0)
  for tick in 0..schedule.wheel.frame_ticks {
    screen_x = x + travel(schedule, eye.x, tick)
    screen_y = y + travel(schedule, eye.y, tick)
    if 0 <= screen_x < scene.background.width and 0 <= screen_y < scene.background.height {
      if light_at(schedule, scene, motion, screen_x, screen_y, tick) is some(color) {
        ticks[Int(color)] += 1
      }
    }
  }

  ticks
}

// Tries flashes of these lengths in every order, starting each one as early as it can.
pub fn fits_somehow(window: Window, load_ticks: Int, lengths: [Int], start: Int) -> Bool {
  if lengths.is_empty() { return start <= window.spoke_end }
  for i, ticks in lengths {
    rest = lengths[..i] + lengths[i + 1..]
    if start + ticks <= window.end
        and fits_somehow(window, load_ticks, rest, start + max(ticks, load_ticks)) {
      return true
    }
  }

  false
}
