// Shows a frame of 1920 by 1080 mirrors. It's a script because tests run on only one core.

import colorwheel { Color, Eye, Frame, Picture, Rgb, Scene, Schedule, Sprite, Velocity, Wheel }
import random

const width = 1920
const height = 1080

fn noise(columns: Int, rows: Int) -> Picture {
  var rng = random.new(1)
  Picture.from_rgb_bytes(columns, rows, rng.bytes(3 * columns * rows))
}

fn check_still_picture(schedule: Schedule) {
  scene = Scene { background: noise(width, height) }
  seen = Eye.still.watch(Frame.new(schedule, scene, :between_frames))
  if seen.picture() != scene.background { panic("a still eye saw another picture") }
}

fn check_tracked_sprite(schedule: Schedule) {
  velocity = Velocity { x: 200, y: -90 }
  sprite = Sprite { picture: noise(1000, 700), x: 400, y: 200, velocity }
  scene = Scene { background: Picture.filled(width, height, Rgb(0, 0, 0)), sprites: [sprite] }
  seen = Eye.tracking(velocity).watch(Frame.new(schedule, scene, :between_colors))
  for color in Color.all {
    var sent = 0, received = 0
    for y in 0..sprite.picture.height {
      sent += sprite.picture.row(color, y).sum(level => schedule.unit * level)
    }

    for y in 0..height {
      for x in 0..width { received += seen.lit_ticks(x, y, color) }
    }

    if received != sent { panic("a tracking eye lost or gained light") }
  }
}

fn main() {
  twice = Schedule.new(Wheel.rgb(26_000, 1_778, turns: 2), 500)
  eight_times = Schedule.new(Wheel.rgb(6_250, 694, turns: 8), 300)
  staggered = Schedule.staggered(Wheel.rgb(8_325, 925, turns: 6), 2_000)
  for schedule in [twice, eight_times, staggered] {
    check_still_picture(schedule)
    check_tracked_sprite(schedule)
  }
}
