// Times loading and watching frames of noise with 32 moving sprites, on a wheel that turns twice.

import colorwheel {
  Eye, Frame, Picture, Rgb, Scene, Schedule, Sprite, SpriteMotion, Velocity, Wheel,
}
import random { Rng }
import extra/timing

const velocity = Velocity { x: 16, y: 3 }

fn noise(edit rng: Rng, width: Int, height: Int) -> Picture {
  Picture.from_rgb_bytes(width, height, rng.bytes(3 * width * height))
}

fn busy_scene(width: Int, height: Int) -> Scene {
  var rng = random.new(1)
  sprites = List.filled_by(32, _ => Sprite {
    picture: noise(edit rng, height / 8, height / 8),
    x: i32(rng.below(width)),
    y: i32(rng.below(height)),
    velocity,
    transparent: Rgb(0, 0, 0),
  })

  Scene { background: noise(edit rng, width, height), sprites }
}

fn time_screen(width: Int, height: Int) -> timing.Report {
  schedule = Schedule.new(Wheel.rgb(26_000, 1_778, turns: 2), 500)
  scene = busy_scene(width, height)
  frame = Frame.new(schedule, scene, :between_colors)
  views = timing.inputs([Eye.still.watch(frame)])
  timing.run((edit bench) => {
    for chosen in SpriteMotion.all {
      bench.time("load, {chosen.name}", timing.inputs([chosen]), motion => {
        Frame.new(copy schedule, scene, motion).is_lit(0, 0, 0)
      })
    }

    for (name, chosen) in [("still eye", Eye.still), ("tracking eye", Eye.tracking(velocity))] {
      bench.time(name, timing.inputs([chosen]), eye => eye.watch(frame).lit_ticks(0, 0, :red))
    }

    bench.time("view to picture", views, view => view.picture().at(0, 0))
  })
}

fn main() {
  for (width, height) in [(96, 64), (320, 240), (1920, 1080)] {
    Console.print("{width} by {height} mirrors\n{time_screen(width, height).text()}")
  }
}
