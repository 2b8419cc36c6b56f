// Times loading and watching frames of noise with 32 moving sprites, on a wheel that turns twice.

import colorwheel { Eye, Frame, Picture, Rgb, Scene, Schedule, Sprite, Velocity, Wheel }
import random { Rng }
import extra/timing

const velocity = Velocity { x: 16, y: 3 }

fn noise(edit rng: Rng, width: Int, height: Int) -> Picture {
  Picture.from_rgb_bytes(width, height, rng.bytes(3 * width * height))
}

fn busy_scene(width: Int, height: Int) -> Scene {
  var rng = random.new(1)
  sprites = List.filled_by(32, _ => Sprite {
    picture: noise(edit rng, height / 8, height / 8),
    x: i32(rng.below(width)),
    y: i32(rng.below(height)),
    velocity,
    transparent: Rgb(0, 0, 0),
  })

  Scene { background: noise(edit rng, width, height), sprites }
}

fn main() {
  schedule = Schedule.new(Wheel.rgb(26_000, 1_778, turns: 2), 500)
  for (width, height) in [(96, 64), (320, 240), (1920, 1080)] {
    scene = busy_scene(width, height)
    scenes = timing.inputs([scene])
    frames = timing.inputs([Frame.new(copy schedule, scene, :between_colors)])
    report = timing.run((edit bench) => {
      bench.time(
        "load, between frames",
        scenes,
        each_scene => Frame.new(schedule, each_scene, :between_frames).is_lit(0, 0, 0),
      )
      bench.time(
        "load, between colors",
        scenes,
        each_scene => Frame.new(schedule, each_scene, :between_colors).is_lit(0, 0, 0),
      )
      bench.time("still eye", frames, frame => Eye.still.watch(frame).lit_ticks(0, 0, :red))
      bench.time(
        "tracking eye",
        frames,
        frame => Eye.tracking(velocity).watch(frame).lit_ticks(0, 0, :red),
      )
    })

    Console.print("{width} by {height} mirrors\n{report.text()}")
  }
}
