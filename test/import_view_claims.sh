#!/bin/sh
# Relies on what pictures, frames and eyes claim, in a program that staggers and dims.

test/helpers/release_importer.sh 19380 <<'END'
import lab/colorwheel { Color, Eye, Frame, Picture, Rgb, Scene, Schedule, Side, Wheel }

fn fill(width: Side, height: Side, shade: Rgb) -> Picture {
  claim result.has_shade(width - 1, height - 1, shade)

  Picture.filled(width, height, shade)
}

pub fn first_red(width: Side, height: Side, bytes: [u8]) -> u8 {
  claim if succeeds { result == bytes[0] }

  Picture.from_rgb_bytes(width, height, bytes).rgb_bytes()[0]
}

fn show(schedule: Schedule, scene: Scene) -> Frame {
  claim identical(result.schedule, schedule) and identical(result.scene, scene)

  Frame.new(schedule, scene, :between_colors)
}

pub fn is_corner_lit(frame: Frame, tick: Int) -> Bool {
  claim result == any color: Color { frame.sends(color, 0, 0, tick) }

  frame.is_lit(0, 0, tick)
}

fn corner_ticks(eye: Eye, frame: Frame, color: Color) -> Int {
  claim result == eye.seen_until(frame, color, 0, 0, frame.schedule.wheel.frame_ticks)

  eye.watch(frame).lit_ticks(0, 0, color)
}

fn main() {
  schedule = Schedule.staggered(Wheel.rgb(8_325, 925, turns: 6), load_ticks: 2_000).dimmed(50)
  frame = show(schedule, Scene { background: fill(96, 64, Rgb(255, 255, 255)) })
  Console.print("{corner_ticks(:still, frame, :red)}")
}
END
