#!/bin/sh
# Relies on a claim of `Eye.watch`.

test/helpers/release_importer.sh 96 <<'END'
import lab/colorwheel { Eye, Frame, Picture, Rgb, Scene, Schedule, Velocity, Wheel }

fn view_width(frame: Frame) -> Int {
  claim result == frame.width

  Eye.tracking(Velocity { x: 12 }).watch(frame).width
}

fn main() {
  schedule = Schedule.new(Wheel.rgb(5_200, 350, turns: 1), load_ticks: 30)
  scene = Scene { background: Picture.filled(96, 64, Rgb(0, 0, 0)) }
  frame = Frame.new(schedule, scene, :between_frames)
  Console.print("{view_width(frame)}")
}
END
