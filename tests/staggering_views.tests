// What mirrors and eyes make of a staggered schedule.

import colorwheel { Color, Frame, Picture, Rgb, Scene, Schedule, Sprite, Velocity, Wheel }
import ./measures { center_of }
import ./model
import ./samples { gray, measured_wheel, segments_of, still_view, tracked_dots }

test "a still pixel gets a unit for each step of five planes" {
  schedule = Schedule.staggered(Wheel.rgb(40, 0, turns: 2), 10)
  seen = still_view(schedule, Picture.filled(1, 1, Rgb(255, 200, 7)))
  expect Color.all.map(color => seen.lit_ticks(0, 0, color)) == [31, 25, 0]
}

test "a still eye gets back a whole ramp, despite slow loads" {
  schedule = Schedule.staggered(Wheel.rgb(8325, 925, turns: 6), each(1000, 2000))
  ramp = Picture.filled_by(256, 1, (x, _) => gray(x))
  expect still_view(schedule, ramp).picture() == ramp
}

test "a tracked gray dot's colors land within one turn's travel, at every level" {
  wheel = Wheel.new(segments_of([:red, :green, :blue, :green], 6244, 693), turns: 6)
  seen = tracked_dots(Schedule.staggered(wheel, 2000), width: 120, x: 60, speed: 48)
  for level in 1..=255 {
    centers = Color.all.map(color => center_of(seen, color, level))
    expect centers.all(a => centers.all(b => a - b <= 8.0))
  }
}

test "a tick more or less in one segment leaves a tracked dot's colors in order" {
  schedule = Schedule.staggered(measured_wheel(2500, each(2499..=2501), 278, 1), 30)
  seen = tracked_dots(schedule, width: 241, x: 120, speed: 120)
  for level in 1..=255 {
    places = Color.all.map(color => center_of(seen, color, level))
    expect 19.0 <= places[0] - places[1] <= 21.0 and 19.0 <= places[1] - places[2] <= 21.0
  }
}

test "a dot that moves between colors is where it is at each segment's half light" {
  schedule = Schedule.staggered(Wheel.rgb(40, 0, turns: 2), 10)
  dot = Sprite {
    picture: Picture.filled(1, 1, gray(255)),
    x: 0,
    y: 0,
    velocity: Velocity { x: 240 },
  }

  scene = Scene { background: Picture.filled(240, 1, gray(0)), sprites: [dot] }
  frame = Frame.new(schedule, scene, :between_colors)
  expect model.half_light(schedule.passes[0]) == 10
  for pass in schedule.passes {
    for flash in pass.flashes {
      for x in 0..240 {
        expect frame.is_lit(x, 0, flash.start) == (x == model.half_light(pass))
      }
    }
  }
}
