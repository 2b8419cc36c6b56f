// A round is the shortest repeat of a wheel's order of colors, whatever its lengths.

import colorwheel { Color, Eye, Frame, Picture, Scene, Schedule, Sprite, Velocity, Wheel }
import ./staggered { expect_gray_turns, segments_of }
import ./staggered_views { center_of, gray }

// Red, green, blue, red, green and blue, all of `ticks` but for the second green.
fn measured_wheel(ticks: Int, second_green: Int, spoke_ticks: Int, turns: Int) -> Wheel {
  var segments = segments_of(Color.all.repeat(2), ticks, spoke_ticks)
  segments[4].ticks = second_green
  Wheel.new(segments, turns)
}

test "a tick more or less in one segment leaves a tracked dot's colors in order" {
  schedule = Schedule.staggered(measured_wheel(2500, each(2499..=2501), 278, 1), 30)

  // Row y has the dot of level y.
  velocity = Velocity { x: 120 }
  dots = Sprite { picture: Picture.filled_by(1, 256, (_, y) => gray(y)), x: 120, y: 0, velocity }
  scene = Scene { background: Picture.filled(241, 256, gray(0)), sprites: [dots] }
  seen = Eye.tracking(velocity).watch(Frame.new(schedule, scene, :between_frames))
  for level in 1..=255 {
    places = Color.all.map(color => center_of(seen, color, level))
    expect 19.0 <= places[0] - places[1] <= 21.0 and 19.0 <= places[1] - places[2] <= 21.0
  }

  half = schedule.dimmed(50)
  expect (schedule.depth, schedule.unit, half.unit) == (8, 19, 9)
  expect_gray_turns(half, 3)
}

test "a fast wheel that's a tick from exact is staggered as well as the exact one" {
  schedule = Schedule.staggered(measured_wheel(8325, each(8325, 8326), 925, 3), 2000)
  expect (schedule.depth, schedule.unit) == (8, 152)
  expect_gray_turns(schedule, 3)
}
