// A round is the shortest repeat of a wheel's order of colors, whatever its lengths.

import colorwheel { Color, DimError, Schedule, Wheel }
import ./measures { center_of, expect_gray_turns, round_ticks }
import ./samples { measured_wheel, segments_of, tracked_dots }

test "a tick more or less in one segment leaves a tracked dot's colors in order" {
  schedule = Schedule.staggered(measured_wheel(2500, each(2499..=2501), 278, 1), 30)
  seen = tracked_dots(schedule, width: 241, x: 120, speed: 120)
  for level in 1..=255 {
    places = Color.all.map(color => center_of(seen, color, level))
    expect 19.0 <= places[0] - places[1] <= 21.0 and 19.0 <= places[1] - places[2] <= 21.0
  }

  half = schedule.dimmed(50)
  expect (schedule.depth, schedule.unit, half.unit) == (8, 19, 9)
  expect_gray_turns(half, 3)
}

test "a fast wheel that's a tick from exact is staggered as well as the exact one" {
  schedule = Schedule.staggered(measured_wheel(8325, each(8325, 8326), 925, 3), 2000)
  expect (schedule.depth, schedule.unit) == (8, 152)
  expect_gray_turns(schedule, 3)
}

test "a segment that the plain schedule leaves dark is lit, to keep its round gray" {
  wheel = measured_wheel(4000, 3000, 0, 1)
  (plain, staggered) = (Schedule.new(wheel, 1001), Schedule.staggered(wheel, 1001))
  expect (plain.depth, plain.passes[4].unit, staggered.depth) == (3, 0, 3)
  expect staggered.unit > plain.unit
  expect_gray_turns(staggered, 3)
}

test "a round that has no time for a color leaves the schedule plain" {
  wheel = measured_wheel(8325, 0, 925, 3)
  expect Schedule.staggered(wheel, 2000) == Schedule.new(wheel, 2000)
}

test "slight dimming puts no odd tick in a round that lacked it" {
  var segments = segments_of(Color.all.repeat(6), 50, 5)
  segments[0].spoke_ticks += 1
  schedule = Schedule.staggered(Wheel.new(segments), 20)
  expect (schedule.depth, schedule.unit) == (2, 99)
  expect round_ticks(schedule, 6) == [16, 17, 16, 17, 16, 17]
  expect round_ticks(schedule.dimmed(99), 6) == [16, 17, 16, 16, 16, 17]
}

// Every other round has three greens to light, and the rest have two.
fn dimmest_but_one(turns: Int) -> Schedule {
  round = segments_of([:red, :blue], 120, 50) + segments_of([:green, :green, :green], 70, 50)
  var segments = round.repeat(2)
  segments[9].ticks = 0
  var schedule = Schedule.staggered(Wheel.new(segments, turns), 50)
  while schedule.unit > 2 { schedule = schedule.dimmed(99) }
  schedule
}

test "the odd ticks of the top plane go to the rounds that have the most to light" {
  dimmest = dimmest_but_one(25).dimmed(50)
  expect (dimmest.depth, dimmest.unit) == (8, 1)
  expect round_ticks(dimmest, 7).chunks(2).all(turn => turn[0] == 3 and 2 <= turn[1] <= 3)

  // This would take 130 ticks of the top plane, which has 128.
  expect dimmest_but_one(26).dimmed(50) fails DimError.too_low(50)
}
