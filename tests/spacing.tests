// Where a staggered schedule puts the heaviest plane that sits out any rounds.

import colorwheel { Color, Schedule, Wheel }
import random
import ./measures { round_size, ticks_of }
import ./samples { demo_wheel, segments_of }

// The rounds that show a plane, numbered from 0.
fn rounds_with(schedule: Schedule, bit: Int) -> List<Int> {
  rounds = schedule.passes.chunks(round_size(schedule.wheel)).list()
  List.filled_by(rounds.size, i => Int(i)).filter(i => ticks_of(rounds[i], :red, bit) > 0)
}

test "a plane that takes two of four turns is in every other one" {
  schedule = Schedule.staggered(Wheel.rgb(12_488, 1387, turns: 4), 2500)
  expect (schedule.depth, schedule.unit) == (8, 177)
  expect rounds_with(schedule, 5) is [0, 2] | [1, 3]
}

test "a plane that takes two of five turns isn't in the last and the first" {
  schedule = Schedule.staggered(Wheel.rgb(9990, 1110, turns: 5), 2500)
  expect (schedule.depth, schedule.unit) == (8, 140)
  expect rounds_with(schedule, 5) is [first, second] and 2 <= second - first <= 3
}

test "even spacing may cost a tick of the unit" {
  wheel = Wheel.rgb(8325, 925, turns: 6)
  expect [1902, 1903].map(load_ticks => Schedule.staggered(wheel, load_ticks).unit) == [166, 165]
}

test "even spacing gives way where the long rounds are neighbors, and the short ones are nearly full" {
  long = segments_of(Color.all, 12_000, 1000)
  short = segments_of(Color.all, 9000, 1000)
  schedule = Schedule.staggered(Wheel.new(long + long + short + short), 1500)
  expect (schedule.depth, schedule.unit) == (8, 156)
  expect rounds_with(schedule, 5) == [0, 1]
}

// Looks at the heaviest plane that sits out any rounds, and counts its gaps on into the next frame.
fn expect_even_gaps(schedule: Schedule) {
  rounds = schedule.passes.size / round_size(schedule.wheel)
  for bit in reverse 8 - schedule.depth..8 {
    shown = rounds_with(schedule, bit)
    if shown.size == rounds { continue }

    next = shown[1..] + [shown[0] + rounds]
    gaps = List.filled_by(shown.size, i => next[i] - shown[i]).sorted()
    expect gaps[gaps.size - 1] - gaps[0] <= 1
    return
  }
}

test "a plane is evenly spaced on the demo's wheels, with any load up to 4,000" {
  (wheel, thousands) = (demo_wheel(turns: each(2..=8)), each(0..4))
  for load_ticks in 1000 * thousands..=1000 * (thousands + 1) {
    expect_even_gaps(Schedule.staggered(wheel, load_ticks))
  }
}

// A tick of the unit frees several in each round, which makes up for how they differ.
test "a plane is evenly spaced on wheels whose rounds are nearly alike" (seed: u32) {
  var rng = random.new(seed)
  for _ in 0..10 {
    ticks = 2000 + rng.below(20_000)
    var segments = segments_of(Color.all.repeat(4 + rng.below(20)), ticks, ticks / 9)
    segments[rng.below(segments.size)].ticks += rng.below(2)
    expect_even_gaps(Schedule.staggered(Wheel.new(segments), rng.below(ticks / 3)))
  }
}
