// Where a staggered schedule puts the heaviest plane that sits out any rounds.

import colorwheel { Schedule, Wheel }
import ./staggered { round_size, ticks_of }

// The rounds that show a plane, numbered from 0.
fn rounds_with(schedule: Schedule, bit: Int) -> List<Int> {
  rounds = schedule.passes.chunks(round_size(schedule.wheel)).list()
  List.filled_by(rounds.size, i => Int(i)).filter(i => ticks_of(rounds[i], :red, bit) > 0)
}

test "a plane that takes two of four turns is in every other one" {
  schedule = Schedule.staggered(Wheel.rgb(12_488, 1387, turns: 4), 2500)
  expect (schedule.depth, schedule.unit) == (8, 177)
  expect rounds_with(schedule, 5) is [0, 2] | [1, 3]
}

test "a plane that takes two of five turns isn't in the last and the first" {
  schedule = Schedule.staggered(Wheel.rgb(9990, 1110, turns: 5), 2500)
  expect (schedule.depth, schedule.unit) == (8, 140)
  expect rounds_with(schedule, 5) is [first, second] and 2 <= second - first <= 3
}
