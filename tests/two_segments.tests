// How a dimmed plain schedule shares the light of a color that has two segments in a turn.

import colorwheel { Schedule }
import ./samples { wheel_of }

fn two_greens(red_and_blue: Int, first: Int, second: Int) -> Schedule {
  wheel =
    wheel_of([(:red, red_and_blue), (:green, first), (:blue, red_and_blue), (:green, second)], 350)
  Schedule.new(wheel, 30)
}

fn green_units(schedule: Schedule) -> (Int, Int) {
  (schedule.passes[1].unit, schedule.passes[3].unit)
}

test "each segment gets the nearest tick to its share, and a tie goes to the first" {
  schedule = two_greens(5200, 600, 4700)
  expect [100, 75, 55, 25, 10, 5].map(percent => green_units(schedule.dimmed(percent)))
    == [(2, 18), (2, 13), (1, 10), (1, 4), (0, 2), (0, 1)]
}

test "a segment doesn't get the nearest tick if that would lengthen its flashes" {
  schedule = two_greens(4400, 400, 4700)
  expect schedule.unit == 17 and green_units(schedule) == (0, 17)
  expect green_units(schedule.dimmed(90)) == (0, 15)
}
