#!/bin/sh
# Relies on a claim of `Schedule.dimmed`, in a program that staggers too.

test/helpers/release_importer.sh 76 <<'END'
import lab/colorwheel { Schedule, Wheel }

fn halve(schedule: Schedule) -> Schedule {
  claim if succeeds { result.depth == schedule.depth }

  schedule.dimmed(50)
}

fn main() {
  schedule = Schedule.staggered(Wheel.rgb(8_325, 925, turns: 6), load_ticks: 2_000)
  Console.print("{halve(schedule).unit}")
}
END
