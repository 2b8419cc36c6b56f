#!/bin/sh
# Relies on what every schedule claims, for a staggered one.

test/helpers/release_importer.sh 38760 <<'END'
import lab/colorwheel { Schedule, Wheel }

fn white_ticks(schedule: Schedule) -> Int {
  claim result >= 1

  schedule.lit_ticks(255)
}

fn main() {
  schedule = Schedule.staggered(Wheel.rgb(8_325, 925, turns: 6), load_ticks: 2_000)
  Console.print("{white_ticks(schedule)}")
}
END
