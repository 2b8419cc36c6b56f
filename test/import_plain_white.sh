#!/bin/sh
# Relies on what every schedule claims, for a plain one.

test/helpers/release_importer.sh 5100 <<'END'
import lab/colorwheel { Schedule, Wheel }

fn white_ticks(schedule: Schedule) -> Int {
  claim result >= 1

  schedule.lit_ticks(255)
}

fn main() {
  schedule = Schedule.new(Wheel.rgb(5_200, 350, turns: 1), load_ticks: 30)
  Console.print("{white_ticks(schedule)}")
}
END
