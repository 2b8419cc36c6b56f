#!/bin/sh
# Makes a claim in the package's own terms, about the rounds of a staggered schedule.

test/helpers/release_importer.sh true <<'END'
import lab/colorwheel { Schedule, Wheel }

fn is_fair(schedule: Schedule) -> Bool {
  claim if schedule.is_staggered and schedule.passes.size >= 3 and schedule.wheel.has_rounds_of(3) {
    schedule.has_fair_turns(3)
  }

  true
}

fn main() {
  schedule = Schedule.staggered(Wheel.rgb(5_200, 350, turns: 1), load_ticks: 30)
  Console.print("{is_fair(schedule)}")
}
END
