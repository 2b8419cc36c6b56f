#!/bin/sh
# Relies on a claim of `Schedule.staggered`.

test/helpers/release_importer.sh 20 <<'END'
import lab/colorwheel { Schedule, Wheel }

fn stagger(wheel: Wheel) -> Schedule {
  claim if succeeds { result.load_ticks == 30 }

  Schedule.staggered(wheel, load_ticks: 30)
}

fn main() {
  schedule = stagger(Wheel.rgb(5_200, 350, turns: 1))
  Console.print("{schedule.unit}")
}
END
