#!/bin/sh
# Relies on what each call of a wheel or a schedule claims, for any arguments.

test/helpers/release_importer.sh 76 <<'END'
import lab/colorwheel { Color, Pass, Schedule, Segment, Ticks, Wheel }

fn make_wheel(segments: [Segment], turns: Int) -> Wheel {
  claim if succeeds {
    result.windows.size == turns * segments.size
      and every i, window in result.windows { window.color == segments[i % segments.size].color }
  }

  Wheel.new(segments, turns)
}

pub fn make_rgb_wheel(ticks: Ticks, spoke_ticks: Ticks, turns: Int) -> Wheel {
  claim if succeeds { result.frame_ticks == 3 * turns * (ticks + spoke_ticks) }

  Wheel.rgb(ticks, spoke_ticks, turns)
}

pub fn is_red_at(wheel: Wheel, tick: Int) -> Bool {
  claim result == wheel.shows(:red, tick)

  wheel.color_at(tick) == Color.red
}

pub fn middle(pass: Pass) -> Ticks {
  claim result == pass.half_lit_tick()

  pass.middle()
}

pub fn plan(wheel: Wheel, load_ticks: Ticks) -> Schedule {
  claim if succeeds { result.is_plain() and identical(result.wheel, wheel) }
  claim if succeeds { starts_promptly(result) }

  Schedule.new(wheel, load_ticks)
}

fn stagger(wheel: Wheel, load_ticks: Ticks) -> Schedule {
  claim if succeeds { result.is_staggered or identical(result, Schedule.new(wheel, load_ticks)) }
  claim if succeeds { starts_promptly(result) and is_fair(result) }
  claim if succeeds {
    every i, pass in Schedule.new(wheel, load_ticks).passes {
      pass.flashes.size == 0 or result.passes[i].flashes.size > 0
    }
  }

  claim every other: Schedule {
    if other.is_plain() and identical(other.wheel, wheel) and other.load_ticks == load_ticks {
      succeeds and result.depth >= other.depth
    }
  }

  Schedule.staggered(wheel, load_ticks)
}

fn dim(schedule: Schedule, percent: Int) -> Schedule {
  claim if percent == 100 { succeeds and identical(result, schedule) }
  claim if succeeds { 1 <= percent <= 100 and result.has_source_of(schedule) }
  claim if succeeds and percent < 100 { starts_promptly(result) and is_fair(result) }
  claim if succeeds {
    every level: u8 { 100 * result.lit_ticks(level) <= percent * schedule.lit_ticks(level) }
  }

  schedule.dimmed(percent)
}

spec fn starts_promptly(schedule: Schedule) -> Bool {
  every pass in schedule.passes {
    pass.flashes.size == 0 or pass.flashes[0].start == pass.window.start
  }
}

spec fn is_fair(schedule: Schedule) -> Bool {
  every size in 1..schedule.passes.size + 1 {
    if schedule.wheel.repeats_after(size) { schedule.has_fair_turns(size) }
  }
}

fn main() {
  segments = Color.all.map(color => Segment { color, ticks: 8_325, spoke_ticks: 925 })
  schedule = stagger(make_wheel(segments, turns: 6), load_ticks: 2_000)
  Console.print("{dim(schedule, 50).unit}")
}
END
