// The timing rules in a user's terms, proved for every Schedule. Nothing here runs.

import ./console/color { Color }
import ./console/pass { Depth, Flash, Pass, follows, is_binary }
import ./console/schedule { Schedule }
import ./console/wheel { Ticks, Wheel }

// The ticks for which these flashes light a mirror that's given the bits of `level`.
spec fn lit_by(flashes: [Flash], level: u8) -> Int {
  flashes.sum(flash => if (Int(level) >> flash.bit) % 2 == 1 { Int(flash.ticks) } else { 0 })
}

spec fn lit_in_frame(passes: [Pass], color: Color, level: u8) -> Int {
  passes.sum(pass => if pass.window.color == color { lit_by(pass.flashes, level) } else { 0 })
}

// The flashes that a level selects add up to one unit for each step of that level, in every color.
// Only the lowest bits are ever left out.
pub proof fn light_is_proportional(schedule: Schedule, color: Color, level: u8) {
  claim lit_in_frame(schedule.passes, color, level) == schedule.unit * steps(level, schedule.depth)
  claim lit_in_frame(schedule.passes, color, level) == schedule.lit_ticks(level)

  passes_are_proportional(schedule.passes, schedule.depth, color, level)
}

spec fn steps(level: u8, depth: Depth) -> Int { Int(level) >> (8 - depth) }

proof fn passes_are_proportional(passes: [Pass], depth: Depth, color: Color, level: u8) {
  require every pass in passes { is_binary(pass, depth) }
  claim lit_in_frame(passes, color, level)
    == schedule.total_unit(passes, color) * steps(level, depth)

  if passes.last() is some(last) {
    flashes_are_proportional(last, depth, level, last.flashes.size)
    passes_are_proportional(passes[..passes.size - 1], depth, color, level)
  }
}

// The first `count` flashes of a pass show the top `count` bits of the level.
proof fn flashes_are_proportional(pass: Pass, depth: Depth, level: u8, count: Size) {
  require is_binary(pass, depth), count <= pass.flashes.size
  claim lit_by(pass.flashes[..count], level)
    == (pass.unit << (depth - count)) * (Int(level) >> (8 - count))

  if count > 0 {
    flashes_are_proportional(pass, depth, level, count - 1)
    top = Int(level) >> (8 - count)
    prove top == 2 * (Int(level) >> (9 - count)) + top % 2
  }
}

// At each tick of a flash, its own color's filter is in the light, and no spoke is.
pub proof fn spokes_are_dark(schedule: Schedule, tick: Int) {
  claim every pass in schedule.passes {
    every flash in pass.flashes {
      if flash.start <= tick < flash.start + flash.ticks {
        schedule.wheel.color_at(tick) == pass.window.color
          and every window in schedule.wheel.windows { not (window.end <= tick < window.spoke_end) }
      }
    }
  }
}

// Any two flashes are at least a load apart and don't overlap, whether they're in one pass, in two
// passes or in two frames.
pub proof fn planes_have_time_to_load(schedule: Schedule, first: Size, second: Size) {
  require first < schedule.passes.size, second < schedule.passes.size
  claim every i, earlier in schedule.passes[first].flashes {
    every j, later in schedule.passes[second].flashes {
      if first < second or (first == second and i < j) {
        follows(earlier, later, schedule.load_ticks)
      }
    }
  }

  claim every earlier in schedule.passes[first].flashes {
    every later in schedule.passes[second].flashes {
      schedule.wheel.frame_ticks + later.start
        >= earlier.start + max(earlier.ticks, schedule.load_ticks)
    }
  }
}

// However the planes are arranged, there's time for all eight in a segment that could show them and
// load them with no overlap at all. So a wheel that has one for each color never loses a plane.
pub fn schedule_with_time_to_spare(wheel: Wheel, load_ticks: Ticks) -> Schedule {
  proved require every color: Color {
    any window in wheel.windows {
      window.color == color and window.end - window.start >= 255 + 8 * load_ticks
    }
  }

  claim succeeds and result.depth == 8

  Schedule.new(wheel, load_ticks)
}
