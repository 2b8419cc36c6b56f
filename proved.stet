// The rules in a user's terms, proved for every schedule, picture and eye. Nothing here runs.

import ./console/color { Color }
import ./console/eye { Eye, steady_light }
import ./console/frame { Frame, SpriteMotion, only_one_flash_shows, shown_tick }
import ./console/pass { Flash, Pass, follows, has_time, ticks_of }
import ./console/picture { Picture }
import ./console/planes { Bit, Depth, has_digit }
import ./console/scene { Scene }
import ./console/schedule { DimError, Schedule, plain_turns_are_fair, plane_ticks, weight }
import ./console/wheel { Segment, Ticks, Wheel }

// A mirror that's watched tick by tick is lit, under each color's filter, for one unit for each
// step of its pixel's level.
pub fn mirror_is_proportional(
  schedule: Schedule,
  picture: Picture,
  motion: SpriteMotion,
  color: Color,
  x: Int,
  y: Int,
) -> Int {
  require 0 <= x < picture.width, 0 <= y < picture.height
  claim result == schedule.unit * steps(picture.at(x, y).level(color), schedule.depth)

  frame = Frame.new(schedule, Scene { background: picture }, motion)
  var lit_ticks = 0
  for tick in 0..schedule.wheel.frame_ticks {
    invariant lit_ticks == Eye.still.seen_until(frame, color, x, y, tick)

    proof light_has_its_filters_color(frame, x, y, tick)
    if frame.is_lit(x, y, tick) and schedule.wheel.color_at(tick) == color { lit_ticks += 1 }
  }

  proof steady_level_is_proportional(Eye.still, frame, color, x, y, picture.level(color, x, y))
  lit_ticks
}

// A still eye counts the same.
pub fn view_is_proportional(
  schedule: Schedule,
  picture: Picture,
  motion: SpriteMotion,
  color: Color,
  x: Int,
  y: Int,
) -> Int {
  require 0 <= x < picture.width, 0 <= y < picture.height
  claim result == schedule.unit * steps(picture.at(x, y).level(color), schedule.depth)

  frame = Frame.new(schedule, Scene { background: picture }, motion)
  proof steady_level_is_proportional(Eye.still, frame, color, x, y, picture.level(color, x, y))
  Eye.still.watch(frame).lit_ticks(x, y, color)
}

// So does any eye, however fast, in a cell that stays over one level for the whole frame. That may
// be a sprite's level. `Eye.watch` claims that `seen_until` is what `lit_ticks` returns.
pub proof fn steady_level_is_proportional(
  eye: Eye,
  frame: Frame,
  color: Color,
  x: Int,
  y: Int,
  level: u8,
) {
  require stays_over(eye, frame, color, x, y, level)
  claim eye.seen_until(frame, color, x, y, frame.schedule.wheel.frame_ticks)
    == frame.schedule.unit * steps(level, frame.schedule.depth)

  seen_in_passes(eye, frame, color, x, y, level, frame.schedule.passes.size)
  light_is_proportional(frame.schedule, color, level)
}

// Whether the cell looks at a pixel of the screen that has this level, during all of the color's
// filters.
spec fn stays_over(eye: Eye, frame: Frame, color: Color, x: Int, y: Int, level: u8) -> Bool {
  frame_ticks = frame.schedule.wheel.frame_ticks
  every pass in frame.schedule.passes {
    pass.window.color != color or every tick in pass.window.start..pass.window.end {
      (right, down) = eye.gaze_at(tick, frame_ticks)
      shown = shown_tick(pass, frame.motion)
      0 <= x + right < frame.width
        and 0 <= y + down < frame.height
        and frame.scene.level_at(shown, frame_ticks, color, x + right, y + down) == level
    }
  }
}

proof fn seen_in_passes(
  eye: Eye,
  frame: Frame,
  color: Color,
  x: Int,
  y: Int,
  level: u8,
  count: Size,
) {
  require stays_over(eye, frame, color, x, y, level), count <= frame.schedule.passes.size
  claim eye.seen_until(frame, color, x, y, frame.schedule.start_of(count))
    == lit_in_frame(frame.schedule.passes[..count], color, level)

  if count > 0 {
    seen_in_passes(eye, frame, color, x, y, level, count - 1)
    pass = frame.schedule.passes[count - 1]
    is_shown = pass.window.color == color
    if is_shown {
      seen_in_flashes(eye, frame, x, y, level, count - 1, pass.flashes.size)
    }

    dark_from = if is_shown { pass.end_of_first(pass.flashes.size) } else { pass.window.start }
    prove frame.schedule.is_dark(color, dark_from, pass.window.spoke_end)
    steady_light(eye, frame, color, x, y, dark_from, pass.window.spoke_end, false)
  }
}

// The light of the first `count` flashes of pass number `p`.
proof fn seen_in_flashes(eye: Eye, frame: Frame, x: Int, y: Int, level: u8, p: Size, count: Size) {
  require p < frame.schedule.passes.size

  spec pass = frame.schedule.passes[p]
  spec color = pass.window.color

  require stays_over(eye, frame, color, x, y, level), count <= pass.flashes.size

  claim eye.seen_until(frame, color, x, y, pass.end_of_first(count))
    == eye.seen_until(frame, color, x, y, pass.window.start) + lit_by(pass.flashes[..count], level)

  if count > 0 {
    seen_in_flashes(eye, frame, x, y, level, p, count - 1)
    flash = pass.flashes[count - 1]
    (end, is_lit) = (flash.start + flash.ticks, has_digit(level, flash.bit))
    prove frame.schedule.is_dark(color, pass.end_of_first(count - 1), flash.start)
    steady_light(eye, frame, color, x, y, pass.end_of_first(count - 1), flash.start, false)
    prove every tick in flash.start..end { eye.sees(frame, color, x, y, tick) == is_lit } by {
      (right, down) = eye.gaze_at(tick, frame.schedule.wheel.frame_ticks)
      only_one_flash_shows(frame, p, count - 1, x + right, y + down, tick)
    }

    steady_light(eye, frame, color, x, y, flash.start, end, is_lit)
  }
}

// A mirror is only lit for the color whose filter is in the light.
pub proof fn light_has_its_filters_color(frame: Frame, x: Int, y: Int, tick: Int) {
  claim every color: Color {
    if frame.sends(color, x, y, tick) { frame.schedule.wheel.color_at(tick) == color }
  }
}

// The ticks for which these flashes light a mirror that's given the bits of `level`.
spec fn lit_by(flashes: [Flash], level: u8) -> Int {
  flashes.sum(flash => if (Int(level) >> flash.bit) % 2 == 1 { Int(flash.ticks) } else { 0 })
}

spec fn lit_in_frame(passes: [Pass], color: Color, level: u8) -> Int {
  passes.sum(pass => if pass.window.color == color { lit_by(pass.flashes, level) } else { 0 })
}

// The flashes that a level selects add up to one unit for each step of that level, in every color.
// Only the lowest bits are ever left out.
pub proof fn light_is_proportional(schedule: Schedule, color: Color, level: u8) {
  claim lit_in_frame(schedule.passes, color, level) == schedule.unit * steps(level, schedule.depth)
  claim lit_in_frame(schedule.passes, color, level) == schedule.lit_ticks(level)

  light_by_planes(schedule.passes, color, level)
  planes_are_proportional(schedule, color, level, 8)
}

// The lowest `count` planes show the lowest `count` bits of the level.
proof fn planes_are_proportional(schedule: Schedule, color: Color, level: u8, count: Size) {
  require count <= 8
  claim lit_by_planes(schedule.passes, color, level, count)
    == schedule.unit * ((Int(level) % (1 << count)) >> (8 - schedule.depth))

  if count > 0 {
    planes_are_proportional(schedule, color, level, count - 1)
    digit_adds_its_weight(level, schedule.depth, count - 1)
  }
}

proof fn digit_adds_its_weight(level: u8, depth: Depth, bit: Bit) {
  claim (Int(level) % (2 << bit)) >> (8 - depth)
    == ((Int(level) % (1 << bit)) >> (8 - depth))
      + if has_digit(level, bit) { weight(depth, bit) } else { 0 }
}

spec fn steps(level: u8, depth: Depth) -> Int { Int(level) >> (8 - depth) }

// The ticks of those of a color's lowest `count` planes that the level selects.
spec fn lit_by_planes(passes: [Pass], color: Color, level: u8, count: Int) -> Int {
  if not (0 < count <= 8) { return 0 }
  lit_by_planes(passes, color, level, count - 1)
    + if has_digit(level, count - 1) { plane_ticks(passes, color, count - 1) } else { 0 }
}

// Light adds up to the same, whether it's counted flash by flash or plane by plane.
proof fn light_by_planes(passes: [Pass], color: Color, level: u8) {
  claim lit_in_frame(passes, color, level) == lit_by_planes(passes, color, level, 8)

  if passes.last() is some(last) {
    light_by_planes(passes[..passes.size - 1], color, level)
    flashes_by_planes(last.flashes, level)
  }
}

proof fn flashes_by_planes(flashes: [Flash], level: u8) {
  claim lit_by(flashes, level) == range_list(0, 8)
    .sum(bit => if (Int(level) >> bit) % 2 == 1 { ticks_of(flashes, bit) } else { 0 })

  if flashes.size > 0 { flashes_by_planes(flashes[..flashes.size - 1], level) }
}

// In each turn that was asked for, on either schedule and at any percent, a still gray pixel's
// mirror is lit for as many ticks under red, green and blue.
pub fn gray_stays_gray(
  segments: [Segment],
  turns: Int,
  load_ticks: Ticks,
  is_staggered: Bool,
  percent: Int,
  picture: Picture,
  motion: SpriteMotion,
  x: Int,
  y: Int,
  turn: Int,
) -> [Int; 3] {
  require 0 <= x < picture.width, 0 <= y < picture.height, 0 <= turn < turns
  require picture.at(x, y).red == picture.at(x, y).green == picture.at(x, y).blue
  claim if succeeds { result[0] == result[1] == result[2] }

  wheel = Wheel.new(segments, turns)
  size = segments.size
  prove wheel.repeats_after(size)
  full = if is_staggered {
    Schedule.staggered(wheel, load_ticks)
  } else {
    Schedule.new(wheel, load_ticks)
  }

  proof if not is_staggered { plain_turns_are_fair(full, size) }
  schedule = full.dimmed(percent)
  frame = Frame.new(schedule, Scene { background: picture }, motion)

  first = turn * size
  (from, to) = (wheel.windows[first].start, wheel.windows[first + size - 1].spoke_end)
  var lit_ticks = [0; 3]
  for tick in from..to {
    invariant every color: Color {
      lit_ticks[Int(color)]
        == Eye.still.seen_until(frame, color, x, y, tick)
          - Eye.still.seen_until(frame, color, x, y, from)
    }

    proof light_has_its_filters_color(frame, x, y, tick)
    if frame.is_lit(x, y, tick) and wheel.color_at(tick) is some(color) {
      lit_ticks[Int(color)] += 1
    }
  }

  spec level = picture.at(x, y).red
  proof seen_in_turn(frame, :red, x, y, level, first, size)
  proof seen_in_turn(frame, :green, x, y, level, first, size)
  proof seen_in_turn(frame, :blue, x, y, level, first, size)
  lit_ticks
}

// In a fair turn, any color gives a level the light that red's planes would.
proof fn seen_in_turn(
  frame: Frame,
  color: Color,
  x: Int,
  y: Int,
  level: u8,
  first: Size,
  size: Size,
) {
  spec schedule = frame.schedule

  require stays_over(Eye.still, frame, color, x, y, level)
  require schedule.has_fair_turns(size), first % size == 0, first + size <= schedule.passes.size

  claim Eye.still.seen_until(frame, color, x, y, schedule.start_of(first + size))
    == Eye.still.seen_until(frame, color, x, y, schedule.start_of(first))
      + lit_by_planes(schedule.passes[first..first + size], :red, level, 8)

  turn = schedule.passes[first..first + size]
  seen_in_passes(Eye.still, frame, color, x, y, level, first)
  seen_in_passes(Eye.still, frame, color, x, y, level, first + size)
  light_by_planes(turn, color, level)
  prove every bit: Bit {
    plane_ticks(turn, color, bit) == plane_ticks(turn, :red, bit)
  }
}

// Any two ways of dimming a staggered schedule that reach the same unit give the same flashes.
pub fn fades_agree(original: Schedule, first: [Int], second: [Int]) -> (Schedule, Schedule) {
  require original.is_staggered
  claim if succeeds {
    result.0.unit != result.1.unit or result.0.passes == result.1.passes
  }

  (faded(original, first), faded(original, second))
}

// Dims by each percent in turn.
fn faded(original: Schedule, percents: [Int]) -> Schedule fails DimError {
  claim if succeeds { result.has_source_of(original) }

  var fade = original
  for percent in percents {
    dimmer = fade.dimmed(percent)
    fade = dimmer
  }

  fade
}

// Staggering is refused exactly when the plain schedule is, and names the same color.
pub fn refusals_are_the_same(wheel: Wheel, load_ticks: Ticks) -> (Color?, Color?) {
  claim result.0 == result.1

  var plain: Color? = none, staggered: Color? = none
  _ = Schedule.new(wheel, load_ticks) catch e { plain = e.color }
  _ = Schedule.staggered(wheel, load_ticks) catch e { staggered = e.color }
  (plain, staggered)
}

// At each tick of a flash, its own color's filter is in the light, and no spoke is.
pub proof fn spokes_are_dark(schedule: Schedule, tick: Int) {
  claim every pass in schedule.passes {
    every flash in pass.flashes {
      if flash.start <= tick < flash.start + flash.ticks {
        schedule.wheel.color_at(tick) == pass.window.color
          and every window in schedule.wheel.windows { not (window.end <= tick < window.spoke_end) }
      }
    }
  }
}

// Any two flashes are at least a load apart and don't overlap, whether they're in one pass, in two
// passes or in two frames.
pub proof fn planes_have_time_to_load(schedule: Schedule, first: Size, second: Size) {
  require first < schedule.passes.size, second < schedule.passes.size
  claim every i, earlier in schedule.passes[first].flashes {
    every j, later in schedule.passes[second].flashes {
      if first < second or (first == second and i < j) {
        follows(earlier, later, schedule.load_ticks)
      }
    }
  }

  claim every earlier in schedule.passes[first].flashes {
    every later in schedule.passes[second].flashes {
      schedule.wheel.frame_ticks + later.start
        >= earlier.start + max(earlier.ticks, schedule.load_ticks)
    }
  }
}

// However the planes are arranged, there's time for all eight in a segment that could show them and
// load them with no overlap at all. So a wheel that has one for each color never loses a plane.
pub fn schedule_with_time_to_spare(wheel: Wheel, load_ticks: Ticks) -> Schedule {
  proved require every color: Color {
    any window in wheel.windows {
      window.color == color and window.end - window.start >= 255 + 8 * load_ticks
    }
  }

  claim succeeds and result.depth == 8

  prove every window in wheel.windows {
    if window.end - window.start >= 255 + 8 * load_ticks { has_time(window, load_ticks, 8, 1) }
  }

  Schedule.new(wheel, load_ticks)
}
