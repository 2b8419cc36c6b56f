// Fits one picture's bitplanes into one window of the wheel.
//
// The next plane loads under the mirrors while they show the last one, or while they're dark. So
// a long flash hides a load, and a short one is followed by darkness until the load is done. The
// planes go from longest to shortest, so that the longest wait comes last, where a spoke hides it:
//
//   filter   rrrrrrrrrrrrrrrr||gggggggg     four planes, with a load of 3 ticks
//   plane    77777777666655.4..77777777

import ./color { Color }
import ./planes { Bit, Depth, level_bits }
import ./wheel { Ticks, Window }

// From `start`, and for `ticks`, each mirror is lit if its level has this bit set.
pub data Flash { bit: Bit, start: Ticks, ticks: Ticks }

// What the mirrors do during one window. The last flash is the shortest, and takes `unit` ticks.
// On a plain schedule, each other one takes twice as long as the next. A window that stays dark has
// no flashes, and a unit of 0.
pub data Pass { window: Window, unit: Ticks, flashes: List<Flash> }

internal fn Pass.is_lit(self) -> Bool { not @flashes.is_empty() }

// Returns the tick at which a white pixel has given half of this pass's light. Waits between
// flashes don't count. For a dark pass, it's the start of the window.
pub fn Pass.middle(self) -> Ticks {
  claim result == @half_lit_tick()

  var left = @flashes.sum(flash => flash.ticks) / 2
  for done, flash in @flashes {
    invariant (lit_tick(@flashes[done..], left) else @window.start) == @half_lit_tick()

    if left < flash.ticks { return flash.start + left }
    left -= flash.ticks
  }

  @window.start
}

pub spec fn Pass.half_lit_tick(self) -> Int {
  lit_tick(@flashes, @flashes.sum(flash => flash.ticks) / 2) else @window.start
}

// The tick that has this number, when the ticks of the flashes are numbered from 0.
spec fn lit_tick(flashes: [Flash], number: Int) -> Int? {
  first = try flashes.first()
  if number < first.ticks { return first.start + number }
  lit_tick(flashes[1..], number - first.ticks)
}

// Returns the most windows that one color has lit, in each round of `size` passes.
pub fn lit_per_round(passes: [Pass], size: Size) -> List<Int> {
  claim result.size == passes.size / size
  claim every i, most in result {
    round = passes.chunk(i, size)
    (every color: Color { lit_in(round, color) <= most })
      and any color: Color { lit_in(round, color) == most }
  }

  List.filled_by(passes.size / size, i => {
    round = passes.chunk(i, size)
    max(lit_in(round, :red), max(lit_in(round, :green), lit_in(round, :blue)))
  })
}

fn lit_in(passes: [Pass], color: Color) -> Int {
  passes.count(pass => pass.window.color == color and pass.is_lit())
}

// How long these flashes show one plane.
pub spec fn ticks_of(flashes: [Flash], bit: Int) -> Int {
  flashes.sum(flash => if flash.bit == bit { Int(flash.ticks) } else { 0 })
}

// The tick at which the first `count` flashes are over.
pub spec fn Pass.end_of_first(self, count: Int) -> Int {
  if @flashes.get(count - 1) is some(flash) { flash.start + flash.ticks } else { @window.start }
}

// Whether the last flash ends before the spoke, and the next window's first plane is loaded in
// time.
pub fn fits(window: Window, load_ticks: Ticks, depth: Depth, unit: Ticks) -> Bool {
  claim result == has_time(window, load_ticks, depth, unit)

  var last_start: Int = window.start
  for place in 1..depth { last_start += max(unit << place, load_ticks) }

  last_start + unit <= window.end and last_start + load_ticks <= window.spoke_end
}

// Returns the longest unit that fits in the window, or 0 if none does.
pub fn longest_unit(window: Window, load_ticks: Ticks, depth: Depth) -> Ticks {
  claim result == 0 or has_time(window, load_ticks, depth, result)
  claim not has_time(window, load_ticks, depth, result + 1)
  claim (result > 0) == has_time(window, load_ticks, depth, 1)

  var low: Ticks = 0, high: Ticks = window.end - window.start
  while low < high {
    // The answer stays in low..=high.
    invariant low == 0 or has_time(window, load_ticks, depth, low)
    invariant not has_time(window, load_ticks, depth, high + 1)  // Nothing above high fits.

    middle = (low + high + 1) / 2
    if fits(window, load_ticks, depth, middle) { low = middle } else { high = middle - 1 }
  }

  low
}

pub fn lay_out(window: Window, load_ticks: Ticks, depth: Depth, unit: Ticks) -> Pass {
  proved require unit == 0 or has_time(window, load_ticks, depth, unit)
  claim result.window == window and result.unit == unit
  claim is_on_time(result, load_ticks)
  claim is_binary(result, depth) and is_well_formed(result)
  claim is_prompt(result, load_ticks)

  if unit == 0 { return Pass { window, unit, flashes: [] } }

  var flashes = List<Flash>(), start: Int = window.start
  for done in 0..depth {
    ticks = unit << (depth - 1 - done)
    flashes.push(Flash { bit: level_bits - 1 - done, start, ticks })
    start += max(ticks, load_ticks)
  }

  Pass { window, unit, flashes }
}

// The time from the start of the first of `depth` flashes to the start of the last.
spec fn lead_ticks(load_ticks: Int, depth: Int, unit: Int) -> Int {
  if depth <= 1 { return 0 }
  lead_ticks(load_ticks, depth - 1, unit) + max(unit << (depth - 1), load_ticks)
}

pub spec fn has_time(window: Window, load_ticks: Int, depth: Int, unit: Int) -> Bool {
  last_start = window.start + lead_ticks(load_ticks, depth, unit)
  last_start + unit <= window.end and last_start + load_ticks <= window.spoke_end
}

// Whether each flash is under the filter, and leaves the time for a load before whatever is next.
pub spec fn is_on_time(pass: Pass, load_ticks: Int) -> Bool {
  every j, flash in pass.flashes {
    pass.window.start <= flash.start
      and flash.start + flash.ticks <= pass.window.end
      and flash.start + load_ticks <= pass.window.spoke_end
      and every i in 0..j { follows(pass.flashes[i], flash, load_ticks) }
  }
}

// Whether `later` starts after `earlier` has ended, and after there's been time to load it.
pub spec fn follows(earlier: Flash, later: Flash, load_ticks: Int) -> Bool {
  later.start >= earlier.start + earlier.ticks and later.start >= earlier.start + load_ticks
}

// Whether the first flash starts with the window, and each other one waits only for its load.
pub spec fn is_prompt(pass: Pass, load_ticks: Int) -> Bool {
  every i, flash in pass.flashes {
    earliest = if i == 0 { pass.window.start } else { pass.flashes[i - 1].start + load_ticks }
    flash.start == max(earliest, pass.end_of_first(i))
  }
}

// Whether each flash lasts at least a tick and has a plane of its own, and `unit` is the last
// one's.
pub spec fn is_well_formed(pass: Pass) -> Bool {
  pass.unit == (pass.flashes.last()?.ticks else 0) and every j, flash in pass.flashes {
    flash.ticks >= 1 and every i in 0..j { pass.flashes[i].bit != flash.bit }
  }
}

// Whether the pass is dark, or shows each of the top `depth` planes for its weight in units.
pub spec fn is_binary(pass: Pass, depth: Int) -> Bool {
  pass.flashes.size == (if pass.unit == 0 { 0 } else { depth }) and every i, flash in pass.flashes {
    flash.bit == level_bits - 1 - i and flash.ticks == pass.unit << (depth - 1 - i)
  }
}

// `has_time` isn't too strict: a pass that keeps the rules has a unit that it allows.
pub proof fn valid_pass_has_time(pass: Pass, load_ticks: Ticks, depth: Depth, unit: Int) {
  require is_on_time(pass, load_ticks), is_binary(pass, depth), 1 <= unit <= pass.unit
  claim has_time(pass.window, load_ticks, depth, unit)
}

// The middle is in a flash, and exactly half of the light, rounded down, comes before it.
pub proof fn middle_halves_the_light(pass: Pass, load_ticks: Ticks) {
  require is_on_time(pass, load_ticks), is_well_formed(pass), pass.flashes.size > 0

  spec middle = pass.half_lit_tick()
  spec half = pass.flashes.sum(flash => flash.ticks) / 2

  claim any flash in pass.flashes { flash.start <= middle < flash.start + flash.ticks }
  claim lit_before(pass.flashes, middle) == half

  lit_ticks_are_in_order(pass.flashes, half)
}

// A plain pass has no wait before its middle, since its first flash has most of the light.
pub proof fn plain_middle_is_in_first_flash(pass: Pass, load_ticks: Ticks, depth: Depth) {
  require is_binary(pass, depth), is_prompt(pass, load_ticks)
  claim pass.half_lit_tick() == pass.window.start + pass.flashes.sum(flash => flash.ticks) / 2
}

spec fn lit_before(flashes: [Flash], tick: Int) -> Int {
  flashes.sum(flash => min(max(tick - flash.start, 0), Int(flash.ticks)))
}

proof fn lit_ticks_are_in_order(flashes: [Flash], number: Int) {
  require 0 <= number < flashes.sum(flash => flash.ticks)
  require every j, flash in flashes {
    every i in 0..j { follows(flashes[i], flash, 0) }
  }

  claim lit_tick(flashes, number) is some(tick)
    and lit_before(flashes, tick) == number
    and any flash in flashes { flash.start <= tick < flash.start + flash.ticks }

  if number >= flashes[0].ticks {
    lit_ticks_are_in_order(flashes[1..], number - flashes[0].ticks)
  }
}
