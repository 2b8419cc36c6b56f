// Works out slowly what a dimming has to give, from the rules alone.

import colorwheel { Color, DimError, Pass, Schedule, Window }
import ./measures {
  cycle_size, expect_gray_in_each, expect_prompt_flashes, is_lit, round_size, ticks_of,
}

// Whether each round can have a tick of the second plane, and one of the top plane for each window
// that the plain schedule lights. The odd ticks go to the rounds that need the most.
fn can_light_rounds(plain: Schedule, top_ticks: Int) -> Bool {
  rounds = plain.passes.chunks(round_size(plain.wheel)).list()
  needs = rounds.map(round => {
    lit = round.filter(is_lit)
    Color.all.map(color => lit.count(pass => pass.window.color == color)).max() else 0
  })

  for rank, need in needs.sorted().reversed() {
    odd_tick = if rank < top_ticks % rounds.size { 1 } else { 0 }
    if top_ticks / rounds.size + odd_tick < need { return false }
  }

  top_ticks / 2 >= rounds.size
}

// Counts down to the longest unit that's within the percent and that the cycles can share.
fn expected_unit(given: Schedule, plain: Schedule, percent: Int) -> Int? {
  cycles = given.passes.size / cycle_size(given.wheel)
  steps = (1 << given.depth) - 1
  for unit in reverse 1..given.lit_ticks(255) * percent / 100 / steps + 1 {
    is_allowed = if given.is_staggered {
      can_light_rounds(plain, unit << (given.depth - 1))
    } else {
      unit % cycles == 0
    }

    if is_allowed { return unit }
  }

  none
}

fn is_shortened(after: [Pass], before: [Pass]) -> Bool {
  every i, pass in after {
    pass.flashes.all(
      flash => flash.ticks <= ticks_of(before[i..i + 1], pass.window.color, flash.bit)
    )
  }
}

// The longest unit at which a window has time for a plain pass.
fn room_of(window: Window, load_ticks: Int, depth: Int) -> Int {
  var unit = 0
  for step in reverse 0..32 {
    longer = unit + (1 << step)
    last_start =
      window.start + List.filled_by(depth - 1, i => max(longer << (i + 1), load_ticks)).sum()
    if last_start + longer <= window.end and last_start + load_ticks <= window.spoke_end {
      unit = longer
    }
  }

  unit
}

// Of the ways to share a cycle's light between a color's two segments that lengthen neither, the
// right one is the nearest to their exact shares. In a tie, it's the one that gives the first more.
fn expect_nearest_shares(dim: Schedule, given: Schedule, size: Int) {
  for color in Color.all {
    [first, second] = given.passes[..size].filter(pass => pass.window.color == color) else continue
    shares = dim.passes[..size].filter(pass => pass.window.color == color).map(pass => pass.unit)
    expect shares[0] <= first.unit and shares[1] <= second.unit

    rooms = [first, second].map(pass => room_of(pass.window, given.load_ticks, given.depth))
    excess = shares[0] * rooms.sum() - shares.sum() * rooms[0]
    if shares[0] < first.unit { expect (excess + rooms.sum()).abs() > excess.abs() }
    if shares[1] < second.unit { expect (excess - rooms.sum()).abs() >= excess.abs() }
  }
}

// Tries every rule of dimming. Returns the dimmed schedule, or the given one if it's refused.
pub fn dim_and_check(given: Schedule, percent: Int) -> Schedule {
  plain = Schedule.new(given.wheel, given.load_ticks)
  unit = expected_unit(given, plain, percent) else {
    expect given.dimmed(percent) fails DimError.too_low(percent)
    return given
  }

  dim = given.dimmed(percent)
  expect (dim.wheel, dim.load_ticks, dim.depth) == (given.wheel, given.load_ticks, given.depth)
  expect dim.unit == unit and 100 * dim.lit_ticks(255) <= percent * given.lit_ticks(255)
  expect percent < 100 or dim == given

  size = cycle_size(given.wheel)
  expect_prompt_flashes(dim)
  expect_gray_in_each(dim, size)
  if given.is_staggered {
    expect_gray_in_each(dim, round_size(given.wheel))
    for i, pass in plain.passes { expect not is_lit(pass) or is_lit(dim.passes[i]) }

    // Cycles may trade places only if the second plane loses less than a tick in each round.
    original = Schedule.staggered(given.wheel, given.load_ticks)
    if (original.unit - unit) << (dim.depth - 2) >= dim.passes.size / round_size(given.wheel) {
      expect is_shortened(dim.passes, original.passes)
    } else {
      for cycle in dim.passes.chunks(size) {
        expect original.passes.chunks(size).any(source => is_shortened(cycle, source))
      }
    }
  } else {
    units = dim.passes.map(pass => pass.unit)
    expect units == units[..size].repeat(units.size / size)
    expect dim.passes.all(pass => not is_lit(pass) or pass.flashes.size == dim.depth)
    expect given != plain or is_shortened(dim.passes, given.passes)
    for i, pass in given.passes { expect units[i] <= pass.unit + 1 }
    if percent < 100 { expect_nearest_shares(dim, given, size) }
  }

  dim
}
