import colorwheel { Color, DimError, Pass, Schedule, Segment, Wheel, Window }
import random
import ./measures { expect_gray_turns, expect_prompt_flashes, round_size, ticks_of, turn_size }
import ./samples { odd_segments, segments_of, uneven_rounds }

// Whether each round can have a tick of the second plane, and one of the top plane for each window
// that the plain schedule lights. The odd ticks go to the rounds that need the most.
fn can_light_rounds(plain: Schedule, top_ticks: Int) -> Bool {
  rounds = plain.passes.chunks(round_size(plain.wheel)).list()
  needs = rounds.map(round => {
    lit = round.filter(pass => pass.unit > 0)
    Color.all.map(color => lit.count(pass => pass.window.color == color)).max() else 0
  })

  for rank, need in needs.sorted().reversed() {
    odd_tick = if rank < top_ticks % rounds.size { 1 } else { 0 }
    if top_ticks / rounds.size + odd_tick < need { return false }
  }

  top_ticks / 2 >= rounds.size
}

// Counts down to the longest unit that's within the percent and that the turns can share.
fn expected_unit(given: Schedule, plain: Schedule, percent: Int) -> Int? {
  turns = given.passes.size / turn_size(given.wheel)
  steps = (1 << given.depth) - 1
  for unit in reverse 1..given.lit_ticks(255) * percent / 100 / steps + 1 {
    is_allowed = if given.is_staggered {
      can_light_rounds(plain, unit << (given.depth - 1))
    } else {
      unit % turns == 0
    }

    if is_allowed { return unit }
  }

  none
}

fn is_shortened(after: [Pass], before: [Pass]) -> Bool {
  every i, pass in after {
    pass.flashes.all(
      flash => flash.ticks <= ticks_of(before[i..i + 1], pass.window.color, flash.bit)
    )
  }
}

// The longest unit at which a window has time for a plain pass.
fn room_of(window: Window, load_ticks: Int, depth: Int) -> Int {
  var unit = 0
  for step in reverse 0..32 {
    longer = unit + (1 << step)
    last_start =
      window.start + List.filled_by(depth - 1, i => max(longer << (i + 1), load_ticks)).sum()
    if last_start + longer <= window.end and last_start + load_ticks <= window.spoke_end {
      unit = longer
    }
  }

  unit
}

// Of the ways to share a turn's light between a color's two segments that lengthen neither, the
// right one is the nearest to their exact shares. In a tie, it's the one that gives the first more.
fn expect_nearest_shares(dim: Schedule, given: Schedule, size: Int) {
  for color in Color.all {
    [first, second] = given.passes[..size].filter(pass => pass.window.color == color) else continue
    shares = dim.passes[..size].filter(pass => pass.window.color == color).map(pass => pass.unit)
    expect shares[0] <= first.unit and shares[1] <= second.unit

    rooms = [first, second].map(pass => room_of(pass.window, given.load_ticks, given.depth))
    excess = shares[0] * rooms.sum() - shares.sum() * rooms[0]
    if shares[0] < first.unit { expect (excess + rooms.sum()).abs() > excess.abs() }
    if shares[1] < second.unit { expect (excess - rooms.sum()).abs() >= excess.abs() }
  }
}

// Tries every rule of dimming. Returns the dimmed schedule, or the given one if it's refused.
fn dim_and_check(given: Schedule, percent: Int) -> Schedule {
  plain = Schedule.new(given.wheel, given.load_ticks)
  unit = expected_unit(given, plain, percent) else {
    expect given.dimmed(percent) fails DimError.too_low(percent)
    return given
  }

  dim = given.dimmed(percent)
  expect (dim.wheel, dim.load_ticks, dim.depth) == (given.wheel, given.load_ticks, given.depth)
  expect dim.unit == unit and 100 * dim.lit_ticks(255) <= percent * given.lit_ticks(255)
  expect percent < 100 or dim == given

  size = turn_size(given.wheel)
  expect_prompt_flashes(dim)
  expect_gray_turns(dim, size)
  if given.is_staggered {
    expect_gray_turns(dim, round_size(given.wheel))
    for i, pass in plain.passes { expect pass.unit == 0 or dim.passes[i].unit > 0 }

    // Turns may trade places only if the second plane loses less than a tick in each round.
    original = Schedule.staggered(given.wheel, given.load_ticks)
    if (original.unit - unit) << (dim.depth - 2) >= dim.passes.size / round_size(given.wheel) {
      expect is_shortened(dim.passes, original.passes)
    } else {
      for turn in dim.passes.chunks(size) {
        expect original.passes.chunks(size).any(source => is_shortened(turn, source))
      }
    }
  } else {
    units = dim.passes.map(pass => pass.unit)
    expect units == units[..size].repeat(units.size / size)
    expect dim.passes.all(pass => pass.flashes.is_empty() or pass.flashes.size == dim.depth)
    expect given != plain or is_shortened(dim.passes, given.passes)
    for i, pass in given.passes { expect units[i] <= pass.unit + 1 }
    if percent < 100 { expect_nearest_shares(dim, given, size) }
  }

  dim
}

fn both_schedules(wheel: Wheel, load_ticks: Int) -> List<Schedule> {
  plain = Schedule.new(wheel, load_ticks) catch _ { return [] }
  [plain, Schedule.staggered(wheel, load_ticks)]
}

test "odd wheels keep every rule, however often they're dimmed" (seed: u32) {
  var rng = random.new(seed)
  for _ in 0..4 {
    longest = 2 << rng.below(20)
    wheel = Wheel.new(odd_segments(edit rng, longest), turns: 1 + rng.below(1 << rng.below(6)))
    for schedule in both_schedules(wheel, rng.below(longest) >> rng.below(8)) {
      var dim = schedule
      for _ in 0..4 {
        dim = dim_and_check(dim, 100 - (rng.below(100) >> rng.below(5)))
      }
    }
  }
}

test "wheels whose rounds differ keep every rule, however often they're dimmed" (seed: u32) {
  var rng = random.new(seed)
  for _ in 0..4 {
    longest = 2 << rng.below(12)
    wheel = Wheel.new(uneven_rounds(edit rng, longest), turns: 1 + rng.below(1 << rng.below(4)))
    for schedule in both_schedules(wheel, rng.below(longest) >> rng.below(4)) {
      var dim = schedule
      for _ in 0..4 {
        dim = dim_and_check(dim, 100 - (rng.below(100) >> rng.below(7)))
      }
    }
  }
}

test "plain wheels with two segments of each color keep every rule, all through a fade" (
  seed: u32,
) {
  var rng = random.new(seed), colors = Color.all.repeat(2)
  rng.shuffle(edit colors)
  segments = colors.map(color => Segment { color, ticks: 1 + rng.below(6000), spoke_ticks: 350 })
  var dim = Schedule.new(Wheel.new(segments, turns: 1 + rng.below(3)), rng.below(100))
  for _ in 0..12 { dim = dim_and_check(dim, 99 - rng.below(40)) }
}

test "small wheels keep every rule, at every percent" {
  (ticks, load_ticks) = each((7, 2), (23, 7), (40, 10), (40, 19))
  more = each(0, 3)
  segments = segments_of(Color.all, ticks, 1) + segments_of([Color.green].repeat(more), ticks, 0)
  for schedule in both_schedules(Wheel.new(segments, turns: each(1, 2, 5, 12)), load_ticks) {
    for percent in 1..=100 { _ = dim_and_check(schedule, percent) }
  }
}

test "the longest frames keep every rule when they're dimmed" {
  turns = each(1, 5, 85)
  ticks = 0xffff_ffff / 3 / turns
  for load_ticks in [0, 1, ticks / 5, ticks / 3, ticks / 2, ticks] {
    for schedule in both_schedules(Wheel.rgb(ticks, 0, turns), load_ticks) {
      for percent in [1, 50, 99, 100] { _ = dim_and_check(schedule, percent) }
    }
  }
}

test "a slow fade doesn't bunch a plain schedule's light in one of a color's segments" {
  wheel =
    Wheel.new(segments_of([:red, :blue], 25_500, 0) + segments_of([Color.green].repeat(5), 5100, 0))
  var dim = Schedule.new(wheel, 0)
  while dim.unit > 1 {
    dim = dim_and_check(dim, 99)
    for count in 1..=5 {
      shown = dim.passes[2..2 + count].sum(pass => pass.unit)
      expect (5 * shown - count * dim.unit).abs() < 5
    }
  }
}
