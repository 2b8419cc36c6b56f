// `Schedule.dimmed`: first some examples, and then many wheels against dimming_model.tests.

import colorwheel {
  Color, DimError, Eye, Frame, Picture, Rgb, Scene, Schedule, Segment, Sprite, Velocity, Wheel,
}
import random
import ./dimming_model { dim_and_check }
import ./measures { expect_gray_in_each, round_ticks, ticks_of }
import ./samples {
  gray, measured_wheel, odd_segments, segments_of, still_view, uneven_rounds, wheel_of,
}

fn slow_schedule() -> Schedule { Schedule.new(Wheel.rgb(5200, 350), 30) }

fn fast_schedule() -> Schedule { Schedule.new(Wheel.rgb(8325, 925, turns: 6), 1000) }

fn still_ticks(schedule: Schedule, shade: Rgb) -> List<Int> {
  seen = still_view(schedule, Picture.filled(1, 1, shade))
  Color.all.map(color => seen.lit_ticks(0, 0, color))
}

fn refusal(schedule: Schedule, percent: Int) -> Text {
  "{schedule.dimmed(percent).unit}" catch e { "{e}" }
}

test "at half the light, each flash is half as long and starts as soon as it can" {
  original = slow_schedule()
  half = original.dimmed(50)
  expect (half.depth, half.unit, original.unit) == (8, 10, 20)

  red = half.passes[0].flashes
  expect red.map(flash => flash.ticks) == [1280, 640, 320, 160, 80, 40, 20, 10]
  expect red.map(flash => flash.start) == [0, 1280, 1920, 2240, 2400, 2480, 2520, 2550]
  expect half.passes[1].flashes[0].start == 5550
  expect still_ticks(half, Rgb(255, 128, 1)) == [2550, 1280, 10]
  expect half.lit_ticks(128) == 1280
}

test "at a twentieth of the light, a still eye gets back a whole ramp" {
  dim = slow_schedule().dimmed(5)
  expect (dim.depth, dim.unit) == (8, 1)

  ramp = Picture.filled_by(256, 1, (x, _) => gray(x))
  seen = still_view(dim, ramp)
  for x in 0..256 {
    expect Color.all.all(color => seen.lit_ticks(x, 0, color) == x)
  }

  expect seen.picture() == ramp
}

test "half of a half is a quarter" {
  twice = slow_schedule().dimmed(50).dimmed(50)
  expect twice.unit == 5
  expect twice == slow_schedule().dimmed(25)
}

test "flashes that are dimmed to less than a load wait for it" {
  quarter = fast_schedule().dimmed(25)
  expect (fast_schedule().unit, quarter.depth, quarter.unit) == (96, 8, 24)
  for pass in quarter.passes {
    expect pass.flashes.map(flash => flash.ticks) == [512, 256, 128, 64, 32, 16, 8, 4]
    for i, flash in pass.flashes { expect flash.start == pass.window.start + 1000 * i }
  }
}

test "a staggered schedule keeps the planes that it gained" {
  staggered = Schedule.staggered(Wheel.rgb(160, 50, turns: 2), 40)
  half = staggered.dimmed(50)
  expect (staggered.depth, staggered.unit, half.depth, half.unit) == (6, 4, 6, 2)
  for pass in half.passes {
    expect [7, 6].map(bit => ticks_of([pass], pass.window.color, bit)) == [32, 16]
  }

  expect still_ticks(half, Rgb(255, 200, 7)) == [126, 100, 2]
  expect staggered.dimmed(100) == staggered
}

test "a dot that moves between colors is shown earlier, as the light is" {
  (percent, places) = each((100, [102, 324, 546]), (50, [51, 273, 495]))
  dot = Sprite {
    picture: Picture.filled(1, 1, gray(255)),
    x: 0,
    y: 0,
    velocity: Velocity { x: 666 },
  }

  scene = Scene { background: Picture.filled(666, 1, gray(0)), sprites: [dot] }
  seen = Eye.still.watch(Frame.new(slow_schedule().dimmed(percent), scene, :between_colors))
  for color in Color.all {
    for x in 0..666 {
      expect (seen.lit_ticks(x, 0, color) > 0) == (x == places[Int(color)])
    }
  }
}

test "a percent outside 1 to 100 is refused" {
  percent = each(0, 101, -5, Int.min_value(), Int.max_value())
  expect slow_schedule().dimmed(percent) fails DimError.out_of_range(percent)
  expect refusal(slow_schedule(), percent) == "{percent} percent isn't from 1 to 100"
}

test "a percent that would cost a plane is refused" {
  expect slow_schedule().dimmed(4) fails DimError.too_low(4)
  expect refusal(slow_schedule(), 4) == "4 percent is too low for this schedule"
}

test "a plain schedule dims by a tick in every turn, and a staggered one by a tick in the frame" {
  expect [13, 12, 10, 7].map(percent => fast_schedule().dimmed(percent).unit) == [12, 6, 6, 6]
  expect fast_schedule().dimmed(6) fails DimError.too_low(6)

  staggered = Schedule.staggered(fast_schedule().wheel, 1000)
  expect [100, 10, 1].map(percent => staggered.dimmed(percent).unit) == [195, 19, 1]
}

test "a staggered schedule isn't dimmed so far that its second plane would miss a turn" {
  staggered = Schedule.staggered(Wheel.rgb(1000, 0, turns: 100), 100)
  expect staggered.dimmed(1).unit == 3
  expect staggered.dimmed(1).dimmed(67).unit == 2
  expect staggered.dimmed(1).dimmed(66) fails DimError.too_low(66)
}

test "a wheel that repeats within a turn is dimmed as a shorter one" {
  doubled = Wheel.new(segments_of(Color.all.repeat(2), 8325, 925), turns: 3)
  expect Schedule.new(doubled, 1000).dimmed(10) == fast_schedule().dimmed(10)
}

test "where staggering gains nothing, the schedule is dimmed as the plain one" {
  wheel = Wheel.rgb(16_650, 1850, turns: 3)
  schedule = Schedule.staggered(wheel, 30)
  expect schedule == Schedule.new(wheel, 30) and (schedule.depth, schedule.unit) == (8, 195)
  expect [50, 2].map(percent => schedule.dimmed(percent).unit) == [96, 3]
  expect schedule.dimmed(1) fails DimError.too_low(1)
}

fn two_greens(red_and_blue: Int, first: Int, second: Int, turns: Int = 1) -> Schedule {
  lengths: List<(Color, Int)> = [
    (:red, red_and_blue),
    (:green, first),
    (:blue, red_and_blue),
    (:green, second),
  ]
  Schedule.new(wheel_of(lengths, 350, turns), 30)
}

fn green_units(schedule: Schedule) -> List<Int> {
  schedule.passes.filter(pass => pass.window.color == Color.green).map(pass => Int(pass.unit))
}

test "each of two segments gets the nearest tick to its share, and a tie goes to the first" {
  schedule = two_greens(5200, 600, 4700)
  expect [100, 75, 55, 25, 10, 5].map(percent => green_units(schedule.dimmed(percent)))
    == [[2, 18], [2, 13], [1, 10], [1, 4], [0, 2], [0, 1]]
}

test "one of two segments doesn't get the nearest tick if that would lengthen its flashes" {
  schedule = two_greens(4400, 400, 4700)
  expect schedule.unit == 17 and green_units(schedule) == [0, 17]
  expect green_units(schedule.dimmed(90)) == [0, 15]
}

test "two segments get the same shares in every turn" {
  schedule = two_greens(5200, 600, 4700, turns: 2)
  expect schedule.unit == 40
  expect green_units(schedule.dimmed(50)) == [1, 9, 1, 9]
  expect green_units(schedule.dimmed(5)) == [0, 1, 0, 1]
  expect schedule.dimmed(4) fails DimError.too_low(4)
}

test "the shares of three segments are rounded toward what they had" {
  wheel =
    wheel_of([(:red, 5200), (:green, 1000), (:blue, 5200), (:green, 2000), (:green, 2700)], 350)
  schedule = Schedule.new(wheel, 30)
  expect [100, 50, 25].map(percent => green_units(schedule.dimmed(percent)))
    == [[3, 7, 10], [2, 3, 5], [1, 2, 2]]
}

// Each window's ticks of one plane of one color.
fn window_ticks(schedule: Schedule, color: Color, bit: Int) -> List<Int> {
  schedule.passes
    .filter(pass => pass.window.color == color)
    .map(pass => ticks_of([pass], color, bit))
}

test "a low plane is shortened in the turns that had it" {
  schedule = Schedule.staggered(Wheel.rgb(12_488, 1387, turns: 4), 2500)
  (half, color) = (schedule.dimmed(50), each(Color.all))
  expect window_ticks(schedule, color, 5) == [0, 2785, 0, 2879]
  expect half.unit == 88 and window_ticks(half, color, 5) == [0, 1384, 0, 1432]
}

test "turns trade places in a slight dimming, to keep the top two planes even" {
  schedule = Schedule.staggered(Wheel.rgb(20, 0, turns: 6), 7)
  (dim, color) = (schedule.dimmed(99), each(Color.all))
  expect (schedule.depth, schedule.unit, dim.unit) == (2, 39, 38)
  expect window_ticks(schedule, color, 7) == [13; 6]
  expect window_ticks(schedule, color, 6) == [6, 7, 6, 7, 6, 7]
  expect window_ticks(dim, color, 7) == [12, 13, 13, 12, 13, 13]
  expect window_ticks(dim, color, 6) == [6, 6, 7, 6, 6, 7]
}

test "a wheel that's a tick from exact keeps its rounds gray at half the light" {
  schedule = Schedule.staggered(measured_wheel(2500, each(2499..=2501), 278, 1), 30)
  half = schedule.dimmed(50)
  expect (schedule.depth, schedule.unit, half.unit) == (8, 19, 9)
  expect_gray_in_each(half, 3)
}

test "slight dimming puts no odd tick in a round that lacked it" {
  var segments = segments_of(Color.all.repeat(6), 50, 5)
  segments[0].spoke_ticks += 1
  schedule = Schedule.staggered(Wheel.new(segments), 20)
  expect (schedule.depth, schedule.unit) == (2, 99)
  expect round_ticks(schedule, 6) == [16, 17, 16, 17, 16, 17]
  expect round_ticks(schedule.dimmed(99), 6) == [16, 17, 16, 16, 16, 17]
}

// A staggered schedule that has faded to a unit of 2. Every other round has three greens to light,
// and the rest have two.
fn crowded_rounds_at_unit_2(turns: Int) -> Schedule {
  round = segments_of([:red, :blue], 120, 50) + segments_of([:green, :green, :green], 70, 50)
  var segments = round.repeat(2)
  segments[9].ticks = 0
  var schedule = Schedule.staggered(Wheel.new(segments, turns), 50)
  while schedule.unit > 2 { schedule = schedule.dimmed(99) }
  schedule
}

test "the odd ticks of the top plane go to the rounds that have the most to light" {
  dimmest = crowded_rounds_at_unit_2(25).dimmed(50)
  expect (dimmest.depth, dimmest.unit) == (8, 1)
  expect round_ticks(dimmest, 7).chunks(2).all(turn => turn[0] == 3 and 2 <= turn[1] <= 3)

  // This would take 130 ticks of the top plane, which has 128.
  expect crowded_rounds_at_unit_2(26).dimmed(50) fails DimError.too_low(50)
}

// A fade dims a schedule again and again.
fn faded(schedule: Schedule, steps: Int) -> Schedule {
  var fade = schedule
  for _ in 0..steps { fade = fade.dimmed(99) }
  fade
}

test "a fade leaves the top plane shared between a color's segments" {
  wheel = Wheel.new(segments_of([:red, :green, :blue, :green], 1875, 208), turns: 2)
  original = Schedule.staggered(wheel, 1000)
  fade = faded(original, 196)
  expect (original.depth, original.unit, fade.unit) == (2, 1083, 108)

  expect window_ticks(fade, :green, 7) == [53, 55, 53, 55]
  expect fade.passes == original.dimmed(10).passes
}

test "a fade leaves the low planes in their turns" {
  original = Schedule.staggered(Wheel.rgb(8325, 925, turns: 6), 1295)
  fade = faded(original, 127)
  expect (original.depth, original.unit, fade.unit) == (8, 193, 19)
  expect fade.passes == original.dimmed(10).passes
}

test "a staggered schedule has the same flashes at a unit, by whatever way it came" (seed: u32) {
  var rng = random.new(seed)
  longest = 2 << rng.below(12)
  segments = if each(false, true) {
    uneven_rounds(edit rng, longest)
  } else {
    odd_segments(edit rng, longest)
  }

  wheel = Wheel.new(segments, turns: 1 + rng.below(4))
  original = Schedule.staggered(wheel, rng.below(longest) >> rng.below(4)) catch _ { return }
  if not original.is_staggered { return }

  // Fades meet often, since each goes on until it's refused.
  var seen = Map<Int, Schedule>()
  for steepest in [10, 30, 90] {
    var fade = original
    loop {
      fade = fade.dimmed(99 - rng.below(steepest)) catch _ { break }
      expect seen.get_or_insert(fade.unit, fade) == fade
    }
  }
}

fn both_schedules(wheel: Wheel, load_ticks: Int) -> List<Schedule> {
  plain = Schedule.new(wheel, load_ticks) catch _ { return [] }
  [plain, Schedule.staggered(wheel, load_ticks)]
}

test "odd wheels keep every rule, however often they're dimmed" (seed: u32) {
  var rng = random.new(seed)
  for _ in 0..4 {
    longest = 2 << rng.below(20)
    wheel = Wheel.new(odd_segments(edit rng, longest), turns: 1 + rng.below(1 << rng.below(6)))
    for schedule in both_schedules(wheel, rng.below(longest) >> rng.below(8)) {
      var dim = schedule
      for _ in 0..4 {
        dim = dim_and_check(dim, 100 - (rng.below(100) >> rng.below(5)))
      }
    }
  }
}

test "wheels whose rounds differ keep every rule, however often they're dimmed" (seed: u32) {
  var rng = random.new(seed)
  for _ in 0..4 {
    longest = 2 << rng.below(12)
    wheel = Wheel.new(uneven_rounds(edit rng, longest), turns: 1 + rng.below(1 << rng.below(4)))
    for schedule in both_schedules(wheel, rng.below(longest) >> rng.below(4)) {
      var dim = schedule
      for _ in 0..4 {
        dim = dim_and_check(dim, 100 - (rng.below(100) >> rng.below(7)))
      }
    }
  }
}

test "plain wheels with two segments of each color keep every rule, all through a fade" (
  seed: u32,
) {
  var rng = random.new(seed), colors = Color.all.repeat(2)
  rng.shuffle(edit colors)
  segments = colors.map(color => Segment { color, ticks: 1 + rng.below(6000), spoke_ticks: 350 })
  var dim = Schedule.new(Wheel.new(segments, turns: 1 + rng.below(3)), rng.below(100))
  for _ in 0..12 { dim = dim_and_check(dim, 99 - rng.below(40)) }
}

test "small wheels keep every rule, at every percent" {
  (ticks, load_ticks) = each((7, 2), (23, 7), (40, 10), (40, 19))
  more = each(0, 3)
  segments = segments_of(Color.all, ticks, 1) + segments_of([Color.green].repeat(more), ticks, 0)
  for schedule in both_schedules(Wheel.new(segments, turns: each(1, 2, 5, 12)), load_ticks) {
    for percent in 1..=100 { _ = dim_and_check(schedule, percent) }
  }
}

test "the longest frames keep every rule when they're dimmed" {
  turns = each(1, 5, 85)
  ticks = 0xffff_ffff / 3 / turns
  for load_ticks in [0, 1, ticks / 5, ticks / 3, ticks / 2, ticks] {
    for schedule in both_schedules(Wheel.rgb(ticks, 0, turns), load_ticks) {
      for percent in [1, 50, 99, 100] { _ = dim_and_check(schedule, percent) }
    }
  }
}

test "a slow fade doesn't bunch a plain schedule's light in one of a color's segments" {
  wheel =
    Wheel.new(segments_of([:red, :blue], 25_500, 0) + segments_of([Color.green].repeat(5), 5100, 0))
  var dim = Schedule.new(wheel, 0)
  while dim.unit > 1 {
    dim = dim_and_check(dim, 99)
    for count in 1..=5 {
      shown = dim.passes[2..2 + count].sum(pass => pass.unit)
      expect (5 * shown - count * dim.unit).abs() < 5
    }
  }
}
