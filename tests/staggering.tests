// `Schedule.staggered`: the rules that it keeps, and what it gains.

import colorwheel { Color, NoTime, Schedule, Segment, Wheel }
import random
import ./measures { expect_gray_in_each, expect_prompt_flashes, is_lit, round_size, ticks_of }
import ./samples { demo_wheel, measured_wheel, odd_segments, segments_of, uneven_rounds, wheel_of }

// Tries every rule of a staggered schedule, on a wheel that has these segments.
fn expect_rules(segments: [Segment], turns: Int, load_ticks: Int) {
  wheel = Wheel.new(segments, turns)
  plain = Schedule.new(wheel, load_ticks) catch NoTime(refusal) {
    expect Schedule.staggered(wheel, load_ticks) fails NoTime { color: refusal.color }
    return
  }

  staggered = Schedule.staggered(wheel, load_ticks)
  expect (staggered.wheel, staggered.load_ticks) == (wheel, load_ticks)
  expect staggered.passes.map(pass => pass.window) == wheel.windows
  expect (staggered.depth, staggered.unit) > (plain.depth, plain.unit) or staggered == plain
  for i, pass in plain.passes { expect not is_lit(pass) or is_lit(staggered.passes[i]) }

  expect_prompt_flashes(staggered)
  expect_gray_in_each(staggered, segments.size)
  if staggered.is_staggered { expect_gray_in_each(staggered, round_size(wheel)) }
}

test "wheels whose rounds differ keep every rule" (seed: u32) {
  var rng = random.new(seed)
  for _ in 0..10 {
    longest = 2 << rng.below(20)
    segments = uneven_rounds(edit rng, longest)
    expect_rules(segments, 1 + rng.below(1 << rng.below(4)), rng.below(longest) >> rng.below(8))
  }
}

test "odd wheels keep every rule" (seed: u32) {
  var rng = random.new(seed)
  for _ in 0..10 {
    longest = 2 << rng.below(20)
    segments = odd_segments(edit rng, longest)
    turns = 1 + rng.below(1 << rng.below(6))
    load_ticks = rng.below(longest) >> rng.below(8)
    expect_rules(segments, turns, load_ticks)
    expect_rules(segments.repeat(2), turns, load_ticks)
  }
}

test "the smallest wheels keep every rule" {
  turns = each(1, 2, 3, 5, 9)
  for ticks in 1..12 {
    for load_ticks in 0..6 {
      rgb = segments_of(Color.all, ticks, 1)
      expect_rules(rgb, turns, load_ticks)
      expect_rules(rgb + segments_of([:red], 0, 3), turns, load_ticks)
      expect_rules(rgb + segments_of([:green, :green, :green], 3, 0), turns, load_ticks)
    }
  }
}

test "the longest frames keep every rule" {
  turns = each(1, 5, 85)
  ticks = 0xffff_ffff / 3 / turns
  for load_ticks in [0, 1, ticks / 5, ticks / 3, ticks / 2, ticks, 0xffff_ffff] {
    expect_rules(segments_of(Color.all, ticks, 0), turns, load_ticks)
  }
}

test "two turns gain a plane" {
  wheel = Wheel.rgb(40, 0, turns: 2)
  (plain, staggered) = (Schedule.new(wheel, 10), Schedule.staggered(wheel, 10))
  expect (plain.depth, plain.unit) == (4, 2)
  expect (staggered.depth, staggered.unit) == (5, 1)
  for pass in staggered.passes {
    expect [7, 6].map(bit => ticks_of([pass], pass.window.color, bit)) == [8, 4]
  }
}

test "a 6x wheel with slow loads keeps eight planes, and is brighter" {
  wheel = Wheel.rgb(8325, 925, turns: 6)
  (load_ticks, least_unit) = each((1000, 175), (2000, 144))
  staggered = Schedule.staggered(wheel, load_ticks)
  expect staggered.depth == 8 and staggered.unit >= least_unit
  expect staggered.lit_ticks(255) > Schedule.new(wheel, load_ticks).lit_ticks(255)
  expect (Schedule.new(wheel, 1000).unit, Schedule.new(wheel, 2000).depth) == (96, 4)
}

test "a wheel that repeats within a turn is planned as a shorter one" {
  doubled = Wheel.new(segments_of(Color.all.repeat(2), 8325, 925), turns: 3)
  expect Schedule.staggered(doubled, 2000).passes
    == Schedule.staggered(Wheel.rgb(8325, 925, turns: 6), 2000).passes
}

test "a fast wheel that's a tick from exact is staggered as well as the exact one" {
  schedule = Schedule.staggered(measured_wheel(8325, each(8325, 8326), 925, 3), 2000)
  expect (schedule.depth, schedule.unit) == (8, 152)
  expect_gray_in_each(schedule, 3)
}

test "a segment that the plain schedule leaves dark is lit, to keep its round gray" {
  wheel = measured_wheel(4000, 3000, 0, 1)
  (plain, staggered) = (Schedule.new(wheel, 1001), Schedule.staggered(wheel, 1001))
  expect (plain.depth, plain.passes[4].unit, staggered.depth) == (3, 0, 3)
  expect staggered.unit > plain.unit
  expect_gray_in_each(staggered, 3)
}

test "a round that has no time for a color leaves the schedule plain" {
  wheel = measured_wheel(8325, 0, 925, 3)
  expect Schedule.staggered(wheel, 2000) == Schedule.new(wheel, 2000)
}

test "a wheel with two greens keeps eight planes, and lights both" {
  wheel = Wheel.new(segments_of([:red, :green, :blue, :green], 6244, 693), turns: 6)
  staggered = Schedule.staggered(wheel, 2000)
  expect (Schedule.new(wheel, 2000).depth, staggered.depth) == (3, 8)
  expect staggered.passes.count(is_lit) == 24
}

test "no light is lost where there's no plane to gain" {
  slow = Schedule.staggered(Wheel.rgb(5200, 350), 30)
  expect (slow.depth, slow.unit) == (8, 20)
  fast = Schedule.staggered(Wheel.rgb(4163, 462, turns: 12), 2000)
  expect fast.depth == 2 and fast.unit >= 15_744
}

test "a wheel with no time for one plane is refused" {
  refusal = "{Schedule.staggered(Wheel.rgb(5, 0, turns: 2), 10).depth}" catch e { "{e}" }
  expect refusal == "the wheel is too fast for even one bitplane of red"
}

test "the demo's wheels keep eight planes and 80% of the frame, with any load up to 1,000" {
  wheel = demo_wheel(turns: each(2..=8))
  for load_ticks in 0..=1000 {
    staggered = Schedule.staggered(wheel, load_ticks)
    expect staggered.depth == 8 and 3 * staggered.lit_ticks(255) >= 166_500 * 80 / 100
  }
}

test "README.md's warnings about loads and staggering are true" {
  uneven = wheel_of([(:red, 5200), (:green, 2600), (:blue, 5200), (:green, 2000)], 350)
  expect [285, 286].map(load => is_lit(Schedule.new(uneven, load).passes[3])) == [true, false]

  rgb = Wheel.rgb(5200, 350)
  lit = [694, 693].map(load => 3 * Schedule.new(rgb, load).lit_ticks(255))
  expect lit.map(ticks => (100.0 * F64(ticks) / F64(rgb.frame_ticks)).to_fixed(0)) == ["48", "23"]

  two_greens = Wheel.new(segments_of([:red, :green, :blue, :green], 6244, 693), turns: 6)
  expect ticks_of(Schedule.new(two_greens, 3000).passes[3..4], :green, 6) > 0
  expect ticks_of(Schedule.staggered(two_greens, 3000).passes[3..4], :green, 6) == 0
}
