import colorwheel {
  Color, DimError, Exposure, Eye, Frame, Picture, Rgb, Scene, Schedule, Sprite, Velocity, Wheel,
}
import ./measures { ticks_of }
import ./samples { gray, segments_of, still_view }

fn slow_schedule() -> Schedule { Schedule.new(Wheel.rgb(5200, 350), 30) }

fn fast_schedule() -> Schedule { Schedule.new(Wheel.rgb(8325, 925, turns: 6), 1000) }

fn still_ticks(schedule: Schedule, shade: Rgb) -> List<Int> {
  seen = still_view(schedule, Picture.filled(1, 1, shade))
  Color.all.map(color => seen.lit_ticks(0, 0, color))
}

fn refusal(schedule: Schedule, percent: Int) -> Text {
  "{schedule.dimmed(percent).unit}" catch e { "{e}" }
}

test "at half the light, each flash is half as long and starts as soon as it can" {
  original = slow_schedule()
  half = original.dimmed(50)
  expect (half.depth, half.unit, original.unit) == (8, 10, 20)

  red = half.passes[0].flashes
  expect red.map(flash => flash.ticks) == [1280, 640, 320, 160, 80, 40, 20, 10]
  expect red.map(flash => flash.start) == [0, 1280, 1920, 2240, 2400, 2480, 2520, 2550]
  expect half.passes[1].flashes[0].start == 5550
  expect still_ticks(half, Rgb(255, 128, 1)) == [2550, 1280, 10]
  expect half.lit_ticks(128) == 1280
}

test "at a twentieth of the light, a still eye gets back a whole ramp" {
  dim = slow_schedule().dimmed(5)
  expect (dim.depth, dim.unit) == (8, 1)

  ramp = Picture.filled_by(256, 1, (x, _) => gray(x))
  seen = still_view(dim, ramp)
  for x in 0..256 {
    expect Color.all.all(color => seen.lit_ticks(x, 0, color) == x)
  }

  expect seen.picture() == ramp
}

test "half of a half is a quarter" {
  twice = slow_schedule().dimmed(50).dimmed(50)
  expect twice.unit == 5
  expect twice == slow_schedule().dimmed(25)
}

test "flashes that are dimmed to less than a load wait for it" {
  quarter = fast_schedule().dimmed(25)
  expect (fast_schedule().unit, quarter.depth, quarter.unit) == (96, 8, 24)
  for pass in quarter.passes {
    expect pass.flashes.map(flash => flash.ticks) == [512, 256, 128, 64, 32, 16, 8, 4]
    for i, flash in pass.flashes { expect flash.start == pass.window.start + 1000 * i }
  }
}

test "a staggered schedule keeps the planes that it gained" {
  staggered = Schedule.staggered(Wheel.rgb(160, 50, turns: 2), 40)
  half = staggered.dimmed(50)
  expect (staggered.depth, staggered.unit, half.depth, half.unit) == (6, 4, 6, 2)
  for pass in half.passes {
    expect [7, 6].map(bit => ticks_of([pass], pass.window.color, bit)) == [32, 16]
  }

  expect still_ticks(half, Rgb(255, 200, 7)) == [126, 100, 2]
  expect staggered.dimmed(100) == staggered
}

test "a dot that moves between colors is shown earlier, as the light is" {
  (percent, places) = each((100, [102, 324, 546]), (50, [51, 273, 495]))
  dot = Sprite {
    picture: Picture.filled(1, 1, gray(255)),
    x: 0,
    y: 0,
    velocity: Velocity { x: 666 },
  }

  scene = Scene { background: Picture.filled(666, 1, gray(0)), sprites: [dot] }
  seen = Eye.still.watch(Frame.new(slow_schedule().dimmed(percent), scene, :between_colors))
  for color in Color.all {
    for x in 0..666 {
      expect (seen.lit_ticks(x, 0, color) > 0) == (x == places[Int(color)])
    }
  }
}

test "a percent outside 1 to 100 is refused" {
  percent = each(0, 101, -5, Int.min_value(), Int.max_value())
  expect slow_schedule().dimmed(percent) fails DimError.out_of_range(percent)
  expect refusal(slow_schedule(), percent) == "{percent} percent isn't from 1 to 100"
}

test "a percent that would cost a plane is refused" {
  expect slow_schedule().dimmed(4) fails DimError.too_low(4)
  expect refusal(slow_schedule(), 4) == "4 percent is too low for this schedule"
}

test "a plain schedule dims by a tick in every turn, and a staggered one by a tick in the frame" {
  expect [13, 12, 10, 7].map(percent => fast_schedule().dimmed(percent).unit) == [12, 6, 6, 6]
  expect fast_schedule().dimmed(6) fails DimError.too_low(6)

  staggered = Schedule.staggered(fast_schedule().wheel, 1000)
  expect [100, 10, 1].map(percent => staggered.dimmed(percent).unit) == [195, 19, 1]
}

test "a staggered schedule isn't dimmed so far that its second plane would miss a turn" {
  staggered = Schedule.staggered(Wheel.rgb(1000, 0, turns: 100), 100)
  expect staggered.dimmed(1).unit == 3
  expect staggered.dimmed(1).dimmed(67).unit == 2
  expect staggered.dimmed(1).dimmed(66) fails DimError.too_low(66)
}

test "a wheel that repeats within a turn is dimmed as a shorter one" {
  doubled = Wheel.new(segments_of(Color.all.repeat(2), 8325, 925), turns: 3)
  expect Schedule.new(doubled, 1000).dimmed(10) == fast_schedule().dimmed(10)
}
