// Measures schedules and views as a caller could, without the package's own helpers.

import colorwheel { Color, Exposure, Pass, Schedule, Wheel }

pub fn is_lit(pass: Pass) -> Bool { not pass.flashes.is_empty() }

pub fn ticks_of(passes: [Pass], color: Color, bit: Int) -> Int {
  var ticks = 0
  for pass in passes {
    for flash in pass.flashes {
      if pass.window.color == color and flash.bit == bit { ticks += flash.ticks }
    }
  }

  ticks
}

// The fewest segments after which the order of colors repeats.
pub fn round_size(wheel: Wheel) -> Int {
  colors = wheel.windows.map(window => window.color)
  var size = 1
  while colors[..size].repeat(colors.size / size) != colors { size += 1 }
  size
}

// The fewest segments after which the wheel repeats, lengths and all.
pub fn cycle_size(wheel: Wheel) -> Int {
  shapes = wheel.windows.map(window => {
    (window.color, window.end - window.start, window.spoke_end - window.end)
  })

  var size = 1
  while shapes[..size].repeat(shapes.size / size) != shapes { size += 1 }
  size
}

// Each round's ticks of one plane.
pub fn round_ticks(schedule: Schedule, bit: Int) -> List<Int> {
  schedule.passes.chunks(round_size(schedule.wheel)).map(round => ticks_of(round, :red, bit))
}

// The mean x of one color's light in row y.
pub fn center_of(seen: Exposure, color: Color, y: Int) -> F64 {
  ticks = List.filled_by(seen.width, x => seen.lit_ticks(x, y, color))
  F64(List.filled_by(seen.width, x => x * ticks[x]).sum()) / F64(ticks.sum())
}

pub fn expect_prompt_flashes(schedule: Schedule) {
  for pass in schedule.passes {
    expect Set.of(pass.flashes.map(flash => flash.bit)).size == pass.flashes.size
    expect pass.unit == (pass.flashes.map(flash => flash.ticks).min() else 0)
    var free_at: Int = pass.window.start
    for flash in pass.flashes {
      expect flash.start == free_at and flash.ticks >= 1
      expect flash.start + flash.ticks <= pass.window.end
      free_at += max(flash.ticks, schedule.load_ticks)
    }

    expect free_at <= pass.window.spoke_end
  }
}

// `size` is that of a turn, a cycle or a round.
pub fn expect_gray_in_each(schedule: Schedule, size: Int) {
  for bit in 0..8 {
    repeats = schedule.passes.chunks(size).list()
    red = repeats.map(repeat => ticks_of(repeat, :red, bit))
    expect repeats.map(repeat => ticks_of(repeat, :green, bit)) == red
    expect repeats.map(repeat => ticks_of(repeat, :blue, bit)) == red

    is_kept = bit >= 8 - schedule.depth
    expect red.sum() == if is_kept { schedule.unit << (bit + schedule.depth - 8) } else { 0 }
    if is_kept and bit >= 6 {
      least = red.min() else panic("no repeats")
      expect least >= 1 and red.all(ticks => ticks <= least + 1)
    }
  }
}
