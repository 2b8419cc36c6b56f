// Follows a frame's lines from their plan, through their drawing, to the scene that they show.

part of frame

// Whether each pass that isn't dark has a line for each row, with the bits that the scene has
// there.
spec fn holds_scene(
  words: [u64],
  line_numbers: [List<Size>],
  schedule: Schedule,
  scene: Scene,
  motion: SpriteMotion,
) -> Bool {
  line_numbers.size == schedule.passes.size and every p, pass in schedule.passes {
    if pass.is_lit() {
      line_numbers[p].size == scene.background.height and every y, number in line_numbers[p] {
        line = line_in(words, number, line_words(scene.background.width))
        holds_row(line, scene, shown_tick(pass, motion), schedule, pass.window.color, y)
      }
    }
  }
}

// Whether the line has the bits that row y has at this tick, and none past the last mirror.
spec fn holds_row(
  line: [u64],
  scene: Scene,
  tick: Int,
  schedule: Schedule,
  color: Color,
  y: Int,
) -> Bool {
  every bit: Bit {
    every x: Int {
      level = scene.level_at(tick, schedule.wheel.frame_ticks, color, x, y)
      is_on(plane_in(line, bit), x) == (0 <= x < scene.background.width and has_digit(level, bit))
    }
  }
}

spec fn line_in(words: [u64], number: Int, stride: Int) -> [u64] {
  start = number * stride
  if 0 <= start <= start + stride <= words.size { words[start..start + stride] } else { [] }
}

// Whether `numbers` gives the pass a line that it can show in each row.
spec fn has_lines(staging: Staging, lines: [Line], pass_number: Int, numbers: [Size]) -> Bool {
  numbers.size == staging.scene.background.height and every y, number in numbers {
    number < lines.size and can_show(staging, lines[number], pass_number, y)
  }
}

// Whether the line is row y in this pass's color, with its sprites where this pass has them.
spec fn can_show(staging: Staging, line: Line, pass_number: Int, y: Int) -> Bool {
  Staging { passes, scene, places } = staging
  line.y == y
    and line.pass_number <= pass_number < min(passes.size, places.size)
    and passes[line.pass_number].window.color == passes[pass_number].window.color
    and is_row_unchanged(scene, places[line.pass_number], places[pass_number], y)
}

// Whether `words` is that line, drawn and transposed.
spec fn is_drawn(words: [u64], staging: Staging, line: Line) -> Bool {
  opaque

  Staging { passes, scene, places } = staging
  line.pass_number < min(passes.size, places.size) and every bit: Bit {
    every x: Int {
      color = passes[line.pass_number].window.color
      level = layered(scene, places[line.pass_number], scene.sprites.size, color, x, line.y)
      is_on(plane_in(words, bit), x) == (0 <= x < scene.background.width and has_digit(level, bit))
    }
  }
}

spec fn are_drawn(words: [u64], staging: Staging, lines: [Line], count: Int) -> Bool {
  count <= lines.size and every number in 0..count {
    is_drawn(line_in(words, number, staging.stride()), staging, lines[number])
  }
}

// A batch of `count` lines carries on from the `first` that were drawn before it.
proof fn drawn_lines_join(
  before: [u64],
  words: [u64],
  staging: Staging,
  lines: [Line],
  first: Int,
  count: Int,
) {
  spec stride = staging.stride()
  spec start = first * stride
  spec end = start + count * stride

  require 0 <= first <= lines.size, count >= 0, end <= words.size, words.size == before.size
  require words[..start] == before[..start]
  require are_drawn(before, staging, lines, first)
  require are_drawn(words[start..end], staging, lines[first..], count)

  claim are_drawn(words, staging, lines, first + count)
}

proof fn drawn_lines_hold_scene(
  words: [u64],
  line_numbers: [List<Size>],
  schedule: Schedule,
  motion: SpriteMotion,
  staging: Staging,
  lines: [Line],
) {
  require staging.passes == schedule.passes, are_drawn(words, staging, lines, lines.size)
  require line_numbers.size == schedule.passes.size, staging.places.size == schedule.passes.size
  require every p, pass in schedule.passes {
    tick = shown_tick(pass, motion)
    if pass.is_lit() {
      has_lines(staging, lines, p, line_numbers[p])
        and are_places_at(staging.scene, staging.places[p], tick, schedule.wheel.frame_ticks)
    }
  }

  claim holds_scene(words, line_numbers, schedule, staging.scene, motion)

  prove every p, pass in schedule.passes {
    if pass.is_lit() {
      every y, number in line_numbers[p] {
        line = line_in(words, number, staging.stride())
        holds_row(line, staging.scene, shown_tick(pass, motion), schedule, pass.window.color, y)
      }
    }
  } by {
    tick = shown_tick(pass, motion)
    prove every y, number in line_numbers[p] {
      line = line_in(words, number, staging.stride())
      holds_row(line, staging.scene, tick, schedule, pass.window.color, y)
    } by {
      drawn = line_in(words, number, staging.stride())
      drawn_line_holds_row(drawn, staging, lines[number], p, tick, schedule)
    }
  }
}

// A line that was drawn for one pass is right for any other that shares it.
proof fn drawn_line_holds_row(
  words: [u64],
  staging: Staging,
  line: Line,
  p: Int,
  tick: Int,
  schedule: Schedule,
) {
  require is_drawn(words, staging, line), can_show(staging, line, p, line.y)
  require are_places_at(staging.scene, staging.places[p], tick, schedule.wheel.frame_ticks)
  claim holds_row(words, staging.scene, tick, schedule, staging.passes[p].window.color, line.y)

  Staging { passes, scene, places } = staging
  (color, frame_ticks) = (passes[p].window.color, schedule.wheel.frame_ticks)
  prove every x: Int {
    layered(scene, places[line.pass_number], scene.sprites.size, color, x, line.y)
      == scene.level_at(tick, frame_ticks, color, x, line.y)
  } by {
    unchanged_row_looks_the_same(scene, places[line.pass_number], places[p], color, x, line.y)
    layers_make_the_scene(scene, places[p], tick, frame_ticks, color, x, line.y)
  }
}

// During a flash, no other has a say in what a mirror sends.
pub proof fn only_one_flash_shows(frame: Frame, p: Size, f: Size, x: Int, y: Int, tick: Int) {
  require p < frame.schedule.passes.size, f < frame.schedule.passes[p].flashes.size

  spec pass = frame.schedule.passes[p]
  spec flash = pass.flashes[f]

  require flash.start <= tick < flash.start + flash.ticks

  claim frame.sends(pass.window.color, x, y, tick) == frame.wants(pass, flash.bit, x, y)
}
