// One frame as the mirrors show it: a schedule, and the bitplanes for each of its passes.

import ./bitplanes { is_set, line_words, plane_of, transpose }
import ./color { Color }
import ./motion { Point }
import ./pass { Bit, Pass }
import ./picture { Side }
import ./scene { Scene, draw_row, is_row_unchanged, places_at }
import ./schedule { Schedule }
import ./wheel { Ticks }

// How many lines one core draws at a time.
const batch_lines = 64

pub type SpriteMotion =
  | between_frames  // Sprites stay where they began for the whole frame, as in ordinary video.
  | between_colors  // Each pass shows them where they'd be in the middle of its light.

// `words` holds transposed lines, one after another, and `line_numbers[pass][y]` says which of them
// a row shows. Passes of one color share a line unless a sprite on it has moved.
pub type Frame {
  pub readonly schedule: Schedule,
  pub readonly width: Side,
  pub readonly height: Side,
  line_numbers: List<List<Size>>,
  words: List<u64>,
}

// A row that has to be drawn and transposed for a pass.
data Line { pass_number: Size, y: Size }

pub fn Frame.new(take schedule: Schedule, scene: Scene, motion: SpriteMotion) -> Frame {
  (width, height) = (scene.background.width, scene.background.height)
  frame_ticks = schedule.wheel.frame_ticks
  places = schedule.passes.map(pass => places_at(scene, sprite_tick(pass, motion), frame_ticks))
  (lines, line_numbers) = plan_lines(schedule.passes, scene, places)

  stride = line_words(width)
  var words = List.filled(lines.size * stride, u64(0))
  words.parallel_chunks(batch_lines * stride, (start, edit batch) => {
    var levels = List.filled(width, u8(0))
    for i in 0..batch.size / stride {
      Line { pass_number, y } = lines[start / stride + i]
      color = schedule.passes[pass_number].window.color
      draw_row(scene, places[pass_number], color, y, edit levels)
      transpose(levels, edit batch.chunk(i, stride))
    }
  })

  Frame { schedule, width, height, line_numbers, words }
}

// Whether a mirror is sending light to the screen at this tick.
pub fn Frame.is_lit(self, x: Int, y: Int, tick: Int) -> Bool {
  require 0 <= x < @width, 0 <= y < @height

  // No mirror is lit while a spoke passes.
  claim if result {
    every window in @schedule.wheel.windows { not (window.end <= tick < window.spoke_end) }
  }

  passes = @schedule.passes
  pass_number = passes.partition_point(pass => pass.window.spoke_end <= tick)
  pass = passes.get(pass_number) else return false
  flash = pass.flashes.first_where(flash => flash.start <= tick < flash.start + flash.ticks)
    else return false
  is_set(@plane(pass_number, flash.bit, y), x)
}

// Returns one row of one bitplane, for a pass that isn't dark.
internal fn Frame.plane(self, pass_number: Int, bit: Bit, y: Int) -> [u64] {
  plane_of(@words.chunk(@line_numbers[pass_number][y], line_words(@width)), bit)
}

// Returns the moment whose sprite positions a pass shows.
fn sprite_tick(pass: Pass, motion: SpriteMotion) -> Ticks {
  if motion is :between_colors and pass.unit > 0 { pass.middle() } else { 0 }
}

// Returns the lines to draw, and each pass's line for each row. A dark pass has none.
fn plan_lines(
  passes: [Pass],
  scene: Scene,
  places: [List<Point>],
) -> (List<Line>, List<List<Size>>) {
  proved require places.size == passes.size
  proved require every each in places { each.size == scene.sprites.size }
  claim result.1.size == passes.size
  claim every pass_number, pass in passes {
    pass.unit == 0 or has_lines(passes, scene, places, result.0, pass_number, result.1[pass_number])
  }

  height = scene.background.height
  var lines = List<Line>(), line_numbers = List.filled(passes.size, List<Size>())
  for color_number, color in Color.all {
    invariant line_numbers.size == passes.size
    invariant every p, pass in passes {
      if pass.unit > 0 and Int(pass.window.color) < color_number {
        has_lines(passes, scene, places, lines, p, line_numbers[p])
      }
    }

    var current = List<Size>.filled(height, 0), previous: Int? = none
    for pass_number, pass in passes {
      invariant line_numbers.size == passes.size and current.size == height
      invariant every p, other in passes {
        is_done = Int(other.window.color) < color_number
          or (other.window.color == color and p < pass_number)
        if other.unit > 0 and is_done {
          has_lines(passes, scene, places, lines, p, line_numbers[p])
        }
      }

      invariant if previous is some(earlier) {
        0 <= earlier < pass_number
          and passes[earlier].window.color == color
          and has_lines(passes, scene, places, lines, earlier, current)
      }

      if pass.window.color != color or pass.unit == 0 { continue }

      stale = match previous {
        some(earlier) => changed_rows(scene, places[earlier], places[pass_number])
        none => List.filled(height, true)
      }

      spec planned = lines
      for y, is_stale in stale {
        invariant planned.is_prefix_of(lines) and current.size == height
        invariant every row in 0..height {
          if row < y or not stale[row] {
            current[row] < lines.size
              and can_show(passes, scene, places, lines[current[row]], pass_number, row)
          }
        }

        if is_stale {
          current[y] = lines.size
          lines.push(Line { pass_number, y })
        }
      }

      line_numbers[pass_number] = current
      previous = pass_number
    }
  }

  (lines, line_numbers)
}

// Returns whether each row has a sprite that moved from it, along it or onto it.
fn changed_rows(scene: Scene, before: [Point], after: [Point]) -> List<Bool> {
  proved require before.size == scene.sprites.size, after.size == before.size
  claim result.size == scene.background.height
  claim every y, is_changed in result { is_changed or is_row_unchanged(scene, before, after, y) }

  height = scene.background.height
  var changed = List.filled(height, false)
  for i, sprite in scene.sprites {
    if before[i] == after[i] { continue }
    for top in [before[i].y, after[i].y] {
      changed[top.clamp(0, height)..(top + sprite.picture.height).clamp(0, height)].fill(true)
    }
  }

  changed
}

// Whether `numbers` gives the pass a line that it can show in each row.
spec fn has_lines(
  passes: [Pass],
  scene: Scene,
  places: [List<Point>],
  lines: [Line],
  pass_number: Int,
  numbers: [Size],
) -> Bool {
  numbers.size == scene.background.height and every y, number in numbers {
    number < lines.size and can_show(passes, scene, places, lines[number], pass_number, y)
  }
}

// Whether the line is row y in this pass's color, with its sprites where this pass has them.
spec fn can_show(
  passes: [Pass],
  scene: Scene,
  places: [List<Point>],
  line: Line,
  pass_number: Int,
  y: Int,
) -> Bool {
  line.y == y
    and line.pass_number <= pass_number < min(passes.size, places.size)
    and passes[line.pass_number].window.color == passes[pass_number].window.color
    and is_row_unchanged(scene, places[line.pass_number], places[pass_number], y)
}
