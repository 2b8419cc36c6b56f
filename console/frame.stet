// One frame as the mirrors show it: a schedule, and the bitplanes for each of its passes.

part proofs/frame

import ./bitplanes { is_on, is_set, line_words, plane_in, plane_of, plane_words, transpose }
import ./color { Color }
import ./motion { Point }
import ./pass { Pass }
import ./picture { Side }
import ./planes { Bit, has_digit }
import ./scene {
  Scene, are_places_at, draw_row, is_row_unchanged, layered, layers_make_the_scene, places_at,
  unchanged_row_looks_the_same,
}
import ./schedule { Schedule }
import ./wheel { Ticks }

// How many lines one core draws at a time.
const batch_lines = 64

pub type SpriteMotion =
  | between_frames  // Sprites stay where they began for the whole frame, as in ordinary video.
  | between_colors  // Each pass shows them where they'd be in the middle of its light.

// `words` holds transposed lines, one after another, and `line_numbers[pass][y]` says which of them
// a row shows. Passes of one color share a line unless a sprite on it has moved. `scene` and
// `motion` are only for claims, and aren't stored.
pub type Frame {
  pub readonly schedule: Schedule,
  pub readonly width: Side,
  pub readonly height: Side,
  pub readonly scene: ProofOnly<Scene>,
  pub readonly motion: ProofOnly<SpriteMotion>,
  line_numbers: List<List<Size>>,
  words: List<u64>,
}
  claim @width == @scene.background.width and @height == @scene.background.height
  claim holds_scene(@words, @line_numbers, @schedule, @scene, @motion)

// Whether a mirror has to be lit in this color at this tick, going by the scene and the schedule.
pub spec fn Frame.sends(self, color: Color, x: Int, y: Int, tick: Int) -> Bool {
  any pass in @schedule.passes {
    pass.window.color == color and any flash in pass.flashes {
      flash.start <= tick < flash.start + flash.ticks and @wants(pass, flash.bit, x, y)
    }
  }
}

// Whether the pixel is on the screen, and the level that this pass shows there has this bit.
pub spec fn Frame.wants(self, pass: Pass, bit: Bit, x: Int, y: Int) -> Bool {
  tick = shown_tick(pass, @motion)
  level = @scene.level_at(tick, @schedule.wheel.frame_ticks, pass.window.color, x, y)
  0 <= x < @width and 0 <= y < @height and has_digit(level, bit)
}

pub spec fn shown_tick(pass: Pass, motion: SpriteMotion) -> Int {
  if motion is :between_frames { return 0 }
  pass.half_lit_tick()
}

// The scene, and where each of the passes has its sprites.
type Staging { passes: [Pass], scene: read Scene, places: List<List<Point>> }

fn Staging.stride(self) -> Size { line_words(@scene.background.width) }

// A row that has to be drawn and transposed for a pass.
data Line { pass_number: Size, y: Size }

pub fn Frame.new(take schedule: Schedule, scene: Scene, motion: SpriteMotion) -> Frame {
  claim identical(result.schedule, schedule)
  claim identical(result.scene, scene) and result.motion == motion

  (width, height) = (scene.background.width, scene.background.height)
  frame_ticks = schedule.wheel.frame_ticks
  places = schedule.passes.map(pass => places_at(scene, sprite_tick(pass, motion), frame_ticks))
  staging = Staging { passes: schedule.passes, scene, places }
  (lines, line_numbers) = plan_lines(staging)
  words = draw_lines(staging, lines)
  proof drawn_lines_hold_scene(words, line_numbers, schedule, motion, staging, lines)

  Frame {
    schedule,
    width,
    height,
    scene: proof_only(scene),
    motion: proof_only(motion),
    line_numbers,
    words,
  }
}

// Draws and transposes the lines, one after another.
fn draw_lines(staging: Staging, lines: [Line]) -> List<u64> {
  claim are_drawn(result, staging, lines, lines.size)

  stride = staging.stride()
  var words = List.filled(lines.size * stride, u64(0))
  words.parallel_chunks(batch_lines * stride, (start, edit batch) => {
    invariant are_drawn(words, staging, lines, min(start / stride, lines.size))

    spec before = words
    draw_batch(staging, lines[start / stride..], edit batch)
    proof drawn_lines_join(before, words, staging, lines, start / stride, batch.size / stride)
  })

  words
}

// Fills `batch` with as many of the lines as it has room for.
fn draw_batch(staging: Staging, lines: [Line], edit batch: [u64]) {
  claim are_drawn(batch, staging, lines, batch.size / staging.stride())

  stride = staging.stride()
  var levels = List.filled(staging.scene.background.width, u8(0))
  for i in 0..batch.size / stride {
    invariant are_drawn(batch, staging, lines, i)

    Line { pass_number, y } = lines[i]
    color = staging.passes[pass_number].window.color
    draw_row(staging.scene, staging.places[pass_number], color, y, edit levels)
    transpose(levels, edit batch.chunk(i, stride))
  }
}

// Whether a mirror is sending light to the screen at this tick.
pub fn Frame.is_lit(self, x: Int, y: Int, tick: Int) -> Bool {
  require 0 <= x < @width, 0 <= y < @height

  claim result == any color: Color { @sends(color, x, y, tick) }

  // No mirror is lit while a spoke passes.
  claim if result {
    every window in @schedule.wheel.windows { not (window.end <= tick < window.spoke_end) }
  }

  passes = @schedule.passes
  pass_number = passes.partition_point(pass => pass.window.spoke_end <= tick)
  pass = passes.get(pass_number) else return false
  flash = pass.flashes.first_where(flash => flash.start <= tick < flash.start + flash.ticks)
    else return false
  is_set(@plane(pass_number, flash.bit, y), x)
}

// Returns one row of one bitplane, for a pass that isn't dark.
internal fn Frame.plane(self, pass_number: Int, bit: Bit, y: Int) -> [u64] {
  claim result.size == plane_words(@width)
  claim if @schedule.passes.get(pass_number) is some(pass) and pass.is_lit() {
    every x: Int { is_on(result, x) == @wants(pass, bit, x, y) }
  }

  plane_of(@words.chunk(@line_numbers[pass_number][y], line_words(@width)), bit)
}

// Returns the moment whose sprite positions a pass shows.
fn sprite_tick(pass: Pass, motion: SpriteMotion) -> Ticks {
  claim not pass.is_lit() or result == shown_tick(pass, motion)

  if motion is :between_colors and pass.is_lit() { pass.middle() } else { 0 }
}

// Returns the lines to draw, and each pass's line for each row. A dark pass has none.
fn plan_lines(staging: Staging) -> (List<Line>, List<List<Size>>) {
  proved require staging.places.size == staging.passes.size
  proved require every each in staging.places { each.size == staging.scene.sprites.size }
  claim result.1.size == staging.passes.size
  claim every pass_number, pass in staging.passes {
    not pass.is_lit() or has_lines(staging, result.0, pass_number, result.1[pass_number])
  }

  Staging { passes, scene, places } = staging
  height = scene.background.height
  var lines = List<Line>(), line_numbers = List.filled(passes.size, List<Size>())
  for color_number, color in Color.all {
    var current = List<Size>.filled(height, 0), previous: Int? = none
    for pass_number, pass in passes {
      invariant every p, other in passes {
        is_done = Int(other.window.color) < color_number
          or (other.window.color == color and p < pass_number)
        if other.is_lit() and is_done { has_lines(staging, lines, p, line_numbers[p]) }
      }

      // `current` is right for the places of `previous`, so a row that's unchanged since then can
      // keep its line.
      invariant if previous is some(earlier) {
        0 <= earlier < pass_number
          and passes[earlier].window.color == color
          and has_lines(staging, lines, earlier, current)
      }

      if pass.window.color != color or not pass.is_lit() { continue }

      stale = match previous {
        some(earlier) => changed_rows(scene, places[earlier], places[pass_number])
        none => List.filled(height, true)
      }

      for y, is_stale in stale {
        invariant every row in 0..height {
          if row < y or not stale[row] {
            current[row] < lines.size and can_show(staging, lines[current[row]], pass_number, row)
          }
        }

        if is_stale {
          current[y] = lines.size
          lines.push(Line { pass_number, y })
        }
      }

      line_numbers[pass_number] = current
      previous = pass_number
    }
  }

  (lines, line_numbers)
}

// Returns whether each row has a sprite that moved from it, along it or onto it.
fn changed_rows(scene: Scene, before: [Point], after: [Point]) -> List<Bool> {
  proved require before.size == scene.sprites.size, after.size == before.size
  claim result.size == scene.background.height
  claim every y, is_changed in result { is_changed or is_row_unchanged(scene, before, after, y) }

  height = scene.background.height
  var changed = List.filled(height, false)
  for i, sprite in scene.sprites {
    if before[i] == after[i] { continue }
    for top in [before[i].y, after[i].y] {
      changed[top.clamp(0, height)..(top + sprite.picture.height).clamp(0, height)].fill(true)
    }
  }

  changed
}
