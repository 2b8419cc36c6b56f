// A fade dims a schedule again and again.

import colorwheel { Color, Schedule, Wheel }
import random
import ./measures { ticks_of }
import ./samples { odd_segments, segments_of, uneven_rounds }

fn faded(schedule: Schedule, steps: Int) -> Schedule {
  var fade = schedule
  for _ in 0..steps { fade = fade.dimmed(99) }
  fade
}

test "a fade leaves the top plane shared between a color's segments" {
  wheel = Wheel.new(segments_of([:red, :green, :blue, :green], 1875, 208), turns: 2)
  original = Schedule.staggered(wheel, 1000)
  fade = faded(original, 196)
  expect (original.depth, original.unit, fade.unit) == (2, 1083, 108)

  greens = fade.passes.filter(pass => pass.window.color == Color.green)
  expect greens.map(pass => ticks_of([pass], :green, 7)) == [53, 55, 53, 55]
  expect fade.passes == original.dimmed(10).passes
}

test "a fade leaves the low planes in their turns" {
  original = Schedule.staggered(Wheel.rgb(8325, 925, turns: 6), 1295)
  fade = faded(original, 127)
  expect (original.depth, original.unit, fade.unit) == (8, 193, 19)
  expect fade.passes == original.dimmed(10).passes
}

test "a staggered schedule has the same flashes at a unit, by whatever way it came" (seed: u32) {
  var rng = random.new(seed)
  longest = 2 << rng.below(12)
  segments = if each(false, true) {
    uneven_rounds(edit rng, longest)
  } else {
    odd_segments(edit rng, longest)
  }

  wheel = Wheel.new(segments, turns: 1 + rng.below(4))
  original = Schedule.staggered(wheel, rng.below(longest) >> rng.below(4)) catch _ { return }
  if not original.is_staggered { return }

  // Fades meet often, since each goes on until it's refused.
  var seen = Map<Int, Schedule>()
  for steepest in [10, 30, 90] {
    var fade = original
    loop {
      fade = fade.dimmed(99 - rng.below(steepest)) catch _ { break }
      expect seen.get_or_insert(fade.unit, fade) == fade
    }
  }
}
