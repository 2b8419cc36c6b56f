import ./drafts/slot { Slot }
import ./wheel { Segment }
import /tests/samples { segments_of }

// A wheel of two rounds. They're either two turns, or one turn whose last spoke is a tick longer.
// A test that calls this runs for both.
fn two_rounds(round: [Segment]) -> Wheel {
  var segments = round.repeat(2)
  segments[segments.size - 1].spoke_ticks += 1
  if each(false, true) { Wheel.new(segments) } else { Wheel.new(round, turns: 2) }
}

test "the check on staggered schedules refuses each kind of wrong answer" {
  wheel = two_rounds(segments_of(Color.all, 40, 0))
  plain = Schedule.new(wheel, 0).passes

  // These are each window's ticks for bits 7, 6 and 5.
  (first, second, is_right) = each(
    ([[4, 2, 2]; 3], [[4, 2, 0]; 3], true),
    ([[4, 2, 2]; 3], [[4, 2, 1]; 3], false),  // A plane has too much light.
    ([[4, 2, 2], [4, 2, 2], [4, 2, 0]], [[4, 2, 0], [4, 2, 0], [4, 2, 2]], false),  // Blue is late.
    ([[5, 2, 2]; 3], [[3, 2, 0]; 3], false),  // The top plane is uneven.
    ([[4, 4, 2]; 3], [[4, 0, 0]; 3], false),  // The second plane sits out a turn.
  )

  passes = List.filled_by(6, i => {
    [top, next, last] = [first, second][i / 3][i % 3]
    Slot { window: wheel.windows[i], ticks: [0, 0, 0, 0, 0, last, next, top] }.lay_out(0)
  })

  expect keeps_rules(passes, plain, wheel, depth: 3, unit: 2) == is_right
}

test "the check refuses a lit segment that goes dark, and a top plane that misses a turn" {
  wheel = two_rounds(segments_of([:red, :green, :blue, :green], 255, 5))
  plain = Schedule.new(wheel, 0).passes

  // These are the unit, and each window's ticks for bits 7 and 6.
  (unit, top, next, is_right) = each(
    (2, [2, 1, 2, 1, 2, 1, 2, 1], [1, 1, 1, 0, 1, 0, 1, 1], true),
    (2, [2, 2, 2, 0, 2, 1, 2, 1], [1, 1, 1, 0, 1, 0, 1, 1], false),  // A green goes dark.
    (1, [1, 1, 1, 0, 1, 1, 1, 0], [0, 0, 0, 0, 1, 0, 1, 1], false),  // So does bit 6, for a turn.
  )

  passes = List.filled_by(8, i => {
    Slot { window: wheel.windows[i], ticks: [0, 0, 0, 0, 0, 0, next[i], top[i]] }.lay_out(0)
  })

  expect keeps_rules(passes, plain, wheel, depth: 2, unit: unit) == is_right
  expect check_cycles(passes, cycle_size: 4, bit: 6, ticks: unit) == (unit == 2)
}

test "a running total is asked of cycles, and not of the rounds within one" {
  wheel = two_rounds(segments_of(Color.all, 40, 0))

  // The odd tick comes in the first round, where it runs ahead of the total.
  passes = List.filled_by(6, i => {
    Slot { window: wheel.windows[i], ticks: [0, 0, 0, 0, 0, 0, 0, [3, 2][i / 3]] }.lay_out(0)
  })

  plain = Schedule.new(wheel, 0).passes
  expect keeps_rules(passes, plain, wheel, depth: 1, unit: 5) == (wheel.cycle_size() == 6)
}
