import ../schedule { Schedule }
import /tests/samples { wheel_of }

// Each window's ticks for one plane of one color, once the schedule has this unit.
fn ticks_at(schedule: Schedule, unit: Ticks, color: Color, bit: Bit) -> List<Int> {
  var slots = schedule.passes.map(pass => Slot { window: pass.window })
  for i, pass in schedule.passes {
    for flash in pass.flashes { slots[i].ticks[flash.bit] = flash.ticks }
  }

  shorten(Draft { depth: schedule.depth, unit: schedule.unit, slots }, schedule.wheel, unit).slots
    .filter(slot => slot.window.color == color)
    .map(slot => Int(slot.ticks[bit]))
}

test "each plane is shortened in the turns that had it" {
  schedule = Schedule.staggered(Wheel.rgb(160, 50, turns: 2), 40)
  (color, bit) = (each(Color.all), each(0..8))
  before = schedule.passes
    .filter(pass => pass.window.color == color)
    .map(pass => pass.flashes.sum(flash => if flash.bit == bit { Int(flash.ticks) } else { 0 }))
  expect ticks_at(schedule, 4, color, bit) == before
  expect ticks_at(schedule, 1, color, bit) == before.map(ticks => ticks / 4)
}

test "a short window keeps a tick of the top plane" {
  wheel =
    wheel_of([(:green, 30), (:green, 900), (:green, 0), (:red, 900), (:blue, 900)], spoke_ticks: 0)
  var round = wheel.windows.map(window => Slot { window, ticks: [window.end - window.start; 8] })
  trim(edit round, 7, 4)
  trim(edit round, 6, 4)
  expect round.map(slot => slot.ticks[7]) == [1, 3, 0, 4, 4]
  expect round.map(slot => slot.ticks[6]) == [0, 4, 0, 4, 4]
}

test "cycles trade places only if one would need more than it had" {
  expect match_cycles([4, 5, 4, 5, 5], [4, 4, 4, 4, 5]) == [0, 1, 2, 3, 4]
  expect match_cycles([4, 5, 4, 5, 5], [4, 4, 5, 4, 5]) == [0, 2, 3, 1, 4]
}

test "no cycle needs more of either top plane than the one that it's made from had" {
  (depth, cycles) = (each(1..=4), each(1..=13))
  for old_unit in 1..=3 * cycles {
    for unit in 1..=old_unit {
      sources =
        match_cycles(top_two_ticks(depth, old_unit, cycles), top_two_ticks(depth, unit, cycles))
      expect Set.of(sources).size == cycles
      for cycle, source in sources {
        for place in max(depth - 2, 0)..depth {
          expect even_share(unit << place, cycle, cycles)
            <= even_share(old_unit << place, source, cycles)
        }
      }
    }
  }
}

test "an odd tick goes to a round that needs it, then to one that had it, and otherwise stays" {
  windows = wheel_of([(:red, 9), (:green, 9), (:green, 9), (:green, 9), (:blue, 9)], 0).windows

  // These are a round's ticks of the top plane, window by window.
  (crowded, long, short) = ([3, 1, 1, 1, 3], [3, 3, 0, 0, 3], [2, 2, 0, 0, 2])
  (rounds, placed) =
    each(([long, crowded], [2, 3]), ([short, long], [2, 3]), ([long, long], [3, 2]))

  cycle = List.filled_by(10, i => {
    Slot { window: windows[i % 5], ticks: [rounds[i / 5][i % 5]; 8] }
  })

  var shares = [3, 2]
  place_odd_ticks(edit shares, cycle, top_bit)
  expect shares == placed
}
