import random
import /tests/model { fits_somehow }

fn red_slot(ticks: Ticks, spoke_ticks: Ticks) -> Slot {
  end = 100 + ticks
  Slot { window: Window { color: :red, start: 100, end, spoke_end: end + spoke_ticks } }
}

test "the longest flash goes first, whichever plane it shows" {
  slot = Slot { ..red_slot(27, 5), ticks: [0, 1, 0, 12, 0, 0, 4, 4] }
  pass = slot.lay_out(5)
  expect pass.unit == 1
  expect pass.flashes == [
    Flash { bit: 3, start: 100, ticks: 12 },
    Flash { bit: 7, start: 112, ticks: 4 },
    Flash { bit: 6, start: 117, ticks: 4 },
    Flash { bit: 1, start: 122, ticks: 1 },
  ]
}

test "a slot with no planes stays dark" {
  slot = red_slot(27, 5)
  expect slot.lay_out(5) == Pass { window: slot.window, unit: 0, flashes: [] }
}

test "a flash fits in some order exactly when there's room for it" (seed: u32) {
  var rng = random.new(seed), slot = red_slot(rng.below(50), rng.below(12))
  load_ticks = rng.below(14)
  var lengths = List<Int>()
  for bit in 0..4 {
    room = slot.room(load_ticks)
    for ticks in 1..=50 {
      expect fits_somehow(slot.window, load_ticks, lengths + [ticks], 100) == (ticks <= room)
    }

    if room == 0 { break }
    ticks = if rng.chance(0.3) { room } else { 1 + rng.below(min(room, 16)) }
    slot.ticks[bit] = ticks
    lengths.push(ticks)
    expect slot.lay_out(load_ticks).flashes.size == lengths.size
  }
}
