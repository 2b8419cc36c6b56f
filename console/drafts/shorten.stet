// Shortens a staggered schedule's flashes to a smaller unit. Flashes that fitted in a window still
// do when they're shorter, so this needs no search.

import ../color { Color }
import ../planes { Bit, Depth, is_in_top_two, level_bits, lowest_bit, top_bit }
import ../wheel { Ticks, Wheel }
import ./draft { Draft }
import ./shares { divide, even_share }
import ./slot { Slot, red_ticks }

// `unit` is at most the draft's, and is one that `Schedule.dimmed` allows.
pub fn shorten(draft: Draft, wheel: Wheel, unit: Ticks) -> List<Slot> {
  depth = draft.depth
  (cycle_size, round_size) = (wheel.cycle_size(), wheel.round_size())
  (cycles, rounds) = (draft.slots.size / cycle_size, draft.slots.size / round_size)
  sources =
    match_cycles(top_two_ticks(depth, draft.unit, cycles), top_two_ticks(depth, unit, cycles))
  var slots = wheel.windows.map(window => Slot { window }), carry = [0; level_bits]
  var shares = List.filled(rounds / cycles, 0)
  for cycle, source in sources {
    edit here = slots.chunk(cycle, cycle_size)
    for i, slot in draft.slots.chunk(source, cycle_size) { here[i].ticks = slot.ticks }

    for place in 0..depth {
      bit = lowest_bit(depth) + place
      for round, edit share in shares {
        if is_in_top_two(bit) {
          share = even_share(unit << place, cycle * rounds / cycles + round, rounds)
        } else {
          // What a low plane loses in rounding down is carried to the next round that shows it.
          due = unit * red_ticks(here.chunk(round, round_size), bit) + carry[bit]
          carry[bit] = due % draft.unit
          share = due / draft.unit
        }
      }

      if is_in_top_two(bit) and shares.size > 1 { move_odd_ticks(edit shares, here, bit) }
      for round, share in shares {
        for color in Color.all { trim(edit here.chunk(round, round_size), color, bit, share) }
      }
    }
  }

  slots
}

// A cycle's rounds differ in length, so they can't trade places as cycles do. Instead, the odd
// ticks of a top plane go first to the rounds that need one to keep their windows lit, and never to
// one that lacked it. Otherwise they stay where they are.
fn move_odd_ticks(edit shares: [Int], cycle: [Slot], bit: Bit) {
  (least, odd_ticks) = (shares.sum() / shares.size, shares.sum() % shares.size)
  order = List.filled_by(shares.size, round => round).sorted_by(round => {
    slots = cycle.chunk(round, cycle.size / shares.size)
    needs_one = bit == top_bit and Color.all.any(color => {
      slots.count(slot => slot.window.color == color and slot.ticks[bit] > 0) > least
    })

    (not needs_one, red_ticks(slots, bit) == least, shares[round] == least)
  })

  for rank, round in order {
    shares[round] = if rank < odd_ticks { least + 1 } else { least }
  }
}

// Returns how long each cycle shows the top two planes. They're rounded together, so that where one
// total is at least another, so is each of its planes.
fn top_two_ticks(depth: Depth, unit: Ticks, cycles: Int) -> List<Int> {
  top = unit << (depth - 1)
  second = if depth == 1 { 0 } else { top / 2 }
  List.filled_by(
    cycles,
    cycle => even_share(top, cycle, cycles) + even_share(second, cycle, cycles),
  )
}

// Returns the old cycle that each new one is made from. That's itself, unless the dimming is so
// slight that an odd tick falls in a cycle that lacked it, and may have no room for it. Then the
// cycles that change are paired in order of their ticks, so that none needs more than it had.
fn match_cycles(had: [Int], needs: [Int]) -> List<Int> {
  var sources = List.filled_by(had.size, cycle => Int(cycle))
  if sources.all(cycle => needs[cycle] <= had[cycle]) { return sources }

  changed = sources.filter(cycle => needs[cycle] != had[cycle])
  old_order = changed.sorted_by(cycle => had[cycle])
  for rank, cycle in changed.sorted_by(each => needs[each]) { sources[cycle] = old_order[rank] }

  sources
}

// Cuts one plane of one color down to `ticks` in this round, in proportion to what each window has.
// The top plane keeps a tick wherever it is, so that those windows stay lit.
fn trim(edit round: [Slot], color: Color, bit: Bit, ticks: Int) {
  kept = if bit == top_bit { 1 } else { 0 }
  divide(edit round, bit, ticks, kept, (_, slot) => {
    if slot.window.color == color and slot.ticks[bit] > 0 { slot.ticks[bit] - kept } else { none }
  })
}
