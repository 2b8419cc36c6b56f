// Shortens a staggered schedule's flashes to a smaller unit. Flashes that fitted in a window still
// do when they're shorter, so this needs no search.

import ../color { Color }
import ../planes { Bit, Depth, lowest_bit, second_bit, top_bit }
import ../wheel { RepeatSize, Ticks, Wheel }
import ./draft { Draft }
import ./shares { divide, even_share }
import ./slot { Slot, red_ticks }

// `unit` is at most the draft's, and is one that `Schedule.dimmed` allows.
pub fn shorten(draft: Draft, wheel: Wheel, unit: Ticks) -> Draft {
  (cycle_size, round_size) = (wheel.cycle_size(), wheel.round_size())
  var slots = trade_cycles(draft, cycle_size, unit)
  lowest = lowest_bit(draft.depth)
  for bit in max(lowest, second_bit)..=top_bit {
    shares = top_shares(slots, cycle_size, round_size, bit, ticks: unit << (bit - lowest))
    for round, share in shares { trim(edit slots.chunk(round, round_size), bit, share) }
  }

  trim_low_planes(edit slots, round_size, old_unit: draft.unit, unit: unit)
  Draft { depth: draft.depth, unit, slots }
}

// Returns the draft's slots, with whole cycles moved so that each has enough of the top two planes
// for its share at `unit`.
fn trade_cycles(draft: Draft, cycle_size: RepeatSize, unit: Ticks) -> List<Slot> {
  cycles = draft.slots.size / cycle_size
  had = top_two_ticks(draft.depth, draft.unit, cycles)
  var slots = copy draft.slots
  for cycle, source in match_cycles(had, needs: top_two_ticks(draft.depth, unit, cycles)) {
    if source == cycle { continue }
    edit here = slots.chunk(cycle, cycle_size)
    for i, slot in draft.slots.chunk(source, cycle_size) { here[i].ticks = slot.ticks }
  }

  slots
}

// Returns how long each cycle shows the top two planes. They're rounded together, so that where one
// total is at least another, so is each of its planes.
fn top_two_ticks(depth: Depth, unit: Ticks, cycles: Int) -> List<Int> {
  top = unit << (depth - 1)
  second = if depth == 1 { 0 } else { top / 2 }
  List.filled_by(
    cycles,
    cycle => even_share(top, cycle, cycles) + even_share(second, cycle, cycles),
  )
}

// Returns the old cycle that each new one is made from. That's itself, unless the dimming is so
// slight that an odd tick falls in a cycle that lacked it, and may have no room for it. Then the
// cycles that change are paired in order of their ticks, so that none needs more than it had.
fn match_cycles(had: [Int], needs: [Int]) -> List<Int> {
  var sources = List.filled_by(had.size, cycle => Int(cycle))
  if sources.all(cycle => needs[cycle] <= had[cycle]) { return sources }

  changed = sources.filter(cycle => needs[cycle] != had[cycle])
  old_order = changed.sorted_by(cycle => had[cycle])
  for rank, cycle in changed.sorted_by(each => needs[each]) { sources[cycle] = old_order[rank] }

  sources
}

// Returns each round's share of `ticks`, for one of the top two planes. The shares are even, and
// each cycle decides which of its rounds get the odd ticks.
fn top_shares(
  slots: [Slot],
  cycle_size: RepeatSize,
  round_size: RepeatSize,
  bit: Bit,
  ticks: Int,
) -> List<Int> {
  rounds = slots.size / round_size
  var shares = List.filled_by(rounds, round => even_share(ticks, round, rounds))
  for cycle in 0..slots.size / cycle_size {
    edit here = shares.chunk(cycle, cycle_size / round_size)
    place_odd_ticks(edit here, slots.chunk(cycle, cycle_size), bit)
  }

  shares
}

// A cycle's rounds differ in length, so they can't trade places as cycles do. Instead, its odd
// ticks go to the rounds that have the most need. Among equals, they stay where they are.
fn place_odd_ticks(edit shares: [Int], cycle: [Slot], bit: Bit) {
  (least, odd_ticks) = (shares.sum() / shares.size, shares.sum() % shares.size)
  if odd_ticks == 0 { return }

  order = List.filled_by(shares.size, round => round).sorted_by(round => {
    need = odd_tick_need(cycle.chunk(round, cycle.size / shares.size), bit, least)
    would_move = shares[round] == least
    (Int(need), would_move)
  })

  for rank, round in order {
    shares[round] = if rank < odd_ticks { least + 1 } else { least }
  }
}

// The greatest need comes first.
type OddTickNeed =
  | keeps_a_window_lit
  | had_one
  | lacked_one  // It may have no room for one, but the other rounds take them all first.

// `least` is a round's share without an odd tick.
fn odd_tick_need(round: [Slot], bit: Bit, least: Int) -> OddTickNeed {
  is_crowded = bit == top_bit and Color.all.any(color => {
    round.count(slot => slot.window.color == color and slot.ticks[bit] > 0) > least
  })

  if is_crowded { return :keeps_a_window_lit }
  if red_ticks(round, bit) > least { :had_one } else { :lacked_one }
}

// Scales the low planes within the rounds that show them. What one loses in rounding down is
// carried to its next round.
fn trim_low_planes(edit slots: [Slot], round_size: RepeatSize, old_unit: Ticks, unit: Ticks) {
  var carry = [0; second_bit]
  for number in 0..slots.size / round_size {
    edit round = slots.chunk(number, round_size)
    for bit in 0..second_bit {
      had = red_ticks(round, bit)
      if had == 0 { continue }
      due = unit * had + carry[bit]
      trim(edit round, bit, due / old_unit)
      carry[bit] = due % old_unit
    }
  }
}

// Cuts one plane down to `ticks` in each color of a round, in proportion to what each window has.
// The top plane keeps a tick wherever it is, so that those windows stay lit.
fn trim(edit round: [Slot], bit: Bit, ticks: Int) {
  kept = if bit == top_bit { 1 } else { 0 }
  for color in Color.all {
    divide(edit round, bit, ticks, kept, weight_of: (_, slot) => {
      if slot.window.color == color and slot.ticks[bit] > 0 { slot.ticks[bit] - kept } else { none }
    })
  }
}
