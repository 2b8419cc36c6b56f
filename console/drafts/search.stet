// Looks for a way to deal the planes out over a wheel's rounds, so that fewer of them are loaded.
//
// The top two planes are in every round. Each lower one goes into as few rounds as it can, and the
// next plane carries on from where it stopped. These are five planes in two rounds of one color:
//
//   first    77777777..6666......5555......3.........
//   second   77777777..6666......44..................
//
// This is a quick search and not a complete one.

import ../color { Color }
import ../pass { Pass, lit_per_round }
import ../planes { Bit, Depth, least_top_ticks, lowest_bit, second_bit, top_bit }
import ../wheel { RepeatSize, Ticks, Window }
import ./draft { Draft }
import ./shares { divide, even_share }
import ./slot { Slot, red_ticks }
import ./spacing { even_moves, is_evenly_spaced }

// Each try at even spacing costs a whole draft. This many can start a plane in any of eight rounds.
const spacing_tries = 8

// `plain` has the passes of the plain schedule. `top_weights` has each window's part in its color's
// top plane, and `round_order` is the order in which rounds are offered to the low planes.
pub type Planner {
  plain: [Pass],
  load_ticks: Ticks,
  round_size: RepeatSize,
  top_weights: Frozen<List<Ticks>>,
  round_order: List<Int>,
}

pub fn Planner.new(plain: [Pass], load_ticks: Ticks, round_size: RepeatSize) -> Planner {
  // Most runs of this order are scattered through the frame, as in 0, 4, 2, 6, 1, 5, 3, 7. So a
  // plane that takes several rounds seldom bunches in one part of it.
  var round_order = List.filled_by(plain.size / round_size, round => round)
  round_order.sort_by_int(round => u32(round).reverse_bits())
  top_weights = Frozen.of(weigh_windows(plain, load_ticks, round_size))
  Planner { plain, load_ticks, round_size, top_weights, round_order }
}

// A color's windows share a round's top plane as they share the plain schedule's light. If it has
// none in that round, the roomiest takes it all.
fn weigh_windows(plain: [Pass], load_ticks: Ticks, round_size: RepeatSize) -> List<Ticks> {
  var weights = plain.map(pass => pass.unit)
  for number in 0..plain.size / round_size {
    round = plain.chunk(number, round_size)
    for color in Color.all {
      if round.any(pass => pass.window.color == color and pass.is_lit()) { continue }
      roomiest = round.find_max_by(
        pass => (pass.window.color == color, empty_room(pass.window, load_ticks))
      ) else panic("a round has no windows")
      weights[number * round_size + roomiest] = 1
    }
  }

  weights
}

fn empty_room(window: Window, load_ticks: Ticks) -> Int { Slot { window }.room(load_ticks) }

// Returns a draft of `depth` planes, with as long a unit above `to_beat` as it can find, less any
// tick that even spacing costs.
pub fn Planner.brightest(self, depth: Depth, to_beat: Ticks) -> Draft? {
  // Every round gets as many ticks of the top plane as any needs, wherever the odd ones fall.
  most_lit = lit_per_round(@plain, @round_size).max() else panic("a wheel has no rounds")
  top_ticks = max(most_lit, least_top_ticks(depth)) * @round_order.size
  lowest = max(top_ticks.ceil_div(1 << (depth - 1)), to_beat + 1)
  var best = try @draft(depth, lowest)
  var high = @plain.sum(pass => pass.window.end - pass.window.start) / 3 / ((1 << depth) - 1)
  while best.unit < high {
    middle = (best.unit + high + 1) / 2
    if @draft(depth, middle) is some(brighter) { best = brighter } else { high = middle - 1 }
  }

  @space_out(best, lowest)
}

// Even spacing is worth a tick of the unit. If that isn't enough, it gives way.
fn Planner.space_out(self, take best: Draft, lowest: Int) -> Draft {
  claim result.unit == best.unit or lowest <= result.unit == best.unit - 1

  if @spaced(best) is some(spaced) { return spaced }
  if best.unit <= lowest { return best }
  dimmer = @draft(best.depth, best.unit - 1) else return best
  @spaced(dimmer) else best
}

// Returns a draft with this one's unit, in which the heaviest plane that sits out any rounds is
// evenly spaced. Rounds differ, if only by the top planes' odd ticks, so their flashes can't just
// trade places. They're offered in another order instead, and the planes are dealt out again.
fn Planner.spaced(self, given: Draft) -> Draft? {
  var order = @round_order, shown = @bunched_plane(given) else return given
  for shift in 0..spacing_tries {
    moves = even_moves(shown, shift)
    planner = Planner { ..self, round_order: order.map(round => moves[round]) }
    draft = planner.draft(given.depth, given.unit) else continue

    // The plane may now take a round more or less, and need spacing again.
    shown = @bunched_plane(draft) else return draft
    order = planner.round_order
  }

  none
}

// Returns which rounds show the heaviest plane that sits out any, unless they're evenly spaced.
fn Planner.bunched_plane(self, draft: Draft) -> List<Bool>? {
  for bit in reverse lowest_bit(draft.depth)..second_bit {
    shown = draft.slots.chunks(@round_size).map(round => red_ticks(round, bit) > 0)
    if shown.has(false) {
      return if is_evenly_spaced(shown) { none } else { shown }
    }
  }

  none
}

fn Planner.draft(self, depth: Depth, unit: Ticks) -> Draft? {
  var slots = @plain.map(pass => Slot { window: pass.window })
  rounds = @round_order.size
  top_ticks = unit << (depth - 1)
  for round in 0..rounds {
    edit here = slots.chunk(round, @round_size)
    weights = @top_weights.value.chunk(round, @round_size)
    if not @share_top(edit here, weights, even_share(top_ticks, round, rounds)) { return none }
    if depth == 1 { continue }
    ticks = even_share(top_ticks / 2, round, rounds)
    if @pour(edit here, second_bit, ticks) < ticks { return none }
  }

  // The shortest planes go first, so that each gets a round whose spokes can hide its load.
  var offered = 0
  for bit in lowest_bit(depth)..second_bit {
    var left = top_ticks >> (top_bit - bit)
    for _ in 0..rounds {
      left -= @pour(edit slots.chunk(@round_order[offered % rounds], @round_size), bit, left)
      offered += 1
      if left == 0 { break }
    }

    if left > 0 { return none }
  }

  Draft { depth, unit, slots }
}

// Shares a round's `ticks` of the top plane among each color's windows, by their `weights`, with at
// least a tick for each that has any. Returns whether they had the room.
fn Planner.share_top(self, edit round: [Slot], weights: [Ticks], ticks: Int) -> Bool {
  for color in Color.all {
    divide(edit round, top_bit, ticks, kept: 1, weight_of: (i, slot) => {
      if slot.window.color == color and weights[i] > 0 { weights[i] } else { none }
    })
  }

  round.all(slot => slot.ticks[top_bit] <= empty_room(slot.window, @load_ticks))
}

// Adds as much of `wanted` as all three colors have room for in this round, and returns how much.
// Each color fills its roomiest windows first, which takes the fewest loads.
fn Planner.pour(self, edit round: [Slot], bit: Bit, wanted: Int) -> Int {
  var rooms = List.filled_by(round.size, i => (i, round[i].room(@load_ticks)))
  rooms.sort_by(((_, room)) => -room)

  var color_room = [0; 3]
  for (i, room) in rooms { color_room[Int(round[i].window.color)] += room }
  ticks = min(min(wanted, color_room[0]), min(color_room[1], color_room[2]))

  var left = [ticks; 3]
  for (i, room) in rooms {
    edit color_left = left[Int(round[i].window.color)]
    round[i].ticks[bit] = min(color_left, room)
    color_left -= round[i].ticks[bit]
  }

  ticks
}
