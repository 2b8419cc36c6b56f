// Looks for a way to deal the planes out over a wheel's turns, so that fewer of them are loaded.
//
// The top two planes are in every turn. Each lower one goes into as few turns as it can, and the
// next plane carries on from where it stopped. These are five planes in two turns of one color:
//
//   first    77777777..6666......5555......3.........
//   second   77777777..6666......44..................
//
// This is a quick search and not a complete one. Nothing here is proved, since `Schedule.staggered`
// checks what it finds.

import ./color { Color }
import ./pass { Bit, Depth, Pass, level_bits }
import ./slot { Slot }
import ./wheel { Ticks }

pub const top_bit = level_bits - 1

// `slots` has a slot for each of the wheel's windows.
pub data Draft { unit: Ticks, slots: List<Slot> }

// `plain` has the passes of the plain schedule, and `turn_order` is the order in which turns are
// offered to the low planes.
pub type Planner { plain: [Pass], load_ticks: Ticks, turn_size: Size, turn_order: List<Int> }

pub fn Planner.new(plain: [Pass], load_ticks: Ticks, turn_size: Size) -> Planner {
  // Any run of this order is scattered through the frame, as in 0, 4, 2, 6, 1, 5, 3, 7. So a plane
  // that takes several turns doesn't bunch in one part of it.
  var turn_order = List.filled_by(plain.size / turn_size, turn => turn)
  turn_order.sort_by_int(turn => u32(turn).reverse_bits())
  Planner { plain, load_ticks, turn_size, turn_order }
}

// Returns a draft of `depth` planes, with as long a unit above `to_beat` as it can find.
pub fn Planner.brightest(self, depth: Depth, to_beat: Ticks) -> Draft? {
  var best = try @draft(depth, max(shortest_unit(@plain, @turn_order.size, depth), to_beat + 1))
  var high = @plain.sum(pass => pass.window.end - pass.window.start) / 3 / ((1 << depth) - 1)
  while best.unit < high {
    middle = (best.unit + high + 1) / 2
    if @draft(depth, middle) is some(brighter) { best = brighter } else { high = middle - 1 }
  }

  best
}

// Each turn needs a tick of the second plane, and one of the top plane for each lit window.
pub fn shortest_unit(plain: [Pass], turns: Size, depth: Depth) -> Int {
  var top_ticks = min(depth, 2) * turns
  for color in Color.all {
    top_ticks = max(top_ticks, plain.count(pass => pass.window.color == color and pass.unit > 0))
  }

  top_ticks.ceil_div(1 << (depth - 1))
}

fn Planner.draft(self, depth: Depth, unit: Ticks) -> Draft? {
  var slots = @plain.map(pass => Slot { window: pass.window })
  turns = @turn_order.size
  top_ticks = unit << (depth - 1)
  for turn in 0..turns {
    edit here = slots.chunk(turn, @turn_size)
    for color in Color.all {
      if not @share_top(edit here, color, even_share(top_ticks, turn, turns)) { return none }
    }

    if depth == 1 { continue }
    ticks = even_share(top_ticks / 2, turn, turns)
    if @pour(edit here, top_bit - 1, ticks) < ticks { return none }
  }

  // The shortest planes go first, so that each gets a turn whose spokes can hide its load.
  var offered = 0
  for bit in level_bits - depth..top_bit - 1 {
    var left = top_ticks >> (top_bit - bit)
    for _ in 0..turns {
      left -= @pour(edit slots.chunk(@turn_order[offered % turns], @turn_size), bit, left)
      offered += 1
      if left == 0 { break }
    }

    if left > 0 { return none }
  }

  Draft { unit, slots }
}

// Any two runs of equally many turns get the same ticks, to within one.
pub fn even_share(ticks: Int, turn: Int, turns: Int) -> Int {
  ticks * (turn + 1) / turns - ticks * turn / turns
}

// Gives a tick of the top plane to each of a turn's windows of this color that the plain schedule
// lights, and divides the rest as that divides its light. Returns whether they had the room.
fn Planner.share_top(self, edit turn: [Slot], color: Color, ticks: Int) -> Bool {
  var left = ticks, weight_left = 0
  for pass in @plain[..turn.size] {
    if pass.window.color == color and pass.unit > 0 {
      left -= 1
      weight_left += pass.unit
    }
  }

  for i, pass in @plain[..turn.size] {
    if pass.window.color != color or pass.unit == 0 { continue }
    share = left * pass.unit / weight_left
    if 1 + share > turn[i].room(@load_ticks) { return false }
    turn[i].ticks[top_bit] = 1 + share
    left -= share
    weight_left -= pass.unit
  }

  true
}

// Adds as much of `wanted` as all three colors have room for in this turn, and returns how much.
// Each color fills its roomiest windows first, which takes the fewest loads.
fn Planner.pour(self, edit turn: [Slot], bit: Bit, wanted: Int) -> Int {
  var rooms = List.filled_by(turn.size, i => (i, turn[i].room(@load_ticks)))
  rooms.sort_by(((_, room)) => -room)

  var color_room = [0; 3]
  for (i, room) in rooms { color_room[Int(turn[i].window.color)] += room }
  ticks = min(min(wanted, color_room[0]), min(color_room[1], color_room[2]))

  var left = [ticks; 3]
  for (i, room) in rooms {
    edit color_left = left[Int(turn[i].window.color)]
    turn[i].ticks[bit] = min(color_left, room)
    color_left -= turn[i].ticks[bit]
  }

  ticks
}
