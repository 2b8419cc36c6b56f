// The ways in which a draft divides a plane's ticks.

import ../planes { Bit }
import ./slot { Slot }

// Returns the share of `total` that goes to part `number` of `count`. Any two runs of equally many
// parts get the same, to within one.
pub fn even_share(total: Int, number: Int, count: Int) -> Int {
  total * (number + 1) / count - total * number / count
}

// Sets one plane in some of a round's windows, so that they have `ticks` between them. Each gets
// `kept` ticks, and the rest are divided in proportion to their weights. `weight_of` is given a
// window's place and slot, and returns none to leave it as it is.
pub fn divide(
  edit round: [Slot],
  bit: Bit,
  ticks: Int,
  kept: Int,
  weight_of: fn(Int, Slot) -> Int?,
) {
  var left = ticks, weight_left = 0
  for i, slot in round {
    weight_left += weight_of(i, slot) else continue
    left -= kept
  }

  for i, edit slot in round {
    weight = weight_of(i, slot) else continue
    share = if weight == 0 { 0 } else { left * weight / weight_left }
    slot.ticks[bit] = kept + share
    left -= share
    weight_left -= weight
  }
}
