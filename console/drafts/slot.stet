// Fits any of the planes, for any lengths, into one window of the wheel.
//
// As in a plain pass, they go from longest to shortest. No other order fits more, since a spoke can
// hide only the wait that follows the last flash.

import ../pass { Flash, Pass, is_on_time, is_prompt, is_well_formed }
import ../planes { Bit, level_bits }
import ../wheel { Ticks, Window }

// How long a window shows the plane of each bit. One that has 0 ticks isn't shown or loaded.
pub data Slot { window: Window, ticks: [Ticks; level_bits] = [0; level_bits] }

// Returns the longest flash that could be added, or 0 if there's no time to load another.
pub fn Slot.room(self, load_ticks: Ticks) -> Int {
  var busy_until: Int = @window.start, longest_wait = 0
  for ticks in @ticks {
    if ticks > 0 {
      busy_until += max(ticks, load_ticks)
      longest_wait = max(longest_wait, load_ticks - ticks)
    }
  }

  if busy_until + load_ticks > @window.spoke_end { return 0 }

  // The new flash can come last, or before a short one whose wait then runs into the spoke.
  as_last = @window.end - busy_until
  before_last = min(@window.end + longest_wait, @window.spoke_end) - busy_until
  if before_last >= load_ticks { before_last } else { max(as_last, 0) }
}

// Returns how long a round shows one plane in red, and so in each color.
pub fn red_ticks(round: [Slot], bit: Bit) -> Int {
  round.sum(slot => if slot.window.color == :red { Int(slot.ticks[bit]) } else { 0 })
}

// Starts each flash as soon as it can. None may have been given more than there was `room` for.
pub fn Slot.lay_out(self, load_ticks: Ticks) -> Pass {
  claim result.window == @window
  claim is_on_time(result, load_ticks) and is_prompt(result, load_ticks) and is_well_formed(result)

  var bits: [Bit; level_bits] = [7, 6, 5, 4, 3, 2, 1, 0]
  bits.sort_by(bit => -@ticks[bit])

  prove every j in 0..level_bits {
    every i in 0..j { bits[i] != bits[j] }
  }

  var flashes = List<Flash>(), start: Int = @window.start
  for done, bit in bits {
    invariant flashes.size == done and every i, flash in flashes { flash.bit == bits[i] }

    ticks = @ticks[bit]
    if ticks == 0 { break }
    if start + ticks > @window.end or start + load_ticks > @window.spoke_end {
      panic("a window was given more than it has room for")
    }

    flashes.push(Flash { bit, start, ticks })
    start += max(ticks, load_ticks)
  }

  Pass { window: @window, unit: flashes.last()?.ticks else 0, flashes }
}
