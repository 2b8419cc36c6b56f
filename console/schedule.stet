// A whole frame's flashes, and the rules that every schedule keeps. Its parts make the plain one,
// the staggered one, and a dimmed one of either kind.

part plain, staggered, dimmed, check, proofs/plain, proofs/turns

import ./color { Color }
import ./drafts/draft { Draft }
import ./drafts/search { Planner }
import ./drafts/shorten { shorten }
import ./pass {
  Pass, has_time, is_binary, is_on_time, is_prompt, is_well_formed, lay_out, lit_per_round,
  longest_unit, ticks_of, valid_pass_has_time,
}
import ./planes { Bit, Depth, is_in_top_two, least_top_ticks, level_bits, lowest_bit }
import ./wheel { RepeatSize, Ticks, Wheel, Window, turns_are_made_of_cycles }

// None of this color's segments leaves the time to load even one bitplane.
pub data NoTime { color: Color }

NoTime is Shown {
  fn text(self) -> Text {
    "the wheel is too fast for even one bitplane of {@color.name}"
  }
}

// `passes` has a pass for each of the wheel's windows. `unit` is how long each color's least
// significant remaining plane is shown for, over the whole frame. `is_staggered` is false for the
// plain schedule, even if it came from `Schedule.staggered`.
pub type Schedule {
  pub readonly wheel: Wheel,
  pub readonly load_ticks: Ticks,
  pub readonly depth: Depth,
  pub readonly unit: Ticks,
  pub readonly passes: List<Pass>,
  pub readonly is_staggered: Bool,

  // What the search found for a staggered schedule, at full light. Every dimming starts from this,
  // so that rounding doesn't add up over a fade.
  original: Frozen<Draft>?,
}
  claim @unit >= 1
  claim @passes.size == @wheel.windows.size
  claim every i, pass in @passes { pass.window == @wheel.windows[i] }
  claim every pass in @passes { is_on_time(pass, @load_ticks) and is_well_formed(pass) }
  claim has_binary_weights(@passes, @depth, @unit)
  claim @is_staggered or @is_plain()
  claim @is_staggered == (@original is not none)
  claim if @original is some(draft) {
    @passes == passes_at(draft.value, @wheel, @load_ticks, @unit)
  }

  // Gray stays gray in each round of a staggered schedule, however it was made.
  claim not @is_staggered or rounds_are_fair(@passes, @wheel, @depth, @unit)

Schedule is Equal

// Returns the ticks for which a still pixel is lit in each frame, in a color that it has this level
// of.
pub fn Schedule.lit_ticks(self, level: u8) -> Int { @unit * (Int(level) >> (level_bits - @depth)) }

// Whether each pass that isn't dark shows all the planes, longest first.
pub spec fn Schedule.is_plain(self) -> Bool {
  (every pass in @passes { is_binary(pass, @depth) })
    and every color: Color { total_unit(@passes, color) == @unit }
}

// Whether every flash starts as soon as it can.
spec fn Schedule.has_prompt_flashes(self) -> Bool {
  every pass in @passes { is_prompt(pass, @load_ticks) }
}

pub spec fn total_unit(passes: [Pass], color: Color) -> Int {
  passes.sum(pass => if pass.window.color == color { pass.unit } else { 0 })
}

// How long these passes show one plane of one color.
pub spec fn plane_ticks(passes: [Pass], color: Color, bit: Int) -> Int {
  passes.sum(pass => if pass.window.color == color { ticks_of(pass.flashes, bit) } else { 0 })
}

// How many units a plane is worth. One that was dropped is worth none.
pub spec fn weight(depth: Depth, bit: Bit) -> Int {
  if bit < level_bits - depth { 0 } else { 1 << (bit - (level_bits - depth)) }
}

spec fn has_binary_weights(passes: [Pass], depth: Depth, unit: Int) -> Bool {
  every color: Color {
    every bit: Bit { plane_ticks(passes, color, bit) == unit * weight(depth, bit) }
  }
}

// The tick at which a pass's window begins, or after the last pass, the end of the frame.
pub spec fn Schedule.start_of(self, pass_number: Int) -> Int {
  if @passes.get(pass_number) is some(pass) { pass.window.start } else { @wheel.frame_ticks }
}

// Whether no flash of this color has a tick in from..to.
pub spec fn Schedule.is_dark(self, color: Color, from: Int, to: Int) -> Bool {
  every pass in @passes {
    pass.window.color != color
      or every flash in pass.flashes { flash.start + flash.ticks <= from or to <= flash.start }
  }
}
