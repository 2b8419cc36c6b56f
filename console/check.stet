// Checks the passes of a staggered schedule, which come from code in drafts/ that isn't proved.
//
// Each plane has to be fair in every turn and in every round (see repeats.stet), and neither check
// can stand in for the other:
// - A turn may be any number of cycles, and odd ticks could pile up in it though each cycle were
//   fair. So cycles are checked by running totals, which makes every run of them fair.
// - Rounds needn't keep to running totals, since dimming leaves odd ticks in the rounds that have
//   room for them. So each round is checked by itself.

part of schedule

// `plain` has the passes of the wheel's plain schedule, at full light.
fn keeps_rules(passes: [Pass], plain: [Pass], wheel: Wheel, depth: Depth, unit: Ticks) -> Bool {
  claim if result {
    passes.size == wheel.windows.size
      and every i, pass in passes { pass.window == wheel.windows[i] }
  }

  claim if result { has_binary_weights(passes, depth, unit) }
  claim if result { lights_all_of(passes, plain) }
  claim if result { turns_are_fair(passes, wheel, depth, unit) }
  claim if result { rounds_are_fair(passes, wheel, depth, unit) }

  if passes.size != wheel.windows.size or passes.size != plain.size { return false }
  for i, pass in passes {
    if pass.window != wheel.windows[i] or (plain[i].is_lit() and not pass.is_lit()) { return false }
  }

  (cycle_size, round_size) = (wheel.cycle_size(), wheel.round_size())
  for bit in 0..level_bits {
    place = bit - lowest_bit(depth)
    ticks = if place < 0 { 0 } else { unit << place }
    if not check_cycles(passes, cycle_size, bit, ticks) { return false }
    if not check_rounds(passes, round_size, bit, ticks) { return false }
  }

  proof fair_cycles_make_fair_turns(passes, wheel, depth, unit, cycle_size)
  true
}

// Returns whether the plane is shown for `ticks` in each color, and the colors are level after
// every cycle. One of the top two also has to keep pace with the cycles, and be in all of them.
fn check_cycles(passes: [Pass], cycle_size: RepeatSize, bit: Bit, ticks: Int) -> Bool {
  proved require passes.size % cycle_size == 0
  claim if result { keeps_pace(passes, cycle_size, bit, ticks) }
  claim if result {
    every color: Color { plane_ticks(passes, color, bit) == ticks }
  }

  var shown = 0
  for cycle in 0..passes.size / cycle_size {
    invariant every color: Color {
      shown == plane_ticks(passes[..cycle * cycle_size], color, bit)
    }

    invariant every count in 0..cycle * cycle_size + 1 {
      if count % cycle_size == 0 { is_level_after(passes, count, bit, ticks) }
    }

    shown += gray_ticks(passes.chunk(cycle, cycle_size), bit) else return false
    end = (cycle + 1) * cycle_size
    if is_in_top_two(bit) and shown != ticks * end / passes.size { return false }
  }

  shown == ticks and not (is_in_top_two(bit) and 0 < ticks * cycle_size < passes.size)
}

// Returns whether each round gives the plane the same ticks in all three colors, and if it's one of
// the top two, its share of `ticks`.
fn check_rounds(passes: [Pass], round_size: RepeatSize, bit: Bit, ticks: Int) -> Bool {
  claim if result {
    every start in 0..passes.size - round_size + 1 {
      start % round_size != 0 or is_fair(passes[start..start + round_size], bit, ticks, passes.size)
    }
  }

  for round in 0..passes.size / round_size {
    shown = gray_ticks(passes.chunk(round, round_size), bit) else return false
    average = ticks * round_size / passes.size
    if is_in_top_two(bit) and ticks != 0 and not (1 <= average <= shown <= average + 1) {
      return false
    }
  }

  true
}

// Returns how long the passes show a plane in each color, or none if the colors differ.
fn gray_ticks(passes: [Pass], bit: Bit) -> Int? {
  [red, green, blue] = ticks_by_color(passes, bit)
  if red == green == blue { red } else { none }
}

fn ticks_by_color(passes: [Pass], bit: Bit) -> [Int; 3] {
  claim every color: Color { result[Int(color)] == plane_ticks(passes, color, bit) }

  var shown = [0; 3]
  for pass in passes {
    lit = pass.flashes.sum(flash => if flash.bit == bit { Int(flash.ticks) } else { 0 })
    shown[Int(pass.window.color)] += lit
  }

  shown
}

// Whether every segment that has a flash in `plain` has one in `passes`.
spec fn lights_all_of(passes: [Pass], plain: [Pass]) -> Bool {
  passes.size == plain.size
    and every i, pass in plain { pass.flashes.size == 0 or passes[i].flashes.size > 0 }
}

// Whether the schedule is fair, if its turns have `size` segments.
pub spec fn Schedule.has_fair_turns(self, size: Int) -> Bool {
  are_fair(@passes, size, @depth, @unit)
}

// Whether every turn is fair, however the wheel's turns are counted.
spec fn turns_are_fair(passes: [Pass], wheel: Wheel, depth: Depth, unit: Int) -> Bool {
  every size in 1..wheel.windows.size + 1 {
    if wheel.repeats_after(size) { are_fair(passes, size, depth, unit) }
  }
}

spec fn rounds_are_fair(passes: [Pass], wheel: Wheel, depth: Depth, unit: Int) -> Bool {
  every size in 1..wheel.windows.size + 1 {
    if wheel.has_rounds_of(size) { are_fair(passes, size, depth, unit) }
  }
}

// Whether each run of `size` passes gives each plane the same ticks in all three colors. Those of
// the top two planes that are kept are in every run, for their average or a tick more.
spec fn are_fair(passes: [Pass], size: Int, depth: Depth, unit: Int) -> Bool {
  size >= 1 and every start in 0..passes.size - size + 1 {
    start % size != 0 or every bit: Bit {
      is_fair(passes[start..start + size], bit, unit * weight(depth, bit), passes.size)
    }
  }
}

// The plane has `ticks` in the whole frame, which has `all_passes`.
spec fn is_fair(run: [Pass], bit: Bit, ticks: Int, all_passes: Int) -> Bool {
  red = plane_ticks(run, :red, bit)
  average = if all_passes > 0 { ticks * run.size / all_passes } else { 0 }
  plane_ticks(run, :green, bit) == red
    and plane_ticks(run, :blue, bit) == red
    and (is_low(bit) or ticks == 0 or 1 <= average <= red <= average + 1)
}

// Whether a plane may sit rounds out. The claims say this for themselves, so that a slip in
// `is_in_top_two` can't change them too.
spec fn is_low(bit: Bit) -> Bool { bit < level_bits - 2 }
