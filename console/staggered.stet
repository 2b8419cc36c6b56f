// Makes a staggered schedule, by checking what drafts/search.stet finds.

part of schedule

// Lets the low planes sit out some of the wheel's rounds, which saves their loads. It keeps as many
// planes as it can find a way to, and then makes them as bright as it can find a way to. Where that
// gains nothing, it's the plain schedule.
pub fn Schedule.staggered(take wheel: Wheel, load_ticks: Ticks) -> Schedule fails NoTime {
  claim succeeds == has_time_for(wheel.windows, load_ticks, 1)
  claim if fails NoTime { color } { not can_show(wheel.windows, load_ticks, 1, color) }
  claim if succeeds {
    identical(result.wheel, wheel) and result.load_ticks == load_ticks
  }

  claim if succeeds {
    every pass in result.passes { is_prompt(pass, load_ticks) }
  }

  // No plain schedule has more planes, or as many and a longer unit.
  claim every other: Schedule {
    if is_plain_for(other, wheel, load_ticks) {
      succeeds and is_no_better(other, result.depth, result.unit)
    }
  }

  claim if succeeds {
    lights_all_of(result.passes, Schedule.new(wheel, load_ticks).passes)
  }

  claim if succeeds {
    result.is_staggered or identical(result, Schedule.new(wheel, load_ticks))
  }

  // This is so however the wheel's turns are counted.
  claim if succeeds {
    every size in 1..wheel.windows.size + 1 {
      if wheel.repeats_after(size) { result.has_fair_turns(size) }
    }
  }

  (cycle_size, round_size) = (wheel.cycle_size(), wheel.round_size())
  plain = Schedule.new(wheel, load_ticks)
  planner = Planner.new(plain.passes, load_ticks, round_size)
  for depth in reverse plain.depth..level_bits + 1 {
    to_beat = if depth == plain.depth { plain.unit } else { 0 }
    draft = planner.brightest(depth, to_beat) else continue
    unit = draft.unit
    passes = passes_at(draft, plain.wheel, load_ticks, unit)
    if unit <= to_beat
        or not keeps_rules(passes, plain.passes, cycle_size, round_size, depth, unit) {
      panic("the search broke a rule of staggered schedules")
    }

    staggered = Schedule {
      wheel: plain.wheel,
      load_ticks,
      depth,
      unit,
      passes,
      is_staggered: true,
      original: Frozen.of(draft),
    }

    proof all_turns_are_fair(staggered, cycle_size)
    return staggered
  }

  proof plain_turns_keep_pace(plain, cycle_size)
  proof all_turns_are_fair(plain, cycle_size)
  plain
}

// Returns a draft's flashes at its own unit, or at a shorter one.
fn passes_at(draft: Draft, wheel: Wheel, load_ticks: Ticks, unit: Ticks) -> List<Pass> {
  claim every pass in result {
    is_on_time(pass, load_ticks) and is_prompt(pass, load_ticks) and is_well_formed(pass)
  }

  if unit == draft.unit { return draft.slots.map(slot => slot.lay_out(load_ticks)) }
  shorten(draft, wheel, unit).map(slot => slot.lay_out(load_ticks))
}

fn keeps_rules(
  passes: [Pass],
  plain: [Pass],
  cycle_size: RepeatSize,
  round_size: RepeatSize,
  depth: Depth,
  unit: Ticks,
) -> Bool {
  claim if result {
    passes.size == plain.size and every i, pass in passes { pass.window == plain[i].window }
  }

  claim if result { has_binary_weights(passes, depth, unit) }
  claim if result { lights_all_of(passes, plain) }

  claim if result {
    every bit: Bit {
      keeps_pace(passes, cycle_size, bit, unit * weight(depth, bit))
    }
  }

  claim if result { are_fair(passes, round_size, depth, unit) }

  if passes.size != plain.size { return false }
  for i, pass in passes {
    if pass.window != plain[i].window or (plain[i].is_lit() and not pass.is_lit()) { return false }
  }

  for bit in 0..level_bits {
    place = bit - lowest_bit(depth)
    ticks = if place < 0 { 0 } else { unit << place }
    if not check_plane(passes, cycle_size, bit, ticks) { return false }
    if not check_rounds(passes, round_size, bit, ticks) { return false }
  }

  true
}

// Returns whether the plane is shown for `ticks` in each color, and the colors are level after
// every turn. One of the top two also has to keep pace with the turns, and be in all of them.
fn check_plane(passes: [Pass], cycle_size: RepeatSize, bit: Bit, ticks: Int) -> Bool {
  claim if result { keeps_pace(passes, cycle_size, bit, ticks) }
  claim if result {
    every color: Color { plane_ticks(passes, color, bit) == ticks }
  }

  is_top = is_in_top_two(bit)
  var shown = [0; 3]
  for i, pass in passes {
    invariant every color: Color { shown[Int(color)] == plane_ticks(passes[..i], color, bit) }
    invariant every count in 0..i + 1 {
      if count % cycle_size == 0 { is_level_after(passes, count, bit, ticks) }
    }

    lit = pass.flashes.sum(flash => if flash.bit == bit { Int(flash.ticks) } else { 0 })
    shown[Int(pass.window.color)] += lit
    if (i + 1) % cycle_size == 0 {
      due = if is_top { ticks * (i + 1) / passes.size } else { shown[0] }
      if shown != [due; 3] { return false }
    }
  }

  shown == [ticks; 3] and not (is_top and 0 < ticks * cycle_size < passes.size)
}

// Returns whether each round gives the plane the same ticks in all three colors, and if it's one of
// the top two, its share of `ticks`.
fn check_rounds(passes: [Pass], round_size: RepeatSize, bit: Bit, ticks: Int) -> Bool {
  claim if result {
    every start in 0..passes.size - round_size + 1 {
      start % round_size != 0 or is_fair(passes[start..start + round_size], bit, ticks, passes.size)
    }
  }

  for round in 0..passes.size / round_size {
    shown = ticks_by_color(passes.chunk(round, round_size), bit)
    if shown != [shown[0]; 3] { return false }

    average = ticks * round_size / passes.size
    if is_in_top_two(bit) and ticks != 0 and not (1 <= average <= shown[0] <= average + 1) {
      return false
    }
  }

  true
}

fn ticks_by_color(passes: [Pass], bit: Bit) -> [Int; 3] {
  claim every color: Color { result[Int(color)] == plane_ticks(passes, color, bit) }

  var shown = [0; 3]
  for pass in passes {
    lit = pass.flashes.sum(flash => if flash.bit == bit { Int(flash.ticks) } else { 0 })
    shown[Int(pass.window.color)] += lit
  }

  shown
}

// Whether every segment that has a flash in `plain` has one in `passes`.
spec fn lights_all_of(passes: [Pass], plain: [Pass]) -> Bool {
  passes.size == plain.size
    and every i, pass in plain { pass.flashes.size == 0 or passes[i].flashes.size > 0 }
}

// Whether each turn of `size` segments gives each plane the same ticks in all three colors. Those
// of the top two planes that are kept are in every turn, for their average or a tick more.
pub spec fn Schedule.has_fair_turns(self, size: Int) -> Bool {
  are_fair(@passes, size, @depth, @unit)
}

spec fn are_fair(passes: [Pass], size: Int, depth: Depth, unit: Int) -> Bool {
  size >= 1 and every start in 0..passes.size - size + 1 {
    start % size != 0 or every bit: Bit {
      is_fair(passes[start..start + size], bit, unit * weight(depth, bit), passes.size)
    }
  }
}

// The plane has `ticks` in the whole frame, which has `all_passes`.
spec fn is_fair(turn: [Pass], bit: Bit, ticks: Int, all_passes: Int) -> Bool {
  red = plane_ticks(turn, :red, bit)
  average = if all_passes > 0 { ticks * turn.size / all_passes } else { 0 }
  plane_ticks(turn, :green, bit) == red
    and plane_ticks(turn, :blue, bit) == red
    and (is_low(bit) or ticks == 0 or 1 <= average <= red <= average + 1)
}

// Whether a plane may sit rounds out. The claims say this for themselves, so that a slip in
// `is_in_top_two` can't change them too.
spec fn is_low(bit: Bit) -> Bool { bit < level_bits - 2 }
