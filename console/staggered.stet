// Makes a staggered schedule from what drafts/search.stet finds, once check.stet has passed it.

part of schedule

// Lets the low planes sit out some of the wheel's rounds, which saves their loads. It keeps as many
// planes as it can find a way to, and then makes them as bright as it can find a way to. Where that
// gains nothing, it's the plain schedule.
pub fn Schedule.staggered(take wheel: Wheel, load_ticks: Ticks) -> Schedule fails NoTime {
  claim succeeds == has_time_for(wheel.windows, load_ticks, 1)
  claim if fails NoTime { color } { not can_show(wheel.windows, load_ticks, 1, color) }
  claim if succeeds {
    identical(result.wheel, wheel) and result.load_ticks == load_ticks
  }

  claim if succeeds { result.has_prompt_flashes() }

  // No plain schedule has more planes, or as many and a longer unit.
  claim every other: Schedule {
    if is_plain_for(other, wheel, load_ticks) {
      succeeds and is_no_better(other, result.depth, result.unit)
    }
  }

  claim if succeeds {
    lights_all_of(result.passes, Schedule.new(wheel, load_ticks).passes)
  }

  claim if succeeds {
    result.is_staggered or identical(result, Schedule.new(wheel, load_ticks))
  }

  claim if succeeds {
    turns_are_fair(result.passes, wheel, result.depth, result.unit)
  }

  plain = Schedule.new(wheel, load_ticks)
  planner = Planner.new(plain.passes, load_ticks, plain.wheel.round_size())
  for depth in reverse plain.depth..level_bits + 1 {
    to_beat = if depth == plain.depth { plain.unit } else { 0 }
    draft = planner.brightest(depth, to_beat) else continue
    unit = draft.unit
    passes = passes_at(draft, plain.wheel, load_ticks, unit)
    if unit <= to_beat or not keeps_rules(passes, plain.passes, plain.wheel, depth, unit) {
      panic("the search broke a rule of staggered schedules")
    }

    return Schedule {
      wheel: plain.wheel,
      load_ticks,
      depth,
      unit,
      passes,
      is_staggered: true,
      original: Frozen.of(draft),
    }
  }

  proof equal_turns_are_fair(plain)
  plain
}

// Returns a draft's flashes at its own unit, or at a shorter one.
fn passes_at(draft: Draft, wheel: Wheel, load_ticks: Ticks, unit: Ticks) -> List<Pass> {
  claim every pass in result {
    is_on_time(pass, load_ticks) and is_prompt(pass, load_ticks) and is_well_formed(pass)
  }

  if unit == draft.unit { return draft.slots.map(slot => slot.lay_out(load_ticks)) }
  shorten(draft, wheel, unit).slots.map(slot => slot.lay_out(load_ticks))
}
