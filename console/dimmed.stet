// Dims a schedule by shortening its flashes, within the rules of its kind.

part of schedule

// Each case holds the percent that was asked for.
pub type DimError = out_of_range(Int) | too_low(Int)

DimError is Shown {
  fn text(self) -> Text {
    match self {
      :out_of_range(percent) => "{percent} percent isn't from 1 to 100"
      :too_low(percent) => "{percent} percent is too low for this schedule"
    }
  }
}

// Returns a schedule with the same planes, whose white is lit for `percent` of this one's time, or
// as near below that as it can be while the turns stay even.
pub fn Schedule.dimmed(self, percent: Int) -> Schedule fails DimError {
  spec is_in_range = 1 <= percent <= 100

  claim succeeds == (percent == 100 or (is_in_range and @can_dim_to(@unit * percent / 100)))
  claim if fails :out_of_range(given) { given == percent and not is_in_range }
  claim if fails :too_low(given) { given == percent and is_in_range }
  claim if succeeds {
    result.has_wheel_load_and_depth_of(self) and result.has_original_of(self)
  }

  claim if succeeds and percent == 100 { identical(result, self) }

  // What `Schedule.new` or `Schedule.staggered` claims about where the light goes is still so.
  claim if succeeds and percent != 100 { result.has_prompt_flashes() }
  claim if succeeds and percent != 100 {
    turns_are_fair(result.passes, @wheel, @depth, result.unit)
  }

  claim if succeeds and percent != 100 {
    if @is_staggered {
      lights_all_of(result.passes, @plain_passes())
    } else {
      is_spread_evenly(result.passes, measure(@wheel.windows, @load_ticks, @depth), result.unit)
        and turns_are_equal(result.passes, @wheel, result.unit)
    }
  }

  // No level gets more light than was asked for, and one more step of the unit would be too much.
  claim if succeeds {
    every level: u8 { 100 * result.lit_ticks(level) <= percent * @lit_ticks(level) }
  }

  claim if succeeds {
    step = if @is_staggered { 1 } else { @cycles() }
    100 * (result.unit + step) > percent * @unit
  }

  if not (1 <= percent <= 100) { fail :out_of_range(percent) }
  if percent == 100 { return self }

  unit = @unit * percent / 100
  dimmer = if @is_staggered { @dim_staggered(unit) } else { @dim_plain(unit) }
  dimmer else fail :too_low(percent)
}

// Every cycle gives the same light, so the unit is rounded down to a multiple of the cycles.
fn Schedule.dim_plain(self, longest: Ticks) -> Schedule? {
  proved require not @is_staggered, longest <= @unit
  claim (result is not none) == @can_dim_to(longest)
  claim if result is some(dimmer) {
    longest - @cycles() < dimmer.unit <= longest
      and dimmer.has_wheel_load_and_depth_of(self)
      and dimmer.has_original_of(self)
      and dimmer.has_prompt_flashes()
      and turns_are_fair(dimmer.passes, @wheel, @depth, dimmer.unit)
      and is_spread_evenly(dimmer.passes, measure(@wheel.windows, @load_ticks, @depth), dimmer.unit)
      and turns_are_equal(dimmer.passes, @wheel, dimmer.unit)
  }

  cycle_size = @wheel.cycle_size()
  cycles = @passes.size / cycle_size
  unit = longest / cycles * cycles
  if unit == 0 { return none }

  rooms = measure(@wheel.windows, @load_ticks, @depth)
  prove every color: Color { @unit <= total_room(rooms, color) } by {
    units_fit_rooms(@passes, rooms, @load_ticks, @depth, color)
  }

  prove every i, pass in @passes { pass.unit <= rooms[i].unit } by {
    if pass.unit > rooms[i].unit {
      valid_pass_has_time(pass, @load_ticks, @depth, rooms[i].unit + 1)
    }
  }

  aims = aim_shares(@passes, rooms, cycle_size, longest / cycles)
  passes = share_out(rooms, @load_ticks, @depth, unit, :toward(aims))
  proof plain_passes_have_weights(passes, @depth)
  proof rooms_repeat(@wheel, rooms, @load_ticks, @depth, cycle_size)
  proof even_spread_makes_equal_turns(passes, rooms, cycle_size, unit, longest / cycles)

  dimmer = Schedule { ..self, unit, passes }
  proof equal_cycles_make_equal_turns(dimmer, cycle_size)
  proof equal_turns_are_fair(dimmer)
  dimmer
}

// Returns the unit that each window's share is rounded toward. That's the one that it had, so that
// its flashes don't grow. But where a color has two windows in a cycle, they aim at their
// `nearest_shares` of `cycle_unit`.
fn aim_shares(
  passes: [Pass],
  rooms: [Room],
  cycle_size: RepeatSize,
  cycle_unit: Ticks,
) -> List<Ticks> {
  claim result.size == passes.size and every i, aim in result { aim <= passes[i].unit }

  var aims = passes.map(pass => pass.unit)
  places = List.filled_by(cycle_size, place => place)
  for color in Color.all {
    [first, second] = places.filter(place => rooms[place].window.color == color) else continue
    pair_rooms = (rooms[first].unit, rooms[second].unit)
    for start in 0..passes.size by cycle_size {
      had = (passes[start + first].unit, passes[start + second].unit)
      shares = nearest_shares(cycle_unit, pair_rooms, had)
      aims[start + first] = shares.0
      aims[start + second] = shares.1
    }
  }

  aims
}

// Divides a unit between two windows in proportion to their rooms, to the nearest tick. A tie goes
// to the first, and neither gets more than it had.
fn nearest_shares(unit: Ticks, rooms: (Ticks, Ticks), had: (Ticks, Ticks)) -> (Ticks, Ticks) {
  require unit <= had.0 + had.1
  claim result.0 + result.1 == unit and result.0 <= had.0 and result.1 <= had.1

  all_room = rooms.0 + rooms.1
  nearest = (unit * rooms.0 + all_room / 2) / all_room
  first = nearest.clamp(unit - had.1, had.0)
  (first, unit - first)
}

fn Schedule.dim_staggered(self, unit: Ticks) -> Schedule? {
  proved require @is_staggered
  claim (result is not none) == @can_dim_to(unit)
  claim if result is some(dimmer) {
    dimmer.unit == unit
      and dimmer.has_wheel_load_and_depth_of(self)
      and dimmer.has_original_of(self)
      and dimmer.has_prompt_flashes()
      and turns_are_fair(dimmer.passes, @wheel, @depth, unit)
      and lights_all_of(dimmer.passes, @plain_passes())
  }

  plain = @plain_passes()
  lit = lit_per_round(plain, @wheel.round_size())
  if unit << (@depth - 1) < fewest_top_ticks(lit, @depth) { return none }

  original = @original else panic("a staggered schedule has no draft")
  passes = passes_at(original.value, @wheel, @load_ticks, unit)
  if not keeps_rules(passes, plain, @wheel, @depth, unit) {
    panic("dimming broke a rule of staggered schedules")
  }

  Schedule { ..self, unit, passes }
}

// `lit` has the most windows that one color has to light in each round.
fn fewest_top_ticks(lit: [Int], depth: Depth) -> Int {
  claim every ticks: Int { (ticks >= result) == can_light(lit, depth, ticks) }

  most = lit.max() else panic("a wheel has no rounds")
  max(least_top_ticks(depth) * lit.size, lit.sum(count => max(count, most - 1)))
}

// Returns the passes of the plain schedule for this wheel and load, at its full light.
fn Schedule.plain_passes(self) -> List<Pass> {
  claim result == Schedule.new(@wheel, @load_ticks).passes

  plain = Schedule.new(@wheel, @load_ticks) catch _ { panic("a schedule's wheel has no time") }
  plain.passes
}

spec fn Schedule.cycles(self) -> Int { @passes.size / @wheel.cycle_size() }

// A plain schedule needs a tick a level in every cycle.
spec fn Schedule.can_dim_to(self, unit: Int) -> Bool {
  if not @is_staggered { return unit >= @cycles() }
  lit = lit_per_round(@plain_passes(), @wheel.round_size())
  can_light(lit, @depth, unit * weight(@depth, level_bits - 1))
}

// Each round needs a tick of the second plane, and one of the top plane for each window that has to
// stay lit. Nor may it be more than a tick behind any other.
spec fn can_light(lit: [Int], depth: Depth, top_ticks: Int) -> Bool {
  top_ticks >= lit.size
    and (depth == 1 or top_ticks / 2 >= lit.size)
    and every other in lit { top_ticks >= lit.sum(count => max(count, other - 1)) }
}

// Whether the two could be dimmings of one schedule. Callers' own claims may use this name.
pub spec fn Schedule.has_source_of(self, other: Schedule) -> Bool {
  @has_wheel_load_and_depth_of(other) and @has_original_of(other)
}

spec fn Schedule.has_wheel_load_and_depth_of(self, other: Schedule) -> Bool {
  identical(@wheel, other.wheel) and @load_ticks == other.load_ticks and @depth == other.depth
}

// Whether both are plain, or both are staggered and were cut from the same draft.
spec fn Schedule.has_original_of(self, other: Schedule) -> Bool {
  @is_staggered == other.is_staggered and identical(@original, other.original)
}
