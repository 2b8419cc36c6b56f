// Dims a schedule by shortening its flashes, within the rules of its kind.

part of schedule

// Each case holds the percent that was asked for.
pub type DimError = out_of_range(Int) | too_low(Int)

DimError is Shown {
  fn text(self) -> Text {
    match self {
      :out_of_range(percent) => "{percent} percent isn't from 1 to 100"
      :too_low(percent) => "{percent} percent is too low for this schedule"
    }
  }
}

// Returns a schedule with the same planes, whose white is lit for `percent` of this one's time, or
// as near below that as it can be while the turns stay even.
pub fn Schedule.dimmed(self, percent: Int) -> Schedule fails DimError {
  if not (1 <= percent <= 100) { fail :out_of_range(percent) }
  if percent == 100 { return self }

  unit = @unit * percent / 100
  dimmer = if @is_staggered { @dim_staggered(unit) } else { @dim_plain(unit) }
  dimmer else fail :too_low(percent)
}

// Every turn gives the same light, so the unit is rounded down to a multiple of the turns.
fn Schedule.dim_plain(self, longest: Ticks) -> Schedule? {
  turns = @passes.size / @wheel.turn_size()
  unit = longest / turns * turns
  if unit == 0 { return none }

  rooms = measure(@wheel.windows, @load_ticks, @depth)
  passes = share_out(rooms, @load_ticks, @depth, unit, before: @passes)
  Schedule { ..self, unit, passes }
}

fn Schedule.dim_staggered(self, unit: Ticks) -> Schedule? {
  turn_size = @wheel.turn_size()
  plain = Schedule.new(@wheel, @load_ticks) catch _ {
    panic("a staggered wheel has a plain schedule")
  }

  if unit < shortest_unit(plain.passes, @passes.size / turn_size, @depth) { return none }

  passes = shorten(@passes, turn_size, @depth, @unit, unit).map(slot => slot.lay_out(@load_ticks))
  if not keeps_rules(passes, plain.passes, turn_size, @depth, unit) {
    panic("dimming broke a rule of staggered schedules")
  }

  Schedule { ..self, unit, passes }
}
