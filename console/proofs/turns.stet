// Follows each plane's ticks from the totals after the shortest turns, to each turn of any size.

part of schedule

// What `check_plane` finds out about the turns.
spec fn keeps_pace(passes: [Pass], turn_size: TurnSize, bit: Bit, ticks: Int) -> Bool {
  not (bit >= level_bits - 2 and 0 < ticks * turn_size < passes.size)
    and every count in 0..passes.size + 1 {
      if count % turn_size == 0 { is_level_after(passes, count, bit, ticks) }
    }
}

spec fn is_level_after(passes: [Pass], count: Int, bit: Bit, ticks: Int) -> Bool {
  if not (0 < count <= passes.size) { return count == 0 }
  due = if bit >= level_bits - 2 {
    ticks * count / passes.size
  } else {
    plane_ticks(passes[..count], :red, bit)
  }

  every color: Color { plane_ticks(passes[..count], color, bit) == due }
}

// Checking the wheel's shortest turns is enough, since any longer one is made of them.
proof fn all_turns_are_fair(schedule: Schedule, shortest: TurnSize) {
  spec wheel = schedule.wheel

  require wheel.repeats_after(shortest), every less in 1..shortest { not wheel.repeats_after(less) }
  require every bit: Bit {
    keeps_pace(schedule.passes, shortest, bit, schedule.unit * weight(schedule.depth, bit))
  }

  claim every size in 1..wheel.windows.size + 1 {
    if wheel.repeats_after(size) { schedule.has_fair_turns(size) }
  } by {
    turns_are_made_of_shortest(wheel, shortest, size)
    turns_are_fair(schedule, shortest, size)
  }
}

proof fn turns_are_fair(schedule: Schedule, shortest: TurnSize, size: Int) {
  spec passes = schedule.passes

  require size >= 1, size % shortest == 0
  require every bit: Bit {
    keeps_pace(passes, shortest, bit, schedule.unit * weight(schedule.depth, bit))
  }

  claim schedule.has_fair_turns(size)

  prove every start in 0..passes.size - size + 1 {
    every bit: Bit {
      if start % size == 0 {
        is_fair(
          passes[start..start + size],
          bit,
          schedule.unit * weight(schedule.depth, bit),
          passes.size,
        )
      }
    }
  } by {
    prove start % shortest == 0 and (start + size) % shortest == 0
    turn_is_fair(passes, start, size, bit, schedule.unit * weight(schedule.depth, bit))
  }
}

proof fn turn_is_fair(passes: [Pass], start: Int, size: Int, bit: Bit, ticks: Int) {
  require start >= 0, size >= 1, start + size <= passes.size, ticks >= 0
  require is_level_after(passes, start, bit, ticks),
    is_level_after(passes, start + size, bit, ticks)
  require bit < level_bits - 2 or ticks == 0 or ticks * size >= passes.size
  claim is_fair(passes[start..start + size], bit, ticks, passes.size)

  prove every color: Color {
    plane_ticks(passes[..start + size], color, bit)
      == plane_ticks(passes[..start], color, bit)
        + plane_ticks(passes[start..start + size], color, bit)
  }
}
