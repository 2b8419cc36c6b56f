// Follows each plane's ticks from the totals after each cycle, to each turn of any size.

part of schedule

// What `check_cycles` finds out.
spec fn keeps_pace(passes: [Pass], cycle_size: RepeatSize, bit: Bit, ticks: Int) -> Bool {
  (is_low(bit) or not (0 < ticks * cycle_size < passes.size))
    and every count in 0..passes.size + 1 {
      if count % cycle_size == 0 { is_level_after(passes, count, bit, ticks) }
    }
}

spec fn is_level_after(passes: [Pass], count: Int, bit: Bit, ticks: Int) -> Bool {
  if not (0 < count <= passes.size) { return count == 0 }
  due = if is_low(bit) {
    plane_ticks(passes[..count], :red, bit)
  } else {
    ticks * count / passes.size
  }

  every color: Color { plane_ticks(passes[..count], color, bit) == due }
}

// Checking the wheel's cycles is enough, since any turn is made of them.
proof fn fair_cycles_make_fair_turns(
  passes: [Pass],
  wheel: Wheel,
  depth: Depth,
  unit: Ticks,
  cycle_size: RepeatSize,
) {
  require wheel.has_cycles_of(cycle_size)
  require every bit: Bit {
    keeps_pace(passes, cycle_size, bit, unit * weight(depth, bit))
  }

  claim turns_are_fair(passes, wheel, depth, unit)

  prove every size in 1..wheel.windows.size + 1 {
    if wheel.repeats_after(size) { are_fair(passes, size, depth, unit) }
  } by {
    turns_are_made_of_cycles(wheel, cycle_size, size)
    runs_of_cycles_are_fair(passes, depth, unit, cycle_size, size)
  }
}

proof fn runs_of_cycles_are_fair(
  passes: [Pass],
  depth: Depth,
  unit: Ticks,
  cycle_size: RepeatSize,
  size: Int,
) {
  require size >= 1, size % cycle_size == 0
  require every bit: Bit {
    keeps_pace(passes, cycle_size, bit, unit * weight(depth, bit))
  }

  claim are_fair(passes, size, depth, unit)

  prove every start in 0..passes.size - size + 1 {
    every bit: Bit {
      if start % size == 0 {
        is_fair(passes[start..start + size], bit, unit * weight(depth, bit), passes.size)
      }
    }
  } by {
    turn_is_fair(passes, start, size, bit, unit * weight(depth, bit))
  }
}

proof fn turn_is_fair(passes: [Pass], start: Int, size: Int, bit: Bit, ticks: Int) {
  require start >= 0, size >= 1, start + size <= passes.size, ticks >= 0
  require is_level_after(passes, start, bit, ticks),
    is_level_after(passes, start + size, bit, ticks)
  require is_low(bit) or ticks == 0 or ticks * size >= passes.size
  claim is_fair(passes[start..start + size], bit, ticks, passes.size)

  prove every color: Color {
    plane_ticks(passes[..start + size], color, bit)
      == plane_ticks(passes[..start], color, bit)
        + plane_ticks(passes[start..start + size], color, bit)
  }
}

spec fn repeat_after(rooms: [Room], size: Int) -> Bool {
  size >= 1 and rooms.size % size == 0 and every i in size..rooms.size {
    rooms[i].unit == rooms[i - size].unit and rooms[i].window.color == rooms[i - size].window.color
  }
}

proof fn rooms_repeat(wheel: Wheel, rooms: [Room], load_ticks: Ticks, depth: Depth, size: Int) {
  require wheel.repeats_after(size), rooms.size == wheel.windows.size
  require every i, room in rooms { room.window == wheel.windows[i] }
  require every room in rooms {
    is_usable(room, load_ticks, depth)
      and not has_time(room.window, load_ticks, depth, room.unit + 1)
  }

  claim repeat_after(rooms, size)
}

proof fn room_of_a_later_turn(rooms: [Room], size: Int, color: Color, count: Int) {
  require repeat_after(rooms, size), 0 <= count, count + size <= rooms.size
  decreases count
  claim total_room(rooms[..count + size], color)
    == total_room(rooms[..count], color) + total_room(rooms[..size], color)

  if count > 0 { room_of_a_later_turn(rooms, size, color, count - 1) }
}

proof fn room_of_turns(rooms: [Room], size: Int, color: Color, turns: Int) {
  require repeat_after(rooms, size), 0 <= turns, turns * size <= rooms.size, size <= rooms.size
  decreases turns
  claim total_room(rooms[..turns * size], color) == turns * total_room(rooms[..size], color)

  if turns > 0 {
    room_of_turns(rooms, size, color, turns - 1)
    room_of_a_later_turn(rooms, size, color, (turns - 1) * size)
  }
}

// If the unit divides evenly among the turns, `share_out` has nothing to carry at the end of one.
proof fn even_spread_makes_equal_turns(
  passes: [Pass],
  rooms: [Room],
  size: Int,
  unit: Int,
  turn_unit: Int,
) {
  require repeat_after(rooms, size),
    size <= rooms.size,
    passes.size == rooms.size,
    unit == rooms.size / size * turn_unit,
    is_spread_evenly(passes, rooms, unit)

  claim has_equal_turns(passes, size, unit)

  turns = rooms.size / size
  prove every count in 0..passes.size + 1 {
    every color: Color {
      if count % size == 0 {
        total_unit(passes[..count], color) * passes.size == unit * count
      }
    }
  } by {
    room_of_turns(rooms, size, color, turns)
    room_of_turns(rooms, size, color, count / size)
    nothing_is_carried(
      total_unit(passes[..count], color),
      count / size,
      turns,
      total_room(rooms[..size], color),
      turn_unit,
    )
  }
}

proof fn equal_cycles_make_equal_turns(schedule: Schedule, cycle_size: RepeatSize) {
  spec wheel = schedule.wheel

  require wheel.has_cycles_of(cycle_size)
  require has_equal_turns(schedule.passes, cycle_size, schedule.unit)

  claim every size in 1..wheel.windows.size + 1 {
    if wheel.repeats_after(size) { has_equal_turns(schedule.passes, size, schedule.unit) }
  } by {
    turns_are_made_of_cycles(wheel, cycle_size, size)
  }
}

proof fn nothing_is_carried(shown: Int, done: Int, turns: Int, room: Int, turn_unit: Int) {
  require (shown * (turns * room) - turns * turn_unit * (done * room)).abs() < turns * room
  claim shown == done * turn_unit
}

proof fn plain_turns_keep_pace(schedule: Schedule, size: Int) {
  spec passes = schedule.passes

  require schedule.is_plain(),
    1 <= size <= passes.size,
    has_equal_turns(passes, size, schedule.unit)

  claim every bit: Bit {
    keeps_pace(passes, size, bit, schedule.unit * weight(schedule.depth, bit))
  }

  prove schedule.unit * size >= passes.size by {
    prove total_unit(passes[..size], :red) * passes.size == schedule.unit * size
  }

  prove every count in 0..passes.size + 1 {
    every bit: Bit {
      if count % size == 0 {
        is_level_after(passes, count, bit, schedule.unit * weight(schedule.depth, bit))
      }
    }
  } by {
    if count % size == 0 {
      plain_passes_are_level(passes, schedule.depth, schedule.unit, count, bit)
    }
  }
}

proof fn plain_passes_are_level(passes: [Pass], depth: Depth, unit: Int, count: Int, bit: Bit) {
  require 0 <= count <= passes.size, every pass in passes { is_binary(pass, depth) }
  require every color: Color {
    total_unit(passes[..count], color) * passes.size == unit * count
  }

  claim is_level_after(passes, count, bit, unit * weight(depth, bit))

  plain_passes_have_weights(passes[..count], depth)
  prove every color: Color {
    plane_ticks(passes[..count], color, bit) * passes.size == unit * weight(depth, bit) * count
  }
}

pub proof fn plain_turns_are_fair(schedule: Schedule, size: Int) {
  require schedule.is_plain(),
    1 <= size <= schedule.passes.size,
    has_equal_turns(schedule.passes, size, schedule.unit)
  claim schedule.has_fair_turns(size)

  plain_turns_keep_pace(schedule, size)
  runs_of_cycles_are_fair(schedule.passes, schedule.depth, schedule.unit, size, size)
}

proof fn equal_turns_are_fair(schedule: Schedule) {
  spec wheel = schedule.wheel

  require schedule.is_plain()
  require turns_are_equal(schedule.passes, wheel, schedule.unit)

  claim turns_are_fair(schedule.passes, wheel, schedule.depth, schedule.unit)

  prove every size in 1..wheel.windows.size + 1 {
    if wheel.repeats_after(size) { schedule.has_fair_turns(size) }
  } by {
    plain_turns_are_fair(schedule, size)
  }
}
