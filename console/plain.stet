// Plans the plain schedule: how many bitplanes there's time for, and how each color's windows share
// its light.

part of schedule

// Makes the plain schedule, in which a window shows all the planes or none. It keeps as many as
// every color has time for, and then makes them as bright as it can.
// `load_ticks` is how long the mirrors take to load one plane.
pub fn Schedule.new(take wheel: Wheel, load_ticks: Ticks) -> Schedule fails NoTime {
  claim succeeds == has_time_for(wheel.windows, load_ticks, 1)
  claim if fails NoTime { color } { not can_show(wheel.windows, load_ticks, 1, color) }
  claim if succeeds {
    identical(result.wheel, wheel)
      and result.load_ticks == load_ticks
      and result.is_plain()
      and not result.is_staggered
  }

  claim if succeeds {
    every more in result.depth + 1..=level_bits {
      not has_time_for(wheel.windows, load_ticks, more)
    }
  }

  // No plain schedule that keeps the rules has more planes, or as many and a longer unit.
  claim every other: Schedule {
    if is_plain_for(other, wheel, load_ticks) {
      succeeds and is_no_better(other, result.depth, result.unit)
    }
  }

  claim if succeeds { result.has_prompt_flashes() }

  // No color's light bunches in a part of the frame.
  claim if succeeds {
    is_spread_evenly(result.passes, measure(wheel.windows, load_ticks, result.depth), result.unit)
  }

  claim if succeeds { turns_are_equal(result.passes, wheel, result.unit) }

  var depth: Depth = level_bits
  loop {
    // There's no time for any of the depths that have been tried.
    invariant every more in depth + 1..=level_bits {
      not has_time_for(wheel.windows, load_ticks, more)
    }

    decreases depth

    rooms = measure(wheel.windows, load_ticks, depth)
    color = tightest_color(rooms)
    unit = capacity(rooms, color)
    prove every other: Schedule {
      if is_plain_for(other, wheel, load_ticks) and other.depth == depth { other.unit <= unit }
    } by {
      units_fit_rooms(other.passes, rooms, load_ticks, depth, color)
    }

    if unit > 0 {
      passes = share_out(rooms, load_ticks, depth, unit, rounding: :down)
      proof plain_passes_have_weights(passes, depth)
      prove every size in 1..wheel.windows.size + 1 {
        if wheel.repeats_after(size) { has_equal_turns(passes, size, unit) }
      } by {
        rooms_repeat(wheel, rooms, load_ticks, depth, size)
        room_of_turns(rooms, size, color, rooms.size / size)
        even_spread_makes_equal_turns(passes, rooms, size, unit, total_room(rooms[..size], color))
      }

      return Schedule {
        wheel,
        load_ticks,
        depth,
        unit,
        passes,
        is_staggered: false,
        original: none,
      }
    }

    if depth == 1 { fail NoTime { color } }
    depth -= 1
  }
}

// A window, and the longest unit that it has time for.
data Room { window: Window, unit: Ticks }

fn measure(windows: [Window], load_ticks: Ticks, depth: Depth) -> List<Room> {
  claim result.size == windows.size
  claim every i, room in result { room.window == windows[i] }
  claim every room in result { is_usable(room, load_ticks, depth) }
  claim every room in result { not has_time(room.window, load_ticks, depth, room.unit + 1) }
  claim every color: Color {
    (total_room(result, color) > 0) == can_show(windows, load_ticks, depth, color)
  }

  var rooms = List<Room>()
  for window in windows {
    rooms.push(Room { window, unit: longest_unit(window, load_ticks, depth) })
  }

  rooms
}

// Returns the longest unit that a color's windows have time for between them.
fn capacity(rooms: [Room], color: Color) -> Int {
  claim result == total_room(rooms, color)

  rooms.sum(room => if room.window.color == color { Int(room.unit) } else { 0 })
}

fn tightest_color(rooms: [Room]) -> Color {
  claim every color: Color { total_room(rooms, result) <= total_room(rooms, color) }

  var tightest = Color.red
  for color in [Color.green, Color.blue] {
    if capacity(rooms, color) < capacity(rooms, tightest) { tightest = color }
  }

  tightest
}

// Which way a share goes when it falls between two ticks. `toward` has a unit for each window.
type Rounding = down | toward([Ticks])

// Divides each color's unit among its windows, in proportion to what each has time for. Filling the
// first windows instead would bunch the light together, and waste a fast wheel.
fn share_out(
  rooms: [Room],
  load_ticks: Ticks,
  depth: Depth,
  unit: Ticks,
  rounding: Rounding,
) -> List<Pass> {
  proved require every room in rooms { is_usable(room, load_ticks, depth) }
  proved require every color: Color { 1 <= unit <= total_room(rooms, color) }
  proved require if rounding is :toward(aims) {
    aims.size == rooms.size and every i, aim in aims { aim <= rooms[i].unit }
  }

  claim result.size == rooms.size
  claim every i, pass in result { pass.window == rooms[i].window }
  claim every pass in result { is_on_time(pass, load_ticks) and is_binary(pass, depth) }
  claim every pass in result { is_prompt(pass, load_ticks) and is_well_formed(pass) }
  claim every color: Color { total_unit(result, color) == unit }
  claim is_spread_evenly(result, rooms, unit)

  all_room = [capacity(rooms, :red), capacity(rooms, :green), capacity(rooms, :blue)]
  var passes = List<Pass>(), carry = [0; 3]
  for done, room in rooms {
    // What a share loses or gains in rounding is carried to the next window of its color.
    invariant every color: Color {
      -all_room[Int(color)] < carry[Int(color)] < all_room[Int(color)]
        and total_unit(passes, color) * all_room[Int(color)] + carry[Int(color)]
          == unit * total_room(rooms[..done], color)
    }

    // So the light keeps pace with the room.
    invariant is_spread_evenly(passes, rooms, unit)

    channel = Int(room.window.color)
    due = unit * room.unit + carry[channel]
    (below, above) = (due.floor_div(all_room[channel]), due.ceil_div(all_room[channel]))
    share = match rounding {
      :down => below
      :toward(aims) => aims[done].clamp(below, above)
    }

    prove share <= room.unit  // The carry never makes a share too long for its window.
    passes.push(lay_out(room.window, load_ticks, depth, share))
    carry[channel] = due - share * all_room[channel]
    prove every color: Color { carry[Int(color)].abs() < total_room(rooms, color) }
    prove every color: Color {
      total_unit(passes, color) * all_room[Int(color)] + carry[Int(color)]
        == unit * total_room(rooms[..done + 1], color)
    }

    proof spread_goes_on(passes, rooms, unit)
  }

  passes
}

spec fn total_room(rooms: [Room], color: Color) -> Int {
  rooms.sum(room => if room.window.color == color { Int(room.unit) } else { 0 })
}

// Whether each color's light keeps pace with its room. After any number of the passes, their units
// add up to less than 1 away from the exact share of `unit` for the room that has gone by.
spec fn is_spread_evenly(passes: [Pass], rooms: [Room], unit: Int) -> Bool {
  passes.size <= rooms.size and every color: Color {
    all_room = total_room(rooms, color)
    every count in 0..passes.size + 1 {
      shown = total_unit(passes[..count], color)
      (shown * all_room - unit * total_room(rooms[..count], color)).abs() < all_room
    }
  }
}

// Whether every turn gives the same light, however the wheel's turns are counted.
spec fn turns_are_equal(passes: [Pass], wheel: Wheel, unit: Int) -> Bool {
  every size in 1..wheel.windows.size + 1 {
    if wheel.repeats_after(size) { has_equal_turns(passes, size, unit) }
  }
}

// Whether each color has had exactly its share of `unit`, after each turn of `size` passes.
pub spec fn has_equal_turns(passes: [Pass], size: Int, unit: Int) -> Bool {
  size >= 1 and every count in 0..passes.size + 1 {
    count % size != 0 or every color: Color {
      total_unit(passes[..count], color) * passes.size == unit * count
    }
  }
}

spec fn is_usable(room: Room, load_ticks: Int, depth: Int) -> Bool {
  room.unit == 0 or has_time(room.window, load_ticks, depth, room.unit)
}

// Whether the color has a window that can show `depth` planes, at the shortest unit that there is.
spec fn can_show(windows: [Window], load_ticks: Int, depth: Int, color: Color) -> Bool {
  any window in windows {
    window.color == color and has_time(window, load_ticks, depth, 1)
  }
}

spec fn has_time_for(windows: [Window], load_ticks: Int, depth: Int) -> Bool {
  every color: Color { can_show(windows, load_ticks, depth, color) }
}

spec fn is_plain_for(schedule: Schedule, wheel: Wheel, load_ticks: Int) -> Bool {
  schedule.wheel.windows == wheel.windows
    and schedule.load_ticks == load_ticks
    and schedule.is_plain()
}

spec fn is_no_better(other: Schedule, depth: Int, unit: Int) -> Bool {
  other.depth < depth or (other.depth == depth and other.unit <= unit)
}
