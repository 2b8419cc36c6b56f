// Shows that plain passes have binary weights, keep pace with their rooms, and fit in them.

part of schedule

proof fn spread_goes_on(passes: [Pass], rooms: [Room], unit: Int) {
  require 1 <= passes.size <= rooms.size, is_spread_evenly(passes[..passes.size - 1], rooms, unit)
  require every color: Color {
    all_room = total_room(rooms, color)
    due = unit * total_room(rooms[..passes.size], color)
    (total_unit(passes, color) * all_room - due).abs() < all_room
  }

  claim is_spread_evenly(passes, rooms, unit)
}

proof fn plain_passes_have_weights(passes: [Pass], depth: Depth) {
  require every pass in passes { is_binary(pass, depth) }
  claim every color: Color {
    every bit: Bit {
      plane_ticks(passes, color, bit) == total_unit(passes, color) * weight(depth, bit)
    }
  }

  if passes.last() is some(last) {
    plain_passes_have_weights(passes[..passes.size - 1], depth)
    plain_flashes_have_weights(last, depth, last.flashes.size)
  }
}

proof fn plain_flashes_have_weights(pass: Pass, depth: Depth, count: Size) {
  require is_binary(pass, depth), count <= pass.flashes.size
  claim every bit: Bit {
    ticks_of(pass.flashes[..count], bit)
      == if bit >= level_bits - count { pass.unit * weight(depth, bit) } else { 0 }
  }

  if count > 0 { plain_flashes_have_weights(pass, depth, count - 1) }
}

// However the passes were planned, each has a unit that's at most its room's.
proof fn units_fit_rooms(
  passes: [Pass],
  rooms: [Room],
  load_ticks: Ticks,
  depth: Depth,
  color: Color,
) {
  require passes.size == rooms.size
  require every i, pass in passes { pass.window == rooms[i].window }
  require every pass in passes { is_on_time(pass, load_ticks) and is_binary(pass, depth) }
  require every room in rooms { not has_time(room.window, load_ticks, depth, room.unit + 1) }
  claim total_unit(passes, color) <= total_room(rooms, color)

  if passes.size > 0 {
    last = passes.size - 1
    if passes[last].unit > rooms[last].unit {
      valid_pass_has_time(passes[last], load_ticks, depth, rooms[last].unit + 1)
    }

    units_fit_rooms(passes[..last], rooms[..last], load_ticks, depth, color)
  }
}
