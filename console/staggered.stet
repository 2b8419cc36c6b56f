// Makes a staggered schedule, by checking what the search in stagger.stet finds.

part of schedule

// Lets the low planes sit out some of the wheel's turns, which saves their loads. It keeps as many
// planes as it can find a way to, and then makes them as bright as it can find a way to. Where that
// gains nothing, it's the plain schedule.
pub fn Schedule.staggered(take wheel: Wheel, load_ticks: Ticks) -> Schedule fails NoTime {
  turn_size = wheel.turn_size()
  plain = Schedule.new(wheel, load_ticks)
  planner = Planner.new(plain.passes, load_ticks, turn_size)
  for depth in reverse plain.depth..level_bits + 1 {
    to_beat = if depth == plain.depth { plain.unit } else { 0 }
    Draft { unit, slots } = planner.brightest(depth, to_beat) else continue
    passes = slots.map(slot => slot.lay_out(load_ticks))
    if unit <= to_beat or not keeps_rules(passes, plain.passes, turn_size, depth, unit) {
      panic("the search broke a rule of staggered schedules")
    }

    return Schedule { wheel: plain.wheel, load_ticks, depth, unit, passes }
  }

  if not keeps_rules(plain.passes, plain.passes, turn_size, plain.depth, plain.unit) {
    panic("the plain schedule's turns aren't alike")
  }

  plain
}

fn keeps_rules(passes: [Pass], plain: [Pass], turn_size: Size, depth: Depth, unit: Ticks) -> Bool {
  claim if result {
    passes.size == plain.size and every i, pass in passes { pass.window == plain[i].window }
  }

  claim if result { has_binary_weights(passes, depth, unit) }

  if passes.size != plain.size { return false }
  for i, pass in passes {
    if pass.window != plain[i].window or (plain[i].unit > 0 and pass.unit == 0) { return false }
  }

  for bit in 0..level_bits {
    place = bit - (level_bits - depth)
    ticks = if place < 0 { 0 } else { unit << place }
    if not check_plane(passes, turn_size, bit, ticks) { return false }
  }

  true
}

// Returns whether the plane is shown for `ticks` in each color, and the colors are level after
// every turn. One of the top two also has to keep pace with the turns, and be in all of them.
fn check_plane(passes: [Pass], turn_size: Size, bit: Bit, ticks: Int) -> Bool {
  claim if result {
    every color: Color { plane_ticks(passes, color, bit) == ticks }
  }

  is_top = bit >= level_bits - 2
  var shown = [0; 3]
  for i, pass in passes {
    invariant every color: Color { shown[Int(color)] == plane_ticks(passes[..i], color, bit) }

    shown[Int(pass.window.color)] += pass.flashes.sum(flash => if flash.bit == bit {
      Int(flash.ticks)
    } else {
      0
    })

    if (i + 1) % turn_size == 0 {
      due = if is_top { ticks * (i + 1) / passes.size } else { shown[0] }
      if shown != [due; 3] { return false }
    }
  }

  shown == [ticks; 3] and not (is_top and 0 < ticks < passes.size / turn_size)
}
