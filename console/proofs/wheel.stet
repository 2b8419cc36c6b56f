// Shows that each of a wheel's turns is a whole number of cycles.

part of wheel

// The segment that passes at this place, if the frames go on forever.
spec fn Wheel.segment_at(self, place: Int) -> Segment {
  segment_of(@windows[place % @windows.size])
}

// Whether the wheel looks the same after `step` more segments have passed. `is_same_at` takes this
// on into later frames, since `every place: Int` would stop at 64 bits, and a lemma's sums don't.
spec fn Wheel.is_same_after(self, step: Int) -> Bool {
  step >= 0 and every place in 0..@windows.size { @segment_at(place + step) == @segment_at(place) }
}

pub proof fn turns_are_made_of_cycles(wheel: Wheel, cycle_size: Int, size: Int) {
  require wheel.has_cycles_of(cycle_size), wheel.repeats_after(size)
  claim size % cycle_size == 0

  // Each of them is a step after which the wheel looks the same.
  repeats_forever(wheel, cycle_size)
  repeats_forever(wheel, size)
  step_is_multiple(wheel, cycle_size, size)
}

proof fn repeats_forever(wheel: Wheel, size: Int) {
  require wheel.repeats_after(size)
  claim wheel.is_same_after(size)

  count = wheel.windows.size
  prove every place in 0..count { wheel.segment_at(place + size) == wheel.segment_at(place) } by {
    is_as_in_first_turn(wheel, size, place)
  }
}

proof fn is_as_in_first_turn(wheel: Wheel, size: Int, i: Int) {
  require wheel.repeats_after(size), 0 <= i < wheel.windows.size
  decreases i
  claim segment_of(wheel.windows[i]) == segment_of(wheel.windows[i % size])

  if i >= size { is_as_in_first_turn(wheel, size, i - size) }
}

// This is Euclid's algorithm. What a step leaves over of the frame is a shorter step.
proof fn step_is_multiple(wheel: Wheel, cycle_size: Int, step: Int) {
  require cycle_size >= 1, step >= 0, wheel.is_same_after(cycle_size), wheel.is_same_after(step)
  require every less in 1..cycle_size { not wheel.repeats_after(less) }
  decreases step
  claim step % cycle_size == 0

  count = wheel.windows.size
  if step >= cycle_size {
    remainder_is_a_step(wheel, step, cycle_size)
    step_is_multiple(wheel, cycle_size, step % cycle_size)
  } else if step > 0 {
    prove wheel.is_same_after(count)

    // A shorter step would have to divide the frame, since what it leaves over is shorter still.
    remainder_is_a_step(wheel, count, step)
    step_is_multiple(wheel, cycle_size, count % step)

    // But then it would be a shorter cycle.
    prove every i in step..count { wheel.segment_at(i) == wheel.segment_at(i - step) }
    prove wheel.repeats_after(step)
  }
}

proof fn remainder_is_a_step(wheel: Wheel, long: Int, short: Int) {
  require long >= 0, short >= 1, wheel.is_same_after(long), wheel.is_same_after(short)
  decreases long
  claim wheel.is_same_after(long % short)

  if long >= short {
    // That's a long step forward and a short one back.
    prove every place in 0..wheel.windows.size {
      wheel.segment_at(place + long - short) == wheel.segment_at(place)
    } by {
      is_same_at(wheel, short, place + long - short)
    }

    remainder_is_a_step(wheel, long - short, short)
  }
}

proof fn is_same_at(wheel: Wheel, step: Int, place: Int) {
  require wheel.is_same_after(step), place >= 0
  claim wheel.segment_at(place + step) == wheel.segment_at(place)

  count = wheel.windows.size
  prove (place % count + step) % count == (place + step) % count
  prove wheel.segment_at(place % count + step) == wheel.segment_at(place % count)
}
