import ./wheel { max_frame_ticks }

test "an offset is the nearest pixel, and a half goes away from the start" {
  offsets = List.filled_by(8, tick => offset_at(Velocity { x: 2, y: -2 }, tick, 8))
  expect offsets.map(offset => offset.x) == [0, 0, 1, 1, 1, 1, 2, 2]
  expect offsets.map(offset => offset.y) == [0, 0, -1, -1, -1, -1, -2, -2]
}

test "the next move is the first tick with another offset" (x: i8, y: i8, tick: u8, more: u8) {
  velocity = Velocity { x, y }
  frame_ticks = Int(tick) + more + 1
  here = offset_at(velocity, tick, frame_ticks)
  var next = Int(tick)
  while next < frame_ticks and offset_at(velocity, next, frame_ticks) == here { next += 1 }
  expect next_move(velocity, tick, frame_ticks) == next
}

test "the fastest motion in the longest frame doesn't overflow" {
  velocity = Velocity { x: i32.min_value(), y: i32.max_value() }
  last = max_frame_ticks - 1
  expect offset_at(velocity, last, max_frame_ticks) == Point { x: -0x7fff_ffff, y: 0x7fff_ffff }
  expect next_move(velocity, last, max_frame_ticks) == max_frame_ticks
}
