// Steady motion during a frame. Sprites and eyes share it, so that an eye can follow a sprite
// exactly.

import ./wheel { Ticks }

// A position or a displacement, in pixels to the right and down.
pub data Point { x: Int, y: Int }

// Pixels per frame, to the right and down.
pub data Velocity { x: i32 = 0, y: i32 = 0 }

// Returns how far something has gone since the frame began, to the nearest pixel.
pub fn offset_at(velocity: Velocity, tick: Ticks, frame_ticks: Ticks) -> Point {
  require tick < frame_ticks
  claim result.x == travel(velocity.x, tick, frame_ticks)
  claim result.y == travel(velocity.y, tick, frame_ticks)

  Point {
    x: Int(velocity.x).sign() * distance(velocity.x, tick, frame_ticks),
    y: Int(velocity.y).sign() * distance(velocity.y, tick, frame_ticks),
  }
}

// Returns the first tick after this one at which the offset is different, or else the frame's end.
pub fn next_move(velocity: Velocity, tick: Ticks, frame_ticks: Ticks) -> Ticks {
  require tick < frame_ticks
  claim tick < result <= frame_ticks
  claim every later in tick..result {
    travel(velocity.x, later, frame_ticks) == travel(velocity.x, tick, frame_ticks)
      and travel(velocity.y, later, frame_ticks) == travel(velocity.y, tick, frame_ticks)
  }

  min(next_step(velocity.x, tick, frame_ticks), next_step(velocity.y, tick, frame_ticks))
}

// This is rounded without its sign, so that moving left is the mirror image of moving right.
fn distance(speed: i32, tick: Ticks, frame_ticks: Ticks) -> Int {
  proved require tick < frame_ticks
  claim result == travel(speed, tick, frame_ticks).abs()

  (Int(speed).abs() * tick + frame_ticks / 2) / frame_ticks
}

fn next_step(speed: i32, tick: Ticks, frame_ticks: Ticks) -> Ticks {
  proved require tick < frame_ticks
  claim tick < result <= frame_ticks
  claim every later in tick..result {
    travel(speed, later, frame_ticks) == travel(speed, tick, frame_ticks)
  } by {
    stays_until_halfway(speed, tick, later, frame_ticks)
  }

  pixels = Int(speed).abs()
  gone = distance(speed, tick, frame_ticks)
  if gone == pixels { return frame_ticks }
  ((gone + 1) * frame_ticks - frame_ticks / 2).ceil_div(pixels)
}

// How many pixels something has gone by this tick.
pub spec fn travel(speed: Int, tick: Int, frame_ticks: Int) -> Int {
  opaque

  if frame_ticks <= 0 { return 0 }
  pixels = (2 * speed.abs() * tick + frame_ticks) / (2 * frame_ticks)
  if speed < 0 { -pixels } else { pixels }
}

// It's the pixel that's nearest to the exact place, and a half goes away from the start.
pub proof fn travel_is_nearest(speed: Int, tick: Ticks, frame_ticks: Ticks) {
  require tick < frame_ticks

  spec error = 2 * (travel(speed, tick, frame_ticks) * frame_ticks - speed * tick)

  claim -frame_ticks < (if speed < 0 { -error } else { error }) <= frame_ticks
}

pub proof fn never_turns_back(speed: Int, tick: Int, later: Int, frame_ticks: Int) {
  require 0 <= tick <= later
  claim travel(speed, tick, frame_ticks).abs() <= travel(speed, later, frame_ticks).abs()
}

// Something stays on its pixel until it's halfway to the next one.
proof fn stays_until_halfway(speed: Int, tick: Int, later: Int, frame_ticks: Int) {
  require 0 <= tick <= later, frame_ticks > 0
  require 2 * speed.abs() * later < (2 * travel(speed, tick, frame_ticks).abs() + 1) * frame_ticks
  claim travel(speed, later, frame_ticks) == travel(speed, tick, frame_ticks)
}
