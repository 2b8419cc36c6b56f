// Steady motion during a frame. Sprites and eyes share it, so that an eye can follow a sprite
// exactly.

import ./wheel { Ticks }

// A position or a displacement, in pixels to the right and down.
pub data Point { x: Int, y: Int }

// Pixels per frame, to the right and down.
pub data Velocity { x: i32 = 0, y: i32 = 0 }

// Returns how far something has gone since the frame began, to the nearest pixel.
pub fn offset_at(velocity: Velocity, tick: Ticks, frame_ticks: Ticks) -> Point {
  require tick < frame_ticks

  Point {
    x: Int(velocity.x).sign() * distance(velocity.x, tick, frame_ticks),
    y: Int(velocity.y).sign() * distance(velocity.y, tick, frame_ticks),
  }
}

// Returns the first tick after this one at which the offset is different, or else the frame's end.
pub fn next_move(velocity: Velocity, tick: Ticks, frame_ticks: Ticks) -> Ticks {
  require tick < frame_ticks
  claim tick < result <= frame_ticks

  min(next_step(velocity.x, tick, frame_ticks), next_step(velocity.y, tick, frame_ticks))
}

// This is rounded without its sign, so that moving left is the mirror image of moving right.
fn distance(speed: i32, tick: Ticks, frame_ticks: Ticks) -> Int {
  (Int(speed).abs() * tick + frame_ticks / 2) / frame_ticks
}

fn next_step(speed: i32, tick: Ticks, frame_ticks: Ticks) -> Ticks {
  pixels = Int(speed).abs()
  gone = distance(speed, tick, frame_ticks)
  if gone == pixels { return frame_ticks }
  ((gone + 1) * frame_ticks - frame_ticks / 2).ceil_div(pixels)
}
