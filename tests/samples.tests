// Makes small consoles and scenes from a seed, with odd wheels of up to 12 turns, every depth and
// overlapping sprites.

import colorwheel { Color, Picture, Rgb, Scene, Schedule, Segment, Sprite, Velocity, Wheel }
import random { Rng }

// A test that calls this runs four times, for the plain schedule and the staggered one, each at
// full light and dimmed.
pub fn any_schedule(edit rng: Rng) -> Schedule {
  shortest = 1 << rng.below(9)
  var segments = List<Segment>()
  for color in Color.all {
    segments.push(Segment {
      color,
      ticks: shortest + rng.below(shortest),
      spoke_ticks: rng.below(9),
    })
  }

  // These may be too short to use, or have no time at all.
  for _ in 0..rng.below(3) {
    color = Color.all[rng.below(3)]
    segments.push(Segment { color, ticks: rng.below(3 * shortest), spoke_ticks: rng.below(3) })
  }

  rng.shuffle(edit segments)
  load_ticks = rng.below(shortest + 1) >> rng.below(5)

  // The model takes a tick at a time, so only short segments get many turns.
  most_turns = (256 / shortest).clamp(2, 12)
  wheel = Wheel.new(segments, turns: 1 + rng.below(most_turns))
  schedule = if each(false, true) {
    Schedule.staggered(wheel, load_ticks)
  } else {
    Schedule.new(wheel, load_ticks)
  }

  if each(false, true) { dimmed_toward(schedule, 1 + rng.below(99)) } else { schedule }
}

// Dims to this percent, or the next one up that isn't too low.
fn dimmed_toward(schedule: Schedule, percent: Int) -> Schedule {
  schedule.dimmed(percent) catch :too_low(_) { dimmed_toward(schedule, percent + 1) }
}

pub fn any_picture(edit rng: Rng, width: Int, height: Int) -> Picture {
  Picture.from_rgb_bytes(width, height, rng.bytes(3 * width * height))
}

// Each part is often 0, and at times enough to cross the whole screen.
pub fn any_velocity(edit rng: Rng, width: Int, height: Int) -> Velocity {
  Velocity {
    x: i32((rng.below(2 * width + 1) - width) * rng.below(3)),
    y: i32((rng.below(2 * height + 1) - height) * rng.below(3)),
  }
}

pub fn any_scene(edit rng: Rng, width: Int, height: Int) -> Scene {
  var scene = Scene { background: any_picture(edit rng, width, height) }
  for _ in 0..rng.below(4) {
    picture = any_picture(edit rng, 1 + rng.below(width + 2), 1 + rng.below(3))
    key: Rgb = picture.at(rng.below(picture.width), 0)
    scene.sprites.push(Sprite {
      x: i32(rng.below(width + picture.width) - picture.width),
      y: i32(rng.below(height + 2) - 2),
      velocity: any_velocity(edit rng, width / 2, height / 2),
      transparent: if rng.chance(0.5) { key } else { none },
      picture,
    })
  }

  scene
}
