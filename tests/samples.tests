// The wheels, schedules and scenes that tests share. Those that take an Rng are drawn from it.

import colorwheel {
  Color, Exposure, Eye, Frame, Picture, Rgb, Scene, Schedule, Segment, Sprite, Velocity, Wheel,
}
import random { Rng }

pub fn segments_of(colors: [Color], ticks: Int, spoke_ticks: Int) -> List<Segment> {
  colors.map(color => Segment { color, ticks, spoke_ticks })
}

// Each of `lengths` is one segment's color and ticks.
pub fn wheel_of(lengths: [(Color, Int)], spoke_ticks: Int, turns: Int = 1) -> Wheel {
  Wheel.new(lengths.map(((color, ticks)) => Segment { color, ticks, spoke_ticks }), turns)
}

// Three equal segments in a frame of about 166,500 ticks, of which spokes take a tenth.
pub fn demo_wheel(turns: Int) -> Wheel {
  third = 166_500 / turns / 3
  Wheel.rgb(third - third / 10, third / 10, turns)
}

// Red, green, blue, red, green and blue, all of `ticks` but for the second green.
pub fn measured_wheel(ticks: Int, second_green: Int, spoke_ticks: Int, turns: Int) -> Wheel {
  var segments = segments_of(Color.all.repeat(2), ticks, spoke_ticks)
  segments[4].ticks = second_green
  Wheel.new(segments, turns)
}

pub fn odd_segments(edit rng: Rng, longest: Int) -> List<Segment> {
  var colors =
    Color.all + List.filled_by(rng.below(1 << rng.below(5)), _ => Color.all[rng.below(3)])
  rng.shuffle(edit colors)
  colors.map(color => Segment {
    color,
    ticks: 1 + (rng.below(longest) >> rng.below(3)),
    spoke_ticks: rng.below(longest) >> rng.below(12),
  })
}

// Repeats an order of colors. After the first round, a segment may be a few ticks longer, or much
// shorter, or have no time at all.
pub fn uneven_rounds(edit rng: Rng, longest: Int) -> List<Segment> {
  round = odd_segments(edit rng, longest)
  var segments = round.repeat(2 + rng.below(4))
  for edit segment in segments[round.size..] {
    match rng.below(16) {
      0..=3 => segment.ticks += rng.below(3)
      4 => segment.spoke_ticks += 1
      5 => segment.ticks = segment.ticks >> rng.below(6)
      else => {}
    }
  }

  segments
}

// Makes a schedule of any depth, for a small, odd wheel of up to 12 turns. A test that calls this
// runs four times, for the plain schedule and the staggered one, each at full light and dimmed.
pub fn any_schedule(edit rng: Rng) -> Schedule {
  shortest = 1 << rng.below(9)
  var segments = List<Segment>()
  for color in Color.all {
    segments.push(Segment {
      color,
      ticks: shortest + rng.below(shortest),
      spoke_ticks: rng.below(9),
    })
  }

  // These may be too short to use, or have no time at all.
  for _ in 0..rng.below(3) {
    color = Color.all[rng.below(3)]
    segments.push(Segment { color, ticks: rng.below(3 * shortest), spoke_ticks: rng.below(3) })
  }

  rng.shuffle(edit segments)
  load_ticks = rng.below(shortest + 1) >> rng.below(5)

  // The model takes a tick at a time, so only short segments get many turns.
  most_turns = (256 / shortest).clamp(2, 12)
  wheel = Wheel.new(segments, turns: 1 + rng.below(most_turns))
  schedule = if each(false, true) {
    Schedule.staggered(wheel, load_ticks)
  } else {
    Schedule.new(wheel, load_ticks)
  }

  if each(false, true) { dimmed_toward(schedule, 1 + rng.below(99)) } else { schedule }
}

// Dims to this percent, or the next one up that isn't too low.
fn dimmed_toward(schedule: Schedule, percent: Int) -> Schedule {
  schedule.dimmed(percent) catch :too_low(_) { dimmed_toward(schedule, percent + 1) }
}

pub fn gray(level: Int) -> Rgb { Rgb(u8(level), u8(level), u8(level)) }

pub fn still_view(schedule: Schedule, picture: Picture) -> Exposure {
  Eye.still.watch(Frame.new(schedule, Scene { background: picture }, :between_frames))
}

// What an eye sees as it tracks 256 gray dots across a black screen. Row y has the dot of level y.
pub fn tracked_dots(schedule: Schedule, width: Int, x: i32, speed: i32) -> Exposure {
  velocity = Velocity { x: speed }
  dots = Sprite { picture: Picture.filled_by(1, 256, (_, y) => gray(y)), x, y: 0, velocity }
  scene = Scene { background: Picture.filled(width, 256, gray(0)), sprites: [dots] }
  Eye.tracking(velocity).watch(Frame.new(schedule, scene, :between_frames))
}

pub fn any_picture(edit rng: Rng, width: Int, height: Int) -> Picture {
  Picture.from_rgb_bytes(width, height, rng.bytes(3 * width * height))
}

// Each part is often 0, and at times enough to cross the whole screen.
pub fn any_velocity(edit rng: Rng, width: Int, height: Int) -> Velocity {
  Velocity {
    x: i32((rng.below(2 * width + 1) - width) * rng.below(3)),
    y: i32((rng.below(2 * height + 1) - height) * rng.below(3)),
  }
}

pub fn any_scene(edit rng: Rng, width: Int, height: Int) -> Scene {
  var scene = Scene { background: any_picture(edit rng, width, height) }
  for _ in 0..rng.below(4) {
    picture = any_picture(edit rng, 1 + rng.below(width + 2), 1 + rng.below(3))
    key: Rgb = picture.at(rng.below(picture.width), 0)
    scene.sprites.push(Sprite {
      x: i32(rng.below(width + picture.width) - picture.width),
      y: i32(rng.below(height + 2) - 2),
      velocity: any_velocity(edit rng, width / 2, height / 2),
      transparent: if rng.chance(0.5) { key } else { none },
      picture,
    })
  }

  scene
}
