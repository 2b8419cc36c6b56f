import colorwheel {
  Color, Exposure, Eye, Frame, Picture, Rgb, Scene, Schedule, Segment, Sprite, Velocity, Wheel,
}
import ./model

const black = Rgb(0, 0, 0)

pub fn gray(level: Int) -> Rgb { Rgb(u8(level), u8(level), u8(level)) }

pub fn still_view(schedule: Schedule, picture: Picture) -> Exposure {
  Eye.still.watch(Frame.new(schedule, Scene { background: picture }, :between_frames))
}

pub fn center_of(seen: Exposure, color: Color, y: Int) -> F64 {
  ticks = List.filled_by(seen.width, x => seen.lit_ticks(x, y, color))
  F64(List.filled_by(seen.width, x => x * ticks[x]).sum()) / F64(ticks.sum())
}

test "a still pixel gets a unit for each step of five planes" {
  schedule = Schedule.staggered(Wheel.rgb(40, 0, turns: 2), 10)
  seen = still_view(schedule, Picture.filled(1, 1, Rgb(255, 200, 7)))
  expect Color.all.map(color => seen.lit_ticks(0, 0, color)) == [31, 25, 0]
}

test "a still eye gets back a whole ramp, despite slow loads" {
  schedule = Schedule.staggered(Wheel.rgb(8325, 925, turns: 6), each(1000, 2000))
  ramp = Picture.filled_by(256, 1, (x, _) => gray(x))
  expect still_view(schedule, ramp).picture() == ramp
}

test "a tracked gray dot's colors land within one turn's travel, at every level" {
  colors: List<Color> = [:red, :green, :blue, :green]
  wheel = Wheel.new(colors.map(color => Segment { color, ticks: 6244, spoke_ticks: 693 }), turns: 6)
  velocity = Velocity { x: 48 }

  // Row y has the dot of level y.
  dots = Sprite { picture: Picture.filled_by(1, 256, (_, y) => gray(y)), x: 60, y: 0, velocity }
  scene = Scene { background: Picture.filled(120, 256, black), sprites: [dots] }
  frame = Frame.new(Schedule.staggered(wheel, 2000), scene, :between_frames)
  seen = Eye.tracking(velocity).watch(frame)
  for level in 1..=255 {
    centers = Color.all.map(color => center_of(seen, color, level))
    expect centers.all(a => centers.all(b => a - b <= 8.0))
  }
}

test "a dot that moves between colors is where it is at each segment's half light" {
  schedule = Schedule.staggered(Wheel.rgb(40, 0, turns: 2), 10)
  dot = Sprite {
    picture: Picture.filled(1, 1, gray(255)),
    x: 0,
    y: 0,
    velocity: Velocity { x: 240 },
  }

  scene = Scene { background: Picture.filled(240, 1, black), sprites: [dot] }
  frame = Frame.new(schedule, scene, :between_colors)
  expect model.half_light(schedule.passes[0]) == 10
  for pass in schedule.passes {
    for flash in pass.flashes {
      for x in 0..240 {
        expect frame.is_lit(x, 0, flash.start) == (x == model.half_light(pass))
      }
    }
  }
}
