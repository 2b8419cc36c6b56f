// Flies a sprite across five projectors. It prints how wide the fringes are, and draws them in
// fringes.png.

import colorwheel {
  Color, Exposure, Eye, Frame, Picture, Rgb, Scene, Schedule, Sprite, SpriteMotion, Velocity, Wheel,
}
import io
import ./night
import ./png
import ./sheet { Band }

// A tick is about 0.1 microseconds, at 60 frames a second.
const frame_ticks = 166_500
const velocity = Velocity { x: 12 }

data Projector { name: Text, turns: Int, load_ticks: Int, is_staggered: Bool = false }
data Viewing { eye: Eye, motion: SpriteMotion }

const projectors: List<Projector> = [
  Projector { name: "1x wheel", turns: 1, load_ticks: 300 },
  Projector { name: "2x wheel", turns: 2, load_ticks: 300 },
  Projector { name: "6x wheel", turns: 6, load_ticks: 300 },
  Projector { name: "6x, slow loads", turns: 6, load_ticks: 2000 },
  Projector { name: "6x, slow, staggered", turns: 6, load_ticks: 2000, is_staggered: true },
]

const viewings: List<Viewing> = [
  Viewing { eye: :still, motion: :between_frames },
  Viewing { eye: :tracking(velocity), motion: :between_frames },
  Viewing { eye: :still, motion: :between_colors },
  Viewing { eye: :tracking(velocity), motion: :between_colors },
]

// Spokes take a tenth of each turn.
fn Projector.schedule(self) -> Schedule {
  third = frame_ticks / @turns / 3
  wheel = Wheel.rgb(third - third / 10, third / 10, @turns)
  if @is_staggered {
    Schedule.staggered(wheel, @load_ticks)
  } else {
    Schedule.new(wheel, @load_ticks)
  }
}

fn Viewing.watch(self, schedule: Schedule, scene: Scene) -> Exposure {
  @eye.watch(Frame.new(schedule, scene, @motion))
}

// Returns how many pixels apart the eye sees the red and the blue of a moving white dot.
fn fringe_width(schedule: Schedule, viewing: Viewing) -> F64 {
  dot = Sprite { picture: Picture.filled(1, 1, Rgb(255, 255, 255)), x: velocity.x, y: 0, velocity }
  background = Picture.filled(2 * velocity.x + 1, 1, Rgb(0, 0, 0))
  seen = viewing.watch(schedule, Scene { background, sprites: [dot] })
  (center_of(seen, :red) - center_of(seen, :blue)).abs()
}

fn center_of(seen: Exposure, color: Color) -> F64 {
  var light = 0, moment = 0
  for x in 0..seen.width {
    ticks = seen.lit_ticks(x, 0, color)
    light += ticks
    moment += x * ticks
  }

  F64(moment) / F64(light)
}

fn table_row(name: Str, schedule: Schedule) -> Text {
  lit_percent = 100 * 3 * schedule.lit_ticks(255) / frame_ticks
  cells = ["{lit_percent}%"] + viewings.map(viewing => fringe_width(schedule, viewing).to_fixed(1))
  "{name.pad_end(22)} {schedule.depth}" + cells.map(cell => cell.pad_start(10)).join("")
}

fn main() {
  Console.print("""
    Pixels between the red and the blue of a sprite that moves {velocity.x} pixels a frame

    It moves:                               between frames      between colors
                      planes       lit     still  tracking     still  tracking
    """)

  scene = night.scene(velocity)
  var bands = List<Band>()
  for projector in projectors {
    schedule = projector.schedule()
    Console.print(table_row(projector.name, schedule))
    views = viewings.map(viewing => viewing.watch(schedule, scene).picture())
    bands.push(Band { schedule, views })
  }

  io.save("fringes.png", png.encode(sheet.draw(bands)))
  Console.print("""

    fringes.png shows those views, in the same rows and columns. Under each row is one
    frame's timeline: bitplanes are colored, waiting is black and spokes are gray.
    """)
}
