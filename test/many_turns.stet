// Times the planning of a wheel of 100 turns. It's a script because a test's clock is simulated.

import colorwheel { Color, Schedule, Segment, Wheel }

fn main() {
  colors: List<Color> = [:red, :green, :blue, :green, :red, :blue, :green]

  // The longer the frame is, the more units there are to try.
  for ticks in [250, 6_000_000] {
    wheel = Wheel.new(colors.map(color => Segment { color, ticks, spoke_ticks: 20 }), turns: 100)
    for load_ticks in [0, ticks / 10, ticks / 3, ticks / 2] {
      // The best of three leaves out a pause that the machine caused.
      times = List.filled_by(3, _ => {
        start = Clock.monotonic()
        if Schedule.staggered(copy wheel, load_ticks).depth < 2 { panic("too few planes") }
        Clock.monotonic() - start
      })

      if times.all(time => time >= 100ms) { panic("planning took a tenth of a second") }
    }
  }
}
