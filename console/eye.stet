// Adds up the light that an eye gets from one frame.
//
// An eye that moves catches each flash in a different place. Since the colors come at different
// times, they land side by side instead of on top of each other, and that's the fringe.

import ./bitplanes { plane_words, shift, word_bits }
import ./color { Color }
import ./frame { Frame }
import ./motion { Point, Velocity, next_move, offset_at }
import ./pass { Bit }
import ./picture { Picture, Side }

// How many rows one core adds up at a time.
const batch_rows = 32

// How many planes are added to a row together. Their shifted copies should fit in the nearest
// cache.
const batch_glimpses = 64

pub type Eye = still | tracking(Velocity)

// The lit ticks that reached each cell of an eye's view, in each color. The view is the size of the
// screen, lines up with it as the frame begins, and then moves with the eye.
pub type Exposure {
  pub readonly width: Side,
  pub readonly height: Side,
  white_ticks: Int,
  ticks: List<u32>,
} where ticks.size == 3 * height * width

// A part of a flash during which the eye's view stays `gaze` away from where it began.
data Glimpse { pass_number: Size, bit: Bit, gaze: Point, ticks: u32 }

pub fn Eye.watch(self, frame: Frame) -> Exposure {
  velocity = if self is :tracking(followed) { followed } else { Velocity {} }
  glimpses = Color.all.map(color => glimpses_of(frame, color, velocity))

  (width, height) = (frame.width, frame.height)
  var ticks = List.filled(3 * height * width, u32(0))
  ticks.parallel_chunks(batch_rows * width, (start, edit rows) => {
    var planes = List.filled(batch_glimpses * plane_words(width), u64(0))
    for i in 0..rows.size / width {
      row = start / width + i
      for batch in glimpses[row / height].chunks(batch_glimpses) {
        expose_row(frame, batch, row % height, edit planes, edit rows.chunk(i, width))
      }
    }
  })

  Exposure { width, height, white_ticks: frame.schedule.lit_ticks(255), ticks }
}

pub fn Exposure.lit_ticks(self, x: Int, y: Int, color: Color) -> Int {
  require 0 <= x < @width, 0 <= y < @height

  @ticks[(Int(color) * @height + y) * @width + x]
}

// Returns the view as a picture, to the nearest level. A cell that got all of a color's flashes has
// 255 of it, so with all eight planes, a still eye gets back exactly the still picture that was
// shown.
pub fn Exposure.picture(self) -> Picture {
  var levels = List.filled(@ticks.size, u8(0))
  levels.parallel_chunks(batch_rows * @width, (start, edit rows) => {
    to_levels(@ticks[start..start + rows.size], @white_ticks, edit rows)
  })

  Picture.from_levels(@width, @height, levels)
}

// Rounds 255 * ticks / white_ticks, in floats, since vectors can't divide integers. The extra
// quarter sends an exact half upward despite the floats' error, and is too small to move anything
// else.
simd fn to_levels(ticks: [u32], white_ticks: Int, edit levels: [u8]) {
  require levels.size == ticks.size

  scale = 255.0 / F64(white_ticks)
  half = 0.5 + 0.25 / F64(white_ticks)
  for i in 0..ticks.size {
    levels[i] = u8((F64(ticks[i]) * scale + half).to_int_clamped(0, 255))
  }
}

// Cuts one color's flashes wherever the eye moves on by a pixel.
fn glimpses_of(frame: Frame, color: Color, velocity: Velocity) -> List<Glimpse> {
  frame_ticks = frame.schedule.wheel.frame_ticks
  var glimpses = List<Glimpse>()
  for pass_number, pass in frame.schedule.passes {
    if pass.window.color != color { continue }

    for flash in pass.flashes {
      end = flash.start + flash.ticks
      var tick = flash.start
      while tick < end {
        decreases end - tick

        gaze = offset_at(velocity, tick, frame_ticks)

        // An eye that has left the screen never comes back.
        if gaze.x.abs() >= frame.width or gaze.y.abs() >= frame.height { return glimpses }

        until = min(end, next_move(velocity, tick, frame_ticks))
        glimpses.push(Glimpse { pass_number, bit: flash.bit, gaze, ticks: u32(until - tick) })
        tick = until
      }
    }
  }

  glimpses
}

// Adds a batch of glimpses to row y of the view. `planes` is scratch space.
fn expose_row(frame: Frame, glimpses: [Glimpse], y: Int, edit planes: [u64], edit row: [u32]) {
  stride = plane_words(frame.width)
  var weights = [u32(0); batch_glimpses], count = 0
  for glimpse in glimpses {
    screen_y = y + glimpse.gaze.y
    if 0 <= screen_y < frame.height {
      plane = frame.plane(glimpse.pass_number, glimpse.bit, screen_y)
      shift(plane, glimpse.gaze.x, edit planes.chunk(count, stride))
      weights[count] = glimpse.ticks
      count += 1
    }
  }

  add_planes(planes, weights[..count], edit row)
}

// Adds each plane's weight to the cells whose bits are set in it.
simd fn add_planes(planes: [u64], weights: [u32], edit row: [u32]) {
  stride = plane_words(row.size)
  whole_words = row.size / word_bits
  for word in 0..whole_words {
    add_words(planes[word..], stride, weights, edit row.chunk(word, word_bits))
  }

  edit rest = row[whole_words * word_bits..]
  if not rest.is_empty() {
    var padded = [u32(0); word_bits]
    padded[..rest.size].copy_from(rest)
    add_words(planes[whole_words..], stride, weights, edit padded)
    rest.copy_from(padded[..rest.size])
  }
}

// Does that for 64 cells, whose sums stay in vector registers. A cell sees one mirror at a time, so
// its sum is at most the frame's ticks, and never wraps.
inline fn add_words(words: [u64], stride: Size, weights: [u32], edit cells: [u32]) {
  require cells.size == word_bits

  var sums = [[u32(0); 16]; 4]
  for part in 0..4 {
    for k in 0..16 { sums[part][k] = cells[16 * part + k] }
  }

  for i, weight in weights {
    word = words[i * stride]
    for part in 0..4 {
      lit = u16.wrap(word >> (16 * part))
      for k in 0..16 {
        sums[part][k] = sums[part][k] +% (if (lit >> k) & 1 == 1 { weight } else { 0 })
      }
    }
  }

  for part in 0..4 {
    for k in 0..16 { cells[16 * part + k] = sums[part][k] }
  }
}
