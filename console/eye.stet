// Adds up the light that an eye gets from one frame.
//
// An eye that moves catches each flash in a different place. Since the colors come at different
// times, they land side by side instead of on top of each other, and that's the fringe.

part proofs/eye

import ./bitplanes { is_on, plane_words, shift, word_bits }
import ./color { Color }
import ./frame { Frame, only_one_flash_shows }
import ./motion { Point, Velocity, never_turns_back, next_move, offset_at, travel }
import ./picture { Picture, Side, index_of }
import ./planes { Bit }

// How many rows one core adds up at a time.
const batch_rows = 32

// How many planes are added to a row together. Their shifted copies should fit in the nearest
// cache.
const batch_glimpses = 64

pub type Eye = still | tracking(Velocity)

// The lit ticks that reached each cell of an eye's view, in each color. The view is the size of the
// screen, lines up with it as the frame begins, and then moves with the eye.
pub type Exposure {
  pub readonly width: Side,
  pub readonly height: Side,
  white_ticks: Int,
  ticks: List<u32>,
} where ticks.size == 3 * height * width

// A part of a flash during which the eye's view stays `gaze` away from where it began.
data Glimpse { pass_number: Size, bit: Bit, gaze: Point, ticks: u32 }

pub fn Eye.watch(self, frame: Frame) -> Exposure {
  claim result.width == frame.width and result.height == frame.height

  // A cell counts each tick at which the mirror that it's looking at is lit, and no other.
  claim every color: Color {
    every y in 0..frame.height {
      every x in 0..frame.width {
        result.lit_ticks(x, y, color)
          == @seen_until(frame, color, x, y, frame.schedule.wheel.frame_ticks)
      }
    }
  }

  glimpses = Color.all.map(color => glimpses_of(frame, color, self))
  ticks = expose(frame, glimpses)
  proof view_is_complete(frame, self, glimpses, ticks)

  Exposure {
    width: frame.width,
    height: frame.height,
    white_ticks: frame.schedule.lit_ticks(255),
    ticks,
  }
}

// The light that a cell of the view has had before the tick `end`.
pub spec fn Eye.seen_until(self, frame: Frame, color: Color, x: Int, y: Int, end: Int) -> Int {
  range_list(0, end).count(tick => @sees(frame, color, x, y, tick))
}

pub spec fn Eye.sees(self, frame: Frame, color: Color, x: Int, y: Int, tick: Int) -> Bool {
  (right, down) = @gaze_at(tick, frame.schedule.wheel.frame_ticks)
  frame.sends(color, x + right, y + down, tick)
}

// How far the view has moved by this tick, to the right and down.
pub spec fn Eye.gaze_at(self, tick: Int, frame_ticks: Int) -> (Int, Int) {
  :tracking(velocity) = self else return (0, 0)
  (travel(velocity.x, tick, frame_ticks), travel(velocity.y, tick, frame_ticks))
}

pub fn Exposure.lit_ticks(self, x: Int, y: Int, color: Color) -> Int {
  require 0 <= x < @width, 0 <= y < @height

  @ticks[(Int(color) * @height + y) * @width + x]
}

// Returns the view as a picture, to the nearest level. A cell that got all of a color's flashes has
// 255 of it, so with all eight planes, a still eye gets back exactly the still picture that was
// shown.
pub fn Exposure.picture(self) -> Picture {
  var levels = List.filled(@ticks.size, u8(0))
  levels.parallel_chunks(batch_rows * @width, (start, edit rows) => {
    to_levels(@ticks[start..start + rows.size], @white_ticks, edit rows)
  })

  Picture.from_levels(@width, @height, levels)
}

// Rounds 255 * ticks / white_ticks, in floats, since vectors can't divide integers. The extra
// quarter sends an exact half upward despite the floats' error, and is too small to move anything
// else.
simd fn to_levels(ticks: [u32], white_ticks: Int, edit levels: [u8]) {
  require levels.size == ticks.size

  scale = 255.0 / F64(white_ticks)
  half = 0.5 + 0.25 / F64(white_ticks)
  for i in 0..ticks.size {
    levels[i] = u8((F64(ticks[i]) * scale + half).to_int_clamped(0, 255))
  }
}

// Cuts one color's flashes wherever the eye moves on by a pixel.
fn glimpses_of(frame: Frame, color: Color, eye: Eye) -> List<Glimpse> {
  claim can_be_added(frame, result)
  claim add_up(result, frame, eye, color, frame.schedule.wheel.frame_ticks)

  velocity = if eye is :tracking(followed) { followed } else { Velocity {} }
  frame_ticks = frame.schedule.wheel.frame_ticks
  var glimpses = List<Glimpse>()
  for pass_number, pass in frame.schedule.passes {
    invariant are_of_lit_passes(frame, glimpses)
    invariant total_ticks(glimpses) <= frame.schedule.start_of(pass_number)
    invariant add_up(glimpses, frame, eye, color, frame.schedule.start_of(pass_number))

    if pass.window.color != color {
      proof dark_adds_nothing(glimpses, frame, eye, color, pass.window.start, pass.window.spoke_end)
      continue
    }

    for done, flash in pass.flashes {
      invariant are_of_lit_passes(frame, glimpses)
      invariant total_ticks(glimpses) <= pass.end_of_first(done)
      invariant add_up(glimpses, frame, eye, color, pass.end_of_first(done))

      proof dark_adds_nothing(glimpses, frame, eye, color, pass.end_of_first(done), flash.start)
      end = flash.start + flash.ticks
      var tick = flash.start
      while tick < end {
        invariant flash.start <= tick <= end
        invariant are_of_lit_passes(frame, glimpses) and total_ticks(glimpses) <= tick
        invariant add_up(glimpses, frame, eye, color, tick)
        decreases end - tick

        gaze = offset_at(velocity, tick, frame_ticks)

        // An eye that has left the screen never comes back.
        if gaze.x.abs() >= frame.width or gaze.y.abs() >= frame.height {
          proof nothing_after_leaving(glimpses, frame, eye, color, tick)
          return glimpses
        }

        until = min(end, next_move(velocity, tick, frame_ticks))
        glimpse = Glimpse { pass_number, bit: flash.bit, gaze, ticks: u32(until - tick) }
        proof glimpse_adds_its_ticks(glimpses, frame, eye, glimpse, done, tick)
        glimpses.push(glimpse)
        tick = until
      }
    }

    spec dark_from = pass.end_of_first(pass.flashes.size)
    proof dark_adds_nothing(glimpses, frame, eye, color, dark_from, pass.window.spoke_end)
  }

  glimpses
}

// Adds up each color's glimpses, for every cell of the view.
fn expose(frame: Frame, glimpses: [List<Glimpse>]) -> List<u32> {
  proved require every each in glimpses { can_be_added(frame, each) }
  claim result.size == 3 * frame.height * frame.width
  claim every at, sum in result { sum == caught_at(frame, glimpses, at) }

  var ticks = List.filled(3 * frame.height * frame.width, u32(0))
  ticks.parallel_chunks(batch_rows * frame.width, (start, edit rows) => {
    invariant every at in 0..min(start, ticks.size) { ticks[at] == caught_at(frame, glimpses, at) }
    invariant every at in start..ticks.size { ticks[at] == 0 }

    prove start % frame.width == 0 and rows.size % frame.width == 0
    expose_rows(frame, glimpses, start / frame.width, edit rows)
  })

  ticks
}

// Does that for some of the rows, which are numbered through red, green and then blue.
fn expose_rows(frame: Frame, glimpses: [List<Glimpse>], first_row: Size, edit rows: [u32]) {
  proved require every each in glimpses { can_be_added(frame, each) }
  proved require rows.size % frame.width == 0
  claim every at, sum in rows {
    if (old rows)[at] == 0 {
      sum == caught_at(frame, glimpses, first_row * frame.width + at)
    }
  }

  (width, height) = (frame.width, frame.height)
  var planes = List.filled(batch_glimpses * plane_words(width), u64(0))
  for i in 0..rows.size / width {
    invariant every at in 0..i * width {
      if (old rows)[at] == 0 {
        rows[at] == caught_at(frame, glimpses, first_row * width + at)
      }
    }

    invariant rows[i * width..] == (old rows)[i * width..]

    row = first_row + i
    expose_row(frame, glimpses[row / height], row % height, edit planes, edit rows.chunk(i, width))
  }
}

// Adds one color's glimpses to row y of the view. `planes` is scratch space.
fn expose_row(frame: Frame, glimpses: [Glimpse], y: Int, edit planes: [u64], edit row: [u32]) {
  proved require can_be_added(frame, glimpses), row.size == frame.width

  // The glimpses last no longer than a frame, so a sum that starts from 0 never wraps.
  claim every x, sum in row {
    if (old row)[x] == 0 { sum == caught(frame, glimpses, x, y) }
  }

  spec var done = 0
  for batch in glimpses.chunks(batch_glimpses) {
    invariant 0 <= done <= glimpses.size
      and _rest.remaining() == glimpses[done..].chunks(batch_glimpses).remaining()
    invariant every x, sum in row {
      sum == wrapped((old row)[x] + caught(frame, glimpses[..done], x, y))
    }

    add_batch(frame, batch, y, edit planes, edit row)
    spec done += batch.size
  }
}

// Shifts the planes of a batch of glimpses to where the eye is looking, and adds them to the row.
fn add_batch(frame: Frame, glimpses: [Glimpse], y: Int, edit planes: [u64], edit row: [u32]) {
  proved require row.size == frame.width, are_of_lit_passes(frame, glimpses)
  claim every x, ticks in row {
    ticks == wrapped((old row)[x] + caught(frame, glimpses, x, y))
  }

  stride = plane_words(frame.width)
  var weights = [u32(0); batch_glimpses], count = 0
  for done, glimpse in glimpses {
    invariant 0 <= count <= batch_glimpses
    invariant every x in 0..frame.width {
      lit_weight(planes, stride, weights[..count], x) == caught(frame, glimpses[..done], x, y)
    }

    screen_y = y + glimpse.gaze.y
    if 0 <= screen_y < frame.height {
      plane = frame.plane(glimpse.pass_number, glimpse.bit, screen_y)
      spec before = planes
      shift(plane, glimpse.gaze.x, edit planes.chunk(count, stride))
      prove every x in 0..frame.width {
        lit_weight(planes, stride, weights[..count], x)
          == lit_weight(before, stride, weights[..count], x)
      } by {
        later_planes_add_nothing(planes, before, stride, weights[..count], x)
      }

      weights[count] = glimpse.ticks
      count += 1
    }
  }

  add_planes(planes, weights[..count], edit row)
}

// Adds each plane's weight to the cells whose bits are set in it.
simd fn add_planes(planes: [u64], weights: [u32], edit row: [u32]) {
  claim every x, ticks in row {
    ticks == wrapped((old row)[x] + lit_weight(planes, plane_words(row.size), weights, x))
  }

  stride = plane_words(row.size)
  whole_words = row.size / word_bits
  for word in 0..whole_words {
    invariant every x, ticks in row {
      gain = if x < word * word_bits { lit_weight(planes, stride, weights, x) } else { 0 }
      ticks == wrapped((old row)[x] + gain)
    }

    add_words(planes[word..], stride, weights, edit row.chunk(word, word_bits))
  }

  edit rest = row[whole_words * word_bits..]
  if not rest.is_empty() {
    var padded = [u32(0); word_bits]
    padded[..rest.size].copy_from(rest)
    proof weights_from_word(planes, stride, weights, whole_words)
    add_words(planes[whole_words..], stride, weights, edit padded)
    rest.copy_from(padded[..rest.size])
  }
}

// Does that for 64 cells, whose sums stay in vector registers. The adds have no guards, since
// `expose_row` proves that a cell's sum never wraps.
inline fn add_words(words: [u64], stride: Size, weights: [u32], edit cells: [u32]) {
  require cells.size == word_bits
  claim every k, ticks in cells {
    ticks == wrapped((old cells)[k] + lit_weight(words, stride, weights, k))
  }

  var sums = [[u32(0); 16]; 4]
  for part in 0..4 {
    for k in 0..16 { sums[part][k] = cells[16 * part + k] }
  }

  for i, weight in weights {
    invariant every at in 0..word_bits {
      sums[at / 16][at % 16] == wrapped(cells[at] + lit_weight(words, stride, weights[..i], at))
    }

    word = words[i * stride]
    spec before = sums
    for part in 0..4 {
      invariant has_added(sums, before, word, weight, 16 * part)

      lit = u16.wrap(word >> (16 * part))
      for k in 0..16 {
        invariant has_added(sums, before, word, weight, 16 * part + k)

        sums[part][k] = sums[part][k] +% (if (lit >> k) & 1 == 1 { weight } else { 0 })
      }
    }
  }

  for part in 0..4 {
    for k in 0..16 { cells[16 * part + k] = sums[part][k] }
  }
}
