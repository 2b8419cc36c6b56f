// Follows the light from the frame's ticks, through its glimpses, to the sums in an eye's view.

part of eye

// What 32 bits keep of a sum.
spec fn wrapped(sum: Int) -> Int { sum % (1 << 32) }

// The weights of the planes that have mirror x on. A plane begins every `stride` words.
spec fn lit_weight(planes: [u64], stride: Int, weights: [u32], x: Int) -> Int {
  claim result >= 0

  weight = weights.last() else return 0
  last = weights.size - 1
  lit_weight(planes, stride, weights[..last], x)
    + if is_on(planes, word_bits * last * stride + x) { Int(weight) } else { 0 }
}

// Whether the first `count` of 64 sums have taken the weight where `word` has their bit.
spec fn has_added(
  sums: [[u32; 16]; 4],
  before: [[u32; 16]; 4],
  word: u64,
  weight: u32,
  count: Int,
) -> Bool {
  every at in 0..word_bits {
    gain = if at < count and has_bit(word, at) { Int(weight) } else { 0 }
    sums[at / 16][at % 16] == wrapped(before[at / 16][at % 16] + gain)
  }
}

proof fn weights_from_word(planes: [u64], stride: Size, weights: [u32], word: Size) {
  claim word > planes.size or every k in 0..word_bits {
    lit_weight(planes[word..], stride, weights, k)
      == lit_weight(planes, stride, weights, word_bits * word + k)
  }

  if weights.size > 0 {
    weights_from_word(planes, stride, weights[..weights.size - 1], word)
  }
}

proof fn later_planes_add_nothing(a: [u64], b: [u64], stride: Size, weights: [u32], x: Int) {
  spec used = weights.size * stride

  require 0 <= x < word_bits * stride, used <= a.size, used <= b.size, a[..used] == b[..used]

  claim lit_weight(a, stride, weights, x) == lit_weight(b, stride, weights, x)

  if weights.size > 0 {
    later_planes_add_nothing(a, b, stride, weights[..weights.size - 1], x)
  }
}

spec fn total_ticks(glimpses: [Glimpse]) -> Int { glimpses.sum(glimpse => glimpse.ticks) }

spec fn are_of_lit_passes(frame: Frame, glimpses: [Glimpse]) -> Bool {
  every glimpse in glimpses {
    frame.schedule.passes.get(glimpse.pass_number) is some(pass) and pass.is_lit()
  }
}

// The light that these glimpses give one cell of the view.
spec fn caught(frame: Frame, glimpses: [Glimpse], x: Int, y: Int) -> Int {
  claim 0 <= result <= total_ticks(glimpses)

  glimpses.sum(glimpse => if is_lit_in(frame, glimpse, x, y) { Int(glimpse.ticks) } else { 0 })
}

spec fn is_lit_in(frame: Frame, glimpse: Glimpse, x: Int, y: Int) -> Bool {
  frame.schedule.passes.get(glimpse.pass_number) is some(pass)
    and frame.wants(pass, glimpse.bit, x + glimpse.gaze.x, y + glimpse.gaze.y)
}

// A cell sees one mirror at a time, so its glimpses last no longer than the frame.
spec fn can_be_added(frame: Frame, glimpses: [Glimpse]) -> Bool {
  are_of_lit_passes(frame, glimpses) and total_ticks(glimpses) <= frame.schedule.wheel.frame_ticks
}

// The light that belongs at this index of a view's ticks.
spec fn caught_at(frame: Frame, glimpses: [List<Glimpse>], at: Int) -> Int {
  opaque

  row = at / frame.width
  of_color = glimpses.get(row / frame.height) else return 0
  caught(frame, of_color, at % frame.width, row % frame.height)
}

proof fn cell_is_in_row(frame: Frame, glimpses: [List<Glimpse>], row: Int, x: Int) {
  require 0 <= row, row / frame.height < glimpses.size, 0 <= x < frame.width
  claim caught_at(frame, glimpses, row * frame.width + x)
    == caught(frame, glimpses[row / frame.height], x, row % frame.height)
}

// Whether the glimpses give each cell just the light that it has had before the tick `end`.
spec fn add_up(glimpses: [Glimpse], frame: Frame, eye: Eye, color: Color, end: Int) -> Bool {
  opaque

  every y in 0..frame.height {
    every x in 0..frame.width {
      caught(frame, glimpses, x, y) == eye.seen_until(frame, color, x, y, end)
    }
  }
}

// A cell that sees the same for all of from..to gets either all of those ticks or none.
pub proof fn steady_light(
  eye: Eye,
  frame: Frame,
  color: Color,
  x: Int,
  y: Int,
  from: Int,
  to: Int,
  is_lit: Bool,
) {
  require 0 <= from <= to
  require every tick in from..to { eye.sees(frame, color, x, y, tick) == is_lit }
  decreases to - from
  claim eye.seen_until(frame, color, x, y, to)
    == eye.seen_until(frame, color, x, y, from) + if is_lit { to - from } else { 0 }

  if from < to { steady_light(eye, frame, color, x, y, from, to - 1, is_lit) }
}

proof fn dark_adds_nothing(
  glimpses: [Glimpse],
  frame: Frame,
  eye: Eye,
  color: Color,
  from: Int,
  to: Int,
) {
  require 0 <= from <= to, frame.schedule.is_dark(color, from, to)
  require add_up(glimpses, frame, eye, color, from)
  claim add_up(glimpses, frame, eye, color, to)

  prove every y in 0..frame.height {
    every x in 0..frame.width {
      eye.seen_until(frame, color, x, y, to) == eye.seen_until(frame, color, x, y, from)
    }
  } by {
    steady_light(eye, frame, color, x, y, from, to, false)
  }
}

proof fn nothing_after_leaving(
  glimpses: [Glimpse],
  frame: Frame,
  eye: Eye,
  color: Color,
  tick: Int,
) {
  spec end = frame.schedule.wheel.frame_ticks
  spec gaze = eye.gaze_at(tick, end)

  require 0 <= tick <= end, gaze.0.abs() >= frame.width or gaze.1.abs() >= frame.height
  require add_up(glimpses, frame, eye, color, tick)

  claim add_up(glimpses, frame, eye, color, end)

  if eye is :tracking(velocity) {
    prove every later in tick..end {
      eye.gaze_at(later, end).0.abs() >= frame.width
        or eye.gaze_at(later, end).1.abs() >= frame.height
    } by {
      never_turns_back(velocity.x, tick, later, end)
      never_turns_back(velocity.y, tick, later, end)
    }
  }

  prove every y in 0..frame.height {
    every x in 0..frame.width {
      eye.seen_until(frame, color, x, y, end) == eye.seen_until(frame, color, x, y, tick)
    }
  } by {
    steady_light(eye, frame, color, x, y, tick, end, false)
  }
}

// The glimpse begins at the tick `from`, and is a part of its pass's flash number `f`.
proof fn glimpse_adds_its_ticks(
  glimpses: [Glimpse],
  frame: Frame,
  eye: Eye,
  glimpse: Glimpse,
  f: Size,
  from: Int,
) {
  require glimpse.pass_number < frame.schedule.passes.size
  require f < frame.schedule.passes[glimpse.pass_number].flashes.size

  spec pass = frame.schedule.passes[glimpse.pass_number]
  spec flash = pass.flashes[f]
  spec color = pass.window.color
  spec to = from + glimpse.ticks

  require glimpse.bit == flash.bit, flash.start <= from, to <= flash.start + flash.ticks
  require every tick in from..to {
    eye.gaze_at(tick, frame.schedule.wheel.frame_ticks) == (glimpse.gaze.x, glimpse.gaze.y)
  }

  require add_up(glimpses, frame, eye, color, from)

  claim add_up(glimpses + [glimpse], frame, eye, color, to)

  prove every y in 0..frame.height {
    every x in 0..frame.width {
      caught(frame, glimpses + [glimpse], x, y) == eye.seen_until(frame, color, x, y, to)
    }
  } by {
    is_lit = is_lit_in(frame, glimpse, x, y)
    prove every tick in from..to { eye.sees(frame, color, x, y, tick) == is_lit } by {
      only_one_flash_shows(
        frame,
        glimpse.pass_number,
        f,
        x + glimpse.gaze.x,
        y + glimpse.gaze.y,
        tick,
      )
    }

    steady_light(eye, frame, color, x, y, from, to, is_lit)
  }
}

proof fn view_is_complete(frame: Frame, eye: Eye, glimpses: [List<Glimpse>], ticks: [u32]) {
  spec end = frame.schedule.wheel.frame_ticks

  require glimpses.size == 3, ticks.size == 3 * frame.height * frame.width
  require every color: Color { add_up(glimpses[Int(color)], frame, eye, color, end) }
  require every at, sum in ticks { sum == caught_at(frame, glimpses, at) }

  claim every color: Color {
    every y in 0..frame.height {
      every x in 0..frame.width {
        ticks[index_of(frame.width, frame.height, color, x, y)]
          == eye.seen_until(frame, color, x, y, end)
      }
    }
  } by {
    cell_is_in_row(frame, glimpses, Int(color) * frame.height + y, x)
  }
}
