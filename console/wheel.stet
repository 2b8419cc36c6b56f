// The filter wheel, which decides what color the light has at each tick of a frame.

part repeats, proofs/wheel

import ./color { Color }

// An eye counts a frame's lit ticks in 32 bits.
pub const max_frame_ticks = 0xffff_ffff

// A length of time, or a moment in a frame. One tick is the shortest time that a mirror can be lit.
pub type Ticks = Int where 0 <= it <= max_frame_ticks

// One filter, which is in the light for `ticks`, and the spoke that follows it.
pub data Segment { color: Color, ticks: Ticks, spoke_ticks: Ticks }

// One passage of a segment. Its filter covers start..end, and its spoke covers end..spoke_end.
pub data Window { color: Color, start: Ticks, end: Ticks, spoke_end: Ticks }
  where start <= end <= spoke_end

pub type WheelError = no_turns | missing_color(Color) | frame_too_long

WheelError is Shown {
  fn text(self) -> Text {
    match self {
      :no_turns => "the wheel has to turn at least once in a frame"
      :missing_color(color) => "the wheel gives no time to {color.name}"
      :frame_too_long => "a frame can last at most {max_frame_ticks} ticks"
    }
  }
}

// All the turns that a wheel makes in one frame.
pub type Wheel { pub readonly windows: List<Window>, pub readonly frame_ticks: Ticks }
  claim @windows.size > 0 and covers(@windows, @frame_ticks)

// Whether the windows follow each other from tick 0 to `end`, with no gap and no overlap.
pub spec fn covers(windows: [Window], end: Int) -> Bool {
  if windows.size == 0 { return end == 0 }
  windows[0].start == 0
    and windows[windows.size - 1].spoke_end == end
    and (every i in 1..windows.size { windows[i].start == windows[i - 1].spoke_end })
    and (every window in windows { window.spoke_end <= end })
    and every j in 0..windows.size {
      every i in 0..j { windows[i].spoke_end <= windows[j].start }
    }
}

// Makes a wheel whose segments pass in the given order, `turns` times in each frame.
pub fn Wheel.new(segments: [Segment], turns: Int = 1) -> Wheel fails WheelError {
  claim succeeds
    == (turns >= 1
      and has_every_color(segments)
      and turns * total_ticks(segments) <= max_frame_ticks)
  claim if succeeds {
    result.frame_ticks == turns * total_ticks(segments)
      and result.windows.size == turns * segments.size
      and every i, window in result.windows { is_passage_of(window, segments[i % segments.size]) }
  }

  claim if fails :no_turns { turns < 1 }
  claim if fails :missing_color(color) { not has_color(segments, color) }
  claim if fails :frame_too_long { turns * total_ticks(segments) > max_frame_ticks }

  if turns < 1 { fail :no_turns }
  for color in Color.all {
    if not segments.any(segment => segment.color == color and segment.ticks > 0) {
      fail :missing_color(color)
    }
  }

  // This comes before the segments are repeated, so that a refused wheel takes no memory.
  turn_ticks = segments.sum(segment => segment.ticks + segment.spoke_ticks)
  if turn_ticks > max_frame_ticks / turns { fail :frame_too_long }
  proof repeats_in_order(segments, turns)
  end_to_end(segments.repeat(turns))
}

// Makes a wheel of three equal segments: red, green and then blue.
pub fn Wheel.rgb(segment_ticks: Ticks, spoke_ticks: Ticks, turns: Int = 1) -> Wheel
    fails WheelError {
  spec frame_ticks = 3 * turns * (segment_ticks + spoke_ticks)

  claim succeeds == (turns >= 1 and segment_ticks > 0 and frame_ticks <= max_frame_ticks)
  claim if succeeds {
    result.frame_ticks == frame_ticks
      and result.windows.size == 3 * turns
      and every i, window in result.windows {
        Int(window.color) == i % 3
          and window.end - window.start == segment_ticks
          and window.spoke_end - window.end == spoke_ticks
      }
  }

  Wheel.new(Color.all.map(color => Segment { color, ticks: segment_ticks, spoke_ticks }), turns)
}

fn end_to_end(segments: [Segment]) -> Wheel {
  proved require segments.size > 0
  claim result.windows.size == segments.size and result.frame_ticks == total_ticks(segments)
  claim every i in 0..segments.size { is_passage_of(result.windows[i], segments[i]) }

  var windows = List<Window>(), start: Ticks = 0
  for segment in segments {
    end = start + segment.ticks
    spoke_end = end + segment.spoke_ticks
    windows.push(Window { color: segment.color, start, end, spoke_end })
    start = spoke_end
  }

  Wheel { windows, frame_ticks: start }
}

spec fn is_passage_of(window: Window, segment: Segment) -> Bool {
  window.color == segment.color
    and window.end - window.start == segment.ticks
    and window.spoke_end - window.end == segment.spoke_ticks
}

spec fn has_every_color(segments: [Segment]) -> Bool {
  every color: Color { has_color(segments, color) }
}

spec fn has_color(segments: [Segment], color: Color) -> Bool {
  any segment in segments { segment.color == color and segment.ticks > 0 }
}

spec fn total_ticks(segments: [Segment]) -> Int {
  segments.sum(segment => segment.ticks + segment.spoke_ticks)
}

proof fn repeats_in_order(segments: [Segment], turns: Int) {
  require turns >= 0, segments.size > 0
  decreases turns
  claim total_ticks(segments.repeat(turns)) == turns * total_ticks(segments)
  claim every i, segment in segments.repeat(turns) { segment == segments[i % segments.size] }

  if turns > 0 { repeats_in_order(segments, turns - 1) }
}

// Returns the filter that's in the light, or none during a spoke or outside the frame.
pub fn Wheel.color_at(self, tick: Int) -> Color? {
  claim every color: Color { (result == color) == @shows(color, tick) }

  @windows.first_where(window => window.start <= tick < window.end)?.color
}

// Whether one of this color's filters is in the light at this tick.
pub spec fn Wheel.shows(self, color: Color, tick: Int) -> Bool {
  any window in @windows { window.color == color and window.start <= tick < window.end }
}
