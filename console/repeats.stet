// The three ways in which a wheel repeats within a frame.
//
// - A *turn* is what the caller asked for: each segment that `Wheel.new` was given, once. A Wheel
//   doesn't remember it, so claims about turns cover every size that the wheel `repeats_after`.
// - A *cycle* is the shortest repeat of the segments, lengths and all. So a wheel whose segments
//   repeat within a turn is planned and dimmed as the shorter wheel turning more often.
// - A *round* is the shortest repeat of the order of colors, whatever the lengths.
//
// A turn is a whole number of cycles, and a cycle of rounds. On most wheels all three are the same,
// but here every other green is a tick longer:
//
//   segments   r5 g5 b5 r5 g6 b5 r5 g5 b5 r5 g6 b5
//   turn       [---------------------------------]
//   cycles     [---------------] [---------------]
//   rounds     [------] [------] [------] [------]

part of wheel

// How many windows there are in a turn, a cycle or a round.
pub type RepeatSize = Size where it >= 1

internal fn Wheel.cycle_size(self) -> RepeatSize {
  claim @has_cycles_of(result)

  shortest_repeat(@windows, (a, b) => are_alike(a, b))
}

internal fn Wheel.round_size(self) -> RepeatSize {
  claim @has_rounds_of(result)

  shortest_repeat(@windows, (a, b) => a.color == b.color)
}

// Returns the fewest windows after which they all repeat, going by `is_same`.
fn shortest_repeat(windows: [Window], is_same: fn(Window, Window) -> Bool) -> RepeatSize {
  count = windows.size
  for size in 1..count {
    if count % size == 0 and (every i in size..count { is_same(windows[i], windows[i - size]) }) {
      return size
    }
  }

  count
}

fn are_alike(a: Window, b: Window) -> Bool {
  a.color == b.color
    and a.end - a.start == b.end - b.start
    and a.spoke_end - a.end == b.spoke_end - b.end
}

internal spec fn Wheel.has_cycles_of(self, size: Int) -> Bool {
  @repeats_after(size) and every less in 1..size { not @repeats_after(less) }
}

// Whether the frame is a whole number of turns that have the same `size` segments.
pub spec fn Wheel.repeats_after(self, size: Int) -> Bool {
  size >= 1 and @windows.size % size == 0 and every i in size..@windows.size {
    is_passage_of(@windows[i], segment_of(@windows[i - size]))
  }
}

spec fn segment_of(window: Window) -> Segment {
  Segment {
    color: window.color,
    ticks: window.end - window.start,
    spoke_ticks: window.spoke_end - window.end,
  }
}

pub spec fn Wheel.has_rounds_of(self, size: Int) -> Bool {
  @colors_repeat_after(size) and every less in 1..size { not @colors_repeat_after(less) }
}

spec fn Wheel.colors_repeat_after(self, size: Int) -> Bool {
  size >= 1
    and @windows.size % size == 0
    and every i in size..@windows.size { @windows[i].color == @windows[i - size].color }
}
