import ../schedule { Schedule }
import ../wheel { Wheel }
import /tests/samples { wheel_of }

fn brightest(wheel: Wheel, load_ticks: Ticks, depth: Depth) -> Draft? {
  plain = Schedule.new(wheel, load_ticks)
  Planner.new(plain.passes, load_ticks, wheel.round_size()).brightest(depth, 0)
}

// Each window's ticks for one plane of one color.
fn Draft.ticks_of(self, color: Color, bit: Bit) -> List<Int> {
  @slots.filter(slot => slot.window.color == color).map(slot => Int(slot.ticks[bit]))
}

test "low planes take turns, for as long as there's time to load them" {
  wheel = Wheel.rgb(40, 0, turns: 2)
  draft = brightest(wheel, 10, 5) else panic("no draft")
  color = each(Color.all)
  expect [7, 6, 5, 4, 3].map(bit => draft.ticks_of(color, bit))
    == [[8, 8], [4, 4], [4, 0], [0, 2], [1, 0]]
  expect brightest(wheel, 10, 6) is none
}

test "a low plane that takes many turns is in every quarter of the frame" {
  draft = brightest(Wheel.rgb(500, 55, turns: 100), 100, 8) else panic("no draft")
  for bit in 3..=5 {
    expect draft.ticks_of(:red, bit).chunks(25).all(quarter => quarter.sum() > 0)
  }
}

test "a color's windows share the top plane, and the roomiest takes the next" {
  wheel = wheel_of([(:red, 765), (:green, 255), (:blue, 765), (:green, 510)], spoke_ticks: 0)
  draft = brightest(wheel, 0, 2) else panic("no draft")
  expect draft.ticks_of(:green, 7) == [170, 340]
  expect draft.ticks_of(:green, 6) == [85, 170]

  dimmer = Planner.new(Schedule.new(wheel, 0).passes, 0, 4).draft(2, 15)
  expect dimmer?.ticks_of(:green, 6) == [0, 15]
}
