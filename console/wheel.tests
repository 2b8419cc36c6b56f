// One letter for each tick of a frame, with a bar for a spoke.
fn timeline(wheel: Wheel) -> Text {
  var text = ""
  for tick in 0..wheel.frame_ticks {
    text.add(if wheel.color_at(tick) is some(color) { color.name[..1] } else { "|" })
  }

  text
}

test "a spoke follows each filter, on every turn" {
  expect timeline(Wheel.rgb(3, 1, turns: 2)) == "rrr|ggg|bbb|rrr|ggg|bbb|"
}

test "a fast wheel makes every turn that was asked for" {
  turns = each(3, 6, 7, 8, 300)
  wheel = Wheel.rgb(255, 0, turns)
  expect (wheel.windows.size, wheel.frame_ticks) == (3 * turns, 3 * 255 * turns)
  expect timeline(Wheel.rgb(2, 1, turns)) == "rr|gg|bb|".repeat(turns)
}

test "segments may be unequal, repeat a color, or have no spoke or no filter" {
  wheel = Wheel.new([
    Segment { color: :blue, ticks: 1, spoke_ticks: 2 },
    Segment { color: :red, ticks: 4, spoke_ticks: 0 },
    Segment { color: :green, ticks: 2, spoke_ticks: 1 },
    Segment { color: :blue, ticks: 0, spoke_ticks: 2 },
    Segment { color: :red, ticks: 1, spoke_ticks: 0 },
  ])

  expect timeline(wheel) == "b||rrrrgg|||r"
  expect wheel.color_at(each(-1, 13)) is none
}

test "a cycle ends where the segments begin to repeat" {
  rgb = Color.all.map(color => Segment { color, ticks: 4, spoke_ticks: 1 })
  turns = each(1, 2, 6)
  expect Wheel.new(rgb, turns).cycle_size() == 3
  expect Wheel.new(rgb + rgb, turns).cycle_size() == 3
  expect Wheel.new(rgb + rgb[..1], turns).cycle_size() == 4

  // These repeat the colors, but not the lengths.
  for (ticks, spoke_ticks) in [(5, 1), (4, 0), (5, 0)] {
    odd = Segment { color: :blue, ticks, spoke_ticks }
    expect Wheel.new(rgb + rgb[..2] + [odd], turns).cycle_size() == 6
  }
}

test "a round ends where the colors begin to repeat, whatever the lengths" {
  rgb = Color.all.map(color => Segment { color, ticks: 4, spoke_ticks: 1 })
  empty_blue = Segment { color: :blue, ticks: 0, spoke_ticks: 2 }
  turns = each(1, 2, 6)
  expect Wheel.new(rgb + rgb[..2] + [empty_blue], turns).round_size() == 3
  expect Wheel.new(rgb + rgb[..1], turns).round_size() == 4
  expect Wheel.new(rgb + rgb.reversed(), turns).round_size() == 6
}

test "a wheel has to turn, and to have every color" {
  expect Wheel.rgb(3, 1, turns: each(0, -1)) fails :no_turns
  expect Wheel.new([]) fails :missing_color(:red)
  expect Wheel.rgb(0, 1) fails :missing_color(:red)
  expect Wheel.new([Segment { color: :red, ticks: 9, spoke_ticks: 1 }]) fails :missing_color(:green)
}

test "a frame's ticks have to fit in 32 bits" {
  expect Wheel.rgb(max_frame_ticks / 3, 0).frame_ticks == max_frame_ticks
  expect Wheel.rgb(max_frame_ticks / 3, 1) fails :frame_too_long
  expect Wheel.rgb(1, 0, turns: Int.max_value()) fails :frame_too_long
}

// Words the refusal of a red, a green and a blue segment with these ticks.
fn refusal(ticks: [Ticks], spoke_ticks: Ticks, turns: Int) -> Text {
  segments = Color.all.map(color => Segment { color, ticks: ticks[Int(color)], spoke_ticks })
  "{Wheel.new(segments, turns).frame_ticks}" catch e { "{e}" }
}

test "a refusal says what's wrong with the wheel" {
  expect refusal([5200; 3], 350, turns: 0) == "the wheel has to turn at least once in a frame"
  expect refusal([5200, 5200, 0], 350, turns: 1) == "the wheel gives no time to blue"
  expect refusal([1_000_000_000; 3], 0, turns: 2) == "a frame can last at most 4294967295 ticks"
}
