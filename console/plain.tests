import ./wheel { Segment, max_frame_ticks }

type Turns = Int where 1 <= it <= 12

fn segment(color: Color, ticks: Ticks) -> Segment { Segment { color, ticks, spoke_ticks: 5 } }

test "a slow wheel shows all eight planes" {
  schedule = Schedule.new(Wheel.rgb(1100, 50), 20)
  expect (schedule.depth, schedule.unit) == (8, 4)
  expect [0, 1, 200, 255].map(level => schedule.lit_ticks(u8(level))) == [0, 4, 800, 1020]
}

test "shorter segments drop planes, from the least significant up" {
  for depth in 1..=8 {
    needed = (1 << depth) - 1
    for ticks in [needed, 2 * needed] {
      for pass in Schedule.new(Wheel.rgb(ticks, 3), 0).passes {
        expect pass.flashes.map(flash => flash.bit) == [7, 6, 5, 4, 3, 2, 1, 0][..depth]
      }
    }
  }
}

test "slower loads drop planes too" {
  wheel = Wheel.rgb(1000, 200)
  depths = [142, 143, 400, 401, 1200].map(load_ticks => Schedule.new(wheel, load_ticks).depth)
  expect depths == [8, 7, 3, 2, 1]
  expect Schedule.new(wheel, 1201) fails NoTime { color: :red }
}

test "a dropped plane gives no light" {
  schedule = Schedule.new(Wheel.rgb(126, 0), 0)
  expect [3, 4, 7, 255].map(level => schedule.lit_ticks(u8(level))) == [0, 2, 2, 126]
}

test "the tightest color sets the unit, and the others share it among their windows" {
  wheel = Wheel.new([
    segment(:red, 255 * 20),
    segment(:green, 255 * 6),
    segment(:red, 255 * 10),
    segment(:blue, 254),
    segment(:blue, 255 * 7),
  ])

  expect Schedule.new(wheel, 0).passes.map(pass => pass.unit) == [4, 6, 2, 0, 6]
}

test "a shorter unit is shared among the windows that had the light before" {
  wheel = Wheel.new([segment(:red, 765), segment(:blue, 765)] + [segment(:green, 255)].repeat(5))
  rooms = measure(wheel.windows, 0, 8)
  before = share_out(rooms, 0, 8, 3, rounding: :down)
  expect before[2..].map(pass => pass.unit) == [0, 1, 0, 1, 1]
  had = before.map(pass => pass.unit)
  expect share_out(rooms, 0, 8, 2, :toward(had))[2..].map(pass => pass.unit) == [0, 1, 0, 1, 0]
  expect share_out(rooms, 0, 8, 2, rounding: :down)[2..].map(pass => pass.unit) == [0, 0, 1, 0, 1]
}

test "every turn gives the same light" (more: List<(Color, u16)>, ticks: u16, turns: Turns) {
  segments = Color.all.map(color => segment(color, Int(ticks) + 1))
    + more.map(((color, length)) => segment(color, length))
  units = Schedule.new(Wheel.new(segments, turns), 3).passes.map(pass => pass.unit)
  expect units == units[..segments.size].repeat(turns)
}

test "a refusal names the color that has no time" {
  wheel = Wheel.new([segment(:red, 900), segment(:green, 900), segment(:blue, 4)])
  expect Schedule.new(wheel, 10) fails NoTime { color: :blue }
}

test "the longest frames don't overflow" {
  quarter = max_frame_ticks / 4 - 5
  wheel = Wheel.new([segment(:red, 2 * quarter), segment(:green, quarter), segment(:blue, quarter)])
  expect Schedule.new(wheel, 0).unit == quarter / 255
  expect Schedule.new(wheel, quarter).unit == quarter
  expect Schedule.new(wheel, max_frame_ticks) fails NoTime { .. }
}
