import colorwheel { Wheel }

test "neighboring flashes differ in the timeline, whichever planes they show" {
  wheel = Wheel.rgb(8325, 925, turns: 6)
  schedule = each(Schedule.new(wheel, 2000), Schedule.staggered(wheel, 2000))
  shades =
    schedule.passes.flat_map(pass => pass.flashes.map(flash => timeline_at(schedule, flash.start)))
  for i in 1..shades.size { expect shades[i] != shades[i - 1] }
}
