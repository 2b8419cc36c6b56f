import /tests/model { fits_somehow }

fn red_window(ticks: Ticks, spoke_ticks: Ticks) -> Window {
  Window { color: :red, start: 100, end: 100 + ticks, spoke_end: 100 + ticks + spoke_ticks }
}

test "a long flash hides the next load, and a short one waits for it" {
  expect lay_out(red_window(16, 2), 3, 4, 1).flashes == [
    Flash { bit: 7, start: 100, ticks: 8 },
    Flash { bit: 6, start: 108, ticks: 4 },
    Flash { bit: 5, start: 112, ticks: 2 },
    Flash { bit: 4, start: 115, ticks: 1 },
  ]
}

test "the middle of a pass's light leaves out the waits between its flashes" {
  window = Window { color: :red, start: 0, end: 40, spoke_end: 40 }
  flashes = [(7, 0, 8), (6, 10, 4), (5, 20, 4), (3, 30, 1)].map(((bit, start, ticks)) => Flash {
    bit,
    start,
    ticks,
  })

  expect Pass { window, unit: 1, flashes }.middle() == 10
  expect lay_out(red_window(16, 2), 3, 4, 1).middle() == 107
  expect lay_out(red_window(16, 2), 3, 4, 0).middle() == 100
}

test "a spoke gives time for loading, but not for light" {
  expect fits(red_window(16, 2), 3, 4, 1)
  expect not fits(red_window(16, 1), 3, 4, 1)
  expect fits(red_window(18, 0), 3, 4, 1)
  expect not fits(red_window(15, 900), 3, 4, 1)
}

test "with no loading delay, eight planes take 255 units" (ticks: u16, spoke_ticks: u8) {
  expect longest_unit(red_window(ticks, spoke_ticks), 0, 8) == ticks / 255
}

test "no longer unit fits" (ticks: u8, spoke_ticks: u8, load_ticks: u8, depth: Depth) {
  window = red_window(ticks, spoke_ticks)
  longest = longest_unit(window, load_ticks, depth)
  for unit in 1..=256 {
    expect fits(window, load_ticks, depth, unit) == (unit <= longest)
  }
}

test "planes that don't fit wouldn't fit in any other order" {
  (depth, unit) = (each(1..=4), each(1, 3))
  lengths = List.filled_by(depth, place => unit << place)
  for ticks in 0..60 {
    for spoke_ticks in [0, 2, 9] {
      window = red_window(ticks, spoke_ticks)
      for load_ticks in 0..10 {
        expect fits(window, load_ticks, depth, unit)
          == fits_somehow(window, load_ticks, lengths, window.start)
      }
    }
  }
}
