import ../wheel { Window }

test "each window that has a weight keeps a tick, and the rest go by weight" {
  window = Window { color: :red, start: 0, end: 99, spoke_end: 99 }
  var round = List.filled(4, Slot { window, ticks: [50; 8] })
  weights: List<Int?> = [1, none, 3, 0]
  divide(edit round, bit: 7, ticks: 13, kept: 1, weight_of: (i, _) => weights[i])
  expect round.map(slot => slot.ticks[7]) == [3, 50, 9, 1]
}
