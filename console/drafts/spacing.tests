fn marks(text: Str) -> List<Bool> { text.bytes.map(mark => mark == 'x') }

test "gaps are even if they differ by at most one, counting on into the next frame" {
  expect is_evenly_spaced(marks(each("x", "..x.", "x.x.", "x..x.", "xx.x.", "x.x.x..x..")))
  expect not is_evenly_spaced(marks(each(".xx.", "x...x", "x.x...", "xx.x..")))
}

test "any rounds can be moved to even gaps, and none is lost" (shown: List<Bool>, shift: u8) {
  if not shown.has(true) { return }

  moves = even_moves(shown, shift)
  expect moves.sorted() == List.filled_by(shown.size, round => Int(round))

  var moved = List.filled(shown.size, false)
  for round, place in moves { moved[place] = shown[round] }

  expect is_evenly_spaced(moved)
}
