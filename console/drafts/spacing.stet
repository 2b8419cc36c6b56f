// Spaces a plane evenly through the frame. `shown` says which rounds have it, and at least one
// does.

import ./shares { even_share }

// Whether the gaps between the plane's rounds, counting on into the next frame, differ by at most
// one.
pub fn is_evenly_spaced(shown: [Bool]) -> Bool {
  rounds = List.filled_by(shown.size, round => Int(round)).filter(round => shown[round])
  gap = shown.size / rounds.size
  every i, round in rounds {
    next = rounds.get(i + 1) else rounds[0] + shown.size
    gap <= next - round <= gap + 1
  }
}

// Returns where each round has to move to, for the plane to be evenly spaced. Those that have it
// keep their order, and so do the others, which leaves the other planes about as scattered as they
// were. Each `shift` puts the plane a round earlier.
pub fn even_moves(shown: [Bool], shift: Int) -> List<Int> {
  rounds = List.filled_by(shown.size, round => Int(round))
  count = shown.count(is_shown => is_shown)
  targets = rounds.sorted_by(round => even_share(count, round + shift, rounds.size))
  var moves = List.filled(rounds.size, 0)
  for rank, round in rounds.sorted_by(each => shown[each]) { moves[round] = targets[rank] }

  moves
}
