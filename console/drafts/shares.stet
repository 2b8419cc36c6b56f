// The ways in which a draft divides a plane's ticks.

// Returns the share of `total` that goes to part `number` of `count`. Any two runs of equally many
// parts get the same, to within one.
pub fn even_share(total: Int, number: Int, count: Int) -> Int {
  total * (number + 1) / count - total * number / count
}
