import random

fn plain_transpose(levels: [u8]) -> List<u64> {
  words = (levels.size + 63) / 64
  var line = List.filled(8 * words, u64(0))
  for x, level in levels {
    for bit in 0..8 {
      line[bit * words + x / 64] |= u64((level >> bit) & 1) << (x % 64)
    }
  }

  line
}

// The line starts full of ones, to show that all of it is overwritten.
fn transposed(levels: [u8]) -> List<u64> {
  var line = List.filled(line_words(levels.size), u64.max_value())
  transpose(levels, edit line)
  line
}

test "a line, worked by hand" {
  line = transposed([0b1000_0001, 0b0000_0011, 0b1000_0000])
  expect line == [0b011, 0b010, 0, 0, 0, 0, 0, 0b101]
  expect is_set(plane_of(line, 7), 2) and not is_set(plane_of(line, 7), 1)
}

test "transposing matches a plain version, at every width up to three words" {
  var rng = random.new(1)
  for width in 0..=193 {
    levels = rng.bytes(width)
    expect transposed(levels) == plain_transpose(levels)
  }
}

test "each single bit arrives in its own place, and nowhere else" {
  for x in 0..130 {
    for bit in 0..8 {
      line = transposed(List.filled_by(130, at => if at == x { u8(1) << bit } else { 0 }))
      expect is_set(plane_of(line, bit), x) and line.sum(word => Int(word.count_ones())) == 1
    }
  }
}

test "shifting moves every bit, and brings in darkness from both ends" {
  var rng = random.new(2)
  plane = List.filled_by(each(1, 3), _ => rng.next())
  size = 64 * plane.size
  for offset in -size - 65..=size + 65 {
    var out = List.filled(plane.size, u64.max_value())
    shift(plane, offset, edit out)
    for x in 0..size {
      expect is_set(out, x) == (0 <= x + offset < size and is_set(plane, x + offset))
    }
  }
}
