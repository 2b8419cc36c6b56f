// Turns a row of levels into bitplanes.
//
// A plane has one bit for each mirror of the row: mirror x is bit x % 64 of word x / 64, and the
// bits past the last mirror are 0. A line is the row's eight planes, least significant first.

import masks
import ./pass { Bit, level_bits }

pub const word_bits = 64

pub fn plane_words(width: Size) -> Size { width.ceil_div(word_bits) }

pub fn line_words(width: Size) -> Size { level_bits * plane_words(width) }

pub fn plane_of(line: [u64], bit: Bit) -> [u64] { line.chunk(bit, line.size / level_bits) }

pub fn is_set(plane: [u64], x: Size) -> Bool { (plane[x / word_bits] >> (x % word_bits)) & 1 == 1 }

// Overwrites `line` with the planes of `levels`.
pub simd fn transpose(levels: [u8], edit line: [u64]) {
  require line.size == line_words(levels.size)

  whole_words = levels.size / word_bits
  for word in 0..whole_words {
    transpose_word(levels.chunk(word, word_bits), word, edit line)
  }

  rest = levels[whole_words * word_bits..]
  if not rest.is_empty() {
    var padded = [u8(0); word_bits]
    padded[..rest.size].copy_from(rest)
    transpose_word(padded, whole_words, edit line)
  }
}

// One instruction gathers the top bits of a whole vector of bytes, so each plane takes that and a
// doubling, which brings the next bit to the top.
inline fn transpose_word(levels: [u8], word: Size, edit line: [u64]) {
  require levels.size == word_bits

  stride = line.size / level_bits
  var lanes = [u8(0); word_bits]
  for k in 0..word_bits { lanes[k] = levels[k] }
  for bit in reverse 0..level_bits {
    line[bit * stride + word] = masks.bitmask_x64(k => lanes[k] >= 128)
    for k in 0..word_bits { lanes[k] = lanes[k] +% lanes[k] }
  }
}

// Overwrites `out` so that its bit x is the plane's bit x + offset, or 0 if there's no such bit.
pub simd fn shift(plane: [u64], offset: Int, edit out: [u64]) {
  require out.size == plane.size

  skipped = offset.floor_div(word_bits)
  bits = offset.floor_mod(word_bits)

  // Each word is made from two of the plane's. In from..to, both of those exist.
  from = (-skipped).clamp(0, out.size)
  to = (plane.size - 1 - skipped).clamp(from, out.size)
  for i in from..to {
    out[i] = funnel(plane[i + skipped], plane[i + skipped + 1], bits)
  }

  for i in 0..from { out[i] = funnel(0, plane.get(i + skipped + 1) else 0, bits) }
  for i in to..out.size { out[i] = funnel(plane.get(i + skipped) else 0, 0, bits) }
}

// Returns 64 bits of a pair of words, starting from bit `bits` of `low`.
inline fn funnel(low: u64, high: u64, bits: masks.Lane64) -> u64 {
  (low >> bits) | ((high <<% 1) <<% (word_bits - 1 - bits))
}
