// Turns a row of levels into bitplanes.
//
// A plane has one bit for each mirror of the row: mirror x is bit x % 64 of word x / 64, and the
// bits past the last mirror are 0. A line is the row's eight planes, least significant first.

import masks
import ./planes { Bit, has_digit, level_bits }

pub const word_bits = 64

pub fn plane_words(width: Size) -> Size { width.ceil_div(word_bits) }

pub fn line_words(width: Size) -> Size { level_bits * plane_words(width) }

pub fn plane_of(line: [u64], bit: Bit) -> [u64] {
  claim result == plane_in(line, bit)

  line.chunk(bit, line.size / level_bits)
}

pub fn is_set(plane: [u64], x: Size) -> Bool {
  claim result == is_on(plane, x)

  (plane[x / word_bits] >> (x % word_bits)) & 1 == 1
}

// Overwrites `line` with the planes of `levels`.
pub simd fn transpose(levels: [u8], edit line: [u64]) {
  require line.size == line_words(levels.size)
  claim every bit: Bit {
    every x: Int {
      is_on(plane_in(line, bit), x) == (0 <= x < levels.size and has_digit(levels[x], bit))
    }
  }

  whole_words = levels.size / word_bits
  for word in 0..whole_words {
    invariant has_words(line, levels, word)

    transpose_word(levels.chunk(word, word_bits), word, edit line)
  }

  rest = levels[whole_words * word_bits..]
  if not rest.is_empty() {
    var padded = [u8(0); word_bits]
    padded[..rest.size].copy_from(rest)
    transpose_word(padded, whole_words, edit line)
  }
}

// One instruction gathers the top bits of a whole vector of bytes, so each plane takes that and a
// doubling, which brings the next bit to the top.
inline fn transpose_word(levels: [u8], word: Size, edit line: [u64]) {
  require levels.size == word_bits
  proved require word < line.size / level_bits
  claim every bit: Bit {
    every k in 0..word_bits {
      has_bit(plane_in(line, bit)[word], k) == has_digit(levels[k], bit)
    }
  }

  claim every bit: Bit {
    every earlier in 0..word {
      plane_in(line, bit)[earlier] == plane_in(old line, bit)[earlier]
    }
  }

  stride = line.size / level_bits
  var lanes = [u8(0); word_bits]
  for k in 0..word_bits { lanes[k] = levels[k] }
  for bit in reverse 0..level_bits {
    invariant every k in 0..word_bits { lanes[k] == (Int(levels[k]) << (level_bits - bit)) % 256 }
    invariant every done in bit..level_bits {
      every k in 0..word_bits {
        has_bit(line[done * stride + word], k) == has_digit(levels[k], done)
      }
    }

    // The doublings have brought this bit to the top.
    prove every k in 0..word_bits { (lanes[k] >= 128) == has_digit(levels[k], bit) }

    line[bit * stride + word] = masks.bitmask_x64(k => lanes[k] >= 128)
    for k in 0..word_bits { lanes[k] = lanes[k] +% lanes[k] }
  }
}

// Overwrites `out` so that its bit x is the plane's bit x + offset, or 0 if there's no such bit.
pub simd fn shift(plane: [u64], offset: Int, edit out: [u64]) {
  require out.size == plane.size
  claim every x in 0..word_bits * out.size { is_on(out, x) == is_on(plane, x + offset) }

  skipped = offset.floor_div(word_bits)
  bits = offset.floor_mod(word_bits)

  // Each word is made from two of the plane's. In from..to, both of those exist.
  from = (-skipped).clamp(0, out.size)
  to = (plane.size - 1 - skipped).clamp(from, out.size)
  for i in from..to {
    out[i] = funnel(plane[i + skipped], plane[i + skipped + 1], bits)
  }

  for i in 0..from { out[i] = funnel(0, plane.get(i + skipped + 1) else 0, bits) }
  for i in to..out.size { out[i] = funnel(plane.get(i + skipped) else 0, 0, bits) }
}

// Returns 64 bits of a pair of words, starting from bit `bits` of `low`.
inline fn funnel(low: u64, high: u64, bits: masks.Lane64) -> u64 {
  claim every k in 0..word_bits {
    has_bit(result, k) == (has_bit(low, k + bits) or has_bit(high, k + bits - word_bits))
  }

  (low >> bits) | ((high <<% 1) <<% (word_bits - 1 - bits))
}

// Whether the plane has mirror x on. It has none on beyond its ends.
pub spec fn is_on(plane: [u64], x: Int) -> Bool {
  0 <= x < word_bits * plane.size and has_bit(plane[x / word_bits], x % word_bits)
}

pub spec fn plane_in(line: [u64], bit: Bit) -> [u64] {
  claim result.size == line.size / level_bits

  stride = line.size / level_bits
  line[bit * stride..bit * stride + stride]
}

// Whether the first `count` words of each plane have been transposed.
spec fn has_words(line: [u64], levels: [u8], count: Int) -> Bool {
  count <= line.size / level_bits and every bit: Bit {
    every word in 0..count {
      every k in 0..word_bits {
        x = word_bits * word + k
        has_bit(plane_in(line, bit)[word], k) == (x < levels.size and has_digit(levels[x], bit))
      }
    }
  }
}
