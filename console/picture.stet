// Pictures, stored one color after another, since that's how the wheel asks for them.

import ./color { Color, Rgb }

// A width or a height, in pixels. Positions are 32-bit numbers.
pub type Side = Int where 1 <= it <= 0x7fff_ffff

pub type Picture { pub readonly width: Side, pub readonly height: Side, levels: List<u8> }
  where levels.size == 3 * height * width

pub Picture is Equal

// One color's level at a pixel. The claims of the calls that make and read pictures all use this.
pub spec fn Picture.level(self, color: Color, x: Int, y: Int) -> u8 {
  @levels.get(index_of(@width, @height, color, x, y)) else 0
}

// Where a pixel's color is kept, in a picture or in an eye's view.
pub spec fn index_of(width: Int, height: Int, color: Color, x: Int, y: Int) -> Int {
  (Int(color) * height + y) * width + x
}

pub data WrongSize { expected: i128, found: Size }

WrongSize is Shown {
  fn text(self) -> Text {
    "the picture needs {@expected} bytes, but was given {@found}"
  }
}

pub fn Picture.filled(width: Side, height: Side, shade: Rgb) -> Picture {
  claim result.width == width and result.height == height
  claim every y in 0..height {
    every x in 0..width { result.has_shade(x, y, shade) }
  }

  Picture.filled_by(width, height, (_, _) => shade)
}

// Calls `shade_at(x, y)` for each pixel. (0, 0) is at the top left.
pub fn Picture.filled_by(width: Side, height: Side, shade_at: fn(Int, Int) -> Rgb) -> Picture {
  claim result.width == width and result.height == height
  claim every y in 0..height {
    every x in 0..width { result.has_shade(x, y, shade_at(x, y)) }
  }

  area = width * height
  var levels = List.filled(3 * area, u8(0))
  for y in 0..height {
    for x in 0..width {
      shade = shade_at(x, y)
      at = y * width + x
      levels[at] = shade.red
      levels[area + at] = shade.green
      levels[2 * area + at] = shade.blue
    }
  }

  Picture { width, height, levels }
}

// Takes all the red levels, then the green and then the blue, each from the top row down.
internal fn Picture.from_levels(width: Side, height: Side, take levels: List<u8>) -> Picture {
  Picture { width, height, levels }
}

// Reads rows from the top down, with three bytes for each pixel: red, green and blue.
pub fn Picture.from_rgb_bytes(width: Side, height: Side, bytes: [u8]) -> Picture fails WrongSize {
  claim succeeds == (bytes.size == 3 * width * height)
  claim if succeeds { result.width == width and result.height == height }
  claim if succeeds {
    every y in 0..height {
      every x in 0..width {
        at = 3 * (y * width + x)
        result.has_shade(x, y, Rgb(bytes[at], bytes[at + 1], bytes[at + 2]))
      }
    }
  }

  expected = 3 * i128(width) * height
  if bytes.size != expected { fail WrongSize { expected, found: bytes.size } }

  Picture.filled_by(width, height, (x, y) => {
    pixel = bytes.chunk(y * width + x, 3)
    Rgb(pixel[0], pixel[1], pixel[2])
  })
}

// Returns the bytes that `from_rgb_bytes` reads.
pub fn Picture.rgb_bytes(self) -> List<u8> {
  claim result.size == 3 * @width * @height
  claim every y in 0..@height {
    every x in 0..@width {
      at = 3 * (y * @width + x)
      @has_shade(x, y, Rgb(result[at], result[at + 1], result[at + 2]))
    }
  }

  area = @width * @height
  var bytes = List.filled(@levels.size, u8(0))
  for channel in 0..3 {
    invariant every done in 0..channel {
      every i in 0..area { bytes[3 * i + done] == @levels[done * area + i] }
    }

    for at, level in @levels.chunk(channel, area) { bytes[3 * at + channel] = level }
  }

  bytes
}

pub fn Picture.at(self, x: Int, y: Int) -> Rgb {
  require 0 <= x < @width, 0 <= y < @height
  claim @has_shade(x, y, result)

  Rgb(@row(:red, y)[x], @row(:green, y)[x], @row(:blue, y)[x])
}

// Returns one color's levels along one row.
pub fn Picture.row(self, color: Color, y: Int) -> [u8] {
  require 0 <= y < @height
  claim result.size == @width
  claim every x, level in result { level == @level(color, x, y) }

  @levels.chunk(Int(color) * @height + y, @width)
}

pub spec fn Picture.has_shade(self, x: Int, y: Int, shade: Rgb) -> Bool {
  @level(:red, x, y) == shade.red
    and @level(:green, x, y) == shade.green
    and @level(:blue, x, y) == shade.blue
}
