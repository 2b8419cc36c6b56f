// The three colors of the wheel, and the shades that are mixed from them.

pub type Color = red | green | blue

// A level for each color. Levels are linear: twice the level is twice the light.
pub data Rgb { red: u8, green: u8, blue: u8 }

pub fn Rgb.new(red: u8, green: u8, blue: u8) -> Rgb { Rgb { red, green, blue } }

pub fn Rgb.level(self, color: Color) -> u8 {
  match color {
    :red => @red
    :green => @green
    :blue => @blue
  }
}
