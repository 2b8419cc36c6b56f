// The three colors of the wheel, and the shades that are mixed from them.

pub type Color = red | green | blue
