// The demo's scene: a ghost that flies over a town at dusk.

import colorwheel { Picture, Rgb, Scene, Sprite, Velocity }

pub const width = 96
pub const height = 56

const clear = Rgb(255, 0, 255)
const roof_heights = [9, 14, 6, 11, 7, 16, 10, 5]
const ghost_zoom = 2

const ghost_rows: List<Text> = [
  "    ######    ",
  "  ##########  ",
  " ############ ",
  " ############ ",
  "######oo##oo##",
  "######oo##oo##",
  "######oo##oo##",
  "##############",
  "########oo####",
  "########oo####",
  "##############",
  "##############",
  "#### #### ####",
  " ##   ##   ## ",
]

pub fn scene(velocity: Velocity) -> Scene {
  Scene {
    background: Picture.filled_by(width, height, town_at),
    sprites: [Sprite { picture: ghost(), x: 30, y: 8, velocity, transparent: clear }],
  }
}

fn ghost() -> Picture {
  Picture.filled_by(ghost_rows[0].size * ghost_zoom, ghost_rows.size * ghost_zoom, (x, y) => {
    match ghost_rows[y / ghost_zoom][x / ghost_zoom] {
      '#' => Rgb(255, 255, 255)
      'o' => Rgb(0, 0, 0)
      else => clear
    }
  })
}

// The sky is a smooth gradient, so that dropped planes show as bands.
fn town_at(x: Int, y: Int) -> Rgb {
  below_roof = y - (height - roof_heights[x / 12])
  if below_roof >= 0 {
    is_window = below_roof % 5 is 2 | 3 and x % 12 is 3 | 8
    return if is_window { Rgb(255, 160, 24) } else { Rgb(0, 0, 0) }
  }

  is_moon = (x - 82).pow(2) + (y - 11).pow(2) < 30 and (x - 79).pow(2) + (y - 9).pow(2) >= 22
  if is_moon { return Rgb(230, 220, 150) }
  Rgb(u8(y.pow(3) / 1500), u8(y.pow(3) / 7000), u8(5 + y / 2))
}
