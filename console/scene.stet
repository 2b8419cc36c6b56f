// The sprite unit, which draws one color of one row at a time, with each sprite wherever it has
// got to.

import ./color { Color, Rgb }
import ./motion { Point, Velocity, offset_at }
import ./picture { Picture }
import ./wheel { Ticks }

// (x, y) is its top left corner as the frame begins, and may be off the screen. Pixels that have
// the `transparent` shade aren't drawn.
pub data Sprite {
  picture: Picture,
  x: i32,
  y: i32,
  velocity: Velocity = Velocity {},
  transparent: Rgb? = none,
}

// There's a mirror for each pixel of the background. Later sprites are in front of earlier ones.
pub data Scene { background: Picture, sprites: List<Sprite> = [] }

// Returns where each sprite's corner is at this tick.
pub fn places_at(scene: Scene, tick: Ticks, frame_ticks: Ticks) -> List<Point> {
  scene.sprites.map(sprite => {
    offset = offset_at(sprite.velocity, tick, frame_ticks)
    Point { x: sprite.x + offset.x, y: sprite.y + offset.y }
  })
}

// Overwrites `levels` with one color of row y, with the sprites at `places`.
pub fn draw_row(scene: Scene, places: [Point], color: Color, y: Int, edit levels: [u8]) {
  require places.size == scene.sprites.size

  levels.copy_from(scene.background.row(color, y))
  for i, sprite in scene.sprites {
    sprite_y = y - places[i].y
    if 0 <= sprite_y < sprite.picture.height {
      draw_sprite_row(sprite, color, sprite_y, places[i].x, edit levels)
    }
  }
}

simd fn draw_sprite_row(sprite: Sprite, color: Color, sprite_y: Int, left: Int, edit levels: [u8]) {
  // These are the sprite's columns that are on the screen.
  from = max(0, -left)
  to = min(sprite.picture.width, levels.size - left)
  if from >= to { return }

  source = sprite.picture.row(color, sprite_y)[from..to]
  edit target = levels[left + from..left + to]
  key = sprite.transparent else {
    target.copy_from(source)
    return
  }

  red = sprite.picture.row(:red, sprite_y)[from..to]
  green = sprite.picture.row(:green, sprite_y)[from..to]
  blue = sprite.picture.row(:blue, sprite_y)[from..to]
  for x in 0..source.size {
    is_clear = (red[x] == key.red) & (green[x] == key.green) & (blue[x] == key.blue)
    target[x] = if is_clear { target[x] } else { source[x] }
  }
}
