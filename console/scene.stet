// The sprite unit, which draws one color of one row at a time, with each sprite wherever it has
// got to.

import ./color { Color, Rgb }
import ./motion { Point, Velocity, offset_at, travel }
import ./picture { Picture }
import ./wheel { Ticks }

// (x, y) is its top left corner as the frame begins, and may be off the screen. Pixels that have
// the `transparent` shade aren't drawn.
pub data Sprite {
  picture: Picture,
  x: i32,
  y: i32,
  velocity: Velocity = Velocity {},
  transparent: Rgb? = none,
}

// There's a mirror for each pixel of the background. Later sprites are in front of earlier ones.
pub data Scene { background: Picture, sprites: List<Sprite> = [] }

// One color's level at a pixel, with the sprites where they are at this tick.
pub spec fn Scene.level_at(self, tick: Int, frame_ticks: Int, color: Color, x: Int, y: Int) -> u8 {
  opaque

  level_of_first(self, @sprites.size, tick, frame_ticks, color, x, y)
}

// The same, if the scene had only its first `count` sprites.
spec fn level_of_first(
  scene: Scene,
  count: Int,
  tick: Int,
  frame_ticks: Int,
  color: Color,
  x: Int,
  y: Int,
) -> u8 {
  sprite = scene.sprites.get(count - 1) else return scene.background.level(color, x, y)
  column = x - sprite.x - travel(sprite.velocity.x, tick, frame_ticks)
  row = y - sprite.y - travel(sprite.velocity.y, tick, frame_ticks)
  behind = level_of_first(scene, count - 1, tick, frame_ticks, color, x, y)
  sprite.level_over(behind, color, column, row)
}

// The level where this column and row of the sprite lie over the level `behind`.
pub spec fn Sprite.level_over(self, behind: u8, color: Color, column: Int, row: Int) -> u8 {
  is_inside = 0 <= column < @picture.width and 0 <= row < @picture.height
  is_clear = @transparent is some(key) and @picture.has_shade(column, row, key)
  if is_inside and not is_clear { @picture.level(color, column, row) } else { behind }
}

// Returns where each sprite's corner is at this tick.
pub fn places_at(scene: Scene, tick: Ticks, frame_ticks: Ticks) -> List<Point> {
  claim are_places_at(scene, result, tick, frame_ticks)

  scene.sprites.map(sprite => {
    offset = offset_at(sprite.velocity, tick, frame_ticks)
    Point { x: sprite.x + offset.x, y: sprite.y + offset.y }
  })
}

// Overwrites `levels` with one color of row y, with the sprites at `places`.
pub fn draw_row(scene: Scene, places: [Point], color: Color, y: Int, edit levels: [u8]) {
  require places.size == scene.sprites.size
  claim every x, level in levels { level == layered(scene, places, places.size, color, x, y) }

  levels.copy_from(scene.background.row(color, y))
  for i, sprite in scene.sprites {
    // The row has the background, and the sprites so far.
    invariant every x, level in levels { level == layered(scene, places, i, color, x, y) }

    sprite_y = y - places[i].y
    if 0 <= sprite_y < sprite.picture.height {
      draw_sprite_row(sprite, color, sprite_y, places[i].x, edit levels)
    }
  }
}

simd fn draw_sprite_row(sprite: Sprite, color: Color, sprite_y: Int, left: Int, edit levels: [u8]) {
  claim every x, level in levels {
    level == sprite.level_over((old levels)[x], color, x - left, sprite_y)
  }

  // These are the sprite's columns that are on the screen.
  from = max(0, -left)
  to = min(sprite.picture.width, levels.size - left)
  if from >= to { return }

  source = sprite.picture.row(color, sprite_y)[from..to]
  edit target = levels[left + from..left + to]
  key = sprite.transparent else {
    target.copy_from(source)
    return
  }

  red = sprite.picture.row(:red, sprite_y)[from..to]
  green = sprite.picture.row(:green, sprite_y)[from..to]
  blue = sprite.picture.row(:blue, sprite_y)[from..to]
  for x in 0..source.size {
    is_clear = (red[x] == key.red) & (green[x] == key.green) & (blue[x] == key.blue)
    target[x] = if is_clear { target[x] } else { source[x] }
  }
}

pub spec fn are_places_at(scene: Scene, places: [Point], tick: Int, frame_ticks: Int) -> Bool {
  places.size == scene.sprites.size and every i, sprite in scene.sprites {
    places[i].x == sprite.x + travel(sprite.velocity.x, tick, frame_ticks)
      and places[i].y == sprite.y + travel(sprite.velocity.y, tick, frame_ticks)
  }
}

// A pixel's level once the first `count` sprites have been drawn at `places`.
pub spec fn layered(scene: Scene, places: [Point], count: Int, color: Color, x: Int, y: Int) -> u8 {
  if not (0 < count <= min(scene.sprites.size, places.size)) {
    return scene.background.level(color, x, y)
  }

  behind = layered(scene, places, count - 1, color, x, y)
  place = places[count - 1]
  scene.sprites[count - 1].level_over(behind, color, x - place.x, y - place.y)
}

pub proof fn layers_make_the_scene(
  scene: Scene,
  places: [Point],
  tick: Int,
  frame_ticks: Int,
  color: Color,
  x: Int,
  y: Int,
) {
  require are_places_at(scene, places, tick, frame_ticks)
  claim layered(scene, places, places.size, color, x, y)
    == scene.level_at(tick, frame_ticks, color, x, y)

  prove every count in 0..places.size + 1 {
    layered(scene, places, count, color, x, y)
      == level_of_first(scene, count, tick, frame_ticks, color, x, y)
  }
}

// Whether each sprite is in the same place both times, or misses row y both times.
pub spec fn is_row_unchanged(scene: Scene, before: [Point], after: [Point], y: Int) -> Bool {
  before.size == scene.sprites.size
    and after.size == before.size
    and every i, sprite in scene.sprites {
      before[i] == after[i]
        or not (0 <= y - before[i].y < sprite.picture.height
          or 0 <= y - after[i].y < sprite.picture.height)
    }
}

pub proof fn unchanged_row_looks_the_same(
  scene: Scene,
  before: [Point],
  after: [Point],
  color: Color,
  x: Int,
  y: Int,
) {
  require is_row_unchanged(scene, before, after, y)
  claim layered(scene, before, before.size, color, x, y)
    == layered(scene, after, after.size, color, x, y)
}
