// Lays out the demo's picture, with a band for each projector: its views, above its timeline.

import colorwheel { Color, Picture, Rgb, Schedule }
import ./night

const zoom = 3
const gap = 8
const timeline_height = 16
const view_width = zoom * night.width
const view_height = zoom * night.height
const band_height = view_height + timeline_height + 4 * gap
const paper = Rgb(6, 6, 6)
const spoke = Rgb(90, 90, 90)

pub data Band { schedule: Schedule, views: List<Picture> }

pub fn draw(bands: [Band]) -> Picture {
  inner_width = bands[0].views.size * (view_width + gap) - gap
  Picture.filled_by(inner_width + 2 * gap, bands.size * band_height, (x, y) => {
    band_at(bands[y / band_height], inner_width, x - gap, y % band_height - gap)
  })
}

fn band_at(band: Band, width: Int, x: Int, y: Int) -> Rgb {
  if not (0 <= x < width) { return paper }

  view_x = x % (view_width + gap)
  if 0 <= y < view_height and view_x < view_width {
    band.views[x / (view_width + gap)].at(view_x / zoom, y / zoom)
  } else if 0 <= y - view_height - gap < timeline_height {
    timeline_at(band.schedule, x * band.schedule.wheel.frame_ticks / width)
  } else {
    paper
  }
}

// Flashes are bright and dim by turns, so that they can be told apart. Waiting is black.
fn timeline_at(schedule: Schedule, tick: Int) -> Rgb {
  color = schedule.wheel.color_at(tick) else return spoke
  for pass in schedule.passes {
    for i, flash in pass.flashes {
      if flash.start <= tick < flash.start + flash.ticks {
        return primary(color, if i % 2 == 0 { 255 } else { 70 })
      }
    }
  }

  Rgb(0, 0, 0)
}

fn primary(color: Color, level: u8) -> Rgb {
  match color {
    :red => Rgb(level, 0, 0)
    :green => Rgb(0, level, 0)
    :blue => Rgb(0, 0, level)
  }
}
