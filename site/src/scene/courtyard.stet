// The bakery's tiled courtyard, at night.
import shading { Rgb, Vec2, floor, fract, noise, random, rgb, smoothstep, vec2 }
import ../floor/layout
import ./paint { Brush, bell, brass, rounded_box }

const tile_size: F32 = 9

pub fn color_at(at: Vec2, brush: Brush) -> Rgb {
  // A brass inlay marks off the floor that machines may stand on.
  middle = (layout.top_left + layout.bottom_right) / 2
  from_floor = rounded_box(at - middle, layout.bottom_right - middle + vec2(6.5, 6.5), 6)
  glaze = rgb(0.01, 0.008, 0.028).mix(rgb(0.006, 0.016, 0.036), brush.cover(from_floor))
  lamplight = 0.45 + 0.9 * bell(((at - vec2(110, 48)) * vec2(0.6, 1)).length(), 62)
  (glaze * tiles(at, brush)).mix(brass * 0.14, brush.line(from_floor, 0.22)) * lamplight
}

// How bright the pattern on the tiles is, where 1.0 is their plain glaze.
fn tiles(at: Vec2, brush: Brush) -> F32 {
  grid = at / tile_size
  within = (grid.map(fract) - vec2(0.5, 0.5)).abs() * tile_size
  tile = floor(grid.x).to_int_clamped(-999, 999) + 2000 * floor(grid.y).to_int_clamped(-999, 999)

  // The circles around a tile's corners and around its middle cut each other into petals.
  from_corner = (within - vec2(tile_size, tile_size) / 2).length()
  petals = brush.line(from_corner - tile_size / 2, 0.16) * 0.4
    + brush.cover(within.x + within.y - 0.9) * 0.4
    + brush.line(from_corner - 1.3, 0.14) * 0.35
  grout = smoothstep(0.22, 0.05, tile_size / 2 - max(within.x, within.y))
  (0.8 + random(tile) * 0.2 + noise(at * 0.5) * 0.15 + petals) * (1 - grout * 0.4)
}
