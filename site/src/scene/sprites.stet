// Draws the thousands of cakes that are on trays or afloat. The CPU only keeps track of groups,
// and the GPU works out where each cake of a group is.
import gpu
import graphics { RenderPass }
import shading { Quad, Rgb, Vec2, direction, smoothstep, sqrt }
import ./paint { Brush }

pub data Sprite { at: Vec2, radius: F32, color: Rgb }

// Groups are cut into handfuls of one size, so that a sprite can find its group by dividing.
const handful_size = 32

data Handful<T: Plain> { group: T, first: i32, size: i32 }

// `member` is given a group, and a number from zero up to that group's size.
pub fn of_groups<T: Plain>(
  groups: [T],
  size_of: fn(T) -> i32,
  member: pure fn(T, i32) -> Sprite,
) -> gpu.Buffer<Sprite> {
  var handfuls = List<Handful<T>>()
  for group in groups {
    size = size_of(group)
    for first in 0..size by handful_size { handfuls.push(Handful { group, first, size }) }
  }

  gpu.Buffer.filled_by(handfuls.size * handful_size, k => {
    handful = handfuls[k / handful_size]
    number = handful.first +% i32(k % handful_size)
    sprite = member(handful.group, number)
    Sprite { ..sprite, radius: if number < handful.size { sprite.radius } else { 0 } }
  })
}

// Any number of cakes fill a circle evenly if they're laid out like a sunflower's seeds. These two
// give a cake's place and its size in a circle whose radius is 1.0.
pub fn seat(number: i32, count: i32) -> Vec2 {
  if count == 1 { return Vec2.zero() }
  if count <= 5 {
    return direction(0.6 + F32(number) * 6.283 / F32(count)) * 0.52
  }

  direction(F32(number) * 2.39996)
    * (sqrt((F32(number) + 0.5) / F32(count)) * (1 - seat_radius(count) * 0.7))
}

pub fn seat_radius(count: i32) -> F32 { 0.72 / sqrt(F32(count) + 0.15) }

pub fn draw(edit pass: RenderPass, sprites: gpu.Buffer<Sprite>, brush: Brush) {
  pass.draw_quads(
    sprites,
    :alpha,
    sprite => Quad.square(
      sprite.at,
      if sprite.radius > 0 { sprite.radius + brush.pixel } else { 0 },
    ),
    (pixel, sprite) => {
      offset = pixel.position_2d() - sprite.at
      detail = smoothstep(0.8, 2.2, sprite.radius / brush.pixel)
      color = sprite.color.mix(paint.cake(sprite.color, offset / sprite.radius), detail)
      color.with_alpha(brush.cover(offset.length() - sprite.radius))
    },
  )
}
