// The cakes that are still waiting. They lie in one long spiral on a great platter, and are loaded
// from its outer end. Every one of them is drawn, though it takes the lens to tell them apart.
import gpu
import graphics { RenderPass }
import math { pi, tau }
import shading {
  Quad, Rgb, Rgba, Vec2, cos, direction, fract, random, rgb, round, sin, smoothstep, sqrt, vec2,
}
import ../rules/recipes { cakes_in_batch }
import ./paint { Brush, biscuit, brass, cream, over, polished, shadow, toward_light, turn_of }

pub const center = vec2(31, 55)
pub const radius: F32 = 28

// The distance between neighbors in a batch of 100,000, both along the spiral and across it.
const pitch: F32 = 0.147
pub const cake_radius: F32 = pitch * 0.47

const lens_radius: F32 = 6.5
const lens_power: F32 = 9

// `lens` is where the magnifying glass is held, and `total` is the size of the batch.
pub data Platter { waiting: i32, lens: Vec2, total: i32 = cakes_in_batch }

// A smaller batch has larger cakes, so that it fills the platter too.
pub fn enlargement(total: i32) -> F32 { sqrt(F32(cakes_in_batch) / F32(total)) }

pub fn place_of(cake: i32, total: i32 = cakes_in_batch) -> Vec2 {
  center + on_spiral(F32(total) - 1 - F32(cake)) * enlargement(total)
}

// Here cakes are counted from the middle of the spiral outward.
fn on_spiral(count: F32) -> Vec2 {
  turns = sqrt(max(count + 0.5, 0) / pi)
  direction(fract(turns) * tau) * (turns * pitch)
}

fn count_at(offset: Vec2) -> F32 {
  turn = turn_of(offset)
  turns = max(round(offset.length() / pitch - turn), 0) + turn
  max(round(pi * turns * turns - 0.5), 0)
}

// The cake whose place is nearest to this point. It's none beyond the rim of a full batch.
pub fn cake_at(point: Vec2) -> Int? {
  count = count_at(point - center).to_int_clamped()
  if count < cakes_in_batch { cakes_in_batch - 1 - count } else { none }
}

// The lens follows a pointer that's over the platter, and else wanders along the edge of the cakes.
pub fn lens_for(waiting: i32, pointer: Vec2?, time: F32, total: i32 = cakes_in_batch) -> Vec2 {
  if pointer is some(at) and cake_at(at) is not none { return at }
  edge = sqrt(F32(waiting) / pi) * pitch * enlargement(total)
  center + direction(2.4 + time * 0.004) * min(edge - 0.3, radius - lens_radius - 2)
}

// The cakes of any batch look the same size through the lens.
fn Platter.power(self) -> F32 { lens_power / enlargement(@total) }

// Where a cake's place is seen, which the lens may change. It's none if the lens hides it.
pub fn Platter.sight_of(self, cake: i32) -> Vec2? {
  place = place_of(cake, total: @total)
  from_lens = place - @lens
  if from_lens.length() >= lens_radius { return place }
  if from_lens.length() * @power() < lens_radius { @lens + from_lens * @power() } else { none }
}

pub fn Platter.sight_of_waiting(self, cake: i32) -> Vec2? {
  if cake >= @total - @waiting { @sight_of(cake) } else { none }
}

pub fn Platter.draw(self, edit pass: RenderPass, brush: Brush) {
  pass.draw_quads(
    gpu.Buffer.of([self]),
    :premultiplied,
    _ => Quad.square(center, radius + lens_radius + 3),
    (pixel, dish) => dish.color_at(pixel.position_2d(), brush),
  )
}

fn Platter.color_at(self, at: Vec2, brush: Brush) -> Rgba {
  offset = at - center
  from_rim = offset.length() - radius
  var layers = shadow((offset + toward_light * 1.5).length() - radius, 2.5)

  from_lens = (at - @lens).length() - lens_radius
  if from_lens < 0 {
    closer = Brush { ..brush, pixel: brush.pixel / @power() }
    layers = @top_at(@lens + (at - @lens) / @power() - center, closer).opaque()
  } else {
    layers = over(layers, @top_at(offset, brush), brush.cover(from_rim))
    layers =
      over(layers, shading.black, shadow((at - @lens + toward_light).length() - lens_radius, 1).a)
  }

  over(layers, polished(brass, at - @lens) * 1.2, brush.line(from_lens, 0.55))
}

fn Platter.top_at(self, offset: Vec2, brush: Brush) -> Rgb {
  from_rim = offset.length() - radius
  beads = 0.8 + 0.25 * cos(turn_of(offset) * tau * 96)
  pewter = polished(rgb(0.022, 0.024, 0.05), offset)
    * (1 + brush.line(fract(offset.length() / 4) * 4 - 2, 0.12))
  dish = pewter.mix(polished(brass, offset) * beads, brush.cover(-1.1 - from_rim))

  size = enlargement(@total)
  count = count_at(offset / size)
  if count >= F32(@waiting) { return dish }

  // Cakes that are smaller than a pixel blend into a grain.
  within = (offset / size - on_spiral(count)) / cake_radius
  detail = smoothstep(pitch * 0.7, pitch * 0.25, brush.pixel / size)
  baked =
    icing(on_spiral(count) * size) * (0.72 + 0.5 * random(count.to_int_clamped(0, cakes_in_batch)))
  close_up = (biscuit * 0.06).mix(
    paint.cake(baked, within),
    brush.cover((within.length() - 1) * cake_radius * size),
  )
  (baked * 0.72).mix(close_up, detail)
}

// The cakes are glazed so that together they make the scored rosette of a kings' cake.
fn icing(offset: Vec2) -> Rgb {
  (turn, out) = (turn_of(offset), offset.length() / radius)
  score = min(fract(turn * 14 + out * 3), fract(turn * 14 - out * 3 + 10))
  golden = (biscuit * 0.55).mix(biscuit * 1.35, smoothstep(0, 0.6, score))
  scored = golden.mix(cream * 0.9, smoothstep(0.075, 0.035, score))
  crown = smoothstep(0.012, 0, out - 0.15 - 0.02 * sin(turn * tau * 14))
  scored.mix(rgb(0.62, 0.08, 0.07), crown) * (1 + offset.dot(toward_light) * 0.012)
}

test "each cake is found at its own place on the platter" {
  cake = each(0, 1, 977, 50_000, 99_900)
  expect cake_at(place_of(i32(cake))) == cake
  expect (place_of(i32(cake)) - center).length() < radius - 1.1
}

test "a smaller batch fills the platter too, from just inside the rim to the middle" {
  total = i32(each(5000, 10_000))
  expect 26 < (place_of(0, total: total) - center).length() < 26.3
  expect (place_of(total - 1, total: total) - center).length() < 0.3
}

expect cake_at(center + vec2(radius, 0)) is none
