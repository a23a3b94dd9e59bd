// The festival's guests, who watch from the near bank of the river. As at any kings' feast, each
// bean that's found crowns one of them.
import gpu
import graphics { RenderPass }
import shading { Quad, Rgba, Vec2, fract, random, rgb, sin, smoothstep, transparent, vec2 }
import ./garland { Lantern, flying_seconds }
import ./paint { Brush, dye, gold, over, rounded_box }

// There's a guest for each hook of the garland, and more at both sides for a wide window.
const rows = 4
const columns = garland.hook_count / rows
const extra_columns = 10
const spacing: F32 = 4
const head_radius: F32 = 1.15

// `at` is the middle of the head. `crown` grows from 0.0 to 1.0 as it's put on.
pub data Guest { at: Vec2, crown: F32, seed: i32 }

// They're listed from the river outward, so that nearer ones are drawn in front.
pub fn guests(found: [Lantern], is_cheering: Bool, time: F32) -> List<Guest> {
  var crowd = List<Guest>()
  for row in 0..rows {
    for column in -extra_columns..columns + extra_columns {
      seed = row * 100 + column + extra_columns
      since_crowned =
        bean_of(row, column, found).map(lantern => lantern.age - flying_seconds) else -1
      hop = if is_cheering or 0 < since_crowned < 2.5 {
        sin(time * 7 + F32(seed)).abs() * 1.1
      } else {
        0
      }

      x = (F32(column) + 0.5 + F32(row % 2) * 0.5) * spacing + random(seed) * 1.4 - 0.7
      y = 104.4 + F32(row) * 2.7 + random(seed + 500) * 1.3
      at = vec2(x + sin(time * 0.9 + F32(seed) * 1.3) * 0.2, y - hop)
      crowd.push(Guest { at, crown: smoothstep(0, 0.3, since_crowned), seed: i32(seed) })
    }
  }

  crowd
}

// The front two rows get the first hundred beans, in a scattered order.
fn bean_of(row: Int, column: Int, found: [Lantern]) -> Lantern? {
  if column < 0 or column >= columns { return none }
  found.get(row / 2 * 2 * columns + (column * 29 + row * 17) % columns * 2 + row % 2)
}

pub fn draw(edit pass: RenderPass, crowd: [Guest], brush: Brush) {
  pass.draw_quads(
    gpu.Buffer.of(crowd),
    :premultiplied,
    guest => Quad.rectangle(guest.at + vec2(0, 2.5), vec2(5, 11), 0),
    (pixel, guest) => guest.color_at(pixel.position_2d() - guest.at, brush),
  )
}

// They're seen from behind, with the light of the river along their heads and shoulders.
fn Guest.color_at(self, at: Vec2, brush: Brush) -> Rgba {
  body = rounded_box(at - vec2(0, 6), vec2(1.75 + random(@seed) * 0.4, 5), 1.6)
  cloth = dye(random(@seed +% 1000)).mix(rgb(0.3, 0.25, 0.5), 0.45)
  light = smoothstep(119, 103, @at.y)
  coat = cloth * (0.022 + 0.1 * smoothstep(3.2, 0.8, at.y) * light)
  var layers = over(transparent, coat, brush.cover(body) * smoothstep(8, 5, at.y))

  hair = rgb(0.012, 0.007, 0.008).mix(rgb(0.1, 0.04, 0.015), random(@seed +% 2000).powi(2))
  rim = smoothstep(0.9, 1.5, (at - vec2(0, 0.4)).length())
  layers = over(
    layers,
    (hair + rgb(0.2, 0.11, 0.05) * rim.powi(2)) * light,
    brush.cover(at.length() - head_radius),
  )

  // The crown is a band with three points.
  points = (fract(at.x / 0.68) - 0.5).abs() * 1.5
  crown = max(max(at.x.abs() - 0.95, at.y + 0.55), -1.25 - points * @crown - at.y)
  over(layers, gold * (0.85 - at.x * 0.2), brush.cover(crown) * @crown)
}
