// The colors and the brushwork that the shaders share. A shape is given by the distance to its
// edge, which is negative inside it.
import math { tau }
import shading { Rgb, Rgba, Vec2, black, cos, exp, fract, rgb, saturate, smoothstep, vec2 }
import ../floor/layout { Kind }

pub const brass = rgb(0.62, 0.36, 0.1)
pub const steel = rgb(0.36, 0.42, 0.5)
pub const biscuit = rgb(0.55, 0.27, 0.08)
pub const cream = rgb(0.9, 0.64, 0.33)
pub const gold = rgb(1, 0.56, 0.1)

pub fn enamel(kind: Kind) -> Rgb {
  match kind {
    :loader => rgb(0.03, 0.36, 0.33)
    :scale => rgb(0.6, 0.27, 0.04)
    :divider => rgb(0.55, 0.06, 0.2)
  }
}

// A festive color. They go once around the rainbow as `hue` goes from 0.0 to 1.0.
pub fn dye(hue: F32) -> Rgb {
  angle = hue * tau
  rgb(cos(angle), cos(angle - 2.1), cos(angle + 2.1)).map(wave => (0.55 + wave * 0.45).powi(2))
}

// The light comes from the top left.
pub const toward_light = vec2(-0.6, -0.8)

// `time` is in seconds, and `pixel` is the size of one pixel in the courtyard's units.
pub data Brush { time: F32, pixel: F32 }

// How much of a pixel a shape covers.
pub fn Brush.cover(self, distance: F32) -> F32 { saturate(0.5 - distance / @pixel) }

// The same for a line along the shape's edge. One that's thinner than a pixel is fainter.
pub fn Brush.line(self, distance: F32, width: F32) -> F32 {
  @cover(distance.abs() - max(width, @pixel) / 2) * min(width / @pixel, 1)
}

// Lays a color over some layers of paint. Those are premultiplied, and are drawn with that blend.
pub fn over(below: Rgba, color: Rgb, amount: F32) -> Rgba { below.mix(color.opaque(), amount) }

// Light that covers nothing.
pub fn shine(below: Rgba, light: Rgb) -> Rgba { below + light.with_alpha(0) }

pub fn shadow(distance: F32, blur: F32) -> Rgba {
  black.with_alpha(0.7 * smoothstep(blur, -blur, distance))
}

pub fn bell(distance: F32, width: F32) -> F32 { exp(-(distance / width).powi(2)) }

pub fn rounded_box(at: Vec2, half_size: Vec2, corner: F32) -> F32 {
  beyond = at.abs() - half_size + vec2(corner, corner)
  beyond.max(Vec2.zero()).length() + min(max(beyond.x, beyond.y), 0) - corner
}

// The share of a full turn clockwise from the right, from 0.0 to 1.0.
pub fn turn_of(at: Vec2) -> F32 { fract(at.y.atan2(at.x + 0.00001) / tau) }

// A round metal rim, which is bright where it faces the light and has a glint opposite.
pub fn polished(metal: Rgb, at: Vec2) -> Rgb {
  facing = at.normalize_or_zero().dot(toward_light)
  metal * (0.55 + 0.3 * facing + 0.6 * facing.powi(8))
}

// The top of a little fluted cake. `within` is measured from its middle, in its own radii.
pub fn cake(glaze: Rgb, within: Vec2) -> Rgb {
  out = within.length()
  flutes = (turn_of(within) * tau * 9).cos() * 0.05
  crust = glaze * rgb(0.72, 0.52, 0.36)
  glaze.mix(crust, smoothstep(0.6, 0.74, out + flutes)) * (1 + within.dot(toward_light) * 0.3)
}

// The distance to the edge of a kidney shape, which is a little under one unit long.
pub fn bean(at: Vec2) -> F32 {
  vec2(at.x * 0.62, at.y + at.x * at.x * 0.7 - 0.04).length() - 0.27
}
