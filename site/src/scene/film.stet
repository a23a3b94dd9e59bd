// Turns the scene's light into the picture on the screen, with a halo around whatever glows.
import graphics { Frame, Texture }
import shading { Rgb, Vec2, black, exp, smoothstep, transparent, vec2 }

// The halo is blurred at this height whatever the window's size, so it always looks as wide.
const halo_height = 180

pub fn develop(take frame: Frame, scene: Texture) {
  width = (halo_height * frame.width / frame.height).clamp(1, 1024)
  texel = vec2(1 / F32(width), 1 / F32(halo_height))
  bright = frame.render_to_texture(width, halo_height, transparent, (edit pass) => {
    pass.fill(pixel => {
      var sum = black
      for k in 0..9 {
        nearby = pixel.uv + vec2(F32(k % 3 - 1), F32(k / 3 - 1)) * texel / 3
        sum += glare(pixel.sample(scene, nearby).rgb())
      }

      sum / 9
    })
  })

  smeared = blur(edit frame, bright, vec2(texel.x, 0))
  halo = blur(edit frame, smeared, vec2(0, texel.y))
  frame.render_to_screen(black, (edit pass) => pass.fill(pixel => {
    light = pixel.sample(scene, pixel.uv).rgb() + pixel.sample(halo, pixel.uv).rgb() * 0.55
    light.map(expose)
  }))
}

// Only what's brighter than cream has a halo.
fn glare(light: Rgb) -> Rgb { light * smoothstep(1.2, 2.4, max(light.r, light.g)) }

// Bright colors fade gently to white.
fn expose(light: F32) -> F32 {
  1.4 * light / (1 + (1.4 * max(light, 0)).powi(3) + 0.3 * light).pow(1 / 3.0)
}

// It has to reach until even a firework's light has faded, or that would be cut off in a square. So
// each sample is taken between two texels, and counts for both.
fn blur(edit frame: Frame, source: Texture, step: Vec2) -> Texture {
  frame.render_to_texture(source.width, source.height, transparent, (edit pass) => {
    pass.fill(pixel => {
      var sum = black
      for pair in -7..=7 {
        first = F32(2 * pair)
        (one, next) = (exp(-first.powi(2) / 18), exp(-(first + 1).powi(2) / 18))
        between = first + next / (one + next)
        sum += pixel.sample(source, pixel.uv + step * between).rgb() * (one + next)
      }

      sum / 7.5
    })
  })
}
