// The sparks that trail behind a lucky cake as it flies, and the fireworks that end a batch. They
// have no state, since the time alone says where each one is.
import gpu
import graphics { RenderPass }
import math { tau }
import shading { Quad, Vec2, direction, exp, random, saturate, smoothstep, sqrt, vec2 }
import ./garland { Lantern, flying_seconds }
import ./paint { bell, dye, gold }
import ./sprites { Sprite }

const trail_sparks = 64
const trail_seconds: F32 = 0.9

const rocket_count = 18
const rocket_sparks = 1152
const seconds_between_rockets: F32 = 0.4
const burst_seconds: F32 = 2.4

// Each of a rocket's stars is drawn as a streak of this many sparks.
const streak_sparks = 12

pub fn draw_trails(edit pass: RenderPass, lanterns: [Lantern]) {
  flying = lanterns.filter(lantern => lantern.age < flying_seconds + trail_seconds)
  draw(
    edit pass,
    sprites.of_groups(flying, _ => trail_sparks, (lantern, k) => trail_spark(lantern, k)),
  )
}

pub fn trail_spark(lantern: Lantern, number: i32) -> Sprite {
  shed_at = F32(number) / trail_sparks * flying_seconds
  age = lantern.age - shed_at
  life = if age > 0 { saturate(1 - age / trail_seconds) } else { 0 }
  drift = direction(F32(number) * 2.4) * (age * (1 + 5 * random(lantern.cake +% number)))
  Sprite {
    at: lantern.position(shed_at) + drift,
    radius: sqrt(life) * 0.6,
    color: gold * (4 * life),
  }
}

pub data Rocket { at: Vec2, age: F32, hue: F32 }

// Those that are bursting this many seconds after the last cake left.
pub fn rockets_after(seconds: F32) -> List<Rocket> {
  all = List.filled_by(rocket_count, k => Rocket {
    at: vec2(20 + shading.fract(F32(k) * 0.618 + 0.3) * 165, 16 + random(k) * 60),
    age: seconds - F32(k) * seconds_between_rockets,
    hue: F32(k) * 0.29,
  })

  all.filter(rocket => 0 < rocket.age < burst_seconds)
}

pub fn draw_rockets(edit pass: RenderPass, rockets: [Rocket]) {
  draw(edit pass, sprites.of_groups(rockets, _ => rocket_sparks, (rocket, k) => rocket.spark(k)))
}

// The stars spread over a sphere, slow down in the air, and start to fall.
pub fn Rocket.spark(self, number: i32) -> Sprite {
  (star, lag) = (F32(number / streak_sparks), F32(number % streak_sparks) / streak_sparks)
  age = @age * (1 - lag * 0.4)
  slant = sqrt(saturate(1 - (star * streak_sparks / rocket_sparks).powi(2)))
  flown = direction(star * 2.4 + @hue * tau) * (slant * 19 * (1 - exp(-age * 2.2)))
  life = saturate(1 - @age / burst_seconds)
  color = (dye(@hue) + gold * 0.12) * (7 * life * life * (1 - lag))
  Sprite { at: @at + flown + vec2(0, age * age * 1.3), radius: 0.62 - lag * 0.25, color }
}

// A rocket's sparks all start at one spot, where even their faintest light adds up. So each fades
// to nothing inside its square.
fn draw(edit pass: RenderPass, sparks: gpu.Buffer<Sprite>) {
  pass.draw_quads(
    sparks,
    :add,
    spark => Quad.square(spark.at, spark.radius),
    (pixel, spark) => {
      out = (pixel.uv - vec2(0.5, 0.5)).length()
      spark.color.with_alpha(bell(out, 0.2) * smoothstep(0.5, 0.35, out))
    },
  )
}
