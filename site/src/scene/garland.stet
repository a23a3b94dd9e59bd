// Each lucky cake flies up from its scale, and is hung on the garland like a lantern.
import gpu
import graphics { RenderPass }
import math { pi, tau }
import shading { Quad, Rgba, Vec2, cos, fract, rgb, saturate, sin, smoothstep, transparent, vec2 }
import ../floor/factory { ticks_per_second }
import ../rules/cakes { Group }
import ./paint { Brush, bell, brass, gold, over, shine }

const hooks_per_string = 50
const string_count = 4
pub const hook_count = hooks_per_string * string_count

const left: F32 = 63
const width: F32 = 134
pub const lantern_radius: F32 = 0.95
pub const flying_seconds: F32 = 1.7

// `age` is the time in seconds since it was found, at `from`.
pub data Lantern { cake: i32, from: Vec2, hook: Vec2, age: F32 = 0 }

pub type Garland { pub readonly lanterns: List<Lantern> = [] }

pub fn Garland.new() -> Garland { Garland {} }

pub spec fn times_hung(lanterns: [Lantern], cake: Int) -> Int {
  lanterns.count(lantern => lantern.cake == cake)
}

// Each string hangs in swags, below those of the string above.
fn string_height(string: i32, x: F32) -> F32 {
  swag = fract((x - left) / width * 3)
  4.5 + F32(string) * 2.7 + 4 * swag * (1 - swag) * (4.6 + F32(string) * 0.5)
}

// The first hundred lanterns fill the top two strings, in an order that keeps them spread out.
fn hook(number: Int) -> Vec2 {
  string = number / (2 * hooks_per_string) * 2 + number % 2
  x = left
    + width * (F32((number / 2 * 19 + string * 23) % hooks_per_string) + 0.5)
      / F32(hooks_per_string)
  vec2(x, string_height(i32(string), x) + lantern_radius)
}

pub fn Garland.hang(edit self, lucky: Group, from: Vec2) {
  claim every cake: Int {
    times_hung(@lanterns, cake) == times_hung(old @lanterns, cake) + Int(lucky.has(cake))
  }

  for next in lucky.from..lucky.to {
    @lanterns.push(Lantern { cake: i32(next), from, hook: hook(@lanterns.size) })
  }
}

pub fn Garland.step(edit self) {
  claim every cake: Int {
    times_hung(@lanterns, cake) == times_hung(old @lanterns, cake)
  }

  for edit lantern in @lanterns { lantern.age += 1 / F32(ticks_per_second) }
}

pub fn Garland.lantern_at(self, point: Vec2, release: F32) -> Lantern? {
  near = @lanterns.filter(lantern => (lantern.seen_at(release) - point).length() < 2.5)
  near.min_by(lantern => ((lantern.seen_at(release) - point).length() * 100).to_int_clamped())
}

pub fn Lantern.seen_at(self, release: F32) -> Vec2 { @released(release).position(@age) }

// It lingers over the scale for a moment, and then swoops up to its hook.
pub fn Lantern.position(self, age: F32) -> Vec2 {
  flown = smoothstep(0.25, flying_seconds, age)
  @from.mix(@hook, flown) + vec2(0, sin(flown * pi) * (@from.y - @hook.y) * -0.25)
}

pub fn Lantern.released(self, release: F32) -> Lantern {
  drift = vec2(sin(@hook.x) * 5, -14 - 20 * shading.random(@cake))
  Lantern { ..self, hook: @hook + drift * release }
}

// ## Drawing

// As `release` goes from 0.0 to 1.0, the lanterns float off into the night.
pub fn Garland.draw(self, edit pass: RenderPass, brush: Brush, release: F32) {
  pass.draw_quads(
    gpu.Buffer.of([vec2(left + width / 2, 4)]),
    :premultiplied,
    middle => Quad.rectangle(middle, vec2(width, 8), 0),
    (pixel, _) => bunting_at(pixel.position_2d(), brush),
  )

  strings = if @lanterns.size > 2 * hooks_per_string { string_count } else { 2 }
  pass.draw_quads(
    gpu.Buffer.of(List.filled_by(strings, string => i32(string))),
    :premultiplied,
    string => Quad.rectangle(vec2(left + width / 2, 8 + F32(string) * 3), vec2(width, 10), 0),
    (pixel, string) => string_at(string, pixel.position_2d(), brush),
  )
  pass.draw_quads(
    gpu.Buffer.of(@lanterns.map(lantern => lantern.released(release))),
    :premultiplied,
    lantern => Quad.square(lantern.position(lantern.age), 4.5 * lantern.swell()),
    (pixel, lantern) => lantern.color_at(pixel.position_2d(), brush) * (1 - release.powi(4)),
  )
}

// A line of pennants runs along the top, and flutters.
fn bunting_at(at: Vec2, brush: Brush) -> Rgba {
  pennants = (at.x - left) / width * 48
  below = at.y - string_height(-1, at.x) + 0.6
  across = (fract(pennants) - 0.5) * width / 48
    + sin(brush.time * 2.2 + shading.floor(pennants)) * below * 0.09
  cloth = brush.cover(max(-below, across.abs() - 1.1 + below * 0.45))
  flags =
    over(transparent, paint.dye(shading.floor(pennants) * 0.382) * (0.3 - below * 0.05), cloth)
  over(flags, brass * 0.3, brush.line(below, 0.14))
}

// The hooks that are still empty show how many beans there are left to find.
fn string_at(string: i32, at: Vec2, brush: Brush) -> Rgba {
  spacing = width / F32(hooks_per_string)
  x = left + (shading.floor((at.x - left) / spacing) + 0.5) * spacing
  from_hook = (at - vec2(x, string_height(string, x) + 0.45)).length()
  wire =
    max(brush.line(at.y - string_height(string, at.x), 0.14), brush.line(from_hook - 0.42, 0.12))
  over(transparent, brass * 0.3, wire)
}

// It's drawn larger while it's in the air.
fn Lantern.swell(self) -> F32 {
  1 + 1.3 * smoothstep(0, 0.25, @age) * smoothstep(flying_seconds, 0.5, @age)
}

// A golden cake, with its bean showing.
fn Lantern.color_at(self, point: Vec2, brush: Brush) -> Rgba {
  at = (point - @position(@age)) / @swell()
  twinkle = 1
    + 0.2 * sin(brush.time * 1.9 + @hook.x * 0.35)
    + 2.5 * smoothstep(flying_seconds + 1.5, 0, @age)
  rays = 1 + cos(paint.turn_of(at) * tau * 8 + @age * 3) * saturate(@swell() - 1) * 0.7
  halo = (bell(at.length(), 1.3) * 0.12 + smoothstep(4.5, 0, at.length()).powi(2) * 0.012) * rays

  glaze = paint.cake(gold * (1.4 * twinkle), at / lantern_radius)
  bean = paint.bean(at.rotate(shading.direction(@hook.x)))
  var layers = shine(transparent, gold * (halo * twinkle))
  layers = over(layers, glaze, brush.cover(at.length() - lantern_radius))
  over(layers, rgb(0.01, 0.16, 0.02), brush.cover(bean))
}

test "every hook has a place of its own" {
  for a in 0..hook_count {
    for b in 0..a { expect (hook(a) - hook(b)).length() > 2 * lantern_radius }
  }
}
