// How loaders, scales and dividers look from above. Their trays are drawn on top of them later.
import gpu
import graphics { RenderPass }
import math { pi, tau }
import shading { Quad, Rgb, Rgba, Vec2, cos, direction, exp, fract, rgb, sin, smoothstep, vec2 }
import ../floor/factory { Factory }
import ../floor/layout { Kind, ledge, ledge_radius, machine_radius }
import ./paint {
  Brush, brass, enamel, over, polished, rounded_box, shadow, steel, toward_light, turn_of,
}

const pan_radius: F32 = 4.3

// `progress` runs from 0.0 to 1.0 while it works on a tray, and is 0.0 while it's idle.
pub data Body { kind: Kind, at: Vec2, progress: F32 = 0, opacity: F32 = 1 }

pub fn standing_in(works: Factory) -> List<Body> {
  works.layout.machines.map((id, machine) => Body {
    kind: machine.kind,
    at: machine.at,
    progress: works.progress_of(id) else 0,
  })
}

pub fn draw(edit pass: RenderPass, bodies: [Body], brush: Brush) {
  pass.draw_quads(
    gpu.Buffer.of(bodies),
    :premultiplied,
    body => Quad.rectangle(body.at + vec2(0, -2), vec2(20, 24), 0),
    (pixel, body) => body.color_at(pixel.position_2d() - body.at, brush) * body.opacity,
  )
}

fn Body.color_at(self, at: Vec2, brush: Brush) -> Rgba {
  match @kind {
    :loader => @loader(at, brush)
    :scale => @scale(at, brush)
    :divider => @divider(at, brush)
  }
}

// An enameled case with a brass trim. `shaded` is the distance to its edge a step toward the light.
fn casing(color: Rgb, at: Vec2, distance: F32, shaded: F32, brush: Brush) -> Rgba {
  sheen = 0.62 + at.dot(toward_light) * 0.045
  painted = over(shadow(shaded, 1.3), color * sheen, brush.cover(distance))
  over(painted, polished(brass, at), brush.line(distance + 0.1, 0.36))
}

// The hollow that a tray sits in.
fn well(below: Rgba, at: Vec2, radius: F32, brush: Brush) -> Rgba {
  bottom = rgb(0.022, 0.022, 0.035) * (1 - at.dot(toward_light) * 0.6 / radius)
  hollow = over(below, bottom, brush.cover(at.length() - radius))
  over(hollow, polished(brass, at * -1), brush.line(at.length() - radius, 0.3))
}

// A square hopper, whose paddle wheel turns as it fills a tray.
fn Body.loader(self, at: Vec2, brush: Brush) -> Rgba {
  half_size = vec2(machine_radius, machine_radius) * 1.06
  outline = rounded_box(at, half_size, 2)
  var layers =
    casing(enamel(:loader), at, outline, rounded_box(at + toward_light, half_size, 2), brush)

  rivet = at.abs() - vec2(4.4, 4.4)
  layers = over(layers, polished(brass, rivet) * 1.3, brush.cover(rivet.length() - 0.42))
  teeth = smoothstep(-0.3, 0.3, cos((turn_of(at) - @progress / 2) * tau * 16))
  layers = over(layers, polished(brass, at), brush.cover(at.length() - 4.65 - teeth * 0.5))
  well(layers, at, pan_radius - 0.1, brush)
}

// A pan inside a dial, whose needle swings and settles.
fn Body.scale(self, at: Vec2, brush: Brush) -> Rgba {
  var layers =
    casing(enamel(:scale), at, scale_outline(at), scale_outline(at + toward_light), brush)

  marks = brush.line((fract(turn_of(at) * 40) - 0.5) * 0.8, 0.14) * smoothstep(5, 5.1, at.length())
  dial = rgb(0.5, 0.44, 0.34).mix(rgb(0.03, 0.015, 0.01), marks)
  layers = over(layers, dial, brush.cover(at.length() - machine_radius - 0.2))

  swing = 1 - exp(-@progress * 5) * cos(@progress * 16)
  pointing = direction(pi * (0.75 + swing))
  needle = at.cross(pointing).abs() - (6.1 - at.dot(pointing)) * 0.3
  layers = over(layers, rgb(0.7, 0.015, 0.01), brush.cover(max(needle, -at.dot(pointing))))
  layers = well(layers, at, pan_radius, brush)

  // The ledge is marked with a minus sign.
  layers = well(layers, at - ledge, ledge_radius - 0.35, brush)
  over(layers, brass * 0.6, brush.cover(rounded_box(at - ledge, vec2(1.3, 0.24), 0.24)))
}

fn scale_outline(at: Vec2) -> F32 {
  (around_pan, around_ledge) =
    (at.length() - machine_radius - 0.7, (at - ledge).length() - ledge_radius - 0.3)
  fillet = max(1.5 - (around_pan - around_ledge).abs(), 0).powi(2) / 6
  min(around_pan, around_ledge) - fillet
}

// A chopping board, with a pastry wheel that runs down the middle and back.
fn Body.divider(self, at: Vec2, brush: Brush) -> Rgba {
  half_size = vec2(machine_radius + 1.6, machine_radius - 0.2)
  outline = rounded_box(at, half_size, 4)
  var layers =
    casing(enamel(:divider), at, outline, rounded_box(at + toward_light, half_size, 4), brush)

  board = rounded_box(at, half_size - vec2(1.2, 1.2), 3)
  grain = 0.8 + 0.35 * shading.noise(at * vec2(0.35, 2.6))
  layers = over(layers, rgb(0.075, 0.022, 0.018) * grain, brush.cover(board))
  layers = over(layers, brass * 0.5, brush.line(board, 0.18))
  layers = over(layers, steel * 0.4, brush.cover(rounded_box(at, vec2(0.2, 5.6), 0.2)))

  from_hub = at - vec2(0, sin(@progress * pi) * 10.6 - 5.3)
  teeth = cos((turn_of(from_hub) + @progress * 2) * tau * 12) * 0.15
  layers =
    over(layers, polished(steel, from_hub) * 1.7, brush.cover(from_hub.length() - 1.8 - teeth))
  over(layers, brass, brush.cover(from_hub.length() - 0.55))
}
