// How belts look. Each has the color of the machine that it leaves.
import gpu
import graphics { RenderPass }
import shading { Quad, Rgb, Rgba, Vec2, fract, rgb, smoothstep, transparent }
import ../floor/arc { Arc }
import ../floor/factory { belt_speed, ticks_per_second }
import ../floor/layout { Layout, belt_half_width }
import ./paint { Brush, enamel, over, shadow, toward_light }

pub data Band { arc: Arc, color: Rgb, opacity: F32 = 1 }

pub fn laid_in(plan: Layout) -> List<Band> {
  plan.belts.map(belt => Band {
    arc: plan.arc_of(belt),
    color: enamel(plan.machines[belt.from].kind),
  })
}

pub fn draw(edit pass: RenderPass, bands: [Band], brush: Brush) {
  pass.draw_quads(
    gpu.Buffer.of(bands),
    :premultiplied,
    band => band.quad(),
    (pixel, band) => band.color_at(pixel.position_2d(), brush),
  )
}

fn Band.quad(self) -> Quad {
  (end, crest) = (@arc.point_at(@arc.length), @arc.point_at(@arc.length / 2))
  (middle, forward) = (@arc.start.mix(end, 0.5), @arc.heading_at(@arc.length / 2))
  margin = belt_half_width + 2
  Quad {
    center: middle.mix(crest, 0.5),
    across: forward * ((end - middle).length() + margin),
    down: forward.perpendicular() * ((crest - middle).length() / 2 + margin),
  }
}

fn Band.color_at(self, at: Vec2, brush: Brush) -> Rgba? {
  spot = @arc.locate(at)
  (along, across) = (spot.x, spot.y.abs())
  if across > belt_half_width + 2 or along < 0 or along > @arc.length { return none }

  // The chevrons move as fast as the trays do.
  moved = along - brush.time * belt_speed * F32(ticks_per_second)
  chevron = brush.line((fract((moved + across * 0.7) / 4) - 0.5) * 4, 0.55)
  rubber = rgb(0.006, 0.006, 0.012) + @color * (0.05 + chevron * 0.17)
  rail = @color * (0.45 + 0.4 * smoothstep(0.2, 0, (across - belt_half_width + 0.22).abs()))

  var layers = shadow(@arc.locate(at + toward_light * 0.7).y.abs() - belt_half_width, 0.9)
  layers = over(layers, rubber, brush.cover(across - belt_half_width))
  layers = over(layers, rail, brush.line(across - belt_half_width + 0.2, 0.42))
  layers * @opacity
}
