// Marks the beans that the player knows about, though the machines don't, and the places on the
// platter where lucky cakes have come from.
import gpu
import graphics { RenderPass }
import shading { Quad, Vec2, direction, rgb, transparent, vec2 }
import ./garland { Lantern }
import ./paint { Brush, bell, gold, over }
import ./plates { Plates }
import ./platter { Platter }

data Mark { at: Vec2, tilt: F32 }

// A bean is marked on the platter until it's loaded, and then on its tray until it's found.
pub fn draw_known(edit pass: RenderPass, cakes: [Int], dish: Platter, trays: Plates, brush: Brush) {
  marks = cakes.filter_map(cake => {
    at = if trays.holding(cake) is some(plate) {
      plate.cake(i32(cake) - plate.first).at
    } else {
      try dish.sight_of_waiting(i32(cake))
    }

    Mark { at, tilt: F32(cake % 63) }
  })

  pass.draw_quads(
    gpu.Buffer.of(marks),
    :premultiplied,
    mark => Quad.square(mark.at, 1),
    (pixel, mark) => {
      outline = paint.bean((pixel.position_2d() - mark.at).rotate(direction(mark.tilt)))
      edged = over(transparent, rgb(0, 0.02, 0), brush.cover(outline - 0.16))
      over(edged, rgb(0.12, 0.95, 0.2), brush.cover(outline))
    },
  )
}

// Together these sparks show how the beans were stirred in.
pub fn draw_sparks(edit pass: RenderPass, found: [Lantern], dish: Platter, brightness: F32) {
  pass.draw_quads(
    gpu.Buffer.of(found.filter_map(lantern => dish.sight_of(lantern.cake))),
    :add,
    at => Quad.square(at, 0.9),
    (pixel, _) => (gold * (1.6 * brightness)).with_alpha(
      bell((pixel.uv - vec2(0.5, 0.5)).length(), 0.15)
    ),
  )
}
