// Draws the world, from the floor up.
import browser
import gpu
import graphics { Frame, RenderPass }
import shading { Camera2d, transparent }
import ./scene/courtyard
import ./scene/film
import ./scene/paint { Brush }
import ./scene/platter { Platter }
import ./world { World }

pub fn draw(canvas: HTMLCanvasElement, shown: World, view: Camera2d) {
  var frame = Frame.new(canvas)
  brush = Brush { time: shown.time(), pixel: view.size.y / F32(frame.height) }
  scene = frame.render_to_texture(frame.width, frame.height, transparent, (edit pass) => {
    pass.camera = view
    pass.fill(pixel => courtyard.color_at(pixel.position_2d(), brush))
    draw_platter(edit pass, shown, brush)
  })

  film.develop(frame, scene)
}

fn draw_platter(edit pass: RenderPass, shown: World, brush: Brush) {
  waiting = i32(shown.ledger().total - shown.ledger().loaded)
  pass.draw_quads(
    gpu.Buffer.of([Platter { waiting, lens: platter.wandering_lens(waiting, brush.time) }]),
    :premultiplied,
    dish => dish.quad(),
    (pixel, dish) => dish.color_at(pixel.position_2d(), brush),
  )
}
