// Draws the world, from the floor up.
import browser
import gpu
import graphics { Frame, RenderPass }
import shading { Camera2d, transparent, vec2 }
import ./hand { Hand }
import ./scene/belts
import ./scene/courtyard
import ./scene/guides
import ./scene/machines
import ./scene/film
import ./scene/paint { Brush }
import ./scene/platter { Platter }
import ./scene/rivers
import ./scene/sprites
import ./world { World }

pub fn draw(canvas: HTMLCanvasElement, shown: World, holder: Hand, view: Camera2d) {
  var frame = Frame.new(canvas)
  brush = Brush { time: shown.time(), pixel: view.size.y / F32(frame.height) }
  afloat = shown.rivers.cakes_afloat()
  depths = frame.render_to_texture(
    frame.width.ceil_div(2),
    frame.height.ceil_div(2),
    transparent,
    format: :rg16_float,
    (edit pass) => {
      pass.camera = view
      shown.rivers.draw_depths(edit pass, afloat, brush.time)
    },
  )

  scene = frame.render_to_texture(frame.width, frame.height, transparent, (edit pass) => {
    pass.camera = view
    pass.fill(pixel => {
      tiles = courtyard.color_at(pixel.position_2d(), brush)
      rivers.over_floor(tiles, pixel, depths, vec2(1, 1) / view.size, brush)
    })

    sprites.draw(edit pass, afloat, brush)
    draw_platter(edit pass, shown, brush)
    belts.draw(edit pass, belts.laid_in(shown.factory.layout), brush)
    machines.draw(edit pass, machines.standing_in(shown.factory), brush)
    sprites.draw(edit pass, shown.rivers.cakes_tipping(), brush)
    shown.plates.draw(edit pass, brush)
    shown.garland.draw(edit pass, brush, shown.refilling())
    guides.draw(edit pass, holder, shown.factory.layout, brush)
  })

  film.develop(frame, scene)
}

fn draw_platter(edit pass: RenderPass, shown: World, brush: Brush) {
  waiting = i32(shown.cakes_on_platter())
  pass.draw_quads(
    gpu.Buffer.of([Platter { waiting, lens: platter.wandering_lens(waiting, brush.time) }]),
    :premultiplied,
    dish => dish.quad(),
    (pixel, dish) => dish.color_at(pixel.position_2d(), brush),
  )
}
