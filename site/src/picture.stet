// Draws the world, from the floor up.
import browser
import graphics { Frame, RenderPass }
import shading { Camera2d, transparent, vec2 }
import ./hand { Hand }
import ./scene/beans
import ./scene/belts
import ./scene/courtyard
import ./scene/crowd
import ./scene/film
import ./scene/fireworks
import ./scene/guides
import ./scene/machines
import ./scene/paint { Brush }
import ./scene/platter { Platter }
import ./scene/rivers
import ./scene/sprites
import ./world { World }

// What the picture needs to know about the player.
pub data Onlooker { view: Camera2d, holder: Hand, can_build: Bool, is_peeking: Bool }

pub fn draw(canvas: HTMLCanvasElement, shown: World, onlooker: Onlooker) {
  var frame = Frame.new(canvas)
  view = onlooker.view
  brush = Brush { time: shown.time(), pixel: view.size.y / F32(frame.height) }
  afloat = shown.rivers.cakes_afloat()
  (width, height) = (frame.width.ceil_div(2), frame.height.ceil_div(2))
  depths = frame.render_to_texture(width, height, transparent, format: :rg16_float, (edit pass) => {
    pass.camera = view
    shown.rivers.draw_depths(edit pass, afloat, brush.time)
  })

  scene = frame.render_to_texture(frame.width, frame.height, transparent, (edit pass) => {
    pass.camera = view
    pass.fill(pixel => {
      tiles = courtyard.color_at(pixel.position_2d(), brush)
      rivers.over_floor(tiles, pixel, depths, vec2(1, 1) / view.size, brush)
    })

    sprites.draw(edit pass, afloat, brush)
    draw_bakery(edit pass, shown, onlooker, brush)
    draw_festival(edit pass, shown, brush)
    draw_guides(edit pass, shown, onlooker, brush)
  })

  film.develop(frame, scene)
}

fn draw_bakery(edit pass: RenderPass, shown: World, onlooker: Onlooker, brush: Brush) {
  (waiting, total) = (i32(shown.cakes_on_platter()), i32(shown.ledger().total))
  lens = platter.lens_for(waiting, onlooker.holder.at, brush.time, total: total)
  dish = Platter { waiting, lens, total }
  dish.draw(edit pass, brush)
  beans.draw_sparks(edit pass, shown.garland.lanterns, dish, 1 - shown.refilling())

  belts.draw(edit pass, belts.laid_in(shown.factory.layout), brush)
  machines.draw(edit pass, machines.standing_in(shown.factory), brush)
  sprites.draw(edit pass, shown.rivers.cakes_tipping(), brush)
  shown.plates.draw(edit pass, brush)
  beans.draw_known(edit pass, shown.known_beans(onlooker.is_peeking), dish, shown.plates, brush)
}

fn draw_festival(edit pass: RenderPass, shown: World, brush: Brush) {
  found = shown.garland.lanterns
  crowd.draw(edit pass, crowd.guests(found, shown.factory.is_finished(), brush.time), brush)
  fireworks.draw_trails(edit pass, found)
  shown.garland.draw(edit pass, brush, shown.refilling())
  fireworks.draw_rockets(edit pass, fireworks.rockets_after(shown.interval))
}

fn draw_guides(edit pass: RenderPass, shown: World, onlooker: Onlooker, brush: Brush) {
  if shown.followed_circle() is some((at, radius)) {
    guides.draw_following(edit pass, at, radius, brush)
  }

  if onlooker.can_build {
    guides.draw(edit pass, onlooker.holder, shown.factory.layout, brush)
  }
}
