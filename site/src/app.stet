// The page: a canvas that fills the window.
import browser
import extra/gestures
import ./hud/panels { Finale, Scoreboard, Tags, TrayChart }
import ./play

var pointers = gestures.Pointers.new()

view Page() {
  <main class="dark">
    <canvas
      role="img"
      aria-label="A bakery's courtyard at night, where trays of cakes ride belts between scales and dividers."
      on.mount={await play.run(element)}
      on.pointerdown={@pointers.press(event)}
      on.pointermove={if @pointers.move(event) is some(motion) { play.look_around(motion) }}
      on.pointerup={@pointers.lift(event)}
      on.pointercancel={@pointers.cancel(event)}
      on.wheel.prevent={play.look_around(gestures.wheel(event, always_zooms: true))}
    ></canvas>
    <Tags/>
    <Scoreboard/>
    <Finale/>
    <footer><TrayChart/></footer>
    if play.has_gpu == false {
      <p class="finale" role="alert">"This page needs a browser with WebGPU."</p>
    }
  </main>
}
