// The page: a canvas that fills the window, with the figures and the toolbar over it.
import browser
import widgets/shortcuts
import widgets/toasts
import widgets/tooltips
import ./camera
import ./frames
import ./hud/board { Board }
import ./hud/dialogs
import ./hud/help { Help }
import ./hud/panels { Crosshair, Finale, ResultCard, Scoreboard, Tags, TrailCard, TrayChart }
import ./hud/toolbar { Controls, Hint, Tools }
import ./input/crosshair
import ./input/doubles
import ./input/pointer
import ./input/requests { commands_now, obey }
import ./play

var listener = shortcuts.Listener()

view Page() {
  <main
    class="dark"
    class.in-order={play.bakery.open is not none}
    style.--courtyard-width="{camera.courtyard_width}"
    style.--courtyard-height="{camera.courtyard_height}"
    style.--toolbar-height="{camera.toolbar_height}px"
    on.mount={doubles.watch()}
    on.keydown={
      request = @listener.press(event, commands_now()) else return
      if request.repeats() or not event.repeat { obey(request) }
    }
    on.keyup={if event.key == "Shift" { crosshair.drop() }}
    on.pointerdown={pointer.press_anywhere(event)}
  >
    <canvas
      id="courtyard"
      role="application"
      tabindex="0"
      aria-label="A bakery's courtyard at night, where trays of cakes ride belts between scales and dividers."
      on.mount={
        pointer.keep_taps_on(element)
        await frames.run(element)
      }
      on.pointerdown={pointer.press(event)}
      on.pointermove={pointer.move(event)}
      on.pointerup={pointer.lift(event)}
      on.pointercancel={pointer.cancel(event)}
      on.pointerleave={pointer.leave()}
      on.wheel.prevent={pointer.zoom(event)}
      on.keydown.enter={if not event.repeat { crosshair.tap() }}
    ></canvas>
    <Tags/>
    <Scoreboard/>
    if play.followed_cake is some(cake) { <TrailCard cake={cake}/> }
    <Finale/>
    <ResultCard/>
    <Hint/>
    <footer><TrayChart/><Tools/><Controls/></footer>
    <Crosshair/>
    if frames.has_gpu == false {
      <p class="finale" role="alert">"This page needs a browser with WebGPU."</p>
    }
    if dialogs.shows_board { <Board/> }
    if dialogs.shows_help { <Help on.close={dialogs.show_help(false)}/> }
    <toasts.ToastList/>
    <tooltips.Tooltips/>
  </main>
}
