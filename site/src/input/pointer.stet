// What the mouse and the fingers do on the courtyard.
import browser
import shading { Vec2 }
import extra/gestures
import ../play
import ../viewing
import ./crosshair
import ./doubles

// These came down on the courtyard, and are still down.
var pointers = gestures.Pointers.new()

pub fn is_down() -> Bool { @pointers.count() > 0 }

fn point_under(event: PointerEvent) -> Vec2 { viewing.eye.point_under(event.x, event.y) }

// ## Coming down, and pinches

// A pinch changes only the view. What it does goes by where its two fingers land:
// - With both on the courtyard, any drag of the first is taken back, and the two then zoom.
// - With the second on a card or a button, the drag is taken back, and the gesture ends.
// - With the first on a card or a button, the second is ignored.

pub fn press(event: PointerEvent) {
  // These ask for the browser's menu, which may also keep the page from hearing of their release.
  if event.button != 0 or event.ctrl { return }
  if is_second_finger(event) and not is_down() { return }

  crosshair.put_away()
  @pointers.press(event)
  if @pointers.count() > 1 { play.take_back_drag() } else { play.press(point_under(event)) }
}

// It hears every press on the page, after `press` has counted any that's on the courtyard.
pub fn press_anywhere(event: PointerEvent) {
  if not is_second_finger(event) or @pointers.count() != 1 { return }
  play.take_back_drag()
  end_gesture()
}

fn is_second_finger(event: PointerEvent) -> Bool {
  event.touch and browser.event_of(event.handle)?.as<browser.PointerEvent>()?.is_primary == false
}

// ## Moving

// A drag that isn't holding a machine moves the view.
pub fn move(event: PointerEvent) {
  crosshair.put_away()
  at = point_under(event)
  play.hover(at)
  motion = @pointers.move(event) else return
  if play.holder.is_holding() { play.drag(at) } else { viewing.follow(motion) }
}

pub fn leave() { play.hover(none) }

pub fn zoom(event: PointerEvent) { viewing.follow(gestures.wheel(event, always_zooms: true)) }

// ## Ending

pub fn lift(event: PointerEvent) {
  at = point_under(event)
  if @pointers.lift(event) { tap(at) } else { play.drop(at) }
}

// What's removed may uncover a belt, which the second half of a double mustn't take too.
fn tap(at: Vec2) {
  before = machines_and_belts()
  play.tap(at)
  if machines_and_belts() < before { doubles.note_that_it_has_gone() }
}

fn machines_and_belts() -> Int { play.plan.machines.size + play.plan.belts.size }

// The browser would follow a finger's tap with a click, on whatever is under the finger by then.
// All that's wanted of that click is the focus.
pub fn keep_taps_on(canvas: HTMLCanvasElement) {
  canvas.on_touchend(event => {
    event.prevent_default()
    canvas.focus(focus_visible: false)
  })
}

pub fn cancel(event: PointerEvent) {
  @pointers.cancel(event)
  play.let_go()
}

// If the deed takes a machine from the pointer, that shouldn't go on to pan, or count as a tap.
pub fn interrupt_for(deed: fn()) {
  was_holding = play.holder.is_holding()
  deed()
  if was_holding and not play.holder.is_holding() { end_gesture() }
}

// The pointers that are down do no more, until they've lifted.
fn end_gesture() { @pointers = gestures.Pointers.new() }
