// Drops the second half of a double click or tap, unless it lands on the same thing as the first.
// Stet does that only from one button to another, and knows nothing of what's in the courtyard.
import browser

// The second half lands this soon after the first has lifted, and this near to where it landed.
const most_ms = 500.0
const most_pixels = 20.0

// A button that has changed its label, as Start does, is another thing.
data Thing { element: Element, label: Text? }

// `thing` is none once it has gone.
data Press { thing: Thing?, x: F64, y: F64, lifted_at: F64? = none }

// This is the latest press that wasn't dropped, unless a key has been pressed since.
var first: Press? = none
var is_dropping = false

// These listeners hear each event before anything on the page does, even in a dialog.
pub fn watch() {
  document.on_pointerdown(event => land(event), capture: true)
  document.on_pointerup(_ => lift(), capture: true)
  document.on_mousedown(event => stop_if_dropped(event), capture: true)
  document.on_click(event => stop_if_dropped(event), capture: true)
  document.on_keydown(_ => @first = none, capture: true)
}

// The courtyard is all one element, so it has to say when a press has taken something out of it.
pub fn note_that_it_has_gone() {
  if edit @first is some(press) { press.thing = none }
}

fn land(event: browser.PointerEvent) {
  element = event.target?.as<Element>() else return
  thing = thing_at(element)
  @is_dropping = @first is some(press) and press.is_doubled_by(event) and not press.was_on(thing)
  if @is_dropping {
    event.stop_propagation()
  } else {
    @first = Press { thing, x: event.client_x, y: event.client_y }
  }
}

fn lift() {
  if not @is_dropping and edit @first is some(press) { press.lifted_at = window.performance.now() }
}

// A click that comes from a key or a screen reader has a `detail` of 0.
fn stop_if_dropped(event: MouseEvent) {
  if not @is_dropping or event.detail == 0 { return }
  event.stop_propagation()
  event.prevent_default()
}

fn thing_at(element: Element) -> Thing {
  button = element.closest("button") else return Thing { element, label: none }
  Thing { element: button, label: button.get_attribute("aria-label") else button.text_content }
}

fn Press.is_doubled_by(self, event: browser.PointerEvent) -> Bool {
  @lifted_at is some(time)
    and window.performance.now() - time <= most_ms
    and (event.client_x - @x).hypot(event.client_y - @y) <= most_pixels
}

fn Press.was_on(self, thing: Thing) -> Bool {
  @thing is some(own) and own.element.is_same_node(thing.element) and own.label == thing.label
}
