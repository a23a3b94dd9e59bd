// The bakery, and what the player's input does.
import browser
import shading { Vec2 }
import extra/gestures
import widgets/toasts
import ./bakery { Bakery }
import ./commission { Commission, Hitch }
import ./doubles
import ./floor/layout { Refusal }
import ./hand { Hand, Tool }
import ./hud/dialogs
import ./hud/refusals
import ./keeping
import ./rules/orders { Order }
import ./scene/platter
import ./viewing
import ./world { Change }

// How many pixels one press of an arrow key moves the crosshair.
pub table Arrow | dx: F64 | dy: F64 {
  left          | -10.0   | 0.0
  right         | 10.0    | 0.0
  up            | 0.0     | -10.0
  down          | 0.0     | 10.0
}

const zoom_step = 1.25

pub var bakery = open_as_kept()
pub var holder = Hand()
pub var crosshair: Vec2? = none
var pointers = gestures.Pointers.new()

// The bakery changes at every tick, but these seldom do, so what's drawn from them is left alone.
pub live plan = @bakery.floor().factory.layout
pub live can_undo = @bakery.floor().can_undo()
pub live followed_cake = @bakery.shown().followed_cake
pub live offers_bean = @bakery.offers_bean()

// It's none in the festival.
pub live phase = @bakery.commission()?.phase()
pub live can_build = @phase is none | some(:planning)

fn open_as_kept() -> Bakery {
  festival = keeping.latest[none]
  Bakery(
    world.under_way(festival.plan, festival.best_ticks),
    Order.all.map(order => {
      kept = keeping.latest[order]
      Commission(order, kept.plan, best_ticks: kept.best_ticks)
    }),
  )
}

task warn_of_unusable_layout {
  restart on @bakery.open

  keeping.warn_once_if_unusable(@bakery.open)
}

task keep_open_floor {
  restart on @plan, @bakery.best_ticks(), @holder.is_moving_machine()

  keeping.keep(@bakery.open, @plan, @bakery.best_ticks(), @holder.is_moving_machine())
}

pub fn step() { @bakery.step() }

// ## The toolbar

pub fn choose(tool: Tool) { @holder.choose(tool) }

pub fn stop_following() { @bakery.follow(none) }

pub fn undo() {
  end_gesture()
  make(:undo)
  if viewing.is_paused { @bakery.catch_up() }
}

pub fn put_back_first_layout() {
  end_gesture()
  make(:first_layout)
}

// A pointer whose machine is taken from it shouldn't go on to pan, or count as a tap.
fn end_gesture() {
  if @holder.is_holding() { @pointers = gestures.Pointers.new() }
}

pub fn toss_beans(aim: Int) {
  if @bakery.toss_beans(aim) == 0 { warn_of(refusals.for_tossing(@bakery)) }
}

pub fn hide_on_tray() {
  @bakery.hide_on_tray() catch snag { warn_of(refusals.for_hiding(snag)) }
}

// ## Orders

// It's none for the festival.
pub fn open(order: Order?) {
  end_gesture()
  @bakery.choose(edit @holder, order)
  dialogs.show_board(false)
}

pub fn start() {
  if @bakery.open is none { return }
  was_holding = @holder.is_holding()
  @bakery.start(edit @holder) catch hitch {
    warn_of(refusals.for_order(hitch))
    return
  }

  if was_holding { @pointers = gestures.Pointers.new() }
  viewing.unpause()
}

pub fn return_to_planning() {
  if @can_build { return }
  end_gesture()
  @bakery.return_to_planning(edit @holder)
}

// ## The pointer

// The browser would follow a finger's tap with a click, on whatever is under the finger by then.
// All that's wanted of that click is the focus.
pub fn keep_taps_on(canvas: HTMLCanvasElement) {
  canvas.on_touchend(event => {
    event.prevent_default()
    canvas.focus(focus_visible: false)
  })
}

pub fn press(event: PointerEvent) {
  // These ask for the browser's menu, which may also keep the page from hearing of their release.
  if event.button != 0 or event.ctrl { return }

  // The first finger of this pinch is on a card or a button.
  if is_second_finger(event) and @pointers.count() == 0 { return }
  put_crosshair_away()
  @pointers.press(event)

  // A second finger turns whatever the first was doing into a pinch.
  if @pointers.count() > 1 {
    take_back_drag()
    return
  }

  @holder.press(@bakery.shown().factory, viewing.eye.point_under(event.x, event.y))
}

// It hears the cards and the buttons too. A second finger on one of those ends the first's gesture.
pub fn press_anywhere(event: PointerEvent) {
  if not is_second_finger(event) or @pointers.count() != 1 { return }
  take_back_drag()
  @pointers = gestures.Pointers.new()
}

fn is_second_finger(event: PointerEvent) -> Bool {
  event.touch and browser.event_of(event.handle)?.as<browser.PointerEvent>()?.is_primary == false
}

fn take_back_drag() {
  if @holder.is_moving_machine() {
    make(:undo)
    if viewing.is_paused { @bakery.catch_up() }
    keeping.take_back_drag(@bakery.open, @bakery.floor().factory.layout)
  }

  @holder.let_go()
}

// A drag that isn't holding a machine moves the view.
pub fn move(event: PointerEvent) {
  put_crosshair_away()
  at = viewing.eye.point_under(event.x, event.y)
  @holder.hover(at)
  motion = @pointers.move(event) else return
  if @holder.is_holding() { drag(at) } else { viewing.follow(motion) }
}

pub fn lift(event: PointerEvent) {
  at = viewing.eye.point_under(event.x, event.y)
  if @pointers.lift(event) { tap(at) } else { drop(at) }
}

pub fn cancel(event: PointerEvent) {
  @pointers.cancel(event)
  @holder.let_go()
}

pub fn leave() { @holder.hover(none) }

pub fn zoom(event: PointerEvent) { viewing.follow(gestures.wheel(event, always_zooms: true)) }

// ## The keys

// The crosshair stands in for the pointer, and rests while a real one is down.
pub fn steer(arrow: Arrow, is_dragging: Bool) {
  if @pointers.count() > 0 { return }
  from = aim()
  if not is_dragging {
    drop_at_crosshair()
  } else if not @holder.is_holding() {
    @holder.press(@bakery.shown().factory, from)
  }

  to = viewing.lead(from, arrow.dx, arrow.dy)
  @crosshair = to
  drag(to)

  // Otherwise Enter would go to whichever button was last used.
  Window.focus("courtyard")
}

// Whatever has moved the view, the keys don't go on acting where the player can't see.
task put_hidden_crosshair_away {
  run while @crosshair is some(at) and not viewing.eye.shows(at)

  if @holder.is_holding() { @holder.let_go() }
  @holder.hover(none)
  @crosshair = none
}

pub fn tap_at_crosshair() {
  if @crosshair is some(at) { tap(at) }
}

pub fn drop_at_crosshair() {
  if @crosshair is some(at) { drop(at) }
}

pub fn zoom_in() { viewing.zoom_about(aim(), zoom_step) }

pub fn zoom_out() { viewing.zoom_about(aim(), 1.0 / zoom_step) }

fn aim() -> Vec2 { @crosshair else @holder.at else viewing.eye.middle() }

fn put_crosshair_away() {
  drop_at_crosshair()
  @crosshair = none
}

// ## What either of them does in the courtyard

fn tap(at: Vec2) {
  if platter.cake_at(at) is some(cake) {
    toss_beans(cake)
    return
  }

  if @holder.tool == :move { @bakery.follow(@bakery.shown().cake_under(at)) }
  before = copy @bakery.floor().factory.layout
  make(:tap(at))
  if @holder.tool == :remove and not before.is_like(@plan) { doubles.note_that_it_has_gone() }
}

fn drag(to: Vec2) {
  make(:drag(to))
  if viewing.is_paused and @holder.is_holding() { @bakery.catch_up() }
}

fn drop(at: Vec2) { make(:drop(at)) }

fn make(change: Change) {
  @bakery.apply(edit @holder, change) catch problem {
    warn_of(match problem {
      Refusal(refusal) => refusals.for_building(refusal)
      Hitch(hitch) => refusals.for_order(hitch)
    })
  }
}

fn warn_of(problem: Str) { toasts.show(problem, kind: :warning) }
