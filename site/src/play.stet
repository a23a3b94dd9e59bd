// The page's state, the loop that steps the world and draws it, and what the player's input does.
import browser
import gpu
import graphics
import shading { Vec2 }
import extra/gestures
import widgets/toasts
import ./bakery { Bakery }
import ./camera { Camera }
import ./commission { Commission, Hitch }
import ./doubles
import ./floor/factory { ticks_per_second }
import ./floor/layout { Refusal }
import ./hand { Hand, Tool }
import ./hud/refusals
import ./keeping
import ./picture { Onlooker }
import ./rules/orders { Order }
import ./scene/platter
import ./world { Change }

// A hidden tab gets no frames, and the bakery shouldn't race to catch up afterward.
const longest_frame_ms = 250.0

pub table Pace | speed: F64 {
  slow         | 0.25
  normal       | 1.0
  fast         | 4.0
}

// How many pixels one press of an arrow key moves the crosshair.
pub table Arrow | dx: F64 | dy: F64 {
  left          | -10.0   | 0.0
  right         | 10.0    | 0.0
  up            | 0.0     | -10.0
  down          | 0.0     | 10.0
}

const zoom_step = 1.25

pub var bakery = open_as_kept()
pub var eye = Camera(1.0, 1.0)
pub var holder = Hand()
pub var crosshair: Vec2? = none
pub var has_gpu: Bool? = none
pub var is_paused = false
pub var is_peeking = false
pub var shows_help = false
pub var shows_board = false
var pace = Pace.normal
var pointers = gestures.Pointers.new()

// The bakery changes at every tick, but these seldom do, so what's drawn from them is left alone.
pub live plan = @bakery.floor().factory.layout
pub live can_undo = @bakery.floor().can_undo()
pub live followed_cake = @bakery.shown().followed_cake
pub live offers_bean = @bakery.offers_bean()

// It's none in the festival.
pub live phase = @bakery.commission()?.phase()
live can_build = @phase is none | some(:planning)

// A browser may take its GPU away, as after a long sleep, and then have none for a while. The world
// keeps nothing on the GPU, so it loses nothing.
task find_gpu {
  loop {
    @has_gpu = await gpu.start()
    if @has_gpu == true {
      await gpu.lost()
      @has_gpu = none
    }

    await sleep(2s)
  }
}

fn open_as_kept() -> Bakery {
  festival = keeping.latest[none]
  Bakery(
    world.under_way(festival.plan, festival.best_ticks),
    Order.all.map(order => {
      kept = keeping.latest[order]
      Commission(order, kept.plan, best_ticks: kept.best_ticks)
    }),
  )
}

task warn_of_unusable_layout {
  restart on @bakery.open

  keeping.warn_once_if_unusable(@bakery.open)
}

task keep_open_floor {
  restart on @plan, @bakery.best_ticks(), @holder.is_moving_machine()

  keeping.keep(@bakery.open, @plan, @bakery.best_ticks(), @holder.is_moving_machine())
}

pub fn run(canvas: HTMLCanvasElement) {
  var last_frame = await Window.next_frame(), ticks_due = 0.5
  loop {
    now = await Window.next_frame()
    seconds = min(now - last_frame, longest_frame_ms) / 1000.0
    if not @is_paused { ticks_due += seconds * @pace.speed * F64(ticks_per_second) }
    last_frame = now
    while ticks_due >= 1.0 {
      @bakery.step()
      ticks_due -= 1.0
    }

    (width, height) = (F64(canvas.client_width), F64(canvas.client_height))
    if not @eye.has_size(width, height) { @eye.resize(width, height) }
    if @has_gpu == true {
      graphics.resize_to_display(canvas)
      picture.draw(canvas, @bakery.shown(), Onlooker {
        view: @eye.view(),
        holder: @holder,
        can_build: @can_build,
        is_peeking: @is_peeking,
      })
    }
  }
}

// ## The toolbar

pub fn choose(tool: Tool) { @holder.choose(tool) }

pub fn set_pace(chosen: Pace) { (@pace, @is_paused) = (chosen, false) }

pub fn runs_at(asked: Pace) -> Bool { @pace == asked and not @is_paused }

pub fn toggle_pause() { @is_paused = not @is_paused }

pub fn reset_view() { @eye.reset() }

pub fn toggle_peeking() { @is_peeking = not @is_peeking }

pub fn show_help(is_shown: Bool) { @shows_help = is_shown }

pub fn stop_following() { @bakery.follow(none) }

pub fn undo() {
  end_gesture()
  make(:undo)
  if @is_paused { @bakery.catch_up() }
}

pub fn put_back_first_layout() {
  end_gesture()
  make(:first_layout)
}

// A pointer whose machine is taken from it shouldn't go on to pan, or count as a tap.
fn end_gesture() {
  if @holder.is_holding() { @pointers = gestures.Pointers.new() }
}

pub fn toss_beans(aim: Int) {
  if @bakery.toss_beans(aim) == 0 { warn_of(refusals.for_tossing(@bakery)) }
}

pub fn hide_on_tray() {
  @bakery.hide_on_tray() catch snag { warn_of(refusals.for_hiding(snag)) }
}

// ## Orders

pub fn show_board(is_shown: Bool) { @shows_board = is_shown }

// It's none for the festival.
pub fn open(order: Order?) {
  end_gesture()
  @bakery.choose(edit @holder, order)
  @shows_board = false
}

pub fn start() {
  if @bakery.open is none { return }
  was_holding = @holder.is_holding()
  @bakery.start(edit @holder) catch hitch {
    warn_of(refusals.for_order(hitch))
    return
  }

  if was_holding { @pointers = gestures.Pointers.new() }
  @is_paused = false
}

pub fn return_to_planning() {
  if @can_build { return }
  end_gesture()
  @bakery.return_to_planning(edit @holder)
}

// ## The pointer

// The browser would follow a finger's tap with a click, on whatever is under the finger by then.
// All that's wanted of that click is the focus.
pub fn keep_taps_on(canvas: HTMLCanvasElement) {
  canvas.on_touchend(event => {
    event.prevent_default()
    canvas.focus(focus_visible: false)
  })
}

pub fn press(event: PointerEvent) {
  // These ask for the browser's menu, which may also keep the page from hearing of their release.
  if event.button != 0 or event.ctrl { return }

  // The first finger of this pinch is on a card or a button.
  if is_second_finger(event) and @pointers.count() == 0 { return }
  put_crosshair_away()
  @pointers.press(event)

  // A second finger turns whatever the first was doing into a pinch.
  if @pointers.count() > 1 {
    take_back_drag()
    return
  }

  @holder.press(@bakery.shown().factory, @eye.point_under(event.x, event.y))
}

// It hears the cards and the buttons too. A second finger on one of those ends the first's gesture.
pub fn press_anywhere(event: PointerEvent) {
  if not is_second_finger(event) or @pointers.count() != 1 { return }
  take_back_drag()
  @pointers = gestures.Pointers.new()
}

fn is_second_finger(event: PointerEvent) -> Bool {
  event.touch and browser.event_of(event.handle)?.as<browser.PointerEvent>()?.is_primary == false
}

fn take_back_drag() {
  if @holder.is_moving_machine() {
    make(:undo)
    if @is_paused { @bakery.catch_up() }
    keeping.take_back_drag(@bakery.open, @bakery.floor().factory.layout)
  }

  @holder.let_go()
}

// A drag that isn't holding a machine moves the view.
pub fn move(event: PointerEvent) {
  put_crosshair_away()
  at = @eye.point_under(event.x, event.y)
  @holder.hover(at)
  motion = @pointers.move(event) else return
  if @holder.is_holding() { drag(at) } else { @eye.follow(motion) }
}

pub fn lift(event: PointerEvent) {
  at = @eye.point_under(event.x, event.y)
  if @pointers.lift(event) { tap(at) } else { drop(at) }
}

pub fn cancel(event: PointerEvent) {
  @pointers.cancel(event)
  @holder.let_go()
}

pub fn leave() { @holder.hover(none) }

pub fn zoom(event: PointerEvent) { @eye.follow(gestures.wheel(event, always_zooms: true)) }

// ## The keys

// The crosshair stands in for the pointer, and rests while a real one is down.
pub fn steer(arrow: Arrow, is_dragging: Bool) {
  if @pointers.count() > 0 { return }
  from = aim()
  if not is_dragging {
    drop_at_crosshair()
  } else if not @holder.is_holding() {
    @holder.press(@bakery.shown().factory, from)
  }

  to = @eye.lead(from, arrow.dx, arrow.dy)
  @crosshair = to
  drag(to)

  // Otherwise Enter would go to whichever button was last used.
  Window.focus("courtyard")
}

// Whatever has moved the view, the keys don't go on acting where the player can't see.
task put_hidden_crosshair_away {
  run while @crosshair is some(at) and not @eye.shows(at)

  if @holder.is_holding() { @holder.let_go() }
  @holder.hover(none)
  @crosshair = none
}

pub fn tap_at_crosshair() {
  if @crosshair is some(at) { tap(at) }
}

pub fn drop_at_crosshair() {
  if @crosshair is some(at) { drop(at) }
}

pub fn zoom_in() { @eye.zoom_about(aim(), zoom_step) }

pub fn zoom_out() { @eye.zoom_about(aim(), 1.0 / zoom_step) }

fn aim() -> Vec2 { @crosshair else @holder.at else @eye.middle() }

fn put_crosshair_away() {
  drop_at_crosshair()
  @crosshair = none
}

// ## What either of them does in the courtyard

fn tap(at: Vec2) {
  if platter.cake_at(at) is some(cake) {
    toss_beans(cake)
    return
  }

  if @holder.tool == :move { @bakery.follow(@bakery.shown().cake_under(at)) }
  before = copy @bakery.floor().factory.layout
  make(:tap(at))
  if @holder.tool == :remove and not before.is_like(@plan) { doubles.note_that_it_has_gone() }
}

fn drag(to: Vec2) {
  make(:drag(to))
  if @is_paused and @holder.is_holding() { @bakery.catch_up() }
}

fn drop(at: Vec2) { make(:drop(at)) }

fn make(change: Change) {
  @bakery.apply(edit @holder, change) catch problem {
    warn_of(match problem {
      Refusal(refusal) => refusals.for_building(refusal)
      Hitch(hitch) => refusals.for_order(hitch)
    })
  }
}

fn warn_of(problem: Str) { toasts.show(problem, kind: :warning) }
