// The bakery and the player's hand, and all that changes them. It knows nothing of events or keys,
// and its places are in the courtyard's units.
import shading { Vec2 }
import widgets/toasts
import ./bakery { Bakery }
import ./commission { Commission, Hitch }
import ./floor/layout { Refusal }
import ./hand { Hand, Tool }
import ./hud/refusals
import ./keeping
import ./rules/orders { Order }
import ./scene/platter
import ./viewing
import ./world { Change }

pub var bakery = open_as_kept()
pub var holder = Hand()

// The bakery changes at every tick, but these seldom do, so what's drawn from them is left alone.
pub live plan = @bakery.floor().factory.layout
pub live can_undo = @bakery.floor().can_undo()
pub live followed_cake = @bakery.shown().followed_cake
pub live offers_bean = @bakery.offers_bean()

// It's none in the festival.
pub live phase = @bakery.commission()?.phase()
pub live can_build = @phase is none | some(:planning)

pub fn step() { @bakery.step() }

fn warn_of(problem: Str) { toasts.show(problem, kind: :warning) }

// ## What's kept

fn open_as_kept() -> Bakery {
  festival = keeping.latest[none]
  Bakery(
    world.under_way(festival.plan, festival.best_ticks),
    Order.all.map(order => {
      kept = keeping.latest[order]
      Commission(order, kept.plan, best_ticks: kept.best_ticks)
    }),
  )
}

task warn_of_unusable_layout {
  restart on @bakery.open

  keeping.warn_once_if_unusable(@bakery.open)
}

task keep_open_floor {
  restart on @plan, @bakery.best_ticks(), @holder.is_moving_machine()

  keeping.keep(@bakery.open, @plan, @bakery.best_ticks(), @holder.is_moving_machine())
}

// ## The hand

pub fn choose(tool: Tool) { @holder.choose(tool) }

pub fn hover(at: Vec2?) { @holder.hover(at) }

pub fn press(at: Vec2) { @holder.press(@bakery.shown().factory, at) }

pub fn let_go() { @holder.let_go() }

pub fn tap(at: Vec2) {
  if platter.cake_at(at) is some(cake) {
    toss_beans(cake)
    return
  }

  if @holder.tool == :move { @bakery.follow(@bakery.shown().cake_under(at)) }
  make(:tap(at))
}

pub fn drag(to: Vec2) {
  make(:drag(to))
  if @holder.is_holding() { bring_trays_along() }
}

pub fn drop(at: Vec2) { make(:drop(at)) }

// Lets go, and leaves no trace of any machine's drag: on the floor, for Undo or in what's kept.
pub fn take_back_drag() {
  if @holder.is_moving_machine() {
    undo()
    keeping.take_back_drag(@bakery.open, @plan)
  }

  let_go()
}

pub fn undo() {
  make(:undo)
  bring_trays_along()
}

pub fn put_back_first_layout() { make(:first_layout) }

fn make(change: Change) {
  @bakery.apply(edit @holder, change) catch problem {
    warn_of(match problem {
      Refusal(refusal) => refusals.for_building(refusal)
      Hitch(hitch) => refusals.for_order(hitch)
    })
  }
}

// During a pause there's no tick to carry a tray after its machine.
fn bring_trays_along() {
  if viewing.is_paused { @bakery.catch_up() }
}

// ## Beans

pub fn toss_beans(aim: Int) {
  if @bakery.toss_beans(aim) == 0 { warn_of(refusals.for_tossing(@bakery)) }
}

pub fn hide_on_tray() {
  @bakery.hide_on_tray() catch snag { warn_of(refusals.for_hiding(snag)) }
}

pub fn stop_following() { @bakery.follow(none) }

// ## Orders

// It's none for the festival.
pub fn open(order: Order?) { @bakery.choose(edit @holder, order) }

pub fn start() {
  if @bakery.open is none { return }
  @bakery.start(edit @holder) catch hitch {
    warn_of(refusals.for_order(hitch))
    return
  }

  viewing.unpause()
}

pub fn return_to_planning() {
  if not @can_build { @bakery.return_to_planning(edit @holder) }
}
