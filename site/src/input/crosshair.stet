// The crosshair, which the keys steer. It stands in for the pointer, and rests while one is down.
import browser
import shading { Vec2 }
import ../play
import ../viewing
import ./pointer

// How many pixels one press of an arrow key moves the crosshair.
pub table Arrow | dx: F64 | dy: F64 {
  left          | -10.0   | 0.0
  right         | 10.0    | 0.0
  up            | 0.0     | -10.0
  down          | 0.0     | 10.0
}

const zoom_step = 1.25

// It's none while the crosshair is put away.
pub var spot: Vec2? = none

fn aim() -> Vec2 { @spot else play.holder.at else viewing.eye.middle() }

pub fn steer(arrow: Arrow, is_dragging: Bool) {
  if pointer.is_down() { return }
  from = aim()
  if not is_dragging { drop() } else if not play.holder.is_holding() { play.press(from) }

  to = viewing.lead(from, arrow.dx, arrow.dy)
  @spot = to
  play.drag(to)

  // Otherwise Enter would go to whichever button was last used.
  Window.focus("courtyard")
}

pub fn tap() {
  if @spot is some(at) { play.tap(at) }
}

pub fn drop() {
  if @spot is some(at) { play.drop(at) }
}

pub fn zoom_in() { viewing.zoom_about(aim(), zoom_step) }

pub fn zoom_out() { viewing.zoom_about(aim(), 1.0 / zoom_step) }

pub fn put_away() {
  drop()
  @spot = none
}

// Whatever has moved the view, the keys don't go on acting where the player can't see.
task put_away_when_hidden {
  run while @spot is some(at) and not viewing.eye.shows(at)

  if play.holder.is_holding() { play.let_go() }
  play.hover(none)
  @spot = none
}
