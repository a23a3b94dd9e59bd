// How the player watches the bakery: the pace, the pause, the view and peeking. They belong to the
// player, and so stay as they are from one floor to the next.
import shading { Vec2 }
import extra/gestures { Motion }
import ./camera { Camera }

pub table Pace | speed: F64 {
  slow         | 0.25
  normal       | 1.0
  fast         | 4.0
}

pub var pace = Pace.normal
pub var is_paused = false
pub var is_peeking = false
pub var eye = Camera(1.0, 1.0)

pub fn set_pace(chosen: Pace) { (@pace, @is_paused) = (chosen, false) }

pub fn runs_at(asked: Pace) -> Bool { @pace == asked and not @is_paused }

pub fn toggle_pause() { @is_paused = not @is_paused }

pub fn unpause() { @is_paused = false }

pub fn toggle_peeking() { @is_peeking = not @is_peeking }

// ## The view

pub fn fit_window(width: F64, height: F64) {
  if not @eye.has_size(width, height) { @eye.resize(width, height) }
}

pub fn reset_view() { @eye.reset() }

pub fn follow(motion: Motion) { @eye.follow(motion) }

pub fn zoom_about(point: Vec2, scale: F64) { @eye.zoom_about(point, scale) }

pub fn lead(from: Vec2, dx: F64, dy: F64) -> Vec2 { @eye.lead(from, dx, dy) }
