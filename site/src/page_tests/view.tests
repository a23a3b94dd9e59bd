// Zooming, panning and resizing. Pinches and the keys have files of their own.
import shading { Vec2, vec2 }
import test_tabs { css, wait }
import ./helpers/boxes { view_in }
import ./helpers/places { Pixel, clear_floor, upper_loader }
import ./helpers/player { drag, open_page, put_down, slide }
import ./helpers/readings { first_across, machines_across }

with test_tabs

test "the wheel zooms in on what's under the pointer" {
  set_time_limit(10m)
  tab = open_page()
  tab.scroll_by(css("canvas"), 0.0, -200.0)

  // The pointer is in the middle of the window, and the third machine is 5 pixels from there.
  across = machines_across(tab)
  expect across[0] < 340 and across[3] > 940 and 490 <= across[2] < 500
}

test "a finger drags a machine until the touch is interrupted, and on bare floor it pans" {
  set_time_limit(10m)
  tab = open_page(is_paused: true)
  put_down(tab, upper_loader, by: :finger)
  slide(tab, upper_loader + vec2(8, 0), by: :finger)
  tab.cancel_touch()
  expect machines_across(tab) == [400] + first_across[1..]

  drag(tab, clear_floor, clear_floor - vec2(6, 0), by: :finger)
  expect machines_across(tab) == [370] + first_across[1..].map(x => x - 30)
}

test "a zoomed view outlasts a resize, and one that has been reset is fitted afresh" {
  set_time_limit(10m)
  tab = open_page()
  tab.resize(1010, 584)
  wait(250ms)
  fitted = view_in(tab).scale
  for _ in 0..2 { tab.press("=") }
  (scale, middle) = (view_in(tab).scale, view_in(tab).spot_under(Pixel(505.0, 292.0)))
  expect scale > fitted * 1.5

  tab.resize(1100, 584)
  wait(250ms)
  drift = (view_in(tab).spot_under(Pixel(550.0, 292.0)) - middle).abs()
  expect (view_in(tab).scale - scale).abs() < 0.01
  expect drift.x < 0.1 and drift.y < 0.1

  tab.click("Reset the view")
  tab.resize(1440, 790)
  wait(250ms)
  whole = view_in(tab).box_of(Vec2.zero(), vec2(202, 114))
  expect whole.x > 0.0 and whole.x + whole.width < 1440.0
  expect whole.y.abs() < 1.0 and (whole.height - 716.0).abs() < 1.0
}
