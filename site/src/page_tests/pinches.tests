// A pinch changes only the view.
import shading { vec2 }
import test_tabs { BoundingBox, BrowserTab, css }
import ../scene/platter
import ./helpers/boxes { middle_of, view_in }
import ./helpers/colors { color_at, draw, is_dark, kind_of }
import ./helpers/kept { old_keepsake }
import ./helpers/places {
  Pixel, clear_floor, pixel_of, pixels_per_unit, upper_divider, upper_loader, upper_scale,
}
import ./helpers/player {
  choose, drag, lift, open_again, open_page, put_down, run_fast, slide, tap,
}
import ./helpers/readings {
  first_across, heading_in, jar_in, machines_across, order_across, shares_in, spares_in,
}

with test_tabs

const on_loader = pixel_of(upper_loader)

const beside_loader = Pixel(460.0, 205.0)

// A finger that has slid here from the loader has begun to drag it.
const nudged = Pixel(348.0, 205.0)

// The first finger lands, and may slide before the second does. They then spread by so many pixels,
// the first to the left and the second to the right, and lift.
fn pinch(
  tab: BrowserTab,
  first: Pixel,
  second: Pixel,
  slid_to: Pixel? = none,
  spread: (F64, F64) = (20.0, 60.0),
) {
  put_down(tab, first, by: :finger)
  held = slid_to else first
  if held != first { slide(tab, held, by: :finger) }
  put_down(tab, second, by: :finger, finger: 2)
  slide(tab, Pixel(second.x + spread.1, second.y), by: :finger, finger: 2)
  slide(tab, Pixel(held.x - spread.0, held.y), by: :finger)
  for finger in [1, 2] { lift(tab, by: :finger, finger: finger) }
}

test "a pinch zooms in on what's between the fingers, and back out to the whole courtyard" {
  set_time_limit(10m)
  tab = open_page(is_paused: true)
  expect machines_across(tab) == first_across

  // What was under each finger stays under it, so everything is twice as far from (350, 270).
  pinch(tab, Pixel(300.0, 270.0), Pixel(400.0, 270.0), spread: (50.0, 50.0))
  expect machines_across(tab) == first_across.map(x => 350 + (x - 350) * 2)
  draw(tab)
  on_case = vec2(66.8, 43.8)
  expect kind_of(color_at(tab, on_case * 2 - vec2(70, 54))) == :loader
  expect is_dark(color_at(tab, on_case))

  pinch(tab, Pixel(250.0, 270.0), Pixel(450.0, 270.0), spread: (-90.0, -90.0))
  expect machines_across(tab).map(x => x - machines_across(tab)[0])
    == first_across.map(x => x - 360)
  tab.click("Reset the view")
  expect machines_across(tab) == first_across
}

test "a pinch that starts on a machine or the platter doesn't move, remove, build or toss anything" {
  set_time_limit(10m)
  tab = open_page(is_paused: true)
  for tool in ["Move", "Remove", "Scale", "Belt"] {
    tab.click(tool)

    // The first finger is on a loader, on the platter and then on clear floor, and stays still.
    for Pixel { x, y } in [upper_loader, platter.center, clear_floor].map(pixel_of) {
      pinch(tab, Pixel(x, y), Pixel(x + 100.0, y), spread: (0.0, 100.0))
      expect machines_across(tab) == first_across.map(at => 2 * at - x.to_int_clamped())
      tab.click("Reset the view")
    }

    // A finger that's on a machine when the second lands lets go of it.
    pinch(tab, on_loader, beside_loader, spread: (40.0, 60.0))
    tab.click("Reset the view")
    expect machines_across(tab) == first_across
    expect spares_in(tab) == ["2", "3", "2"] and jar_in(tab) == "100"
  }
}

test "a machine that has slid before the second finger lands goes back, and the pinch zooms" {
  set_time_limit(10m)
  tab = open_page(has_touch_screen: true, has_gpu: false, is_paused: true)
  has_a_step = each(false, true)
  if has_a_step {
    drag(tab, upper_divider, upper_divider - vec2(8, 0), by: :finger)
  }

  before = if has_a_step { first_across[..5] + [720, 760] } else { first_across }
  pinch(tab, on_loader, beside_loader, slid_to: nudged)
  expect view_in(tab).scale > pixels_per_unit * 1.5

  tab.tap("Reset the view")
  expect machines_across(tab) == before and tab.is_enabled("Undo") == has_a_step
  if has_a_step { tab.tap("Undo") }
  expect machines_across(tab) == first_across and tab.is_disabled("Undo")
  open_again(tab)
  expect machines_across(tab) == first_across
}

// What a pinch has to leave alone, as it's seen with the view reset.
fn belongings_in(tab: BrowserTab) -> (List<BoundingBox>, List<Text>, Bool) {
  tab.press("0")
  (
    tab.bounding_boxes(css(".tag")),
    tab.texts(css(".scoreboard, .spare, .toast")),
    tab.is_disabled("Undo"),
  )
}

test "with any tool, wherever its fingers land, a pinch leaves the layout, Undo and the jar alone" {
  set_time_limit(10m)
  tab = open_page(has_touch_screen: true, has_gpu: false, is_paused: true)
  (title, is_running) = each(("The festival", false), ("Tea party", false), ("Tea party", true))
  choose(tab, title)
  at_first = belongings_in(tab)
  drag(tab, upper_divider, upper_divider - vec2(8, 0), by: :finger)
  if is_running {
    for key in ["r", "p"] { tab.press(key) }
  }

  before = belongings_in(tab)
  [loader, scale, cakes, floor] = [
    pixel_of(upper_loader),
    pixel_of(upper_scale),
    pixel_of(platter.center),
    pixel_of(clear_floor),
  ]
  button = middle_of(tab.bounding_box("First layout"))
  keys: List<Text> = if title == "The festival" { ["escape", "s", "b", "x"] } else { ["escape"] }
  for key in keys {
    tab.press(key)
    for (first, slid_to, second) in [
      (loader, floor, cakes), (loader, scale, floor), (cakes, floor, loader),
      (loader, floor, button), (loader, loader, button), (button, button, loader),
    ] {
      pinch(tab, first, second, slid_to: slid_to)
      expect belongings_in(tab) == before
    }

    // This second finger goes nowhere, as a tap would.
    put_down(tab, button, by: :finger)
    put_down(tab, cakes, by: :finger, finger: 2)
    for finger in [2, 1] { lift(tab, by: :finger, finger: finger) }
    expect belongings_in(tab) == before
  }

  for key in ["q", "ctrl+z"] { tab.press(key) }
  expect belongings_in(tab) == at_first
}

test "a pinch leaves an order's shares, unless its first finger has moved a machine" {
  set_time_limit(10m)
  tab = open_page(has_touch_screen: true, has_gpu: false, is_paused: true)
  choose(tab, "Tea party")
  run_fast(tab)
  tab.tap("Back to planning")
  pinch(tab, on_loader, beside_loader, spread: (0.0, 60.0))
  expect machines_across(tab) != order_across and shares_in(tab) == ["53%", "42%", "16%"]

  tab.tap("Reset the view")
  pinch(tab, on_loader, beside_loader, slid_to: nudged, spread: (0.0, 60.0))
  tab.tap("Reset the view")
  expect machines_across(tab) == order_across and tab.is_disabled("Undo") and shares_in(tab) == []
}

// ## What's kept

test "a pinch takes only its own drag out of what's kept, and not the change before it" {
  set_time_limit(10m)
  tab = open_page(has_touch_screen: true, has_gpu: false, is_paused: true)
  drag(tab, upper_scale, upper_scale + vec2(8, 0), by: :finger)
  if each(false, true) {
    tab.press("x")
    tap(tab, upper_divider, by: :finger)
    tab.press("escape")
  }

  before = machines_across(tab)
  pinch(tab, on_loader, beside_loader, slid_to: nudged)
  open_again(tab)
  expect machines_across(tab) == before and before[2] == 540
}

test "a pinch doesn't replace the layout that another tab has kept" {
  set_time_limit(10m)
  stale = open_page(has_touch_screen: true, has_gpu: false, is_paused: true)
  latest = open_page(has_touch_screen: true, has_gpu: false, is_paused: true)
  title = each("The festival", "Tea party")
  for tab in [stale, latest] { choose(tab, title) }
  drag(latest, upper_scale, upper_scale + vec2(8, 0), by: :finger)
  changed = machines_across(latest)
  pinch(stale, on_loader, beside_loader, slid_to: nudged)
  open_again(latest)
  choose(latest, title)
  expect machines_across(latest) == changed

  // A drag that stays one is the last change, and is kept even before the finger lifts.
  stale.press("0")
  put_down(stale, on_loader, by: :finger)
  slide(stale, nudged, by: :finger)
  open_again(latest)
  choose(latest, title)
  expect machines_across(latest) == machines_across(stale) and machines_across(stale)[0] == 348
}

// A phone freezes a tab that's in the background, and that tab then misses what the others keep.
test "a pinch doesn't replace a kept layout that this tab hasn't heard of" {
  set_time_limit(10m)
  tab = open_page(has_touch_screen: true, has_gpu: false, is_paused: true)
  tab.store(:local, "bakery", old_keepsake, is_heard: false)
  pinch(tab, on_loader, beside_loader, slid_to: nudged)
  open_again(tab)
  expect machines_across(tab) == first_across[..5] and heading_in(tab).ends_with("Best 5:48")
}
