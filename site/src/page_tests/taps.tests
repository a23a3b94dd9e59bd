// One click or tap does one thing, and a double does no more than was meant.
import shading { Vec2, vec2 }
import test_tabs { BoundingBox, BrowserTab, css, wait }
import ../floor/layout
import ../scene/platter
import ./helpers/boxes { middle_of, view_in }
import ./helpers/places {
  Pixel, clear_floor, lantern_hook, lower_loader, pixel_of, upper_divider, upper_loader,
  upper_scale,
}
import ./helpers/player {
  Pointer, choose, drag, finish_batch, lift, open_page, point_at, put_down, run_fast, tap,
  wait_for_result,
}
import ./helpers/readings {
  heading_in, is_on, jar_in, notices_in, result_in, score_in, spares_in, tea_party_effort,
}

with test_tabs

// ## A click or a tap

// On a Mac, a click with Ctrl held opens the menu too.
test "a click that asks for the browser's menu does nothing, with any tool and on anything" {
  set_time_limit(10m)
  tab = open_page(is_paused: true)
  (belt, lantern) = (vec2(86, 36), lantern_hook(0))
  for key in ["escape", "s", "b", "x"] {
    tab.press(key)
    before = tab.screen()
    for at in [belt, upper_scale, upper_loader, clear_floor, platter.center, lantern] {
      point_at(tab, at)
      tab.right_click(css("canvas"))
      tab.key_down("ctrl")
      tap(tab, at)
      tab.key_up("ctrl")
      expect tab.screen() == before
    }
  }
}

// At 1280 by 800, Hide a bean comes up here.
const under_button = Pixel(156.0, 598.0)

fn pan_tray_under_button(tab: BrowserTab) {
  drag(tab, Pixel(700.0, 150.0), Pixel(400.0, 315.0), by: :finger)
}

fn open_card_by_finger(rest: Duration) -> BrowserTab {
  tab = open_page(size: (1280, 800), has_touch_screen: true, has_gpu: false, is_paused: true)
  pan_tray_under_button(tab)
  put_down(tab, under_button, by: :finger)
  wait(rest)
  lift(tab, by: :finger)
  tab
}

test "a tap on a tray hides no bean, though the card's button appears under the finger" {
  set_time_limit(10m)
  tab = open_card_by_finger(each(0s, 600ms))
  expect tab.is_visible("This tray hasn't been weighed yet") and jar_in(tab) == "100"
  finish_batch(tab)
  expect score_in(tab) == ["5:48", "100", "99,900", "1,049"]
}

test "a second after a tap has opened the card, a tap on its button hides a bean" {
  set_time_limit(10m)
  tab = open_card_by_finger(0s)
  wait(1s)
  tab.tap("Hide a bean")
  expect jar_in(tab) == "99"
}

test "a tap on a lantern opens its card, though Stop following appears under the finger" {
  set_time_limit(10m)
  tab = open_page(size: (667, 375), has_touch_screen: true, has_gpu: false, is_paused: true)
  tap(tab, Pixel(286.0, 26.0), by: :finger)
  wait(1s)
  expect tab.texts(css(".trail h2")) == ["Cake 7,105 is lucky"]
}

// Pans until a spot of the courtyard is at this pixel. The Remove tool takes hold of no machine.
fn bring(tab: BrowserTab, spot: Vec2, to: Pixel) {
  tab.press("x")
  drag(tab, view_in(tab).pixel_of(spot), to, by: :finger)
  tab.press("escape")
}

test "a tap does just what a click does, whichever button it leaves under the finger" {
  set_time_limit(10m)
  (width, height) = each((390, 780), (667, 375), (1280, 800))
  tab = open_page(size: (width, height), has_touch_screen: true, has_gpu: false, is_paused: true)
  for spot in [lower_loader, lantern_hook(1)] {
    // Unless it's zoomed in, the view can't be panned far enough.
    tab.press("0")
    pixel = view_in(tab).pixel_of(spot)
    point_at(tab, pixel)
    for _ in 0..9 { tab.press("=") }
    tap(tab, pixel)
    (clicked, buttons) = (tab.screen(), tab.bounding_boxes(css(".trail button")))
    for button in buttons {
      tab.click("Stop following")
      wait(1s)
      bring(tab, spot, middle_of(button))
      tap(tab, middle_of(button), by: :finger)
      wait(1s)
      expect tab.screen() == clicked and tab.is_focused(css("canvas"))
    }

    tab.click("Stop following")
  }
}

test "a finger that rests on the courtyard doesn't press a button that comes up meanwhile" {
  set_time_limit(10m)
  tab = open_page(has_touch_screen: true, has_gpu: false, is_paused: true)
  choose(tab, "Tea party")
  run_fast(tab)
  button = middle_of(tab.bounding_box("Back to planning"))
  tab.click("Start")
  put_down(tab, button, by: :finger)
  wait_for_result(tab)
  lift(tab, by: :finger)
  expect result_in(tab).first() == "Bronze medal"
}

// ## A double click or tap

test "a double click on The festival builds nothing, and a later click there does" {
  set_time_limit(10m)
  tab = open_page(size: (1920, 1080), has_gpu: false, is_paused: true)
  for button in ["Scale", "Orders"] { tab.click(button) }
  wait(500ms)
  spot = middle_of(tab.bounding_box("The festival"))
  tab.double_click("The festival")
  expect tab.count(css(".board")) == 0 and spares_in(tab) == ["2", "3", "2"]
  expect tab.is_disabled("Undo") and notices_in(tab) == 0

  wait(2s)
  tap(tab, spot)
  expect spares_in(tab) == ["2", "2", "2"]
}

test "a double click on Tea party, or on Back to planning, gives no notice" {
  set_time_limit(10m)
  tab = open_page(size: (1280, 800), has_gpu: false, is_paused: true)
  tab.click("Orders")
  tab.double_click("Tea party")
  expect heading_in(tab) == "Tea party · 0:00 · 8 coins left" and notices_in(tab) == 0

  tab.resize(1010, 644)
  run_fast(tab)
  expect result_in(tab)[1] == tea_party_effort
  tab.double_click("Back to planning")
  expect result_in(tab) == [] and notices_in(tab) == 0
}

// All that the page says, apart from any tooltip, and which of its buttons are on.
fn state_of(tab: BrowserTab) -> (List<Text>, List<Text>) {
  (
    tab.texts(css(".tag, .scoreboard, .trail, .result, .hint, .bar, dialog, .toast")),
    tab.texts(css("button[aria-pressed=true], button:disabled")),
  )
}

// They're in different browsers, so that neither hears of what the other keeps.
fn open_two_pages(size: (Int, Int), by: Pointer) -> List<BrowserTab> {
  ["one", "other"].map(
    browser => open_page(
      size: size,
      has_touch_screen: by == :finger,
      has_gpu: false,
      is_paused: true,
      browser: browser,
    )
  )
}

// One tab gets a single press and the other a double, and they have to end up alike.
fn expect_double_is_single(tabs: [BrowserTab], at: Pixel, by: Pointer) {
  before = state_of(tabs[0])
  for tab in tabs { tap(tab, at, by: by) }
  wait(250ms)
  tap(tabs[1], Pixel(at.x + 2.0, at.y - 2.0), by: by)
  wait(750ms)
  expect state_of(tabs[1]) == state_of(tabs[0]) and state_of(tabs[0]) != before
}

test "wherever its first half changes what's under the pointer, a double does what a single does" {
  set_time_limit(10m)
  by = each(Pointer.mouse, :finger)
  tabs = open_two_pages((1010, 644), by)

  // With Scale picked, any tap on the courtyard builds or gives a notice.
  for (keys, target) in [
    ("s", "Orders"), ("", "Close"), ("o", "The festival"), ("", "How it works"),
    ("", "Back to the bakery"), ("o", "Tea party"), ("", "Start"), ("", "Stop"),
    ("t h", css(".toast:last-child button")), ("", "Dismiss"), ("r 3", "Back to planning"),
    ("o", "The festival"), ("p", "Remove"),
  ] {
    for tab in tabs {
      for key in keys.words() { tab.press(key) }
    }

    wait(500ms)
    if target == "Back to planning" {
      for tab in tabs {
        wait_for_result(tab)
        tab.press("s")
      }
    }

    expect_double_is_single(tabs, middle_of(tabs[0].bounding_box(target)), by)
  }

  // A removed machine uncovers a belt that was passing under it.
  plan = layout.starter()
  passing = plan.arc_of(plan.belts[1])
  over_belt = passing.point_at(passing.length / 2)
  for tab in tabs {
    tab.press("s")
    tap(tab, over_belt)
    expect spares_in(tab) == ["2", "2", "2"]
    tab.press("x")
  }

  wait(1s)
  expect_double_is_single(tabs, pixel_of(over_belt), by)
  expect tabs[1].stored(:local, "bakery") == tabs[0].stored(:local, "bakery")
}

test "a double on a tray only opens its card, and one on Stop following only closes it" {
  set_time_limit(10m)
  by = each(Pointer.mouse, :finger)
  tabs = open_two_pages((1280, 800), by)
  for tab in tabs { pan_tray_under_button(tab) }
  expect_double_is_single(tabs, under_button, by)
  expect tabs[1].bounding_box("Hide a bean")
    .overlaps(BoundingBox { x: 157.0, y: 595.0, width: 1.0, height: 1.0 })

  for tab in tabs { tab.press("s") }
  expect_double_is_single(tabs, middle_of(tabs[0].bounding_box("Stop following")), by)
}

test "a press is a double's second half only within half a second and 20 pixels" {
  set_time_limit(10m)
  by = each(Pointer.mouse, :finger)
  tab = open_page(size: (1920, 1080), has_gpu: false, is_paused: true)
  for (time, offset, spare) in [
    (450ms, (0.0, 0.0), "3"),
    (550ms, (0.0, 0.0), "2"),
    (0s, (-12.0, -14.0), "3"),
    (0s, (-14.0, -17.0), "2"),
  ] {
    for key in ["ctrl+z", "s", "o"] { tab.press(key) }
    wait(1s)
    Pixel { x, y } = middle_of(tab.bounding_box("The festival"))
    tap(tab, Pixel(x, y), by: by)
    wait(time)
    tap(tab, Pixel(x + offset.0, y + offset.1), by: by)
    expect spares_in(tab)[1] == spare
  }
}

test "a quick click on the next button is dropped if it's within 20 pixels, and else counts" {
  set_time_limit(10m)
  tab = open_page(has_gpu: false, is_paused: true)
  (slow, normal) = (tab.bounding_box("Slow"), tab.bounding_box("Normal speed"))
  y = middle_of(slow).y
  for (first, second, pace) in [
    (Pixel(slow.x + slow.width - 4.0, y), Pixel(normal.x + 4.0, y), "Slow"),
    (middle_of(slow), middle_of(normal), "Normal speed"),
  ] {
    tap(tab, first)
    wait(250ms)
    tap(tab, second)
    expect is_on(tab, pace)
    wait(1s)
  }
}

test "quick presses all count on one thing, and so does one that comes after a key" {
  set_time_limit(10m)
  by = each(Pointer.mouse, :finger)
  tab = open_page(has_touch_screen: by == :finger, has_gpu: false, is_paused: true)
  tap(tab, lower_loader)
  for (target, left) in [("Hide a bean", "98"), ("Toss in beans", "58")] {
    spot = middle_of(tab.bounding_box(target))
    for _ in 0..2 { tap(tab, spot, by: by) }
    expect jar_in(tab) == left
  }

  for _ in 0..2 { tap(tab, platter.center, by: by) }
  expect jar_in(tab) == "18"

  tab.press("x")
  for _ in 0..2 {
    tap(tab, upper_divider, by: by)
    expect spares_in(tab)[2] == "3"
    tab.press("ctrl+z")
  }
}
