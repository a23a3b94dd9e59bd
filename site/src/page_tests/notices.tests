// Where the notices are, and what they may not cover.
import test_tabs { BrowserTab, css, wait }
import ./helpers/boxes { expect_board_buttons_in_sight, is_within, middle_of }
import ./helpers/places { clear_floor }
import ./helpers/player { choose, open_page, run_fast, tap }
import ./helpers/readings { heading_in, notices_in }

with test_tabs

test "a notice is at the top right of a narrow or an upright window, and else above the toolbar" {
  set_time_limit(10m)
  tab = open_page(has_touch_screen: true, has_gpu: false, is_paused: true)
  for (width, height, is_at_top) in [
    (660, 375, true), (1009, 584, true), (661, 375, false), (1009, 583, false), (1010, 584, false),
  ] {
    // The last one has gone by then.
    tab.resize(width, height)
    wait(6s)
    tab.press("h")
    wait(500ms)
    notice = tab.bounding_box(css(".toast"))
    gap = if is_at_top {
      notice.y
    } else {
      tab.bounding_boxes(css(".bar"))[0].y - notice.y - notice.height
    }

    expect 0.0 <= gap < 30.0 and 0.0 <= F64(width) - notice.x - notice.width < 30.0
  }
}

fn expect_no_notice_over(tab: BrowserTab, target: Str) {
  notices = tab.bounding_boxes(css(".toast"))
  for button in tab.bounding_boxes(target) {
    expect notices.filter(notice => notice.overlaps(button)) == []
  }
}

test "on a phone, the notice that says to stop a run leaves Stop and the board's buttons in sight" {
  set_time_limit(10m)
  (width, height) = each((390, 780), (320, 568))
  tab = open_page(size: (width, height), has_touch_screen: true, has_gpu: false, is_paused: true)
  for button in ["Orders", "Tea party", "Start", "First layout"] { tab.tap(button) }
  expect tab.is_visible("The layout can't be changed during a run. Stop it first.")
  if each(true, false) {
    expect_no_notice_over(tab, "Stop")
    tap(tab, middle_of(tab.bounding_box("Stop")), by: :finger)
    expect tab.is_visible("Start") and heading_in(tab) == "Tea party · 0:00 · 8 coins left"
  } else {
    tab.tap("Orders")
    wait(500ms)
    expect_board_buttons_in_sight(tab)
    for button in ["The festival", "Close"] { expect_no_notice_over(tab, button) }
    tap(tab, middle_of(tab.bounding_box("Close")), by: :finger)
    expect tab.count(css(".board")) == 0
  }
}

// No notice is longer.
const longest_notice =
  "The order can't start while a scale needs a belt from a loader or a divider."

test "in any window, no number of notices covers the toolbar or a dialog's last buttons" {
  set_time_limit(10m)
  tab = open_page(has_touch_screen: each(false, true), has_gpu: false, is_paused: true)
  choose(tab, "Tea party")
  tab.press("s")
  tap(tab, clear_floor)

  // It has the widest button.
  tab.press("d")
  for (width, height) in [
    (320, 320), (320, 568), (390, 780), (568, 320), (660, 320), (661, 320), (667, 375), (768, 1024),
    (931, 320), (1010, 584), (1920, 1080),
  ] {
    tab.resize(width, height)
    for (key, buttons) in [("0", ".bar"), ("o", ".board footer"), ("?", ".help footer")] {
      while notices_in(tab) < 12 { tab.press("t") }
      for one in ["r", key] { tab.press(one) }
      wait(500ms)
      expect_no_notice_over(tab, css("{buttons} button"))

      // The newest is whole, and a press reaches its button.
      newest = css(".toast", showing: longest_notice)
      for frame in [".toasts", "canvas"] {
        expect is_within(tab.bounding_box(newest), tab.bounding_box(css(frame)))
      }

      tab.click(css(".toast:first-child button"))
      wait(750ms)
      expect tab.count(newest) == 0
      if key != "0" { tab.press("escape") }
    }
  }
}

test "the notice that says to go back to planning doesn't cover that button" {
  set_time_limit(10m)
  tab = open_page(has_touch_screen: each(false, true), has_gpu: false, is_paused: true)
  choose(tab, "Tea party")
  run_fast(tab)
  for (width, height) in [
    (320, 568), (390, 780), (568, 320), (667, 375), (768, 1024), (1010, 584),
  ] {
    tab.resize(width, height)
    wait(6s)
    tab.click("First layout")
    wait(500ms)
    expect tab.is_visible("Go back to planning to change the layout.")
    expect_no_notice_over(tab, "Back to planning")
  }
}
