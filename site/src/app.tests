import test_tabs { BrowserTab, css, open_blank_tab, wait }
import ./hud/figures
import ./page_tests/helpers/boxes { expect_board_buttons_in_sight, is_within, middle_of }
import ./page_tests/helpers/colors { twin_after }
import ./page_tests/helpers/places { clear_floor }
import ./page_tests/helpers/player { choose, run_fast, tap }
import ./page_tests/helpers/readings { heading_in, notices_in }

with test_tabs

// Drawing in software is slow, so it's off except during `draw`.
fn open_bakery(browser: Str = "tab", has_touch_screen: Bool = false) -> BrowserTab {
  tab = open_blank_tab(browser: browser)
  if has_touch_screen { tab.add_touch_screen() }
  tab.add_gpu()
  tab.resize(1010, 644)
  tab.set_frame_rate(4)
  tab.set_gpu_drawing(false)
  tab.visit("/")
  wait(500ms)
  tab
}

test "the page shows the ledger's figures, and what each machine has read" {
  set_time_limit(10m)
  tab = open_bakery()
  twin = twin_after(500ms)
  weighings = twin.ledger().findings.count(found => found.evidence is :weighed(_))
  on_floor = twin.ledger().trays.values().sum(tray => tray.cakes.size())
  lucky = twin.garland.lanterns.size
  expect tab.texts(css(".batch")) == ["Batch 1 · Well stirred · 1:40"]
  expect tab.texts(css(".scoreboard dt")) == ["lucky", "cleared", "weighings", "subtractions"]
  expect tab.texts(css(".scoreboard dd")) == [
    "{lucky}",
    (twin.ledger().loaded - on_floor - lucky).with_commas(),
    "{weighings}",
    "{twin.ledger().findings.size - weighings}",
  ]

  expect tab.texts(css(".tag span"))
    == ["Loader", "Loader", "Scale", "Scale", "Scale", "Divider", "Divider"]
  expect tab.texts(css(".tag b"))
    == figures.tags_in(twin).map(tag => tag.text).filter(text => text != "")
  expect tab.texts(css("figcaption")) == [figures.outlook(twin.factory.forecast.lately())]
  expect tab.count(css(".chart .heavy")) == twin.latest_trays.count(tray => tray.beans > 0)

  // The first loader stands at (72, 41), and its tag is just below it.
  box = tab.bounding_boxes(css(".tag"))[0]
  expect (box.x + box.width / 2.0 - 360.0).abs() < 1.0 and 230.0 < box.y < 250.0
}

test "the end of a batch is announced, and then the next one starts" {
  set_time_limit(10m)
  tab = test_tabs.open_tab("/")
  tab.set_frame_rate(4)
  expect test_tabs.becomes_true(6m, () => tab.is_visible("All 100 beans are found"))
  expect tab.texts(css(".scoreboard dd"))[..2] == ["100", "99,900"]
  expect tab.has_text(css(".finale p"), "100,000 cakes took")

  wait(12s)
  expect not tab.is_visible("All 100 beans are found")
  expect tab.has_text(css(".batch"), "Batch 2 · Barely stirred · 0:0")
    and tab.has_text(css(".batch"), "Best 5:")
}

test "the help opens and closes" {
  tab = test_tabs.open_tab("/")
  tab.click("How it works")
  expect tab.has_text(css("dialog"), "A cake weighs 60 g, and a bean adds 1 g")
  expect tab.has_text(css("dialog"), "Undo takes back your last change")
  expect tab.has_text(css("dialog"), "First layout puts back the machines and belts")
  expect tab.has_text(css("dialog"), "Orders opens a board of fixed batches")
  expect tab.has_text(css("dialog"), "a loader costs 3 coins, a scale 4, a divider 2 and a belt 1")
  expect tab.has_text(css("dialog"), "Start runs the order")
  expect tab.has_text(css("dialog"), "Hide a bean, on the card of a tray that you're following")
  tab.click("Back to the bakery")
  expect tab.count(css("dialog")) == 0
}

test "the clock can be paused, slowed and hurried" {
  set_time_limit(10m)
  tab = open_bakery()
  for (button, time) in [
    ("Pause", "1:40"), ("Slow", "1:42"), ("Fast", "2:14"), ("Normal speed", "2:22"),
  ] {
    tab.click(button)
    wait(8s)
    expect tab.texts(css(".batch")) == ["Batch 1 · Well stirred · {time}"]
  }
}

// It's paused as it opens, and has no GPU, which would slow each step.
fn open_paused(
  width: Int,
  height: Int,
  has_touch_screen: Bool = true,
  browser: Str = "tab",
) -> BrowserTab {
  tab = open_blank_tab(browser: browser)
  if has_touch_screen { tab.add_touch_screen() }
  tab.resize(width, height)
  tab.set_frame_rate(4)
  tab.visit("/")
  wait(500ms)
  tab.press("p")
  tab
}

// ## Notices

fn expect_no_notice_over(tab: BrowserTab, target: Str) {
  notices = tab.bounding_boxes(css(".toast"))
  for button in tab.bounding_boxes(target) {
    expect notices.filter(notice => notice.overlaps(button)) == []
  }
}

test "on a phone, the notice that says to stop a run leaves Stop and the board's buttons in sight" {
  set_time_limit(10m)
  (width, height) = each((390, 780), (320, 568))
  tab = open_paused(width, height)
  for button in ["Orders", "Tea party", "Start", "First layout"] { tab.tap(button) }
  expect tab.is_visible("The layout can't be changed during a run. Stop it first.")
  if each(true, false) {
    expect_no_notice_over(tab, "Stop")
    tap(tab, middle_of(tab.bounding_box("Stop")), by: :finger)
    expect tab.is_visible("Start") and heading_in(tab) == "Tea party · 0:00 · 8 coins left"
  } else {
    tab.tap("Orders")
    wait(500ms)
    expect_board_buttons_in_sight(tab)
    for button in ["The festival", "Close"] { expect_no_notice_over(tab, button) }
    tap(tab, middle_of(tab.bounding_box("Close")), by: :finger)
    expect tab.count(css(".board")) == 0
  }
}

// No notice is longer.
const longest_notice =
  "The order can't start while a scale needs a belt from a loader or a divider."

test "in any window, no number of notices covers the toolbar or a dialog's last buttons" {
  set_time_limit(10m)
  tab = open_paused(1010, 644, has_touch_screen: each(false, true))
  choose(tab, "Tea party")
  tab.press("s")
  tap(tab, clear_floor)

  // It has the widest button.
  tab.press("d")
  for (width, height) in [
    (320, 320), (320, 568), (390, 780), (568, 320), (660, 320), (661, 320), (667, 375), (768, 1024),
    (931, 320), (1010, 584), (1920, 1080),
  ] {
    tab.resize(width, height)
    for (key, buttons) in [("0", ".bar"), ("o", ".board footer"), ("?", ".help footer")] {
      while notices_in(tab) < 12 { tab.press("t") }
      for one in ["r", key] { tab.press(one) }
      wait(500ms)
      expect_no_notice_over(tab, css("{buttons} button"))

      // The newest is whole, and a press reaches its button.
      newest = css(".toast", showing: longest_notice)
      for frame in [".toasts", "canvas"] {
        expect is_within(tab.bounding_box(newest), tab.bounding_box(css(frame)))
      }

      tab.click(css(".toast:first-child button"))
      wait(750ms)
      expect tab.count(newest) == 0
      if key != "0" { tab.press("escape") }
    }
  }
}

test "the notice that says to go back to planning doesn't cover that button" {
  set_time_limit(10m)
  tab = open_paused(1010, 644, has_touch_screen: each(false, true))
  choose(tab, "Tea party")
  run_fast(tab)
  for (width, height) in [
    (320, 568), (390, 780), (568, 320), (667, 375), (768, 1024), (1010, 584),
  ] {
    tab.resize(width, height)
    wait(6s)
    tab.click("First layout")
    wait(500ms)
    expect tab.is_visible("Go back to planning to change the layout.")
    expect_no_notice_over(tab, "Back to planning")
  }
}
