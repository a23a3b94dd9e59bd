import shading { Vec2, vec2 }
import test_tabs { BoundingBox, BrowserTab, css, open_blank_tab, wait }
import ./camera { Camera }
import ./floor/blueprint { Blueprint }
import ./floor/layout
import ./hud/figures
import ./hud/trail
import ./page_tests/helpers/boxes { is_within, middle_of }
import ./page_tests/helpers/colors { twin_after }
import ./page_tests/helpers/places { clear_floor, lower_loader }
import ./page_tests/helpers/player { choose, drag, open_again, run_fast, tap, wait_for_clues }
import ./page_tests/helpers/readings { heading_in, medals_in, notices_in }
import ./run { Run }
import ./scene/crowd
import ./scene/garland { Lantern }
import ./scene/platter

with test_tabs

// Drawing in software is slow, so it's off except during `draw`.
fn open_bakery(browser: Str = "tab", has_touch_screen: Bool = false) -> BrowserTab {
  tab = open_blank_tab(browser: browser)
  if has_touch_screen { tab.add_touch_screen() }
  tab.add_gpu()
  tab.resize(1010, 644)
  tab.set_frame_rate(4)
  tab.set_gpu_drawing(false)
  tab.visit("/")
  wait(500ms)
  tab
}

test "the page shows the ledger's figures, and what each machine has read" {
  set_time_limit(10m)
  tab = open_bakery()
  twin = twin_after(500ms)
  weighings = twin.ledger().findings.count(found => found.evidence is :weighed(_))
  on_floor = twin.ledger().trays.values().sum(tray => tray.cakes.size())
  lucky = twin.garland.lanterns.size
  expect tab.texts(css(".batch")) == ["Batch 1 · Well stirred · 1:40"]
  expect tab.texts(css(".scoreboard dt")) == ["lucky", "cleared", "weighings", "subtractions"]
  expect tab.texts(css(".scoreboard dd")) == [
    "{lucky}",
    (twin.ledger().loaded - on_floor - lucky).with_commas(),
    "{weighings}",
    "{twin.ledger().findings.size - weighings}",
  ]

  expect tab.texts(css(".tag span"))
    == ["Loader", "Loader", "Scale", "Scale", "Scale", "Divider", "Divider"]
  expect tab.texts(css(".tag b"))
    == figures.tags_in(twin).map(tag => tag.text).filter(text => text != "")
  expect tab.texts(css("figcaption")) == [figures.outlook(twin.factory.forecast.lately())]
  expect tab.count(css(".chart .heavy")) == twin.latest_trays.count(tray => tray.beans > 0)

  // The first loader stands at (72, 41), and its tag is just below it.
  box = tab.bounding_boxes(css(".tag"))[0]
  expect (box.x + box.width / 2.0 - 360.0).abs() < 1.0 and 230.0 < box.y < 250.0
}

test "the end of a batch is announced, and then the next one starts" {
  set_time_limit(10m)
  tab = test_tabs.open_tab("/")
  tab.set_frame_rate(4)
  expect test_tabs.becomes_true(6m, () => tab.is_visible("All 100 beans are found"))
  expect tab.texts(css(".scoreboard dd"))[..2] == ["100", "99,900"]
  expect tab.has_text(css(".finale p"), "100,000 cakes took")

  wait(12s)
  expect not tab.is_visible("All 100 beans are found")
  expect tab.has_text(css(".batch"), "Batch 2 · Barely stirred · 0:0")
    and tab.has_text(css(".batch"), "Best 5:")
}

// The middle of that tag, and the pixels in a unit, since the far scale is 106 units further on.
fn loader_tag_in(tab: BrowserTab) -> (F64, F64, F64) {
  tags = tab.bounding_boxes(css(".tag:not(.sum)"))
  (near, far) = (tags[0].x + tags[0].width / 2.0, tags[3].x + tags[3].width / 2.0)
  (near, tags[0].y + tags[0].height / 2.0, (far - near) / 106.0)
}

test "the toolbar fits on a phone" {
  set_time_limit(10m)
  tab = open_bakery(has_touch_screen: each(false, true))
  tab.resize(390, 780)
  wait(500ms)
  for box in tab.bounding_boxes(css("footer button, .hint, .scoreboard")) {
    expect box.x >= 0.0 and box.x + box.width <= 390.0 and box.y + box.height <= 780.0
  }
}

test "the toolbar doesn't cover the weights behind a lantern on a phone that's held sideways" {
  set_time_limit(10m)
  tab = open_bakery(has_touch_screen: each(false, true))
  tap(tab, twin_after(500ms).garland.lanterns[0].hook)
  tab.resize(740, 360)
  hint = tab.bounding_box(css(".hint"))
  for clue in tab.bounding_boxes(css(".trail li")) { expect clue.y + clue.height <= hint.y }
}

test "in a window of any size, the trail, the hint and the toolbar are whole and clear of each other" {
  set_time_limit(10m)
  tab = open_bakery(has_touch_screen: each(false, true))
  tab.press("p")
  tap(tab, twin_after(500ms).garland.lanterns[0].hook)
  for (width, height) in [
    (320, 568), (360, 640), (481, 800), (568, 320), (700, 360), (881, 500), (940, 600), (1181, 700),
  ] {
    tab.resize(width, height)

    // These two have the longest hints, and the third has the widest button.
    for key in ["escape", "b", "d"] {
      tab.press(key)
      boxes = tab.bounding_boxes(css(".trail, .hint, .chart, .bar"))
      for k, box in boxes {
        expect box.x >= 0.0 and box.x + box.width <= F64(width)
        expect box.y >= 0.0 and box.y + box.height <= F64(height)
        expect not boxes[..k].any(other => other.overlaps(box))
      }
    }

    // If the trail is too long for its card, its end can be scrolled to.
    tab.scroll_by(css(".trail ol"), 0.0, 1000.0)
    card = tab.bounding_box(css(".trail"))
    verdict = tab.bounding_box(css(".trail li:last-child"))
    expect card.y <= verdict.y and verdict.y + verdict.height <= card.y + card.height
  }
}

// Where a rectangle of the courtyard is in the window. The first loader's tag is at (72, 49.2).
fn box_of(tag: (F64, F64, F64), top_left: Vec2, bottom_right: Vec2) -> BoundingBox {
  (x, y, scale) = tag
  (offset, size) = (top_left - vec2(72, 49.2), bottom_right - top_left)
  BoundingBox {
    x: x + F64(offset.x) * scale,
    y: y + F64(offset.y) * scale,
    width: F64(size.x) * scale,
    height: F64(size.y) * scale,
  }
}

// All 200 crowns, with room for each guest to sway and hop.
fn crowns_in(tab: BrowserTab) -> List<BoundingBox> {
  tag = loader_tag_in(tab)
  found = List.filled(200, Lantern { cake: 0, from: Vec2.zero(), hook: Vec2.zero(), age: 9 })
  crowd.guests(found, false, 0)
    .filter(guest => guest.crown == 1)
    .map(guest => box_of(tag, guest.at - vec2(1.35, 3.1), guest.at + vec2(1.35, -0.55)))
}

fn expect_in_sight(tab: BrowserTab, wanted: [BoundingBox]) {
  window = tab.bounding_box(css("canvas"))
  covers = tab.bounding_boxes(css(".scoreboard, .trail, .hint, .chart, .bar"))
  for box in wanted {
    expect box.x >= 0.0 and box.x + box.width <= window.width
    expect box.y >= 0.0 and box.y + box.height <= window.height
    expect covers.filter(cover => cover.overlaps(box)) == []
  }
}

test "the hint and the toolbar hide no guest's crown at 1010 by 584, or at 1440 by 790" {
  set_time_limit(10m)
  tab = open_bakery()
  for (width, height) in [(1010, 584), (1440, 790)] {
    tab.resize(width, height)
    wait(250ms)
    expect_in_sight(tab, crowns_in(tab).filter(crown => 50.0 < crown.x < 900.0))
  }
}

// Some are short for their width, some are tall, and some are at a width where the toolbar changes.
const large_windows: List<(Int, Int)> = [
  (1010, 584), (1010, 900), (1024, 1366), (1181, 584), (1241, 700), (1440, 790), (1920, 584),
  (2560, 1440),
]

test "with the view reset, every crown is whole and in sight, unless the window is a narrow one" {
  set_time_limit(10m)
  tab = open_bakery(has_touch_screen: each(false, true))
  tab.press("p")
  for (width, height) in large_windows + [(667, 375), (880, 400), (896, 414), (931, 430)] {
    tab.resize(width, height)
    wait(250ms)
    crowns = crowns_in(tab)
    expect crowns.size == 200
    for key in ["escape", "b", "d"] {
      tab.press(key)
      expect_in_sight(tab, crowns)
    }
  }
}

fn platter_in(tab: BrowserTab) -> BoundingBox {
  reach = vec2(platter.radius, platter.radius)
  box_of(loader_tag_in(tab), platter.center - reach, platter.center + reach)
}

fn floor_in(tab: BrowserTab) -> BoundingBox {
  brass_line = vec2(6.5, 6.5)
  box_of(loader_tag_in(tab), layout.top_left - brass_line, layout.bottom_right + brass_line)
}

test "the card of a followed cake leaves the platter in sight at 1010 by 584" {
  set_time_limit(10m)
  tab = open_bakery()
  tap(tab, twin_after(500ms).garland.lanterns[0].hook)
  tab.resize(1010, 584)
  wait(250ms)
  expect tab.count(css(".trail")) == 1
  expect_in_sight(tab, [platter_in(tab)])
}

test "in a large window, the longest trail is legible and hides no platter, floor or crown" {
  set_time_limit(10m)
  tab = open_bakery(has_touch_screen: each(false, true))
  tab.press("p")
  twin = twin_after(500ms)
  longest = twin.garland.lanterns.filter(
    hung => trail.trail_of(twin.ledger(), Int(hung.cake)).clues.size == 11
  )

  tap(tab, longest[0].hook)
  for (width, height) in large_windows {
    tab.resize(width, height)
    wait(250ms)
    expect_in_sight(tab, [platter_in(tab), floor_in(tab)] + crowns_in(tab))

    card = tab.bounding_box(css(".trail"))
    words = tab.bounding_boxes(css(".trail :is(h2, button, b, span)"))
    expect words.size == 24
    for k, box in words {
      expect card.x <= box.x and box.x + box.width <= card.x + card.width
      expect card.y <= box.y and box.y + box.height <= card.y + card.height
      expect not words[..k].any(other => other.overlaps(box))
    }
  }
}

test "the help opens and closes" {
  tab = test_tabs.open_tab("/")
  tab.click("How it works")
  expect tab.has_text(css("dialog"), "A cake weighs 60 g, and a bean adds 1 g")
  expect tab.has_text(css("dialog"), "Undo takes back your last change")
  expect tab.has_text(css("dialog"), "First layout puts back the machines and belts")
  expect tab.has_text(css("dialog"), "Orders opens a board of fixed batches")
  expect tab.has_text(css("dialog"), "a loader costs 3 coins, a scale 4, a divider 2 and a belt 1")
  expect tab.has_text(css("dialog"), "Start runs the order")
  expect tab.has_text(css("dialog"), "Hide a bean, on the card of a tray that you're following")
  tab.click("Back to the bakery")
  expect tab.count(css("dialog")) == 0
}

test "the help opens at its beginning, though it's longer than the window" {
  set_time_limit(10m)
  tab = open_bakery()
  tab.resize(1010, 584)
  tab.press("?")
  wait(500ms)
  expect tab.bounding_box(css(".help h2")).y > 0.0 and tab.is_focused("Back to the bakery")
}

test "the clock can be paused, slowed and hurried" {
  set_time_limit(10m)
  tab = open_bakery()
  for (button, time) in [
    ("Pause", "1:40"), ("Slow", "1:42"), ("Fast", "2:14"), ("Normal speed", "2:22"),
  ] {
    tab.click(button)
    wait(8s)
    expect tab.texts(css(".batch")) == ["Batch 1 · Well stirred · {time}"]
  }
}

fn open_order(title: Str, has_touch_screen: Bool = false) -> BrowserTab {
  tab = open_bakery(has_touch_screen: has_touch_screen)
  choose(tab, title)
  tab
}

test "the toolbar is one row from 661 pixels wide, in the festival and in an order" {
  set_time_limit(10m)
  tab = open_bakery(has_touch_screen: each(false, true))
  tab.press("p")
  for title in ["The festival", "Tea party"] {
    choose(tab, title)
    tab.press("d")
    for width in [661, 701, 931, 971, 1010, 1221, 1291] {
      tab.resize(width, 584)
      expect tab.bounding_box(css("main > footer")).height < 60.0
    }
  }
}

fn expect_whole_and_apart(tab: BrowserTab, selector: Str) {
  (window, boxes) = (tab.bounding_box(css("canvas")), tab.bounding_boxes(css(selector)))
  for k, box in boxes {
    expect box.x >= 0.0 and box.x + box.width <= window.width
    expect box.y >= 0.0 and box.y + box.height <= window.height
    expect boxes[..k].filter(other => other.overlaps(box)) == []
  }
}

test "the result and the board fit wherever the toolbar does, and in a large window it hides no tag" {
  set_time_limit(10m)
  tab = open_order("Tea party", has_touch_screen: each(false, true))
  drag(tab, vec2(72, 41), vec2(60, 55))
  run_fast(tab)
  wait(1s)
  tab.press("p")
  var twin = Run(:tea_party, Blueprint(layout.upper_loop(20)))
  while twin.shown.garland.lanterns.is_empty() { twin.step() }
  small = [(320, 568), (390, 780), (481, 800), (568, 320), (700, 360), (881, 500), (940, 600)]
  for is_following in [false, true] {
    tab.resize(1010, 644)
    wait(250ms)
    if is_following { tap(tab, twin.shown.garland.lanterns[0].hook) }
    expect tab.count(css(".trail")) == Int(is_following)
    for (width, height) in small + large_windows {
      tab.resize(width, height)
      wait(250ms)
      expect_whole_and_apart(tab, ".result, .scoreboard, .trail, .hint, .chart, .bar")
      card = tab.bounding_box(css(".result"))
      button = tab.bounding_box("Back to planning")
      expect button.y + button.height <= card.y + card.height
      if width < 1010 { continue }

      // No machine stands further left than this loader, and no tag is 100 pixels wide.
      expect not tab.bounding_boxes(css(".tag")).any(tag => tag.overlaps(card))
      expect card.x + card.width
        < Camera(F64(width), F64(height)).pixel_of(layout.top_left).0 - 50.0
    }
  }

  tab.click("Orders")
  for (width, height) in small {
    tab.resize(width, height)
    expect_whole_and_apart(tab, ".board")
    expect not tab.overflows_horizontally(css(".board"))
    for cell in tab.bounding_boxes(css(".board td")) {
      expect cell.x + cell.width <= F64(width - 30)
    }
  }
}

// Haystack has bronze, Spilled jar silver and Harvest fair gold, and Tea party was too slow.
fn open_with_medals(has_touch_screen: Bool = false) -> BrowserTab {
  tab = open_bakery(has_touch_screen: has_touch_screen)
  for order in ["tea_party", "haystack", "spilled_jar", "harvest_fair"] {
    seconds = if order == "spilled_jar" { 300 } else { 150 }
    tab.store(
      :local,
      "order/{order}",
      "\{\"machines\":[],\"belts\":[],\"best_ticks\":{seconds * 60}}",
    )
  }

  open_again(tab)
  tab.press("p")
  tab
}

test "the board shows each medal in its own metal beside its name, and still fits" {
  set_time_limit(10m)
  tab = open_with_medals(has_touch_screen: each(false, true))
  tab.click("Orders")
  expect medals_in(tab, ".board tbody tr") == ["", "bronze", "silver", "gold"]
  expect tab.texts(css(".board tbody td:last-child")) == ["–", "Bronze", "Silver", "Gold"]
  for (width, height) in [(320, 568), (560, 320), (667, 375), (761, 400), (1010, 584)] {
    tab.resize(width, height)
    wait(250ms)
    board = tab.bounding_box(css(".board"))
    for award in tab.bounding_boxes(css(".award")) {
      expect award.height < 25.0 and award.x + award.width <= board.x + board.width - 20.0
    }
  }
}

test "the board's last two buttons are in sight without scrolling, and hide no order for good" {
  set_time_limit(10m)
  tab = pick_the_tray(has_touch_screen: each(false, true))
  for (width, height) in [(1010, 584), (667, 375), (390, 780), (320, 568), (568, 320)] {
    tab.resize(width, height)
    wait(250ms)
    tab.click("Orders")
    wait(500ms)
    expect_board_buttons_in_sight(tab)
    for title in ["Tea party", "Haystack", "Spilled jar", "Harvest fair"] {
      while not tab.is_focused(title) { tab.press("tab") }
      expect_board_buttons_in_sight(tab)
      expect_above_board_buttons(tab, tab.bounding_box(title))
    }

    tab.scroll_by(css(".board footer"), 0.0, 2000.0)
    expect_above_board_buttons(tab, tab.bounding_box(css(".board tr:last-child td:last-child")))
    tab.click("Close")
  }
}

fn expect_board_buttons_in_sight(tab: BrowserTab) {
  expect_whole_and_apart(tab, ".board")
  for label in ["The festival", "Close"] {
    expect is_within(tab.bounding_box(label), tab.bounding_box(css(".board")))
  }
}

fn expect_above_board_buttons(tab: BrowserTab, box: BoundingBox) {
  expect is_within(box, tab.bounding_box(css(".board")))
  expect box.y + box.height <= tab.bounding_box(css(".board footer")).y
}

fn pick_the_tray(has_touch_screen: Bool = false) -> BrowserTab {
  tab = open_bakery(has_touch_screen: has_touch_screen)
  tab.press("p")
  tap(tab, lower_loader)
  tab
}

// Cake 38,096 is among two suspects after ten clues, which is the most that a tray can have.
test "the card's button is whole and in sight, and makes the card no larger" {
  set_time_limit(10m)
  tab = pick_the_tray(has_touch_screen: each(false, true))
  words = ".trail :is(h2, button, b, span)"

  // These are the heights that the card had in a small window before there was a button.
  for (clues, height_before) in [(0, 60.5), (1, 63.875), (10, 242.75)] {
    tab.press("2")
    wait_for_clues(tab, clues)
    tab.press("p")
    for (width, height) in [(320, 568), (390, 780), (568, 320), (667, 375)] + large_windows {
      tab.resize(width, height)
      wait(250ms)
      expect_whole_and_apart(tab, ".trail, .hint, .chart, .bar")
      expect_whole_and_apart(tab, words)
      card = tab.bounding_box(css(".trail"))
      expect is_within(tab.bounding_box("Hide a bean"), card)
      if width < 1010 {
        expect card.width == 300.0 and card.height <= height_before
      } else {
        expect tab.bounding_boxes(css(words)).all(word => is_within(word, card))
        expect_in_sight(tab, [platter_in(tab), floor_in(tab)] + crowns_in(tab))
      }
    }
  }
}

// It's paused as it opens, and has no GPU, which would slow each step.
fn open_paused(
  width: Int,
  height: Int,
  has_touch_screen: Bool = true,
  browser: Str = "tab",
) -> BrowserTab {
  tab = open_blank_tab(browser: browser)
  if has_touch_screen { tab.add_touch_screen() }
  tab.resize(width, height)
  tab.set_frame_rate(4)
  tab.visit("/")
  wait(500ms)
  tab.press("p")
  tab
}

// ## What's in sight on a touch screen

test "on a touch screen, the hint and the toolbar hide no crown, and every button is in the window" {
  set_time_limit(10m)
  tab = open_paused(667, 375)
  for (width, height) in [(667, 375), (932, 430), (1010, 584), (1280, 800)] {
    tab.resize(width, height)
    for tool in ["Divider", "Belt", "Move"] {
      wait(1s)
      tab.tap(tool)
      expect_in_sight(tab, crowns_in(tab))
      expect_whole_and_apart(tab, ".bar button")
      expect tab.count(css(".bar button")) == 17
    }
  }
}

test "no button is smaller on a touch screen than it is with a mouse" {
  set_time_limit(10m)
  tabs = [open_paused(1010, 644), open_paused(1010, 644, has_touch_screen: false, browser: "other")]
  for tab in tabs { tap(tab, lower_loader) }
  expect_no_smaller_buttons(tabs[0], tabs[1])
  for tab in tabs {
    choose(tab, "Tea party")
    run_fast(tab)
    tab.click("Orders")
  }

  expect_no_smaller_buttons(tabs[0], tabs[1])
}

fn expect_no_smaller_buttons(touched: BrowserTab, clicked: BrowserTab) {
  for (width, height) in [
    (320, 568), (390, 780), (667, 375), (932, 430), (1280, 800), (1440, 790),
  ] {
    for tab in [touched, clicked] { tab.resize(width, height) }
    wait(500ms)
    (seen, least) = (touched.bounding_boxes(css("button")), clicked.bounding_boxes(css("button")))
    expect seen.size == least.size
    for k, box in seen {
      expect box.width >= least[k].width and box.height >= least[k].height
    }
  }
}

// ## Notices

fn expect_no_notice_over(tab: BrowserTab, target: Str) {
  notices = tab.bounding_boxes(css(".toast"))
  for button in tab.bounding_boxes(target) {
    expect notices.filter(notice => notice.overlaps(button)) == []
  }
}

test "on a phone, the notice that says to stop a run leaves Stop and the board's buttons in sight" {
  set_time_limit(10m)
  (width, height) = each((390, 780), (320, 568))
  tab = open_paused(width, height)
  for button in ["Orders", "Tea party", "Start", "First layout"] { tab.tap(button) }
  expect tab.is_visible("The layout can't be changed during a run. Stop it first.")
  if each(true, false) {
    expect_no_notice_over(tab, "Stop")
    tap(tab, middle_of(tab.bounding_box("Stop")), by: :finger)
    expect tab.is_visible("Start") and heading_in(tab) == "Tea party · 0:00 · 8 coins left"
  } else {
    tab.tap("Orders")
    wait(500ms)
    expect_board_buttons_in_sight(tab)
    for button in ["The festival", "Close"] { expect_no_notice_over(tab, button) }
    tap(tab, middle_of(tab.bounding_box("Close")), by: :finger)
    expect tab.count(css(".board")) == 0
  }
}

// No notice is longer.
const longest_notice =
  "The order can't start while a scale needs a belt from a loader or a divider."

test "in any window, no number of notices covers the toolbar or a dialog's last buttons" {
  set_time_limit(10m)
  tab = open_paused(1010, 644, has_touch_screen: each(false, true))
  choose(tab, "Tea party")
  tab.press("s")
  tap(tab, clear_floor)

  // It has the widest button.
  tab.press("d")
  for (width, height) in [
    (320, 320), (320, 568), (390, 780), (568, 320), (660, 320), (661, 320), (667, 375), (768, 1024),
    (931, 320), (1010, 584), (1920, 1080),
  ] {
    tab.resize(width, height)
    for (key, buttons) in [("0", ".bar"), ("o", ".board footer"), ("?", ".help footer")] {
      while notices_in(tab) < 12 { tab.press("t") }
      for one in ["r", key] { tab.press(one) }
      wait(500ms)
      expect_no_notice_over(tab, css("{buttons} button"))

      // The newest is whole, and a press reaches its button.
      newest = css(".toast", showing: longest_notice)
      for frame in [".toasts", "canvas"] {
        expect is_within(tab.bounding_box(newest), tab.bounding_box(css(frame)))
      }

      tab.click(css(".toast:first-child button"))
      wait(750ms)
      expect tab.count(newest) == 0
      if key != "0" { tab.press("escape") }
    }
  }
}

test "the notice that says to go back to planning doesn't cover that button" {
  set_time_limit(10m)
  tab = open_paused(1010, 644, has_touch_screen: each(false, true))
  choose(tab, "Tea party")
  run_fast(tab)
  for (width, height) in [
    (320, 568), (390, 780), (568, 320), (667, 375), (768, 1024), (1010, 584),
  ] {
    tab.resize(width, height)
    wait(6s)
    tab.click("First layout")
    wait(500ms)
    expect tab.is_visible("Go back to planning to change the layout.")
    expect_no_notice_over(tab, "Back to planning")
  }
}
