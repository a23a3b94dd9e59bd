// What's in sight in windows of each size, with a mouse and with a touch screen.
import shading { Vec2, vec2 }
import test_tabs { BoundingBox, BrowserTab, css, wait }
import ../camera { Camera }
import ../floor/blueprint { Blueprint }
import ../floor/layout
import ../hud/trail
import ../run { Run }
import ../scene/crowd
import ../scene/garland { Lantern }
import ../scene/platter
import ./helpers/boxes {
  expect_board_buttons_in_sight, expect_whole_and_apart, is_within, view_in, window_of,
}
import ./helpers/colors { twin_after }
import ./helpers/kept { kept_text }
import ./helpers/places { lantern_hook, lower_loader, upper_loader }
import ./helpers/player { choose, drag, open_page, run_fast, tap, wait_for_clues }
import ./helpers/readings { is_on, medals_in }

with test_tabs

// Some are short for their width, some are tall, and some are at a width where the toolbar changes.
const large_windows: List<(Int, Int)> = [
  (1010, 584), (1010, 900), (1024, 1366), (1181, 584), (1241, 700), (1440, 790), (1920, 584),
  (2560, 1440),
]

// All 200 crowns, with room for each guest to sway and hop.
fn crowns_in(tab: BrowserTab) -> List<BoundingBox> {
  shown = view_in(tab)
  found = List.filled(200, Lantern { cake: 0, from: Vec2.zero(), hook: Vec2.zero(), age: 9 })
  crowd.guests(found, false, 0)
    .filter(guest => guest.crown == 1)
    .map(guest => shown.box_of(guest.at - vec2(1.35, 3.1), guest.at + vec2(1.35, -0.55)))
}

fn platter_in(tab: BrowserTab) -> BoundingBox {
  reach = vec2(platter.radius, platter.radius)
  view_in(tab).box_of(platter.center - reach, platter.center + reach)
}

fn floor_in(tab: BrowserTab) -> BoundingBox {
  brass_line = vec2(6.5, 6.5)
  view_in(tab).box_of(layout.top_left - brass_line, layout.bottom_right + brass_line)
}

fn expect_in_sight(tab: BrowserTab, wanted: [BoundingBox]) {
  window = window_of(tab)
  covers = tab.bounding_boxes(css(".scoreboard, .trail, .hint, .chart, .bar"))
  for box in wanted {
    expect is_within(box, window)
    expect covers.filter(cover => cover.overlaps(box)) == []
  }
}

// ## The hint and the toolbar

test "with the view reset, every crown and button is in sight, unless the window is a narrow one" {
  set_time_limit(10m)
  has_touch_screen = each(false, true)
  tab = open_page(has_touch_screen: has_touch_screen, has_gpu: false, is_paused: true)
  others = [(667, 375), (880, 400), (896, 414), (931, 430), (932, 430), (1280, 800)]
  for (width, height) in large_windows + others {
    tab.resize(width, height)
    wait(250ms)
    crowns = crowns_in(tab)
    expect crowns.size == 200
    for tool in ["Divider", "Belt", "Move"] {
      // The buttons shift as their names come and go, so a quick press could count as a double.
      wait(750ms)
      if has_touch_screen { tab.tap(tool) } else { tab.click(tool) }
      expect is_on(tab, tool) and tab.count(css(".bar button")) == 17
      expect_in_sight(tab, crowns)
      expect_whole_and_apart(tab, ".bar button")
    }
  }
}

test "the toolbar is one row from 661 pixels wide, in the festival and in an order" {
  set_time_limit(10m)
  tab = open_page(has_touch_screen: each(false, true), is_paused: true)
  for title in ["The festival", "Tea party"] {
    choose(tab, title)
    tab.press("d")
    for width in [661, 701, 931, 971, 1010, 1221, 1291] {
      tab.resize(width, 584)
      expect tab.bounding_box(css("main > footer")).height < 60.0
    }
  }
}

test "a narrower window drops the tools' names, the word Orders and the chart, each at its width" {
  set_time_limit(10m)
  tab = open_page(has_gpu: false, is_paused: true)
  every_name = "Move Loader Scale Divider Belt Remove"
  for (width, names, has_orders, has_chart) in [
    (480, "", false, false),
    (481, "Move", false, false),
    (930, "Move", false, false),
    (931, "Move", false, true),
    (1009, "Move", false, true),
    (1010, "Move", true, true),
    (1220, "Move", true, true),
    (1221, every_name, true, true),
  ] {
    tab.resize(width, 600)
    expect tab.texts(css(".bar .name")).join(" ") == names
    expect tab.is_visible(css(".orders")) == has_orders
      and tab.is_visible(css(".chart")) == has_chart
  }
}

test "the toolbar fits on a phone" {
  set_time_limit(10m)
  tab = open_page(has_touch_screen: each(false, true))
  tab.resize(390, 780)
  wait(500ms)
  for box in tab.bounding_boxes(css("footer button, .hint, .scoreboard")) {
    expect is_within(box, window_of(tab))
  }
}

fn expect_no_smaller_buttons(touched: BrowserTab, clicked: BrowserTab) {
  for (width, height) in [
    (320, 568), (390, 780), (667, 375), (932, 430), (1280, 800), (1440, 790),
  ] {
    for tab in [touched, clicked] { tab.resize(width, height) }
    wait(500ms)
    (seen, least) = (touched.bounding_boxes(css("button")), clicked.bounding_boxes(css("button")))
    expect seen.size == least.size
    for k, box in seen {
      expect box.width >= least[k].width and box.height >= least[k].height
    }
  }
}

test "no button is smaller on a touch screen than it is with a mouse" {
  set_time_limit(10m)
  tabs = [
    open_page(has_touch_screen: true, has_gpu: false, is_paused: true),
    open_page(has_gpu: false, is_paused: true, browser: "other"),
  ]

  for tab in tabs { tap(tab, lower_loader) }
  expect_no_smaller_buttons(tabs[0], tabs[1])
  for tab in tabs {
    choose(tab, "Tea party")
    run_fast(tab)
    tab.click("Orders")
  }

  expect_no_smaller_buttons(tabs[0], tabs[1])
}

// ## A followed cake's card

test "in a window of any size, the trail, the hint and the toolbar are whole and clear of each other" {
  set_time_limit(10m)
  tab = open_page(has_touch_screen: each(false, true), is_paused: true)
  tap(tab, lantern_hook(0))
  for (width, height) in [
    (320, 568), (360, 640), (481, 800), (568, 320), (700, 360), (881, 500), (940, 600), (1181, 700),
  ] {
    tab.resize(width, height)

    // These two have the longest hints, and the third has the widest button.
    for key in ["escape", "b", "d"] {
      tab.press(key)
      expect_whole_and_apart(tab, ".trail, .hint, .chart, .bar")
    }

    // If the trail is too long for its card, its end can be scrolled to.
    tab.scroll_by(css(".trail ol"), 0.0, 1000.0)
    expect is_within(tab.bounding_box(css(".trail li:last-child")), tab.bounding_box(css(".trail")))
  }
}

test "the toolbar doesn't cover the weights behind a lantern on a phone that's held sideways" {
  set_time_limit(10m)
  tab = open_page(has_touch_screen: each(false, true))
  tap(tab, lantern_hook(0))
  tab.resize(740, 360)
  hint = tab.bounding_box(css(".hint"))
  for clue in tab.bounding_boxes(css(".trail li")) { expect clue.y + clue.height <= hint.y }
}

const trail_words = ".trail :is(h2, button, b, span)"

// In a large window the card lies along the river, with nothing to scroll to.
fn expect_trail_clear_of_courtyard(tab: BrowserTab) {
  card = tab.bounding_box(css(".trail"))
  expect tab.bounding_boxes(css(trail_words)).all(word => is_within(word, card))
  expect_in_sight(tab, [platter_in(tab), floor_in(tab)] + crowns_in(tab))
}

test "in a large window, the longest trail is legible and hides no platter, floor or crown" {
  set_time_limit(10m)
  tab = open_page(has_touch_screen: each(false, true), is_paused: true)
  twin = twin_after(500ms)
  longest = twin.garland.lanterns.filter(
    hung => trail.trail_of(twin.ledger(), Int(hung.cake)).clues.size == 11
  )

  tap(tab, longest[0].hook)
  for (width, height) in large_windows {
    tab.resize(width, height)
    wait(250ms)
    expect tab.bounding_boxes(css(trail_words)).size == 24
    expect_whole_and_apart(tab, trail_words)
    expect_trail_clear_of_courtyard(tab)
  }
}

// Cake 38,096 is among two suspects after ten clues, which is the most that a tray can have.
test "the card's button is whole and in sight, and makes the card no larger" {
  set_time_limit(10m)
  tab = open_page(has_touch_screen: each(false, true), is_paused: true)
  tap(tab, lower_loader)

  // In a small window, these are the heights that the title and the clues need by themselves.
  for (clues, most_height) in [(0, 60.5), (1, 63.875), (10, 242.75)] {
    tab.press("2")
    wait_for_clues(tab, clues)
    tab.press("p")
    for (width, height) in [(320, 568), (390, 780), (568, 320), (667, 375)] + large_windows {
      tab.resize(width, height)
      wait(250ms)
      expect_whole_and_apart(tab, ".trail, .hint, .chart, .bar")
      expect_whole_and_apart(tab, trail_words)
      card = tab.bounding_box(css(".trail"))
      expect is_within(tab.bounding_box("Hide a bean"), card)
      if width < 1010 {
        expect card.width == 300.0 and card.height <= most_height
      } else {
        expect_trail_clear_of_courtyard(tab)
      }
    }
  }
}

// ## The result and the dialogs

test "the result and the board fit wherever the toolbar does, and in a large window it hides no tag" {
  set_time_limit(10m)
  tab = open_page(has_touch_screen: each(false, true))
  choose(tab, "Tea party")
  drag(tab, upper_loader, vec2(60, 55))
  run_fast(tab)
  wait(1s)
  tab.press("p")
  var twin = Run(:tea_party, Blueprint(layout.upper_loop(20)))
  while twin.shown.garland.lanterns.is_empty() { twin.step() }
  small = [(320, 568), (390, 780), (481, 800), (568, 320), (700, 360), (881, 500), (940, 600)]
  for is_following in [false, true] {
    tab.resize(1010, 644)
    wait(250ms)
    if is_following { tap(tab, twin.shown.garland.lanterns[0].hook) }
    expect tab.count(css(".trail")) == Int(is_following)
    for (width, height) in small + large_windows {
      tab.resize(width, height)
      wait(250ms)
      expect_whole_and_apart(tab, ".result, .scoreboard, .trail, .hint, .chart, .bar")
      card = tab.bounding_box(css(".result"))
      button = tab.bounding_box("Back to planning")
      expect button.y + button.height <= card.y + card.height
      if width < 1010 { continue }

      // No machine stands further left than this loader, and no tag is 100 pixels wide.
      expect not tab.bounding_boxes(css(".tag")).any(tag => tag.overlaps(card))
      expect card.x + card.width
        < Camera(F64(width), F64(height)).pixel_of(layout.top_left).0 - 50.0
    }
  }

  tab.click("Orders")
  for (width, height) in small {
    tab.resize(width, height)
    expect_whole_and_apart(tab, ".board")
    expect not tab.overflows_horizontally(css(".board"))
    for cell in tab.bounding_boxes(css(".board td")) {
      expect cell.x + cell.width <= F64(width - 30)
    }
  }
}

test "the board shows each medal in its own metal beside its name, and fits the window" {
  set_time_limit(10m)
  tab = open_page(has_touch_screen: each(false, true), is_paused: true, kept: [
    ("order/tea_party", kept_text([], best_ticks: 150 * 60)),
    ("order/haystack", kept_text([], best_ticks: 150 * 60)),
    ("order/spilled_jar", kept_text([], best_ticks: 300 * 60)),
    ("order/harvest_fair", kept_text([], best_ticks: 150 * 60)),
  ])

  tab.click("Orders")
  expect medals_in(tab, ".board tbody tr") == ["", "bronze", "silver", "gold"]
  expect tab.texts(css(".board tbody td:last-child")) == ["–", "Bronze", "Silver", "Gold"]
  for (width, height) in [(320, 568), (560, 320), (667, 375), (761, 400), (1010, 584)] {
    tab.resize(width, height)
    wait(250ms)
    board = tab.bounding_box(css(".board"))
    for award in tab.bounding_boxes(css(".award")) {
      expect award.height < 25.0 and award.x + award.width <= board.x + board.width - 20.0
    }
  }
}

fn expect_above_board_buttons(tab: BrowserTab, box: BoundingBox) {
  expect is_within(box, tab.bounding_box(css(".board")))
  expect box.y + box.height <= tab.bounding_box(css(".board footer")).y
}

test "the board's last two buttons are in sight without scrolling, and hide no order for good" {
  set_time_limit(10m)
  tab = open_page(has_touch_screen: each(false, true), is_paused: true)
  tap(tab, lower_loader)
  for (width, height) in [(1010, 584), (667, 375), (390, 780), (320, 568), (568, 320)] {
    tab.resize(width, height)
    wait(250ms)
    tab.click("Orders")
    wait(500ms)
    expect_board_buttons_in_sight(tab)
    for title in ["Tea party", "Haystack", "Spilled jar", "Harvest fair"] {
      while not tab.is_focused(title) { tab.press("tab") }
      expect_board_buttons_in_sight(tab)
      expect_above_board_buttons(tab, tab.bounding_box(title))
    }

    tab.scroll_by(css(".board footer"), 0.0, 2000.0)
    expect_above_board_buttons(tab, tab.bounding_box(css(".board tr:last-child td:last-child")))
    tab.click("Close")
  }
}

test "the help opens at its beginning, though it's longer than the window" {
  set_time_limit(10m)
  tab = open_page()
  tab.resize(1010, 584)
  tab.press("?")
  wait(500ms)
  expect tab.bounding_box(css(".help h2")).y > 0.0 and tab.is_focused("Back to the bakery")
}
