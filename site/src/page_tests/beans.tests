// Tossing beans in, peeking at them, following a tray, and hiding a bean on one.
import shading { vec2 }
import test_tabs { BrowserTab, becomes_true, css, wait }
import ../hud/trail
import ../scene/platter
import ./helpers/colors { color_at, dish_in, draw, is_green, twin_after }
import ./helpers/places { lantern_hook, lower_loader, upper_divider, upper_loader }
import ./helpers/player {
  choose, finish_batch, open_again, open_page, point_at, tap, wait_for_clues, wait_for_result,
}
import ./helpers/readings {
  figures_in, first_across, heading_in, jar_in, machines_across, medals_in, notices_in, result_in,
  score_in, spares_in, tea_party_effort,
}

with test_tabs

// ## Tossing and peeking

test "tossed beans are marked on the platter, and peeking marks the rest" {
  set_time_limit(10m)
  tab = open_page(is_paused: true)
  var twin = twin_after(500ms)
  aim = platter.center + vec2(10, -6)
  tap(tab, aim)
  point_at(tab, vec2(195, 100))
  expect twin.toss_beans(platter.cake_at(aim) else 0) == 20
  expect jar_in(tab) == "80"

  dish = dish_in(twin)
  tossed = twin.known_beans(false).filter_map(cake => dish.sight_of_waiting(i32(cake)))
  every_one = twin.known_beans(true).filter_map(cake => dish.sight_of_waiting(i32(cake)))
  draw(tab)
  expect tossed.count(at => is_green(color_at(tab, at))) >= 14
  expect every_one.count(at => is_green(color_at(tab, at))) <= 22

  tab.click("Peek at the beans")
  draw(tab)
  expect every_one.size > 60 and every_one.count(at => not is_green(color_at(tab, at))) < 12
}

test "between two batches a toss is refused, and the jar keeps its beans for the next" {
  set_time_limit(10m)
  tab = open_page(has_gpu: false)
  finish_batch(tab)
  for key in ["p", "t"] { tab.press(key) }
  expect tab.is_visible("There's no cake to hide them in until the next batch.")
  expect jar_in(tab) == "100"

  tab.press("p")
  expect becomes_true(10s, () => heading_in(tab).starts_with("Batch 2"))
  tab.press("t")
  expect jar_in(tab) == "80"
}

// ## Following

test "a tray that's tapped is ringed, and followed until its lucky cake is found" {
  set_time_limit(10m)
  tab = open_page(is_paused: true)
  twin = twin_after(500ms)
  plate =
    twin.plates.by_first.values().first_where(one => 1.9 < one.trips < 6) else panic("no suspects")
  cake = twin.cake_under(plate.at) else panic("no cake")
  tap(tab, plate.at)
  draw(tab)
  on_ring = color_at(tab, plate.at + vec2(0, -plate.radius - 1))
  expect on_ring.b > 200 and on_ring.b > on_ring.r
  so_far = trail.trail_of(twin.ledger(), cake)
  expect tab.texts(css(".trail h2")) == [so_far.title]
  expect tab.texts(css(".trail li b")) == so_far.clues.map(clue => clue.count)
  expect tab.texts(css(".trail li span")) == so_far.clues.map(clue => clue.source)

  tab.click("Fast")
  expect becomes_true(40s, () => tab.is_visible("Cake {(cake + 1).with_commas()} is lucky"))
  expect tab.texts(css(".trail li b")).last() == "1 bean in 1"
  tab.click("Stop following")
  expect tab.count(css(".trail")) == 0

  tap(tab, twin.garland.lanterns[0].hook)
  expect tab.is_visible("Cake {(Int(twin.garland.lanterns[0].cake) + 1).with_commas()} is lucky")
}

// ## Hiding a bean on a tray

// As the page opens, the lower loader has a tray that hasn't been weighed.
fn follow_new_tray() -> BrowserTab {
  tab = open_page(is_paused: true)
  tap(tab, lower_loader)
  tab
}

fn expect_h_is_refused(tab: BrowserTab, notice: Str) {
  before = tab.texts(css(".scoreboard, .trail, .beans"))
  expect not tab.is_visible(notice)
  tab.press("h")
  expect tab.is_visible(notice) and tab.texts(css(".scoreboard, .trail, .beans")) == before
}

test "the card's button hides a bean, which is marked, and followed until it's found" {
  set_time_limit(10m)
  tab = follow_new_tray()
  before = tab.texts(css(".batch, .scoreboard dd"))
  plate = twin_after(500ms).plates.by_first[38_080]
  places = [0, 15, 38, 325, 669].map(number => plate.cake(i32(number)).at)
  draw(tab)
  expect not places.any(at => is_green(color_at(tab, at)))

  tab.click("Hide a bean")
  draw(tab)
  expect places.map(at => is_green(color_at(tab, at))) == [true, false, false, false, false]
  expect jar_in(tab) == "99" and tab.texts(css(".batch, .scoreboard dd")) == before
  expect notices_in(tab) == 0

  tab.press("p")
  wait_for_clues(tab, 1)
  expect tab.texts(css(".trail li > *")) == ["5 beans in 1,010", "weighed 60,605 g"]
  finish_batch(tab, beans: 101)
  expect score_in(tab) == ["5:52", "101", "99,899", "1,052"]
  expect tab.texts(css(".trail h2")) == ["Cake 38,081 is lucky"]
  expect not tab.is_visible("Hide a bean")
}

test "H hides one bean however long it's held, and the card follows the latest" {
  set_time_limit(10m)
  tab = follow_new_tray()
  tab.key_down("h")
  for _ in 0..8 {
    wait(250ms)
    tab.key_repeat("h")
  }

  tab.key_up("h")
  for _ in 0..2 { tab.press("h") }
  expect jar_in(tab) == "97"

  tab.press("p")
  wait_for_clues(tab, 1)
  expect tab.texts(css(".trail li b")) == ["7 beans in 1,010"]
  finish_batch(tab, beans: 103)
  expect score_in(tab) == ["5:57", "103", "99,897", "1,051"]
  expect tab.texts(css(".trail h2")) == ["Cake 38,083 is lucky"]
}

test "tosses share the jar with a hidden bean, so the last handful is a short one" {
  set_time_limit(10m)
  tab = follow_new_tray()
  for (key, left) in [("h", 99), ("t", 79), ("t", 59), ("t", 39), ("t", 19), ("t", 0)] {
    tab.press(key)
    expect jar_in(tab) == "{left}"
  }

  expect_h_is_refused(tab, "The jar is empty until the next batch.")
  finish_batch(tab, beans: 200)
  expect score_in(tab)[1..3] == ["200", "99,800"]
  wait(3s)
  expect heading_in(tab).starts_with("Batch 2") and jar_in(tab) == "100"
}

test "a hidden bean is no step for Undo, and a reload doesn't keep it" {
  set_time_limit(10m)
  tab = follow_new_tray()
  tab.press("x")
  tap(tab, upper_divider)
  expect spares_in(tab) == ["2", "3", "3"]
  tab.press("h")
  tab.click("Undo")
  expect machines_across(tab) == first_across and jar_in(tab) == "99" and tab.is_disabled("Undo")
  open_again(tab)
  expect jar_in(tab) == "100"
}

test "with nothing followed, or a lantern, H gives a notice and changes nothing" {
  set_time_limit(10m)
  tab = open_page()
  expect_h_is_refused(tab, "No tray is being followed. Tap one, and then hide a bean on it.")
  tap(tab, lantern_hook(0))
  expect tab.count(css(".trail")) == 1 and not tab.is_visible("Hide a bean")
  expect_h_is_refused(tab, "That cake has left. Follow a tray to hide a bean on it.")
  expect jar_in(tab) == "100"
  finish_batch(tab)
  expect score_in(tab) == ["5:48", "100", "99,900", "1,049"]
}

test "a bean can be hidden at any pace, but not once the tray has been weighed" {
  set_time_limit(10m)
  tab = follow_new_tray()
  for pace in ["Slow", "Fast", "Normal speed"] {
    tab.click(pace)
    wait(250ms)
    tab.click("Hide a bean")
  }

  wait_for_clues(tab, 1)
  tab.click("Hide a bean")
  expect tab.is_visible("This tray has already been weighed. Hide the bean on one that hasn't.")
  expect jar_in(tab) == "97" and tab.texts(css(".trail li b")) == ["7 beans in 1,010"]
}

test "a tray in an order has no button, and H gives a notice and changes nothing" {
  set_time_limit(10m)
  tab = follow_new_tray()
  choose(tab, "Tea party")
  tab.click("Start")
  wait(1250ms)
  tab.press("p")
  tap(tab, upper_loader)
  expect heading_in(tab).starts_with("Tea party · 0:01")
  expect tab.is_visible("This tray hasn't been weighed yet") and not tab.is_visible("Hide a bean")
  expect_h_is_refused(tab, "No beans can be hidden in an order.")

  tab.click("Fast")
  wait_for_result(tab)
  expect result_in(tab)[1] == tea_party_effort and figures_in(tab)[0] == "6"
  expect medals_in(tab, ".result h2") == ["bronze"]
  tab.click("Orders")
  expect medals_in(tab, ".board tbody tr") == ["bronze", "", "", ""]
  tab.click("The festival")
  expect jar_in(tab) == "100" and tab.is_visible("Hide a bean")
}
