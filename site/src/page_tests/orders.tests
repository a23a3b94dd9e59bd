// Choosing an order, planning it, running it and reading its result.
import shading { vec2 }
import test_tabs { css, wait }
import ../floor/blueprint { Blueprint }
import ../floor/layout
import ../run { Run }
import ../scene/crowd
import ../scene/platter
import ./helpers/colors {
  color_at, count_around, crowned_in, draw, is_dark, is_golden, is_green, twin_after,
}
import ./helpers/kept { kept_text }
import ./helpers/places { clear_floor, lower_divider, upper_divider, upper_loader, upper_scale }
import ./helpers/player {
  choose, drag, lift, open_page, point_at, put_down, run_fast, slide, tap, wait_for_result,
}
import ./helpers/readings {
  board_in, coins_in, figures_in, first_across, heading_in, is_on, jar_in, machines_across,
  medals_in, notices_in, order_across, result_in, shares_in, spares_in, tea_party_effort,
  warnings_in,
}

with test_tabs

// ## The board

test "the board lists each order, and any of them or the festival can be chosen" {
  set_time_limit(10m)
  tab = open_page(is_paused: true)
  expect board_in(tab) == [
    "Tea party|5,000|6|20 coins|2:02|1:20|1:05|–|–",
    "Haystack|100,000|3|30 coins|3:00|2:00|1:35|–|–",
    "Spilled jar|10,000|200|30 coins|6:30|5:15|4:40|–|–",
    "Harvest fair|100,000|100|40 coins|6:00|4:50|4:20|–|–",
  ]

  for (title, coins) in [("Haystack", 18), ("Spilled jar", 18), ("Harvest fair", 28)] {
    choose(tab, title)
    expect heading_in(tab) == "{title} · 0:00 · {coins} coins left"
    expect machines_across(tab) == order_across and warnings_in(tab) == []
  }

  choose(tab, "The festival")
  expect heading_in(tab) == "Batch 1 · Well stirred · 1:40" and machines_across(tab) == first_across

  // An order's keys do nothing here.
  before = tab.screen()
  for key in ["r", "q"] { tab.press(key) }
  expect tab.screen() == before
}

test "the pace, the pause, the view and peeking go with the player into an order" {
  set_time_limit(10m)
  tab = open_page(has_gpu: false, is_paused: true)
  for key in ["3", "p", "k", "="] { tab.press(key) }
  expect machines_across(tab)[0] == 324
  choose(tab, "Haystack")
  expect is_on(tab, "Pause") and is_on(tab, "Peek at the beans") and machines_across(tab)[0] == 324

  tab.press("r")
  wait(2s)
  expect heading_in(tab) == "Haystack · 0:08 · 18 coins left"

  // A second Start leaves the run as it is.
  tab.press("r")
  expect tab.is_visible("The order is already running.")
  wait(2s)
  expect heading_in(tab) == "Haystack · 0:16 · 18 coins left"
}

test "the festival waits while an order is run, and goes on from where it was left" {
  set_time_limit(10m)
  tab = open_page()
  for key in ["p", "t", "x"] { tab.press(key) }
  tap(tab, lower_divider)
  point_at(tab, vec2(195, 100))
  draw(tab)
  trays = twin_after(500ms).plates.by_first.values().map(plate => plate.cake(0).at)
  (before, colors) =
    (tab.texts(css(".scoreboard, .tags, .chart")), trays.map(at => color_at(tab, at)))

  choose(tab, "Tea party")
  run_fast(tab)
  tab.press("p")
  choose(tab, "The festival")
  draw(tab)
  expect tab.texts(css(".scoreboard, .tags, .chart")) == before
  expect trays.map(at => color_at(tab, at)) == colors and jar_in(tab) == "80"
  tab.click("Undo")
  expect machines_across(tab) == first_across and warnings_in(tab) == []
}

// ## Planning

test "an order opens with a full platter, and nothing works until it's started" {
  set_time_limit(10m)
  tab = open_page()
  choose(tab, "Tea party")
  wait(10s)
  expect heading_in(tab) == "Tea party · 0:00 · 8 coins left" and spares_in(tab) == ["3", "5", "3"]
  expect figures_in(tab) == ["0", "0", "0", "0"] and tab.count(css(".tag b")) == 0

  // Peeking marks the six beans, and one of them may be under the lens.
  tab.press("k")
  draw(tab)
  expect count_around(tab, platter.center, 25, color => not is_dark(color)) >= 20
  places = [504, 1217, 1816, 2919, 3352, 4875].map(cake => platter.place_of(i32(cake), total: 5000))
  expect places.count(at => is_green(color_at(tab, at))) >= 5
}

test "what would overspend is refused with its price, and Remove, Undo and First layout refund" {
  set_time_limit(10m)
  tab = open_page()
  choose(tab, "Tea party")
  for at in [clear_floor, vec2(100, 70)] {
    tab.click("Scale")
    tap(tab, at)
  }

  expect coins_in(tab) == "0 coins left"
  drag(tab, upper_loader, clear_floor)
  expect tab.is_visible("That costs 1 coin, and you have 0 left.")
  tab.click("Loader")
  tap(tab, vec2(160, 70))
  expect tab.is_visible("That costs 3 coins, and you have 0 left.")
  tab.click("Start")
  expect tab.is_visible(
    "The order can't start while a scale needs a belt from a loader or a divider."
  )
  wait(2s)
  expect heading_in(tab) == "Tea party · 0:00 · 0 coins left"

  tab.press("ctrl+z")
  expect coins_in(tab) == "4 coins left"
  tab.press("x")
  tap(tab, upper_divider)
  expect coins_in(tab) == "8 coins left"
  tab.press("r")
  expect tab.is_visible("The order can't start without a divider.")
  tab.press("ctrl+z")
  expect coins_in(tab) == "4 coins left"
  wait(10s)
  tab.click("First layout")
  expect coins_in(tab) == "8 coins left" and machines_across(tab) == order_across
}

test "in an order the hint gives each tool's price, and then speaks of the run and the result" {
  set_time_limit(10m)
  tab = open_page(has_gpu: false, is_paused: true)
  choose(tab, "Tea party")
  for (button, hint) in [
    (
      "Move",
      "Spend your coins on machines and belts, drag the machines into place, and then Start.",
    ),
    ("Loader", "Tap the floor to set down a loader, for 3 coins."),
    (
      "Belt",
      "For 1 coin, drag a belt from a loader to a scale, on to a divider, or back to a scale.",
    ),
    ("Remove", "Tap a machine or a belt to take it away, and get its coins back."),
    ("Start", "The layout stays as it is during a run. Tap a tray to follow it."),
  ] {
    // The buttons shift as their names come and go, so a quick click could count as a double.
    wait(1s)
    tab.click(button)
    expect tab.texts(css(".hint")) == [hint]
  }

  tab.click("Fast")
  wait_for_result(tab)
  expect tab.texts(css(".hint"))
    == ["Each tag shows how much of the run its machine spent working."]
}

// ## A run

test "Start lets go of a machine in mid-drag, and unpauses" {
  set_time_limit(10m)
  tab = open_page()
  choose(tab, "Tea party")
  tab.press("p")
  put_down(tab, upper_divider)
  slide(tab, vec2(140, 34))
  tab.press("r")
  slide(tab, vec2(130, 34))
  lift(tab)
  wait(2s)
  expect machines_across(tab) == [360, 500, 700] and notices_in(tab) == 0
  expect heading_in(tab) == "Tea party · 0:02 · 8 coins left"
}

test "Stop or a choice on the board ends a drag, but a Start that's refused lets it go on" {
  set_time_limit(10m)
  tab = open_page(has_gpu: false, is_paused: true)
  choose(tab, "Tea party")
  tab.press("r")
  put_down(tab, upper_divider)
  tab.press("r")
  slide(tab, clear_floor)
  lift(tab)
  expect tab.is_visible("The layout can't be changed during a run. Stop it first.")

  put_down(tab, upper_divider)
  if each(true, false) {
    tab.press("q")
  } else {
    tab.press("o")
    tab.press_in("Haystack", "enter")
  }

  // It neither moves the machine nor pans.
  slide(tab, clear_floor)
  lift(tab)
  expect tab.is_visible("Start") and machines_across(tab) == order_across
}

test "nothing can be changed during a run, and Stop leaves no trace of it" {
  set_time_limit(10m)
  tab = open_page()
  choose(tab, "Tea party")
  for key in ["s", "x"] {
    tab.press(key)
    tap(tab, clear_floor)
  }

  tab.click("Start")
  tab.click("Fast")
  wait(7500ms)
  tab.press("x")
  tap(tab, upper_divider)
  expect tab.is_visible("The layout can't be changed during a run. Stop it first.")
  tab.press("escape")
  drag(tab, upper_scale, clear_floor)
  tab.press("ctrl+z")
  tab.click("First layout")
  tab.press("t")
  expect tab.is_visible("No beans can be tossed into an order.")
  tap(tab, platter.center)
  expect machines_across(tab) == order_across
  expect heading_in(tab) == "Tea party · 0:30 · 8 coins left"
  wait_for_result(tab)
  expect result_in(tab)[1] == tea_party_effort and figures_in(tab)[0] == "6"

  var twin = Run(:tea_party, Blueprint(layout.upper_loop(20)))
  for _ in 0..110 * 60 { twin.step() }
  (hook, plates) = (twin.shown.garland.lanterns[0].hook, twin.shown.plates.by_first.values())
  guests = crowd.guests(twin.shown.garland.lanterns, false, 0)
  tab.click("Start")
  wait(27500ms)
  tab.press("p")
  tap(tab, hook)
  draw(tab)
  expect heading_in(tab).starts_with("Tea party · 1:50") and tab.is_visible("Cake 505 is lucky")
  expect is_golden(color_at(tab, hook + vec2(0, 0.6))) and not crowned_in(tab, guests).is_empty()
  expect plates.any(plate => color_at(tab, plate.cake(0).at).r > 150)

  tab.click("Stop")
  draw(tab)
  expect heading_in(tab) == "Tea party · 0:00 · Best 2:02 · 8 coins left"
  expect figures_in(tab) == ["0", "0", "0", "0"]
    and tab.count(css(".trail, .tag b, .chart rect")) == 0
  expect not is_golden(color_at(tab, hook + vec2(0, 0.6))) and crowned_in(tab, guests) == []
  expect plates.all(plate => color_at(tab, plate.cake(0).at).r <= 150)

  // The refusals took nothing from the history.
  tab.click("Undo")
  expect machines_across(tab) == order_across + [630]
}

// ## The result

test "Tea party ends with bronze and each machine's share, and does the same again at Fast" {
  set_time_limit(10m)
  tab = open_page(has_gpu: false)
  choose(tab, "Tea party")
  tab.click("Start")
  wait(122s)
  expect result_in(tab) == [] and shares_in(tab) == []
  wait(1s)

  // The result stays, where a festival's next batch would have begun.
  for _ in 0..2 {
    expect result_in(tab)
      == ["Bronze medal", tea_party_effort, "A new best!", "Finish in 1:20 for silver."]
    expect figures_in(tab)[..3] == ["6", "4,994", "74"] and shares_in(tab) == ["53%", "42%", "16%"]
    expect heading_in(tab) == "Tea party · 2:02 · Best 2:02 · 8 coins left"
    wait(15s)
  }

  tab.click("First layout")
  expect tab.is_visible("Go back to planning to change the layout.")
  tab.click("Start")
  expect result_in(tab) == [] and shares_in(tab) == []
  tab.click("Fast")
  wait_for_result(tab)
  expect result_in(tab)[..3] == ["Bronze medal", tea_party_effort, "No new best. Yours is 2:02."]
  expect figures_in(tab)[..3] == ["6", "4,994", "74"] and shares_in(tab) == ["53%", "42%", "16%"]
  expect board_in(tab)[0].ends_with("|2:02|Bronze") and board_in(tab)[1].ends_with("|–|–")
}

test "Spilled jar wins no medal as it opens, and its shares stay until the divider is moved" {
  set_time_limit(10m)
  tab = open_page()
  choose(tab, "Spilled jar")
  run_fast(tab)
  expect result_in(tab) == [
    "No medal",
    "10,000 cakes took 792 weighings, and 10:33 on the clock.",
    "A new best!",
    "Finish in 6:30 for bronze.",
  ]

  expect medals_in(tab, ".result h2") == [""]
  expect figures_in(tab)[..2] == ["200", "9,800"] and shares_in(tab) == ["15%", "87%", "47%"]
  tab.click("Back to planning")
  expect result_in(tab) == [] and shares_in(tab) == ["15%", "87%", "47%"]
  expect heading_in(tab) == "Spilled jar · 0:00 · Best 10:33 · 18 coins left"
  drag(tab, upper_divider, clear_floor)
  expect shares_in(tab) == [] and board_in(tab)[2].ends_with("|10:33|–")
}

test "Harvest fair's gold is won on the page, with every coin spent" {
  set_time_limit(10m)
  machines = [
    ("loader", 90, 33), ("loader", 131, 38), ("loader", 127, 66), ("scale", 109, 33),
    ("scale", 108, 56), ("scale", 112, 77), ("scale", 74, 68), ("divider", 89, 56),
    ("divider", 90, 77),
  ]

  belts = [(0, 3), (1, 4), (2, 5), (3, 7), (7, 3), (4, 7), (7, 4), (5, 8), (8, 5), (6, 8), (8, 6)]
  tab = open_page(has_gpu: false, kept: [("order/harvest_fair", kept_text(machines, belts: belts))])
  choose(tab, "Harvest fair")
  run_fast(tab)
  expect result_in(tab) == [
    "Gold medal",
    "100,000 cakes took 935 weighings, and 4:09 on the clock.",
    "A new best!",
    "There's no higher medal.",
  ]

  expect medals_in(tab, ".result h2") == ["gold"]

  // A run lists its machines in a sequence of its own, but each share stays with its machine.
  expect shares_in(tab) == ["51%", "76%", "48%", "47%", "77%", "74%", "62%", "72%", "51%"]
  tab.click("Back to planning")
  expect shares_in(tab) == ["51%", "48%", "76%", "74%", "77%", "62%", "47%", "72%", "51%"]
  expect board_in(tab)[3].ends_with("|4:09|Gold")
}

test "README.md's first order goes as it says, from bronze to silver" {
  set_time_limit(10m)
  tab = open_page(has_gpu: false)
  choose(tab, "Tea party")
  expect coins_in(tab) == "8 coins left"
  run_fast(tab)
  expect result_in(tab)[..2] == ["Bronze medal", tea_party_effort]
  tab.click("Back to planning")
  expect shares_in(tab) == ["53%", "42%", "16%"]

  // A player won't hit just one spot.
  spot = upper_loader + vec2(0, each(F32(18), 27))
  tab.press("l")
  tap(tab, spot)
  drag(tab, spot, upper_scale)
  tab.press("escape")
  drag(tab, upper_divider, (upper_divider + upper_scale) / 2)
  tab.click("Start")
  wait_for_result(tab)
  expect result_in(tab)[0] == "Silver medal" and result_in(tab)[3] == "Finish in 1:05 for gold."
  expect heading_in(tab).starts_with("Tea party · 1:1")
}
