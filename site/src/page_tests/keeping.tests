// What the browser keeps of each floor. pinches.tests sees that a pinch leaves it alone.
import shading { vec2 }
import test_tabs { css, wait }
import ../floor/layout
import ../hud/figures
import ../rules/orders { Order }
import ../world
import ./helpers/kept { kept_text, old_keepsake }
import ./helpers/places { clear_floor, lower_divider, upper_divider, upper_loader }
import ./helpers/player {
  choose, drag, finish_batch, open_again, open_page, put_down, run_fast, slide, tap,
}
import ./helpers/readings {
  board_in, coins_in, figures_in, first_across, heading_in, jar_in, machines_across, notices_in,
  order_across, result_in, spares_in, warnings_in,
}

with test_tabs

// ## A reload

test "a layout that can't finish a batch is kept too, and First layout mends it" {
  set_time_limit(10m)
  tab = open_page()
  tab.press("x")
  for at in [upper_divider, lower_divider] { tap(tab, at) }
  tab.press("t")
  open_again(tab)
  expect heading_in(tab) == "Batch 1 · Well stirred · 1:40"
  expect tab.texts(css(".lucky dd")) == ["0"]
    and spares_in(tab) == ["2", "3", "4"]
    and jar_in(tab) == "100"
  expect warnings_in(tab) == List.filled(3, "needs a belt to a divider")
  expect tab.is_disabled("Undo") and notices_in(tab) == 0

  for (button, spare) in [("First layout", "2"), ("Undo", "4"), ("First layout", "2")] {
    tab.click(button)
    expect spares_in(tab)[2] == spare
  }

  finish_batch(tab)
  expect figures_in(tab)[..2] == ["100", "99,900"]
}

test "a reload gives back each change to the layout, even an undone one or half a drag" {
  set_time_limit(10m)
  tab = open_page()
  tab.press("s")
  tap(tab, clear_floor)
  drag(tab, upper_loader, clear_floor)
  tab.press("x")
  tap(tab, lower_divider)
  tab.press("ctrl+z")
  open_again(tab)
  expect machines_across(tab) == first_across + [630]
  expect warnings_in(tab) == ["needs a belt to a divider"]

  put_down(tab, clear_floor)
  slide(tab, vec2(130, 55))
  open_again(tab)
  expect machines_across(tab) == first_across + [650]

  // The figures are those of a world that has had this layout from the start.
  var plan = layout.starter()
  plan.connect(0, plan.place(:scale, vec2(130, 55)))
  var twin = world.under_way(plan)
  for _ in 0..30 { twin.step() }
  expect figures_in(tab)[1] == figures.tally_of(twin.ledger()).plain.with_commas()
}

test "the best time outlasts a reload, and First layout" {
  set_time_limit(10m)
  tab = open_page(has_gpu: false)
  finish_batch(tab)
  expect tab.has_text(css(".finale p"), "1,049 weighings, and 5:48 on the clock")
  wait(750ms)
  expect tab.count(css(".tag b")) == 0

  tab.reload()
  tab.click("First layout")
  expect heading_in(tab) == "Batch 1 · Well stirred · 1:40 · Best 5:48"
}

test "a reload opens the festival, and the board still has an order's best time and medal" {
  set_time_limit(10m)
  tab = open_page(has_gpu: false)
  choose(tab, "Tea party")
  run_fast(tab)
  tab.reload()
  expect heading_in(tab) == "Batch 1 · Well stirred · 1:40" and notices_in(tab) == 0
  expect board_in(tab).map(row => row.ends_with("|2:02|Bronze")) == [true, false, false, false]

  choose(tab, "Tea party")
  expect heading_in(tab) == "Tea party · 0:00 · Best 2:02 · 8 coins left"
  run_fast(tab)
  expect result_in(tab)[2] == "No new best. Yours is 2:02."
}

// ## What can't be used

const unusable_notice = "The layout that was kept couldn't be used, so this is the first one."

test "what can't be read, or couldn't have been built, gives way to the first layout and a notice" {
  set_time_limit(10m)
  kept = each(
    kept_text(List.filled_by(5, k => ("loader", 70 + 20 * k, 40))),
    kept_text([("loader", 70, 40), ("divider", 100, 40)], belts: [(0, 1)]),
    kept_text([("loader", 70, 40), ("scale", 70, 40)]),
    kept_text([("loader", 30, 40)]),
    kept_text([("oven", 70, 40)]),
    "beans",
    "\{}",
  )

  tab = open_page(has_gpu: false, kept: [("bakery", kept)])
  expect tab.is_visible(unusable_notice)
  expect spares_in(tab) == ["2", "3", "2"] and warnings_in(tab) == []
}

test "a layout that could have been built opens with no notice, even a bare floor" {
  set_time_limit(10m)
  count = each(0, 4)
  kept = kept_text(List.filled_by(count, k => ("loader", 70 + 20 * k, 40)))
  tab = open_page(has_gpu: false, kept: [("bakery", kept)])
  expect spares_in(tab) == ["{4 - count}", "6", "4"] and not tab.is_visible(unusable_notice)
}

// Three loaders, two scales and a divider cost 19 coins.
fn kept_order_with(belts: [(Int, Int)]) -> Text {
  kept_text(
    [
      ("loader", 70, 40), ("loader", 70, 60), ("loader", 70, 80), ("scale", 100, 40),
      ("scale", 100, 60), ("divider", 130, 40),
    ],
    belts: belts,
  )
}

test "what players have kept survives, and an order's bad layout harms no other floor" {
  set_time_limit(10m)
  overspent = kept_order_with([(0, 3), (1, 4)])
  unusable = each(overspent, "beans", kept_text([("loader", 30, 40)]))
  tab = open_page(has_gpu: false, is_paused: true, kept: [
    ("bakery", old_keepsake),
    ("order/tea_party", unusable),
    ("order/haystack", overspent),
  ])

  for (title, heading, spares, has_notice) in [
    ("The festival", "Batch 1 · Well stirred · 1:40 · Best 5:48", "2 3 4", false),
    ("Haystack", "Haystack · 0:00 · 9 coins left", "1 4 3", false),
    ("Tea party", "Tea party · 0:00 · 8 coins left", "3 5 3", true),
    ("Spilled jar", "Spilled jar · 0:00 · 18 coins left", "3 5 3", false),
    ("Tea party", "Tea party · 0:00 · 8 coins left", "3 5 3", false),
  ] {
    choose(tab, title)
    expect heading_in(tab) == heading and spares_in(tab).join(" ") == spares
    expect tab.is_visible(unusable_notice) == has_notice
    if has_notice { wait(11s) }
  }

  expect tab.stored(:local, "bakery") == old_keepsake
}

test "a kept layout that spends the last coin is a fair one" {
  set_time_limit(10m)
  tab = open_page(has_gpu: false, kept: [("order/tea_party", kept_order_with([(0, 3)]))])
  choose(tab, "Tea party")
  expect coins_in(tab) == "0 coins left" and not tab.is_visible(unusable_notice)
}

// ## A browser that won't keep anything

test "the game plays on if the browser won't keep anything" {
  set_time_limit(10m)
  tab = open_page()
  tab.set_storage_full(true)
  tab.press("x")
  for at in [upper_divider, lower_divider] { tap(tab, at) }
  expect notices_in(tab) == 1
  expect tab.is_visible("This browser won't keep your layout or your best time.")
  tab.click("Undo")
  wait(2s)
  expect spares_in(tab) == ["2", "3", "3"] and heading_in(tab).contains("1:42")
  expect tab.stored_keys(:local) == []

  tab.set_storage_full(false)
  tap(tab, upper_loader)
  open_again(tab)
  expect spares_in(tab) == ["3", "3", "3"]
}

test "each order plays on if the browser won't keep it, and says so" {
  set_time_limit(10m)
  tab = open_page()
  title = Order.all[each(0..Order.all.size)].title
  choose(tab, title)
  tab.set_storage_full(true)
  drag(tab, upper_divider, clear_floor)
  expect tab.is_visible("This browser won't keep your layout or your best time.")
  choose(tab, "The festival")
  choose(tab, title)
  expect machines_across(tab) == [360, 500, 630] and tab.stored_keys(:local) == []
}

// ## Two tabs

test "two tabs keep their own floors, and the last layout is kept with the better time" {
  set_time_limit(10m)
  (quick, slow) = (open_page(), open_page())
  for tab in [quick, slow] { tab.press("p") }

  // The slow tab starts with a pause in its work, and changes its layout first.
  for tab in [slow, quick] { tab.press("x") }
  for at in [upper_divider, lower_divider] { tap(slow, at) }
  slow.click("Fast")
  wait(10s)
  slow.click("First layout")
  slow.press("p")
  expect spares_in(quick) == ["2", "3", "2"] and quick.is_disabled("Undo")

  finish_batch(quick)
  tap(quick, upper_loader)
  quick.press("p")
  expect spares_in(slow) == ["2", "3", "2"]
  finish_batch(slow)
  expect heading_in(slow).contains("Best 6:")

  open_again(quick)
  expect spares_in(quick) == ["3", "3", "2"] and heading_in(quick).contains("Best 5:48")

  // Its Undo still goes back through its own steps, and leaves the other's time alone.
  slow.click("Undo")
  open_again(quick)
  expect spares_in(quick) == ["2", "3", "4"] and heading_in(quick).contains("Best 5:48")
}

test "two tabs that each change different orders lose none of the changes" {
  set_time_limit(10m)
  tabs = [open_page(), open_page()]
  titles = ["Tea party", "Haystack", "Spilled jar", "Harvest fair"]
  for k, title in titles {
    choose(tabs[k % 2], title)
    drag(tabs[k % 2], upper_divider, vec2(130 + F32(k), 34))
  }

  // Only looking at an order doesn't put back what this tab had for it.
  choose(tabs[1], "Tea party")
  expect machines_across(tabs[1]) == order_across
  open_again(tabs[0])
  expect machines_across(tabs[0]) == first_across
  for k, title in titles {
    choose(tabs[0], title)
    expect machines_across(tabs[0]) == [360, 500, 650 + 5 * k]
  }
}
