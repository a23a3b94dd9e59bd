// The scoreboard, the clock and the help. The page's other tests are in page_tests, by subject.
import test_tabs { becomes_true, css, wait }
import ./hud/figures
import ./page_tests/helpers/boxes { middle_of }
import ./page_tests/helpers/colors { twin_after }
import ./page_tests/helpers/places { pixel_of, upper_loader }
import ./page_tests/helpers/player { open_page }
import ./page_tests/helpers/readings { figures_in, heading_in }

with test_tabs

test "the page shows the ledger's figures, and what each machine has read" {
  set_time_limit(10m)
  tab = open_page()
  twin = twin_after(500ms)
  weighings = twin.ledger().findings.count(found => found.evidence is :weighed(_))
  on_floor = twin.ledger().trays.values().sum(tray => tray.cakes.size())
  lucky = twin.garland.lanterns.size
  expect heading_in(tab) == "Batch 1 · Well stirred · 1:40"
  expect tab.texts(css(".scoreboard dt")) == ["lucky", "cleared", "weighings", "subtractions"]
  expect figures_in(tab) == [
    "{lucky}",
    (twin.ledger().loaded - on_floor - lucky).with_commas(),
    "{weighings}",
    "{twin.ledger().findings.size - weighings}",
  ]

  expect tab.texts(css(".tag span"))
    == ["Loader", "Loader", "Scale", "Scale", "Scale", "Divider", "Divider"]
  expect tab.texts(css(".tag b"))
    == figures.tags_in(twin).map(tag => tag.text).filter(text => text != "")
  expect tab.texts(css("figcaption")) == [figures.outlook(twin.factory.forecast.lately())]
  expect tab.count(css(".chart .heavy")) == twin.latest_trays.count(tray => tray.beans > 0)

  // The upper loader's tag is just below it.
  box = tab.bounding_boxes(css(".tag"))[0]
  expect (middle_of(box).x - pixel_of(upper_loader).x).abs() < 1.0 and 230.0 < box.y < 250.0
}

test "the clock can be paused, slowed and hurried" {
  set_time_limit(10m)
  tab = open_page()
  for (button, time) in [
    ("Pause", "1:40"), ("Slow", "1:42"), ("Fast", "2:14"), ("Normal speed", "2:22"),
  ] {
    tab.click(button)
    wait(8s)
    expect heading_in(tab) == "Batch 1 · Well stirred · {time}"
  }
}

test "the end of a batch is announced, and then the next one starts" {
  set_time_limit(10m)
  tab = open_page(has_gpu: false)
  expect becomes_true(6m, () => tab.is_visible("All 100 beans are found"))
  expect figures_in(tab)[..2] == ["100", "99,900"]
  expect tab.has_text(css(".finale p"), "100,000 cakes took")

  wait(12s)
  expect not tab.is_visible("All 100 beans are found")
  expect heading_in(tab).contains("Batch 2 · Barely stirred · 0:0")
    and heading_in(tab).contains("Best 5:")
}

test "the help opens and closes" {
  set_time_limit(10m)
  tab = open_page(has_gpu: false)
  tab.click("How it works")
  expect tab.has_text(css("dialog"), "A cake weighs 60 g, and a bean adds 1 g")
  expect tab.has_text(css("dialog"), "Undo takes back your last change")
  expect tab.has_text(css("dialog"), "First layout puts back the machines and belts")
  expect tab.has_text(css("dialog"), "Orders opens a board of fixed batches")
  expect tab.has_text(css("dialog"), "a loader costs 3 coins, a scale 4, a divider 2 and a belt 1")
  expect tab.has_text(css("dialog"), "Start runs the order")
  expect tab.has_text(css("dialog"), "Hide a bean, on the card of a tray that you're following")
  tab.click("Back to the bakery")
  expect tab.count(css("dialog")) == 0
}
