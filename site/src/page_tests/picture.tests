// Each thing is drawn where it should be. A twin of the page's world says where that is.
import shading { Vec2, direction, vec2 }
import test_tabs { BrowserTab, TestColor, wait }
import ../floor/layout
import ../scene/crowd
import ../scene/fireworks
import ../scene/garland { Lantern }
import ../scene/platter
import ../scene/rivers { Pour }
import ../world { World }
import ./helpers/colors {
  color_at, count_around, crowned_in, dish_in, draw, has_lens_at, is_belt_drawn, is_dark, is_golden,
  kind_of, twin_after,
}
import ./helpers/places { clear_floor, upper_loader }
import ./helpers/player { drag, open_page, point_at }
import ./helpers/readings { figures_in, heading_in }

with test_tabs

// ## The platter

fn is_baked(color: TestColor) -> Bool { color.r > 130 and color.r > color.g > color.b }

test "the cakes on the platter are used up from the rim inward" {
  set_time_limit(10m)
  tab = open_page()
  (outer, inner) = (platter.center + vec2(0, -18.5), platter.center + vec2(0, -10))
  draw(tab)
  expect is_baked(color_at(tab, outer)) and is_baked(color_at(tab, inner))
  expect is_dark(color_at(tab, vec2(188, 78)))

  tab.click("Fast")
  wait(25s)
  draw(tab)
  expect is_dark(color_at(tab, outer)) and is_baked(color_at(tab, inner))
}

test "the lens follows the pointer, and shows the cakes under it nine times as large" {
  set_time_limit(10m)
  tab = open_page(is_paused: true)
  twin = twin_after(500ms)
  loaded = twin.ledger().loaded

  // It's held just inside the edge of the cakes, at the top of the platter.
  edge = (platter.place_of(i32(loaded)) - platter.center).length()
  pointer = vec2(31, (55.3 - edge).round_to(1))
  point_at(tab, pointer)
  draw(tab)
  expect has_lens_at(tab, pointer)

  // A cake that's waiting is seen by itself, and one that has been loaded has left a bare place.
  var waiting = 0, gone = 0, gaps = 0
  for cake in loaded - 5000..loaded + 5000 {
    seen_at = pointer + (platter.place_of(i32(cake)) - pointer) * 9
    if (seen_at - pointer).length() > 5.3 { continue }
    if cake < loaded {
      expect is_dark(color_at(tab, seen_at))
      gone += 1
    } else {
      expect is_baked(color_at(tab, seen_at))
      waiting += 1
      if count_around(tab, seen_at, 0.75, color => color.r < 110) >= 4 { gaps += 1 }
    }
  }

  expect gone > 5 and waiting > 25 and gaps == waiting

  // Once the pointer has left the platter, the lens goes back to the edge at the lower left.
  point_at(tab, clear_floor)
  draw(tab)
  expect is_dark(color_at(tab, pointer + vec2(0, -2)))
    and is_dark(color_at(tab, pointer + vec2(6.2, -2)))
  resting = dish_in(twin).lens
  expect resting.x < 20 and resting.y > 55
  expect has_lens_at(tab, resting)
}

// ## The floor

test "every machine and belt is drawn where it stands, in its own color" {
  set_time_limit(10m)
  tab = open_page()
  draw(tab)
  plan = layout.starter()
  for _, machine in plan.machines {
    on_case = match machine.kind {
      :loader => vec2(-5.2, -2.8)
      :scale => vec2(-2.4, -5.5)
      :divider => vec2(-3, 4.6)
    }

    // A tray may be in the way on one side.
    sides = [on_case, on_case * vec2(-1, 1)]
    expect sides.any(side => kind_of(color_at(tab, machine.at + side)) == machine.kind)
  }

  for belt in plan.belts { expect is_belt_drawn(tab, plan, belt) }
}

test "trays are drawn where they are, and those that have made more trips are brighter" {
  set_time_limit(10m)
  tab = open_page()
  draw(tab)
  settled = twin_after(1s).plates.by_first.values().filter(plate => plate.age > 0.5)
  var fresh = List<TestColor>(), early = List<TestColor>(), late = List<TestColor>()
  for plate in settled {
    color = color_at(tab, plate.cake(0).at)
    if plate.trips < 0.1 and plate.age > 3 { fresh.push(color) }
    if 0.9 < plate.trips < 3.1 { early.push(color) }
    if plate.trips > 6.9 { late.push(color) }
  }

  expect not fresh.is_empty() and fresh.all(color => is_baked(color) and color.r < 215)
  expect not early.is_empty() and early.all(color => color.r > color.g + 50 and color.g < 170)
  expect not late.is_empty() and late.all(color => color.r > 245 and color.g > 200)
}

fn is_in_midair(lantern: Lantern) -> Bool { 0.6 < lantern.age < 1 }

// Where there are cakes over the bare tiles between the platter and the loaders.
fn cakes_in_the_gap(twin: World) -> List<Vec2> {
  places = twin.plates.by_first.values()
    .flat_map(plate => List.filled_by(plate.count, k => plate.cake(i32(k)).at))
  places.filter(at => 60 < at.x < 65)
}

test "cakes are seen flying from the platter to a loader, and a lucky one up to the garland" {
  set_time_limit(10m)
  tab = open_page()
  var twin = twin_after(500ms)
  while cakes_in_the_gap(twin).size < 20 or not twin.garland.lanterns.any(is_in_midair) {
    wait(250ms)
    for _ in 0..15 { twin.step() }
  }

  tab.press("p")
  draw(tab)
  flying = cakes_in_the_gap(twin)[..20]
  expect flying.count(at => color_at(tab, at).r > 130) >= 16
  for lantern in twin.garland.lanterns.filter(is_in_midair) {
    expect color_at(tab, lantern.position(lantern.age) + vec2(1.3, 0)).g > 220
  }
}

// ## The rivers

fn is_cream(color: TestColor) -> Bool {
  color.r > 190 and color.g > 160 and color.r > color.g > color.b > 100
}

test "a stream of cream runs from each scale to the river, with the cleared cakes afloat in it" {
  set_time_limit(10m)
  tab = open_page()
  draw(tab)
  twin = twin_after(1s)
  for id, machine in twin.factory.layout.machines {
    if machine.kind != :scale { continue }
    course = rivers.course_from(id, twin.factory.layout)
    expect is_cream(color_at(tab, course.point_after(0.7)))
    expect is_cream(color_at(tab, course.point_after(9)))
  }

  // Only a cake is paler than the cream itself.
  afloat = twin.rivers.pours.map(pour => pour.afloat(0).at).filter(at => at.y > 88 and at.x > 1)
  expect afloat.size > 10
  expect afloat.count(at => color_at(tab, at).r > 228) * 4 > afloat.size * 3
}

// It's halfway off its plate, and no other plate is over the scale's pan.
fn is_tipping_in_view(pour: Pour, twin: World) -> Bool {
  pour.plate.count > 500
    and 0.14 < pour.age < 0.21
    and twin.plates.by_first.all(
      (_, plate) => (plate.at - pour.course.source).length() > plate.radius + 4
    )
}

test "cleared cakes turn cream, and slide off the plate toward the scale's drain" {
  set_time_limit(10m)
  tab = open_page()
  var twin = twin_after(500ms)

  // The moment lasts four ticks, and a slow frame takes 3.75.
  tab.click("Slow")
  var ticks_due = 0.5
  while not twin.rivers.pours.any(pour => is_tipping_in_view(pour, twin)) {
    wait(250ms)
    ticks_due += 3.75
    while ticks_due >= 1.0 {
      twin.step()
      ticks_due -= 1.0
    }
  }

  tab.press("p")
  draw(tab)
  pour = twin.rivers.pours.first_where(one => is_tipping_in_view(one, twin))
    else panic("it was just found")
  pan = pour.course.source
  expect is_cream(color_at(tab, pan + vec2(0, 3))) and is_dark(color_at(tab, pan + vec2(0, -2.5)))

  // Each cake is smaller than a pixel, so one that's alone only lightens the dark pan.
  sliding = List.filled_by(50, k => pour.tipping(i32(k * 10))).filter(cake => cake.radius > 0.07)
  expect sliding.size > 10 and sliding.all(cake => not is_dark(color_at(tab, cake.at)))
}

// ## The garland, the crowd and the fireworks

test "each lucky cake hangs on the garland and crowns a guest, and there are no others" {
  set_time_limit(10m)
  tab = open_page()
  draw(tab)
  twin = twin_after(1s)
  hung = twin.garland.lanterns.filter(lantern => lantern.age > 2)
  expect hung.size > 5
  for lantern in hung {
    expect [vec2(0.6, 0), vec2(0, 0.6)].any(side => is_golden(color_at(tab, lantern.hook + side)))
    if dish_in(twin).sight_of(lantern.cake) is some(at) { expect color_at(tab, at).r > 150 }
  }

  // The crowns that are seen are counted against the garland too, in case `guests` is wrong.
  guests = crowd.guests(twin.garland.lanterns, false, twin.time())
  expect crowned_in(tab, guests)
    == guests.filter(guest => guest.crown == 1).map(guest => guest.seed)
  expect crowned_in(tab, guests).size == hung.size

  for later in twin_after(60s).garland.lanterns[hung.size + 3..] {
    expect not is_golden(color_at(tab, later.hook + vec2(0.6, 0)))
  }
}

test "beans from the jar fill two more strings of the garland, and crown the back rows" {
  set_time_limit(10m)
  tab = open_page()
  var twin = twin_after(500ms)
  for _ in 0..5 {
    tab.press("t")
    expect twin.toss_beans(0) == 20
  }

  tab.press("t")
  expect tab.is_visible("The jar is empty until the next batch.")
  tab.click("Fast")
  while twin.garland.lanterns.size < 110 or twin.garland.lanterns.any(lantern => lantern.age < 2) {
    wait(250ms)
    for _ in 0..60 { twin.step() }
  }

  tab.press("p")
  draw(tab)
  hung = copy twin.garland.lanterns
  expect figures_in(tab)[0] == "{hung.size}"

  // Its bean and its crust are darker, and may be on any side.
  for lantern in hung {
    expect [vec2(0.6, 0), vec2(0, 0.6), vec2(-0.6, 0), vec2(0, -0.6)].any(
      side => is_golden(color_at(tab, lantern.hook + side))
    )
  }

  expect crowned_in(tab, crowd.guests(hung, false, twin.time())).size == hung.size

  // The two lower strings are drawn too, above the places of the lanterns that are still to come.
  while twin.garland.lanterns.size < 200 { twin.step() }
  bare = twin.garland.lanterns[hung.size..].filter(later => {
    later.hook.y > 14 and hung.all(lantern => (lantern.hook - later.hook).length() > 4)
  })

  expect bare.size > 3
  expect bare.all(later => color_at(tab, later.hook - vec2(0, garland.lantern_radius)).r > 75)
}

fn is_high_up(lantern: Lantern) -> Bool { 1.1 < lantern.age < 1.4 }

test "pennants hang along the top, and sparks trail behind a lantern in flight" {
  set_time_limit(10m)
  tab = open_page()
  var twin = twin_after(500ms)
  while not twin.garland.lanterns.any(is_high_up) {
    wait(250ms)
    for _ in 0..15 { twin.step() }
  }

  tab.press("p")
  draw(tab)
  lantern = twin.garland.lanterns.first_where(is_high_up) else panic("it was just found")
  sparks = List.filled_by(64, k => fireworks.trail_spark(lantern, i32(k)))
  clear = sparks.filter(
    spark => spark.radius > 0.45 and (spark.at - lantern.position(lantern.age)).length() > 6
  )
  expect clear.size > 5 and clear.all(spark => color_at(tab, spark.at).r > 200)

  // It's flying to the right, and sheds none ahead of itself.
  expect lantern.from.x < lantern.hook.x
    and clear.all(spark => spark.at.x < lantern.position(lantern.age).x)

  // Each of the three swags is level in its middle, where there's a pennant to either side.
  for swag in 0..3 {
    middle = vec2(85.33 + F32(swag) * 44.67, 6.1)
    sides = [-1.4, 1.4].map(side => color_at(tab, middle + vec2(F32(side), 0)))
    expect sides.all(color => max(color.r, max(color.g, color.b)) > 110) and sides[0] != sides[1]
  }
}

test "guests are crowned as beans are found, and a finished batch gets fireworks" {
  set_time_limit(10m)
  tab = open_page()
  var twin = twin_after(500ms)
  tab.click("Fast")
  while twin.interval < 1.5 {
    wait(250ms)
    for _ in 0..60 { twin.step() }
  }

  tab.click("Pause")
  draw(tab)
  guests = crowd.guests(twin.garland.lanterns, true, twin.time())
  front_row = guests.filter(guest => guest.seed < 100 and 2 < guest.at.x < 200)
  expect front_row.count(guest => color_at(tab, guest.at + vec2(0, -0.9)).r > 200) > 40

  rockets = fireworks.rockets_after(twin.interval).filter(rocket => rocket.age < 1.2)
  expect not rockets.is_empty()
  for rocket in rockets {
    stars = List.filled_by(8, k => color_at(tab, rocket.spark(i32(k * 120)).at))
    expect stars.count(color => max(color.r, max(color.g, color.b)) > 220) >= 6
  }
}

// How many pixels a glow reaches from its middle, before its red falls below this level.
fn reach_of(tab: BrowserTab, middle: Vec2, angle: F32, level: Int) -> Int {
  var pixels = 0
  for stride in [8, 1] {
    while color_at(tab, middle + direction(angle) * (F32(pixels + stride) / 5)).r >= level {
      pixels += stride
    }
  }

  pixels
}

test "a firework begins as a round glow, both from afar and close up" {
  set_time_limit(10m)
  tab = open_page()
  var twin = twin_after(500ms)
  while not twin.factory.is_finished() { twin.step() }
  tab.click("Fast")
  wait(250ms * ((twin.batch_ticks - 6030) / 60))
  tab.click("Slow")
  tab.set_frame_rate(15)
  while not tab.is_visible("All 100 beans are found") { wait(66ms) }
  wait(66ms)
  tab.press("p")
  tab.set_frame_rate(4)

  // The keys zoom in on the pointer, so the rocket stays at the same pixel.
  middle = fireworks.rockets_after(0.01)[0].at
  point_at(tab, middle)
  for presses in [0, 12] {
    for _ in 0..presses { tab.press("=") }
    draw(tab)
    for level in [90, 200] {
      (straight, slanting) =
        (reach_of(tab, middle, 1.571, level), reach_of(tab, middle, 0.785, level))
      expect straight > 15 and (slanting - straight).abs() * 12 <= straight
    }
  }
}

// ## The GPU

test "the picture comes back after the GPU is lost, with the player's machines still there" {
  set_time_limit(10m)
  tab = open_page()
  drag(tab, upper_loader, vec2(72, 50))
  tab.lose_gpu()
  wait(10s)
  draw(tab)
  expect kind_of(color_at(tab, vec2(66.8, 52.8))) == :loader
    and is_dark(color_at(tab, vec2(66.8, 38.2)))
  expect heading_in(tab) == "Batch 1 · Well stirred · 1:51"
}

test "a browser without WebGPU is told so" {
  tab = open_page(has_gpu: false)
  expect tab.is_visible("This page needs a browser with WebGPU.")
}
