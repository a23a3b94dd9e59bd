// Setting down, joining, moving and removing machines, and taking any of that back.
import shading { vec2 }
import test_tabs { css, wait }
import ../floor/arc { Arc }
import ../floor/layout
import ./helpers/colors { color_at, draw, is_belt_drawn, is_dark, kind_of, on_rail, twin_after }
import ./helpers/places {
  Pixel, clear_floor, lower_divider, lower_loader, upper_divider, upper_loader,
}
import ./helpers/player { drag, lift, open_page, point_at, put_down, slide, tap }
import ./helpers/readings {
  first_across, heading_in, jar_in, machines_across, notices_in, spares_in, warnings_in,
}

with test_tabs

// ## The tools

test "a scale that the player builds and connects starts weighing" {
  set_time_limit(10m)
  tab = open_page()
  expect spares_in(tab) == ["2", "3", "2"] and jar_in(tab) == "100"
  tab.click("Scale")
  tap(tab, upper_loader + vec2(9, 0))
  expect tab.is_visible("A machine needs some clear space, inside the brass line.")
  tap(tab, clear_floor)
  expect spares_in(tab) == ["2", "2", "2"] and jar_in(tab) == "100"
  expect warnings_in(tab) == ["needs a belt from a loader or a divider"]

  drag(tab, clear_floor, upper_loader)
  expect tab.is_visible("A belt from a scale has to go to a divider.")
  drag(tab, upper_loader, clear_floor)
  expect warnings_in(tab) == ["needs a belt to a divider"]
  drag(tab, clear_floor, upper_divider)
  expect tab.count(css(".lacking")) == 0

  wait(15s)
  expect tab.texts(css(".tag b")).count(text => text.ends_with(" g")) == 4

  tab.press("x")
  tap(tab, clear_floor)
  expect spares_in(tab) == ["2", "3", "2"] and jar_in(tab) == "100"
}

test "a loader is refused once none is spare, and Undo gives one back" {
  set_time_limit(10m)
  tab = open_page(has_gpu: false, is_paused: true)
  for at in [Pixel(630.0, 275.0), Pixel(940.0, 390.0)] {
    tab.click("Loader")
    tap(tab, at)
  }

  expect spares_in(tab) == ["0", "3", "2"] and notices_in(tab) == 0
  tab.click("Loader")
  tap(tab, Pixel(760.0, 275.0))
  expect tab.is_visible("The bakery has no more of those. Move or remove one that's in use.")
  tab.click("Undo")
  expect spares_in(tab) == ["1", "3", "2"]
}

test "a belt that's being laid is drawn, with rings around the machines that it could go to" {
  set_time_limit(10m)
  tab = open_page(is_paused: true)
  end = vec2(66, 58)
  middle = on_rail(Arc.between(upper_loader, end, layout.bend_from(:loader)), 0.8)
  tab.press("b")
  tap(tab, upper_loader)
  point_at(tab, end)
  draw(tab)
  expect kind_of(color_at(tab, middle)) == :loader
  (on_ring, on_joined_scale) = (color_at(tab, vec2(186.5, 52)), color_at(tab, vec2(94, 29)))
  expect on_ring.g > 170 and on_ring.g > on_ring.r and is_dark(on_joined_scale)
}

test "a machine that's moved during a pause takes its tray along, and the floor can be cleared" {
  set_time_limit(10m)
  tab = open_page(is_paused: true)
  works = twin_after(500ms).factory
  busy = works.layout.machines.keys()
      .first_where(id => works.layout.machines[id].kind == :scale and works.tray_in(id) is not none)
    else panic("no scale is busy")
  drag(tab, works.layout.machines[busy].at, vec2(188, 78))
  draw(tab)
  expect [vec2(0.6, 0.3), vec2(-0.6, -0.3)].any(side => color_at(tab, vec2(188, 78) + side).r > 150)

  tab.press("x")
  tap(tab, vec2(188, 78))
  for _, machine in works.layout.machines { tap(tab, machine.at) }
  tab.click("Fast")
  wait(8s)
  draw(tab)
  expect tab.count(css(".tag")) == 0 and spares_in(tab) == ["4", "6", "4"] and jar_in(tab) == "100"
  expect is_dark(color_at(tab, vec2(30, 95)))
}

// ## Undo and First layout

test "Undo brings back a divider with its belts, and leaves the clock and the figures alone" {
  set_time_limit(10m)
  tab = open_page(is_paused: true)
  tab.press("t")
  figures_before = tab.texts(css(".batch, .scoreboard dd, .beans"))
  expect tab.is_disabled("Undo")
  tab.click("Remove")
  tap(tab, lower_divider)
  expect spares_in(tab) == ["2", "3", "3"]
  expect warnings_in(tab) == ["needs a belt to a divider", "needs a belt to a divider"]

  tab.click("Undo")
  expect spares_in(tab) == ["2", "3", "2"] and warnings_in(tab) == []
  expect machines_across(tab) == first_across and tab.is_disabled("Undo")
  expect tab.texts(css(".batch, .scoreboard dd, .beans")) == figures_before

  // The keys still work, though the button that has the focus is now disabled.
  tab.press("t")
  expect jar_in(tab) == "60"

  draw(tab)
  plan = layout.starter()
  for belt in plan.belts.filter(one => one.from == 6 or one.to == 6) {
    expect is_belt_drawn(tab, plan, belt)
  }
}

test "a machine, a belt and a whole drag are a step each, and what's refused is none" {
  set_time_limit(10m)
  tab = open_page(is_paused: true)
  tab.click("Scale")
  tap(tab, upper_loader)
  expect tab.is_disabled("Undo")
  tap(tab, clear_floor)
  for _ in 0..2 { drag(tab, clear_floor, upper_divider) }
  expect tab.is_visible("There's a belt there already.")
  tab.click("Move")
  put_down(tab, clear_floor)
  for x in [128, 130, 132] { slide(tab, vec2(F32(x), 55)) }
  lift(tab)
  expect machines_across(tab) == first_across + [660]

  // The belt's rail is far brighter than the glow that the trays cast on the floor there.
  on_belt = on_rail(Arc.between(clear_floor, upper_divider, layout.bend_from(:scale)), 0.5)
  for has_belt in [true, false] {
    tab.press("meta+z")
    expect machines_across(tab) == first_across + [630]
    draw(tab)
    expect (color_at(tab, on_belt).g > 120) == has_belt
  }

  tab.click("Undo")
  expect machines_across(tab) == first_across and tab.is_disabled("Undo")
}

test "Undo lets go of a half-laid belt, and the world runs on" {
  set_time_limit(10m)
  tab = open_page()
  tab.press("s")
  for _ in 0..2 { tap(tab, clear_floor) }
  tab.press("ctrl+z")
  expect spares_in(tab) == ["2", "3", "2"]
  tap(tab, upper_divider)
  expect tab.is_disabled("Undo") and notices_in(tab) == 0
  draw(tab)
  wait(2s)
  expect heading_in(tab) == "Batch 1 · Well stirred · 1:43"
}

test "in the middle of a drag by the mouse or the keys, Undo takes back just that drag" {
  set_time_limit(10m)
  tab = open_page(is_paused: true)
  drag(tab, upper_loader, vec2(74, 41))
  moved = [370] + first_across[1..]
  put_down(tab, lower_loader)
  slide(tab, vec2(80, 68))
  expect machines_across(tab)[1] == 400
  tab.press("ctrl+z")
  slide(tab, vec2(84, 68))
  lift(tab)
  expect machines_across(tab) == moved

  point_at(tab, lower_loader)
  tab.key_down("shift")
  for _ in 0..2 { tab.press("right") }
  expect machines_across(tab)[1] == 380
  tab.press("ctrl+z")
  tab.key_up("shift")
  expect machines_across(tab) == moved

  tab.press("ctrl+shift+z")
  expect machines_across(tab) == moved
  tab.press("ctrl+z")
  expect machines_across(tab) == first_across
}

test "First layout is one step, lets go of a half-laid belt, and does nothing to the first layout" {
  set_time_limit(10m)
  tab = open_page(is_paused: true)
  figures_before = tab.texts(css(".batch, .scoreboard dd"))
  tab.click("First layout")
  expect tab.is_disabled("Undo")

  drag(tab, upper_loader, vec2(74, 41))
  tab.press("s")
  for _ in 0..2 { tap(tab, clear_floor) }
  tab.click("First layout")
  expect machines_across(tab) == first_across and warnings_in(tab) == []
  tap(tab, upper_divider)
  expect notices_in(tab) == 0

  tab.click("Undo")
  expect machines_across(tab) == [370] + first_across[1..] + [630]
  expect tab.texts(css(".batch, .scoreboard dd")) == figures_before
}
