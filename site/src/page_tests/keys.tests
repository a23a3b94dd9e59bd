// Playing by the keys.
import shading { Vec2, vec2 }
import test_tabs { BrowserTab, css, wait }
import ../input/requests
import ./helpers/boxes { middle_of, view_in }
import ./helpers/colors { draw, has_lens_at }
import ./helpers/places { Pixel, clear_floor, lower_divider, upper_divider, upper_loader }
import ./helpers/player { drag, lift, open_page, point_at, put_down, tap, wait_for_result }
import ./helpers/readings {
  first_across, is_on, jar_in, machines_across, notices_in, result_in, shares_in, spares_in,
}

with test_tabs

// ## The buttons' keys

test "holding down T tosses one handful, and not the whole jar" {
  set_time_limit(10m)
  tab = open_page(has_gpu: false)
  tab.key_down("t")
  for _ in 0..4 { tab.key_repeat("t") }
  tab.key_up("t")
  expect jar_in(tab) == "80"
}

test "a button's key acts once, however long it's held" {
  set_time_limit(10m)
  tab = open_page()

  // These give Undo more than one step to take back.
  tab.press("x")
  for at in [upper_divider, lower_divider] { tap(tab, at) }
  for command in requests.commands {
    if command.id is :steer(_) | :drag(_) | :zoom_in | :zoom_out { continue }
    if command.keys == "" { continue }
    held = command.keys.replace("mod", "ctrl").split('+').list()
    for key in held { tab.key_down(key) }
    once = tab.screen()
    tab.key_repeat(held[held.size - 1])
    expect tab.screen() == once
    for key in held { tab.key_up(key) }

    // The board would keep the other keys from the page.
    if command.id == :orders { tab.click("Close") }
  }
}

// ## The crosshair

// The crosshair starts in the middle of the window, and each press moves it two units.
const first_aim = vec2(101, 64.4)

fn crosshair_in(tab: BrowserTab) -> Pixel { middle_of(tab.bounding_box(css(".crosshair"))) }

fn steer(tab: BrowserTab, edit aim: Vec2, to: Vec2) {
  while (to - aim).abs().x > 1 {
    tab.press(if to.x > aim.x { "right" } else { "left" })
    aim.x += if to.x > aim.x { 2 } else { -2 }
  }

  while (to - aim).abs().y > 1 {
    tab.press(if to.y > aim.y { "down" } else { "up" })
    aim.y += if to.y > aim.y { 2 } else { -2 }
  }
}

type Deed = pick(key: Text) | tap(Vec2) | drag(from: Vec2, to: Vec2)

fn by_mouse(tab: BrowserTab, deed: Deed) {
  match deed {
    :pick(key) => tab.press(key)
    :tap(at) => tap(tab, at)
    :drag(from, to) => drag(tab, from, to)
  }
}

fn by_keys(tab: BrowserTab, edit aim: Vec2, deed: Deed) {
  match deed {
    :pick(key) => tab.press(key)
    :tap(at) => {
      steer(tab, edit aim, at)
      tab.press("enter")
    }
    :drag(from, to) => {
      steer(tab, edit aim, from)
      tab.key_down("shift")
      steer(tab, edit aim, to)
      tab.key_up("shift")
    }
  }
}

test "a scale can be set down with the keys alone" {
  set_time_limit(10m)
  tab = open_page()
  tab.press("s")
  for _ in 0..12 { tab.press("right") }
  tab.press("enter")
  expect machines_across(tab) == first_across + [625]
}

test "each tool does the same by the keys as by the mouse" {
  set_time_limit(10m)
  (scale, moved, divider) = (vec2(125, 54.4), vec2(129, 54.4), vec2(149, 36.4))
  deeds: List<Deed> = [
    :pick("s"),
    :tap(vec2(107, 62.4)),  // There's no room here.
    :tap(scale),
    :drag(scale, divider),
    :tap(divider),
    :tap(scale),
    :pick("escape"),
    :drag(scale, moved),
    :pick("x"),
    :tap(vec2(85, 36.4)),  // A belt.
    :tap(vec2(73, 36.4)),  // A loader.
    :tap(vec2(51, 48.4)),  // The platter.
    :pick("escape"),
    :tap(vec2(65, 6.4)),  // A lantern.
  ]

  var seen = List<(Text, List<Int>)>()
  mouse = open_page(is_paused: true)
  for deed in deeds {
    by_mouse(mouse, deed)
    seen.push((mouse.screen(), machines_across(mouse)))
  }

  expect spares_in(mouse) == ["3", "2", "2"]
    and jar_in(mouse) == "80"
    and mouse.count(css(".trail")) == 1
  mouse.close()

  keys = open_page(is_paused: true, browser: "one with nothing kept")
  var aim = first_aim
  for k, deed in deeds {
    by_keys(keys, edit aim, deed)
    expect (keys.screen(), machines_across(keys)) == seen[k]
  }
}

test "an order can be chosen, built, run and put away by the keys alone" {
  set_time_limit(10m)
  tab = open_page()
  tab.press("o")
  while not tab.is_focused("Tea party") { tab.press("tab") }
  tab.press("enter")
  var aim = first_aim
  by_keys(tab, edit aim, :drag(vec2(151, 34.4), vec2(125, 34.4)))
  for key in ["r", "3"] { tab.press(key) }

  // However many steps a drag has, it's refused once.
  by_keys(tab, edit aim, :drag(vec2(125, 34.4), vec2(131, 34.4)))
  expect machines_across(tab) == [360, 500, 630] and notices_in(tab) == 1
  wait_for_result(tab)
  tab.press("q")
  expect result_in(tab) == [] and shares_in(tab).size == 3
  for key in ["r", "q"] { tab.press(key) }
  expect tab.is_visible("Start") and shares_in(tab) == []
}

test "the mouse and the keys never drag a machine at once" {
  set_time_limit(10m)
  tab = open_page(is_paused: true)
  put_down(tab, upper_loader)
  tab.press("shift+right")
  expect tab.count(css(".crosshair")) == 0 and machines_across(tab) == first_across
  lift(tab)

  // The crosshair starts where the mouse is, and lets go when the mouse moves.
  tab.key_down("shift")
  tab.press("right")
  expect tab.count(css(".crosshair")) == 1 and machines_across(tab)[0] == 370
  point_at(tab, clear_floor)
  expect tab.count(css(".crosshair")) == 0
  tab.press("right")
  tab.key_up("shift")
  expect machines_across(tab) == [370] + first_across[1..]
}

// ## The crosshair and the view

test "the keys zoom in on the crosshair, pan at the window's edge, and move the lens" {
  set_time_limit(10m)
  tab = open_page()
  tab.click("Pause")
  var aim = first_aim
  steer(tab, edit aim, vec2(31, 40.4))
  expect crosshair_in(tab) == Pixel(155.0, 202.0)
  draw(tab)
  expect has_lens_at(tab, aim)

  // Enter goes to the platter, and not to the button that was last used.
  tab.press("enter")
  expect jar_in(tab) == "80" and is_on(tab, "Pause")

  tab.press("=")
  expect machines_across(tab)[0] == 411 and crosshair_in(tab) == Pixel(155.0, 202.0)
  tab.press("-")
  expect machines_across(tab) == first_across

  tab.key_down("left")
  for _ in 0..20 { tab.key_repeat("left") }
  tab.key_up("left")
  expect crosshair_in(tab) == Pixel(20.0, 202.0) and machines_across(tab)[0] == 380
}

test "Enter tosses no beans once resetting the view has left the crosshair off a phone's screen" {
  set_time_limit(10m)
  tab = open_page()
  tab.resize(390, 780)
  wait(500ms)
  for _ in 0..28 { tab.press("left") }
  expect tab.count(css(".crosshair")) == 1
  tab.press("0")
  tab.press("enter")
  expect jar_in(tab) == "100" and tab.count(css(".crosshair")) == 0
}

type Glance = press(key: Text) | wheel(F64) | resize(width: Int, height: Int)

test "however the view changes, the crosshair stays just while its spot is in the window" {
  set_time_limit(10m)
  tab = open_page(is_paused: true)
  glances: List<Glance> = [
    :press("0"), :press("="), :press("-"), :wheel(-400.0), :resize(320, 568), :resize(568, 320),
  ]
  var stayed = 0, went = 0
  for arrow in ["left", "right", "up", "down"] {
    for glance in glances {
      var size = (390, 480)
      tab.resize(size.0, size.1)
      wait(250ms)
      tab.press("0")
      point_at(tab, vec2(39, 40))
      for _ in 0..24 { tab.press(arrow) }
      spot = view_in(tab).spot_under(crosshair_in(tab))

      match glance {
        :press(key) => tab.press(key)
        :wheel(by) => tab.scroll_by(css("canvas"), 0.0, by)
        :resize(width, height) => {
          size = (width, height)
          tab.resize(width, height)
          wait(250ms)
        }
      }

      is_shown = tab.count(css(".crosshair")) == 1
      Pixel { x, y } = if is_shown { crosshair_in(tab) } else { view_in(tab).pixel_of(spot) }
      is_in_window = 0.0 <= x <= F64(size.0) and 0.0 <= y <= F64(size.1)
      if is_shown {
        expect is_in_window
        stayed += 1
      } else {
        // The wheel belongs to the mouse, which puts the crosshair away when it moves.
        expect not is_in_window or glance is :wheel(_)
        went += 1
      }
    }
  }

  expect stayed > 8 and went > 2
}

test "a crosshair that goes out of sight lets go of the machine that it was dragging" {
  set_time_limit(10m)
  tab = open_page(is_paused: true)
  point_at(tab, upper_loader)
  tab.key_down("shift")
  for _ in 0..10 { tab.press("left") }
  tab.resize(390, 780)
  wait(250ms)
  expect tab.count(css(".crosshair")) == 0

  before = machines_across(tab)
  tab.press("right")
  expect tab.count(css(".crosshair")) == 1 and machines_across(tab) == before
}
