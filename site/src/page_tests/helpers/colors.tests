// What the canvas shows, and where to look for it.
import shading { Vec2, direction, vec2 }
import test_tabs { BrowserTab, TestColor, css, wait }
import ../../floor/arc { Arc }
import ../../floor/layout { Belt, Kind, Layout }
import ../../scene/crowd { Guest }
import ../../scene/platter { Platter }
import ../../world { World }
import ./places { pixel_of }

pub fn draw(tab: BrowserTab) {
  tab.set_gpu_drawing(true)
  wait(500ms)
  tab.set_gpu_drawing(false)

  // A shader warns here if it meets a NaN.
  expect tab.browser_messages() == []
}

// A world that has taken the same steps as the page's, and so says where things should be drawn.
pub fn twin_after(time: Duration) -> World {
  var twin = world.under_way()
  for _ in 0..time.ms() * 60 / 1000 { twin.step() }
  twin
}

pub fn dish_in(twin: World) -> Platter {
  waiting = i32(twin.cakes_on_platter())
  Platter { waiting, lens: platter.lens_for(waiting, none, twin.time()) }
}

pub fn color_at(tab: BrowserTab, at: Vec2) -> TestColor {
  pixel = pixel_of(at)
  tab.color_at(css("canvas"), pixel.x, pixel.y)
}

pub fn is_dark(color: TestColor) -> Bool { max(color.r, color.g) < 80 and color.b < 110 }

pub fn is_golden(color: TestColor) -> Bool {
  color.r > 230 and color.g > 170 and color.b < color.g - 30
}

pub fn is_green(color: TestColor) -> Bool { color.g > color.r + 40 and color.g > color.b + 40 }

// How many of 24 points on a circle have this kind of color.
pub fn count_around(
  tab: BrowserTab,
  middle: Vec2,
  radius: F32,
  is_wanted: fn(TestColor) -> Bool,
) -> Int {
  List
    .filled_by(24, k => middle + direction(F32(k) * 0.2618) * radius)
    .count(at => is_wanted(color_at(tab, at)))
}

// Whether the lens's rim is all around this spot.
pub fn has_lens_at(tab: BrowserTab, middle: Vec2) -> Bool {
  count_around(tab, middle, 6.5, color => color.r > 100 and color.r > color.b + 40) == 24
}

// Each kind of machine, and each belt that leaves one, has its own color.
pub fn kind_of(color: TestColor) -> Kind? {
  if color.g > color.r + 15 and color.g >= color.b { return :loader }
  if color.r > color.b + 15 and color.g > color.b { return :scale }
  if color.r > color.g + 15 and color.b > color.g { return :divider }
  none
}

pub fn on_rail(arc: Arc, share: F32) -> Vec2 {
  arc.point_at(arc.length * share) + arc.heading_at(arc.length * share).perpendicular() * 2
}

// A tray may be in the way at some of the points that are tried.
pub fn is_belt_drawn(tab: BrowserTab, plan: Layout, belt: Belt) -> Bool {
  arc = plan.arc_of(belt)
  seen = List.filled_by(9, k => kind_of(color_at(tab, on_rail(arc, F32(k + 3) / 14))))
  seen.has(plan.machines[belt.from].kind)
}

// The seeds of the guests in the window who are seen to have crowns.
pub fn crowned_in(tab: BrowserTab, guests: [Guest]) -> List<i32> {
  guests
    .filter(guest => 0 < guest.at.x < 202 and color_at(tab, guest.at + vec2(0, -0.9)).r > 200)
    .map(guest => guest.seed)
}
