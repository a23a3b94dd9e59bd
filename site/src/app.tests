import shading { Vec2, vec2 }
import test_tabs { BrowserTab, TestColor, css, open_blank_tab, wait }
import ./scene/platter

with test_tabs

// The window is sized so that the courtyard starts at its corner, with five pixels to a unit.
const pixels_per_unit = 5.0

// Drawing in software is slow, so it's off except during `draw`.
fn open_bakery() -> BrowserTab {
  tab = open_blank_tab()
  tab.add_gpu()
  tab.resize(1010, 584)
  tab.set_frame_rate(4)
  tab.set_gpu_drawing(false)
  tab.visit("/")
  wait(500ms)
  tab
}

fn draw(tab: BrowserTab) {
  tab.set_gpu_drawing(true)
  wait(500ms)
  tab.set_gpu_drawing(false)
}

fn color_at(tab: BrowserTab, at: Vec2) -> TestColor {
  tab.color_at(css("canvas"), F64(at.x) * pixels_per_unit, F64(at.y) * pixels_per_unit)
}

fn is_dark(color: TestColor) -> Bool { max(color.r, color.g) < 80 and color.b < 110 }

fn is_baked(color: TestColor) -> Bool { color.r > 130 and color.r > color.g > color.b }

test "the cakes on the platter are used up from the rim inward" {
  set_time_limit(3m)
  tab = open_bakery()
  (outer, inner) = (platter.center + vec2(0, -23.5), platter.center + vec2(0, -10))
  draw(tab)
  expect is_baked(color_at(tab, outer)) and is_baked(color_at(tab, inner))
  expect is_dark(color_at(tab, vec2(188, 54)))

  wait(100s)
  draw(tab)
  expect is_dark(color_at(tab, outer)) and is_baked(color_at(tab, inner))
}

test "a browser without WebGPU is told so" {
  tab = test_tabs.open_tab("/")
  wait(100ms)
  expect tab.is_visible("This page needs a browser with WebGPU.")
}
