// What a player does to the page.
import test_tabs { BrowserTab, becomes_true, css, open_blank_tab, wait }
import ./places { Place }

// It's half a second after the page has opened. `kept` has each key and text that the browser has
// from an earlier visit. A GPU slows each step, and draws only during `draw`.
pub fn open_page(
  size: (Int, Int) = (1010, 644),
  has_touch_screen: Bool = false,
  has_gpu: Bool = true,
  is_paused: Bool = false,
  browser: Str = "tab",
  kept: [(Str, Str)] = [],
) -> BrowserTab {
  tab = open_blank_tab(browser: browser)
  if has_touch_screen { tab.add_touch_screen() }
  if has_gpu {
    tab.add_gpu()
    tab.set_gpu_drawing(false)
  }

  tab.resize(size.0, size.1)
  tab.set_frame_rate(4)
  for (key, text) in kept { tab.store(:local, key, text) }
  tab.visit("/")
  wait(500ms)
  if is_paused { tab.press("p") }
  tab
}

pub type Pointer = mouse | finger

pub fn point_at(tab: BrowserTab, at: any Place) {
  (element, pixel) = at.aim(tab)
  tab.point_at(element, pixel.x, pixel.y)
}

pub fn put_down(tab: BrowserTab, at: any Place, by: Pointer = :mouse, finger: Int = 1) {
  if by == :mouse {
    point_at(tab, at)
    tab.pointer_down()
  } else {
    (element, pixel) = at.aim(tab)
    tab.finger_down(element, pixel.x, pixel.y, finger: finger)
  }
}

pub fn slide(tab: BrowserTab, to: any Place, by: Pointer = :mouse, finger: Int = 1) {
  if by == :mouse {
    point_at(tab, to)
  } else {
    (element, pixel) = to.aim(tab)
    tab.finger_move(element, pixel.x, pixel.y, finger: finger)
  }
}

pub fn lift(tab: BrowserTab, by: Pointer = :mouse, finger: Int = 1) {
  if by == :mouse { tab.pointer_up() } else { tab.finger_up(finger: finger) }
}

pub fn tap(tab: BrowserTab, at: any Place, by: Pointer = :mouse) {
  put_down(tab, at, by: by)
  lift(tab, by: by)
}

pub fn drag(tab: BrowserTab, from: any Place, to: any Place, by: Pointer = :mouse) {
  put_down(tab, from, by: by)
  slide(tab, to, by: by)
  lift(tab, by: by)
}

pub fn open_again(tab: BrowserTab) {
  tab.reload()
  wait(500ms)
}

pub fn choose(tab: BrowserTab, title: Str) {
  tab.click("Orders")
  tab.click(title)
}

// Hurries the festival on to its finale.
pub fn finish_batch(tab: BrowserTab, beans: Int = 100) {
  tab.click("Fast")
  expect becomes_true(3m, () => tab.is_visible("All {beans} beans are found"))
  wait(250ms)
}

pub fn wait_for_clues(tab: BrowserTab, count: Int) {
  expect becomes_true(2m, () => tab.count(css(".trail li")) == count)
}

pub fn wait_for_result(tab: BrowserTab) {
  expect becomes_true(3m, () => tab.count(css(".result")) == 1)
}

pub fn run_fast(tab: BrowserTab) {
  tab.click("Start")
  tab.click("Fast")
  wait_for_result(tab)
}
