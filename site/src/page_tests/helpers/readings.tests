// What the page says, over the canvas.
import test_tabs { BrowserTab, css }

fn only_text_in(tab: BrowserTab, selector: Str) -> Text {
  texts = tab.texts(css(selector))
  expect texts.size == 1
  texts[0]
}

pub fn heading_in(tab: BrowserTab) -> Text { only_text_in(tab, ".batch") }

// The lucky cakes, the cleared ones, the weighings and the subtractions.
pub fn figures_in(tab: BrowserTab) -> List<Text> { tab.texts(css(".scoreboard dd")) }

pub fn jar_in(tab: BrowserTab) -> Text { only_text_in(tab, ".beans") }

// How many loaders, scales and dividers are spare.
pub fn spares_in(tab: BrowserTab) -> List<Text> { tab.texts(css(".spare:not(.beans)")) }

pub fn warnings_in(tab: BrowserTab) -> List<Text> { tab.texts(css(".lacking b")) }

pub fn notices_in(tab: BrowserTab) -> Int { tab.count(css(".toast")) }

// The pixel across the window at which each machine stands, going by its tag.
pub fn machines_across(tab: BrowserTab) -> List<Int> {
  tab.bounding_boxes(css(".tag:not(.sum)"))
    .map(box => (box.x + box.width / 2.0).round().to_int_clamped())
}

// That's what it gives for the festival's first layout, as the page opens.
pub const first_across: List<Int> = [360, 360, 500, 890, 540, 760, 760]
