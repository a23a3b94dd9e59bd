// What the page says, over the canvas.
import test_tabs { BrowserTab, css }

fn only_text_in(tab: BrowserTab, selector: Str) -> Text {
  texts = tab.texts(css(selector))
  expect texts.size == 1
  texts[0]
}

pub fn heading_in(tab: BrowserTab) -> Text { only_text_in(tab, ".batch") }

// The lucky cakes, the cleared ones, the weighings and the subtractions.
pub fn figures_in(tab: BrowserTab) -> List<Text> { tab.texts(css(".scoreboard dd")) }

pub fn jar_in(tab: BrowserTab) -> Text { only_text_in(tab, ".beans") }
