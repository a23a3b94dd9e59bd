// What the page says, over the canvas.
import test_tabs { BrowserTab, css }
import ../../rules/orders { Medal }

fn only_text_in(tab: BrowserTab, selector: Str) -> Text {
  texts = tab.texts(css(selector))
  expect texts.size == 1
  texts[0]
}

pub fn heading_in(tab: BrowserTab) -> Text { only_text_in(tab, ".batch") }

// The lucky cakes, the cleared ones, the weighings and the subtractions.
pub fn figures_in(tab: BrowserTab) -> List<Text> { tab.texts(css(".scoreboard dd")) }

pub fn jar_in(tab: BrowserTab) -> Text { only_text_in(tab, ".beans") }

// How many loaders, scales and dividers are spare.
pub fn spares_in(tab: BrowserTab) -> List<Text> { tab.texts(css(".spare:not(.beans)")) }

pub fn warnings_in(tab: BrowserTab) -> List<Text> { tab.texts(css(".lacking b")) }

pub fn notices_in(tab: BrowserTab) -> Int { tab.count(css(".toast")) }

// The pixel across the window at which each machine stands, going by its tag.
pub fn machines_across(tab: BrowserTab) -> List<Int> {
  tab.bounding_boxes(css(".tag:not(.sum)"))
    .map(box => (box.x + box.width / 2.0).round().to_int_clamped())
}

// That's what it gives for the first layouts of the festival and of an order, with the view reset.
pub const first_across: List<Int> = [360, 360, 500, 890, 540, 760, 760]
pub const order_across: List<Int> = [360, 500, 760]

// The time on the clock, and the lucky cakes, the cleared ones and the weighings.
pub fn score_in(tab: BrowserTab) -> List<Text> {
  [heading_in(tab).split_text(" · ").list()[2]] + figures_in(tab)[..3]
}

pub fn result_in(tab: BrowserTab) -> List<Text> { tab.texts(css(".result :is(h2, p)")) }

// The second line of the result, for Tea party's first layout.
pub const tea_party_effort = "5,000 cakes took 74 weighings, and 2:02 on the clock."

// The medal that's shown in each of these elements, or "" where there's none.
pub fn medals_in(tab: BrowserTab, selector: Str) -> List<Text> {
  List.filled_by(tab.count(css(selector)), k => {
    Medal.all
      .filter(won => tab.count(css("{selector}:nth-child({k + 1}) svg.medal.{won.name}")) == 1)
      .map(won => Text(won.name))
      .join(" ")
  })
}

pub fn coins_in(tab: BrowserTab) -> Text { only_text_in(tab, ".coins") }

// Each order's row, with its cells joined by bars.
pub fn board_in(tab: BrowserTab) -> List<Text> {
  tab.click("Orders")
  cells = tab.texts(css(".board tbody :is(th, td)"))
  tab.click("Close")
  cells.chunks(9).map(row => row.join("|"))
}

pub fn shares_in(tab: BrowserTab) -> List<Text> {
  tab.texts(css(".tag b")).filter(text => text.ends_with("%"))
}

pub fn is_on(tab: BrowserTab, button: Str) -> Bool {
  tab.attribute(button, "aria-pressed") == "true"
}
