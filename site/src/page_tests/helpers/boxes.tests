// Where things are in the window.
import shading { Vec2, vec2 }
import test_tabs { BoundingBox, BrowserTab, css }
import ./places { Pixel, pixel_of }

pub fn is_within(box: BoundingBox, frame: BoundingBox) -> Bool {
  frame.x <= box.x
    and box.x + box.width <= frame.x + frame.width
    and frame.y <= box.y
    and box.y + box.height <= frame.y + frame.height
}

pub fn middle_of(box: BoundingBox) -> Pixel {
  Pixel(box.x + box.width / 2.0, box.y + box.height / 2.0)
}

// Where the courtyard's corner is in the window, and how many pixels there are to a unit.
pub data View { corner: Pixel, scale: F64 }

// It goes by the tags of the festival's first layout. The upper loader's is at (72, 49.2), and the
// far scale's is 106 units to the right of that.
pub fn view_in(tab: BrowserTab) -> View {
  tags = tab.bounding_boxes(css(".tag:not(.sum)")).map(middle_of)
  scale = (tags[3].x - tags[0].x) / 106.0
  View { corner: Pixel(tags[0].x - 72.0 * scale, tags[0].y - 49.2 * scale), scale }
}

pub fn View.pixel_of(self, spot: Vec2) -> Pixel {
  Pixel(@corner.x + F64(spot.x) * @scale, @corner.y + F64(spot.y) * @scale)
}

pub fn View.spot_under(self, pixel: Pixel) -> Vec2 {
  vec2(F32((pixel.x - @corner.x) / @scale), F32((pixel.y - @corner.y) / @scale))
}

pub fn View.box_of(self, top_left: Vec2, bottom_right: Vec2) -> BoundingBox {
  (from, to) = (@pixel_of(top_left), @pixel_of(bottom_right))
  BoundingBox { x: from.x, y: from.y, width: to.x - from.x, height: to.y - from.y }
}

pub fn window_of(tab: BrowserTab) -> BoundingBox { tab.bounding_box(css("canvas")) }

pub fn expect_whole_and_apart(tab: BrowserTab, selector: Str) {
  (window, boxes) = (window_of(tab), tab.bounding_boxes(css(selector)))
  for k, box in boxes {
    expect is_within(box, window)
    expect boxes[..k].filter(other => other.overlaps(box)) == []
  }
}

pub fn expect_board_buttons_in_sight(tab: BrowserTab) {
  expect_whole_and_apart(tab, ".board")
  for label in ["The festival", "Close"] {
    expect is_within(tab.bounding_box(label), tab.bounding_box(css(".board")))
  }
}
