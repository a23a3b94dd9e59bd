// Places in the courtyard, which are in its own units, and in the window, which are in pixels.
import shading { Vec2, vec2 }
import test_tabs { BrowserTab, css }
import vectors
import ./colors { twin_after }

// The page opens with the courtyard at the window's corner, and this many pixels to a unit.
pub const pixels_per_unit = 5.0

// These machines are in the first layout.
pub const upper_loader = vec2(72, 41)
pub const lower_loader = vec2(72, 68)
pub const upper_scale = vec2(100, 35)
pub const upper_divider = vec2(152, 34)
pub const lower_divider = vec2(152, 73)

// There's room here for one more.
pub const clear_floor = vec2(126, 55)

// A point of the window, from its top left.
pub data Pixel { x: F64, y: F64 }

pub fn Pixel.new(x: F64, y: F64) -> Pixel { Pixel { x, y } }

// Where a spot of the courtyard is until the view or the window changes.
pub fn pixel_of(spot: Vec2) -> Pixel {
  Pixel(F64(spot.x) * pixels_per_unit, F64(spot.y) * pixels_per_unit)
}

// Where a pointer can go. `aim` gives the element that has to be there, and the pixel within it.
pub trait Place { aim(self, tab: BrowserTab) -> (Text, Pixel) }

// A step fails if anything covers this spot of the courtyard.
pub vectors.Vec2<T: Float + Ordered> is Place {
  fn aim(self, tab: BrowserTab) -> (Text, Pixel) {
    (css("canvas"), pixel_of(vec2(F32(@x), F32(@y))))
  }
}

// A step lands on whatever is at this pixel. An open dialog counts as covering the window.
pub Pixel is Place {
  fn aim(self, tab: BrowserTab) -> (Text, Pixel) {
    if tab.count(css("dialog")) == 0 { return (css("main"), self) }
    box = tab.bounding_box(css("dialog"))
    (css("dialog"), Pixel(@x - box.x, @y - box.y))
  }
}

// A lantern that's on the garland as the page opens.
pub fn lantern_hook(number: Int) -> Vec2 { twin_after(500ms).garland.lanterns[number].hook }
