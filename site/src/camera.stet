// Which part of the courtyard the window shows. The courtyard is measured in its own units, with y
// running down, and the window in CSS pixels.
import shading { Camera2d, Vec2, vec2 }
import extra/gestures { Motion, Placement }

// It reaches down to the crowns of the crowd's last row.
pub const courtyard_width = 202.0
pub const courtyard_height = 114.0

// The toolbar and its hint cover this many pixels at the bottom of the window.
pub const toolbar_height = 74.0

// A window this wide has room for the whole courtyard, whatever its shape.
const ample_width = 1010.0

// This is near enough for one cake on the platter to be 18 pixels across.
const most_pixels_per_unit = 120.0

// A point that's being led is kept this many pixels inside the window.
const leading_margin = 20.0

// `is_moved` says that the player has zoomed or panned since the view was last reset.
pub type Camera {
  pub readonly width: F64 = 1.0,
  height: F64 = 1.0,
  placement: Placement = Placement {},
  is_moved: Bool = false,
}

pub fn Camera.new(width: F64, height: F64) -> Camera {
  var camera = Camera { width: max(width, 1.0), height: max(height, 1.0) }
  camera.reset()
  camera
}

pub fn Camera.has_size(self, width: F64, height: F64) -> Bool {
  @width == max(width, 1.0) and @height == max(height, 1.0)
}

// A view that the player has chosen keeps its middle and its zoom. Any other is fitted afresh.
pub fn Camera.resize(edit self, width: F64, height: F64) {
  fitted = Camera(width, height)
  if not @is_moved {
    self = fitted
    return
  }

  (dx, dy) = ((fitted.width - @width) / 2.0, (fitted.height - @height) / 2.0)
  (@width, @height) = (fitted.width, fitted.height)
  @follow(Motion { x: @width / 2.0, y: @height / 2.0, dx, dy })
}

fn Camera.scale_to_fit(self) -> F64 {
  min(@width / courtyard_width, max(@height - toolbar_height, 1.0) / courtyard_height)
}

// It shows the whole courtyard. In a narrow upright window that would make the trays specks, so
// there it shows just the machines' floor.
pub fn Camera.reset(edit self) {
  (scale, middle) = if @height > @width and @width < ample_width {
    (@width / 140.0, 129.0)
  } else {
    (@scale_to_fit(), courtyard_width / 2.0)
  }

  x = @width / 2.0 - middle * scale
  @placement = Placement {
    x,
    y: (@height - toolbar_height - courtyard_height * scale) / 2.0,
    scale,
  }

  @is_moved = false
}

// The middle of the window stays over the courtyard, so that it can't be lost.
pub fn Camera.follow(edit self, motion: Motion) {
  (least, before) = (@scale_to_fit(), @placement)
  @placement.follow(motion, min_scale: least, max_scale: max(least, most_pixels_per_unit))
  (x, y, scale) = (@width / 2.0, @height / 2.0, @placement.scale)
  @placement.x = @placement.x.clamp(x - courtyard_width * scale, x)
  @placement.y = @placement.y.clamp(y - courtyard_height * scale, y)

  // A motion that goes nowhere, or that a limit has stopped, may still round differently.
  shift = (@placement.x - before.x).abs() + (@placement.y - before.y).abs()
  if scale != before.scale or shift > 0.001 { @is_moved = true }
}

pub fn Camera.zoom_about(edit self, point: Vec2, scale: F64) {
  (x, y) = @pixel_of(point)
  @follow(Motion { x, y, scale })
}

// Moves a point by some pixels, though not out of the courtyard, and pans to keep it in sight.
pub fn Camera.lead(edit self, from: Vec2, dx: F64, dy: F64) -> Vec2 {
  moved = from + vec2(F32(dx), F32(dy)) / F32(@placement.scale)
  to = moved.max(Vec2.zero()).min(vec2(courtyard_width, courtyard_height))
  (x, y) = @pixel_of(to)
  seen_x = max(min(x, @width - leading_margin), leading_margin)
  seen_y = max(min(y, @height - toolbar_height - leading_margin), leading_margin)
  @follow(Motion { x: seen_x, y: seen_y, dx: seen_x - x, dy: seen_y - y })
  to
}

pub fn Camera.middle(self) -> Vec2 { @point_under(@width / 2.0, @height / 2.0) }

pub fn Camera.point_under(self, x: F64, y: F64) -> Vec2 {
  (across, down) = @placement.point_under(x, y)
  vec2(F32(across), F32(down))
}

pub fn Camera.pixel_of(self, point: Vec2) -> (F64, F64) {
  (@placement.x + F64(point.x) * @placement.scale, @placement.y + F64(point.y) * @placement.scale)
}

pub fn Camera.shows(self, point: Vec2) -> Bool {
  (x, y) = @pixel_of(point)
  0.0 <= x <= @width and 0.0 <= y <= @height
}

pub fn Camera.view(self) -> Camera2d {
  top_left = @point_under(0.0, 0.0)
  Camera2d { top_left, size: @point_under(@width, @height) - top_left }
}

test "at first a wide window shows the whole courtyard, unstretched" {
  view = Camera(1600.0, 700.0).view()
  expect view.top_left.x <= 0 and view.top_left.y <= 0.01
  expect view.top_left.x + view.size.x >= 202 and view.top_left.y + view.size.y >= 114
  expect (view.size.x / view.size.y - 1600 / 700.0).abs() < 0.001
}

test "zooming keeps the place under the pointer, and dragging can't lose the courtyard" {
  var camera = Camera(1010.0, 644.0)
  camera.follow(Motion { x: 150.0, y: 250.0, scale: 4.0 })
  expect camera.point_under(150.0, 250.0) == vec2(30, 50)
  expect camera.pixel_of(vec2(31, 50)) == (170.0, 250.0)

  camera.follow(Motion { x: 0.0, y: 0.0, dx: 90_000.0, dy: -90_000.0 })
  expect camera.point_under(505.0, 322.0) == vec2(0, 114)
}

test "a point can be led to any corner of the courtyard, at any zoom, and is always in sight" {
  (width, height) = each((1010.0, 584.0), (390.0, 780.0))
  (dx, dy) = (each(-10.0, 10.0), each(-10.0, 10.0))
  var camera = Camera(width, height), point = camera.middle()
  camera.zoom_about(point, each(0.5, 1.0, 8.0))
  for _ in 0..600 {
    point = camera.lead(point, dx, dy)
    (x, y) = camera.pixel_of(point)
    expect 19.0 < x < width - 19.0 and 19.0 < y < height - toolbar_height - 19.0
  }

  expect point == vec2(if dx > 0.0 { 202 } else { 0 }, if dy > 0.0 { 114 } else { 0 })
}

type Side = Int where 320 <= it <= 3000

test "a view that has been zoomed or panned keeps its middle, and its zoom as far as it may" (
  sizes: [(Side, Side); 4],
) {
  var camera = Camera(F64(sizes[0].0), F64(sizes[0].1))
  camera.follow(Motion {
    x: 100.0,
    y: 200.0,
    dx: each(30.0, -9000.0),
    scale: each(1.0, 1.3, 900.0),
  })

  for (width, height) in sizes[1..] {
    (middle, scale) = (camera.middle(), camera.placement.scale)
    camera.resize(F64(width), F64(height))
    expect (camera.middle() - middle).length() < 0.001
    expect camera.placement.scale == max(scale, min(F64(width) / 202.0, F64(height - 74) / 114.0))
  }
}

test "a view that's untouched, or has been reset, is fitted afresh" (width: Side, height: Side) {
  var camera = Camera(1010.0, 584.0)
  if each(true, false) {
    camera.zoom_about(vec2(30, 50), 2.0)
    camera.reset()
  }

  // Neither of these moves the view.
  _ = camera.lead(vec2(33.3, 50.1), 10.0, 0.0)
  camera.zoom_about(vec2(33.3, 50.1), 0.8)
  camera.resize(F64(width), F64(height))
  expect camera == Camera(F64(width), F64(height))
}
