// A part of a circle, which is the shape of every belt.
import shading { Vec2, direction }

// It sets out from `start` along `heading`, and turns clockwise by `turn` radians on the way.
pub data Arc { start: Vec2, heading: Vec2, length: F32, turn: F32 }

// The two ends have to differ, and `turn` can't be zero.
pub fn Arc.between(start: Vec2, end: Vec2, turn: F32) -> Arc {
  (chord, half) = (end - start, turn / 2)
  heading = chord.normalize_or_zero().rotate(direction(-half))
  Arc { start, heading, length: chord.length() * half / half.sin(), turn }
}

pub fn Arc.heading_at(self, along: F32) -> Vec2 {
  @heading.rotate(direction(@turn * along / @length))
}

pub fn Arc.point_at(self, along: F32) -> Vec2 {
  @start + (@heading - @heading_at(along)).perpendicular() * (@length / @turn)
}

// This is good to half a unit, which is near enough for a pointer.
pub fn Arc.distance_to(self, point: Vec2) -> F32 {
  var nearest = (point - @start).length()
  for along in 1..=@length.to_int_clamped() {
    nearest = min(nearest, (point - @point_at(F32(along))).length())
  }

  nearest
}

test "a half circle to the right goes over the top, and ends where it should" {
  arc = Arc.between(shading.vec2(0, 0), shading.vec2(20, 0), 3.14159)
  expect (arc.length - 31.416).abs() < 0.01
  expect (arc.point_at(arc.length / 2) - shading.vec2(10, -10)).length() < 0.01
  expect (arc.point_at(arc.length) - shading.vec2(20, 0)).length() < 0.01
  expect (arc.distance_to(shading.vec2(10, -13)) - 3).abs() < 0.1
}
