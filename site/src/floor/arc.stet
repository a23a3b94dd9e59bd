// A part of a circle, which is the shape of every belt.
import shading { Vec2, clamp, direction, vec2 }

// It sets out from `start` along `heading`, and turns clockwise by `turn` radians on the way.
pub data Arc { start: Vec2, heading: Vec2, length: F32, turn: F32 }

// The two ends have to differ, and `turn` can't be zero.
pub fn Arc.between(start: Vec2, end: Vec2, turn: F32) -> Arc {
  (chord, half) = (end - start, turn / 2)
  heading = chord.normalize_or_zero().rotate(direction(-half))
  Arc { start, heading, length: chord.length() * half / half.sin(), turn }
}

pub fn Arc.heading_at(self, along: F32) -> Vec2 {
  @heading.rotate(direction(@turn * along / @length))
}

pub fn Arc.point_at(self, along: F32) -> Vec2 {
  @start + (@heading - @heading_at(along)).perpendicular() * (@length / @turn)
}

// How far along the arc a point is (x), and how far outside its circle (y).
pub fn Arc.locate(self, point: Vec2) -> Vec2 {
  (radius, forward) = (@length / @turn, @heading_at(@length / 2))
  offset = point - (@start + @heading.perpendicular() * radius)
  from_middle = offset.dot(forward).atan2(-offset.dot(forward.perpendicular()))
  vec2(@length / 2 + from_middle * radius, offset.length() - radius)
}

pub fn Arc.distance_to(self, point: Vec2) -> F32 {
  (point - @point_at(clamp(@locate(point).x, 0, @length))).length()
}

test "a half circle to the right goes over the top, and ends where it should" {
  arc = Arc.between(vec2(0, 0), vec2(20, 0), 3.14159)
  expect (arc.length - 31.416).abs() < 0.01
  expect (arc.point_at(arc.length / 2) - vec2(10, -10)).length() < 0.01
  expect (arc.point_at(arc.length) - vec2(20, 0)).length() < 0.01
  expect (arc.distance_to(vec2(10, -13)) - 3).abs() < 0.01
  expect (arc.distance_to(vec2(20, 4)) - 4).abs() < 0.01
}
