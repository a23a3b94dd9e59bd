import ../floor/layout { Layout }

// A fingertip's worth of a machine's corners may be missed.
fn is_well_inside(body: Body, offset: Vec2) -> Bool {
  List
    .filled_by(8, k => offset + direction(F32(k) * tau / 8) * 1.3)
    .all(nearby => body.color_at(nearby, Brush { time: 0, pixel: 0.1 }).a > 0.99)
}

test "a machine is picked wherever it's painted, and not far from there" {
  body = Body { kind: each(Kind.loader, Kind.scale, Kind.divider), at: vec2(100, 50) }
  var plan = Layout()
  id = plan.place(body.kind, body.at)
  for x in -30..=30 {
    for y in -30..=30 {
      offset = vec2(F32(x), F32(y)) / 2
      picked = plan.machine_at(body.at + offset)
      if is_well_inside(body, offset) { expect picked == id }
      if body.color_at(offset * 0.8, Brush { time: 0, pixel: 0.1 }).a < 0.5 {
        expect picked is none
      }
    }
  }
}
