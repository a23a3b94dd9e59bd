import ../floor/layout { bottom_right, top_left }

test "no cake vanishes in midstream, wherever its scale stands" {
  at = vec2(each(top_left.x, bottom_right.x), each(top_left.y, bottom_right.y))
  tray = Group { from: 500, to: 500 + each(1, 1024) }
  var plan = Layout(), cream_rivers = Rivers()
  course = course_from(plan.place(:scale, at), plan)
  cream_rivers.pour(
    tray,
    Plate { first: 500, count: i32(tray.size()), at, radius: 3, trips: 0, total: 100_000 },
    course,
  )

  var last_seen = copy cream_rivers.pours[0], is_seen = List.filled(tray.size(), false)
  for tick in 0..60 * ticks_per_second {
    cream_rivers.step(plan)
    last_seen = cream_rivers.pours.first() else break
    if tick % ticks_per_second != 0 { continue }
    for number, edit seen in is_seen {
      cake = last_seen.afloat(i32(number))
      if cake.radius > 0.3 and cake.at.x > 0 { seen = true }
    }
  }

  expect cream_rivers.pours.is_empty() and is_seen.all(seen => seen)
  for number in 0..last_seen.plate.count { expect last_seen.afloat(number).at.x < river_end }
}
