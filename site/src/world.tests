test "each cake that leaves is shown leaving once, in a river if it's plain and else on the garland" {
  set_time_limit(120s)
  var shown = World(), times_shown = List.filled(cakes_in_batch, 0)
  while not shown.factory.is_finished() {
    shown.step()
    for pour in shown.rivers.pours {
      if pour.age > 0.02 { continue }
      for cake in pour.plate.first..pour.plate.first + pour.plate.count {
        expect not shown.factory.traffic.batch.hiding[cake]
        times_shown[cake] += 1
      }
    }
  }

  for lantern in shown.garland.lanterns {
    expect shown.factory.traffic.batch.hiding[lantern.cake]
    times_shown[lantern.cake] += 1
  }

  expect times_shown.all(times => times == 1)
}
