test "each cake that leaves is shown leaving once, in a river if it's plain and else on the garland" {
  set_time_limit(120s)
  var shown = World(), times_shown = List.filled(cakes_in_batch, 0)
  while not shown.factory.is_finished() {
    shown.step()
    for pour in shown.rivers.pours {
      if pour.age > 0.02 { continue }
      for cake in pour.plate.first..pour.plate.first + pour.plate.count {
        expect not shown.factory.traffic.batch.hiding[cake]
        times_shown[cake] += 1
      }
    }
  }

  for lantern in shown.garland.lanterns {
    expect shown.factory.traffic.batch.hiding[lantern.cake]
    times_shown[lantern.cake] += 1
  }

  expect times_shown.all(times => times == 1)
}

test "after a batch the platter is filled again, and the next one starts with a bare garland" {
  set_time_limit(120s)
  var shown = World()
  while not shown.factory.is_finished() { shown.step() }
  took = shown.factory.now
  for _ in 0..5 * ticks_per_second { shown.step() }
  expect shown.batch_ticks == took and shown.best_ticks == took
  expect shown.cakes_on_platter() == 0 and shown.garland.lanterns.size == 100

  for _ in 0..7 * ticks_per_second { shown.step() }
  expect shown.batch_number == 2 and shown.garland.lanterns.is_empty()
  expect shown.cakes_on_platter() > 97_000 and shown.batch_ticks <= ticks_per_second

  while not shown.factory.is_finished() { shown.step() }
  shown.step()
  expect shown.batch_ticks != took and shown.best_ticks == min(took, shown.batch_ticks)
}
