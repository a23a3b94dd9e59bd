import ./floor/layout
import ./rules/batch { Batch }

test "a handful lands near where it's aimed, until the jar is empty" {
  var works = Factory(layout.starter(), Batch(100_000)), spare = Jar()
  for _ in 0..5 { expect spare.toss(edit works, 60_000) == 20 }
  expect spare.toss(edit works, 60_000) == 0 and spare.beans_left() == 0
  expect spare.placed_in.all(
    cake => (platter.place_of(i32(cake)) - platter.place_of(60_000)).length() < 12
  )
  expect works.traffic.batch.hiding[55_000..65_000].count(has_bean => has_bean) == 100
}

test "beans that are aimed at cakes that have gone land among the next, and are all found" {
  set_time_limit(120s)
  var works = Factory(layout.starter(), Batch(100_000)), spare = Jar()
  while works.traffic.batch.ledger.loaded < 20_000 { _ = works.step() }
  expect spare.toss(edit works, 0) == 20
  expect spare.placed_in.all(cake => 20_000 <= cake < 28_000)

  while not works.is_finished() { _ = works.step() }
  lucky = works.traffic.batch.ledger.departures.filter(gone => gone.verdict == :lucky)
  expect lucky.sum(gone => gone.cakes.size()) == 20
  expect spare.toss(edit works, 0) == 0 and spare.beans_left() == 80
}

test "the jar can be emptied into the middle of the platter, however few cakes are around it" {
  waiting = each(100, 1400, 99_999)
  var batch = Batch(100_000)
  _ = batch.load(100_000 - waiting)
  batch.weigh(0)

  var works = Factory(layout.starter(), batch), spare = Jar()
  for _ in 0..5 { expect spare.toss(edit works, 99_999) == 20 }
  expect works.traffic.batch.hiding[99_000..].count(has_bean => has_bean) == 100
}
