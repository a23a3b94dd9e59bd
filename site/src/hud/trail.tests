import ../rules/batch { Batch }

test "a trail has each group that the cake was in, and says which were weighed" {
  var batch = Batch(8)
  expect batch.hide_on_platter(0) and batch.hide_on_platter(1) and batch.hide_on_platter(5)
  _ = batch.load(8)
  expect trail_of(batch.ledger, 5)
    == Trail { title: "This tray hasn't been weighed yet", clues: [] }

  batch.weigh(0)
  expect trail_of(batch.ledger, 5).title == "8 suspects are left"
  for id in [0, 4, 4] {
    batch.divide(id)
    batch.weigh(id)
  }

  trail = trail_of(batch.ledger, 5)
  expect trail.title == "Cake 6 is lucky"
  expect trail.clues.map(clue => "{clue.count}: {clue.source}") == [
    "3 beans in 8: weighed 483 g",
    "1 bean in 4: 3 − 2 in the other half",
    "1 bean in 2: weighed 121 g",
    "1 bean in 1: 1 − 0 in the other half",
  ]
  expect trail_of(batch.ledger, 7).title == "Every cake on this tray is plain"
}
