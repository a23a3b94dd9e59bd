fn group(from: Number, to: Number) -> Group {
  require from < to

  Group { from, to }
}

test "a tray that weighs no extra leaves as plain" {
  var ledger = Ledger(10)
  expect ledger.load(8) == group(0, 8)
  ledger.record(0, 480)
  expect ledger.departures == [Departure { cakes: group(0, 8), verdict: :plain }]
  expect ledger.trays.is_empty() and not ledger.is_finished()
}

test "the last tray takes what's left" {
  var ledger = Ledger(10)
  expect ledger.load(8) == group(0, 8)
  expect ledger.load(8) == group(8, 10)
  expect ledger.load(8) is none
}

test "a bean in the last of four cakes is found without ever weighing that half" {
  var ledger = Ledger(4)
  _ = ledger.load(4)
  ledger.record(0, 241)
  expect ledger.trays[0].to_weigh() is none and ledger.departures.is_empty()

  ledger.divide(0)
  expect ledger.trays[0].to_weigh() == group(0, 2)
  ledger.record(0, 120)
  ledger.divide(2)
  ledger.record(2, 60)

  expect ledger.is_finished()
  expect ledger.departures == [
    Departure { cakes: group(0, 2), verdict: :plain },
    Departure { cakes: group(2, 3), verdict: :plain },
    Departure { cakes: group(3, 4), verdict: :lucky },
  ]
  weighed = ledger.findings.filter(found => found.evidence is :weighed(_))
  expect weighed.map(found => found.cakes) == [group(0, 4), group(0, 2), group(2, 3)]
}

test "both halves stay if each has a bean" {
  var ledger = Ledger(9)
  _ = ledger.load(9)
  ledger.record(0, 543)
  ledger.divide(0)
  ledger.record(0, 241)
  expect ledger.trays[0] == Tray { cakes: group(0, 4), stage: :heavy(1) }
  expect ledger.trays[4] == Tray { cakes: group(4, 9), stage: :heavy(2) }
}

test "a tray with a bean for every cake leaves as lucky, undivided" {
  var ledger = Ledger(3)
  _ = ledger.load(3)
  ledger.record(0, 183)
  expect ledger.departures == [Departure { cakes: group(0, 3), verdict: :lucky }]
}

test "a tray that hasn't been weighed isn't divided" {
  var ledger = Ledger(4)
  _ = ledger.load(4)
  ledger.divide(0)
  expect ledger.trays[0].stage == :unweighed
}
