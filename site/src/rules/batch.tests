import ./ledger { Verdict }

fn batch_with(hiding: [Bool]) -> Batch {
  var batch = Batch(Number(hiding.size))
  for cake, has_bean in hiding {
    if has_bean { expect batch.hide_on_platter(cake) }
  }

  batch
}

// Takes the next step with one of the trays on the floor.
fn advance(edit batch: Batch, choice: Int) {
  id = batch.ledger.trays.keys()[choice % batch.ledger.trays.size]
  if batch.ledger.trays[id].stage is :heavy(_) { batch.divide(id) } else { batch.weigh(id) }
}

fn verdicts_on(batch: Batch, cake: Int) -> List<Verdict> {
  batch.ledger.departures.filter(gone => gone.cakes.has(cake)).map(gone => gone.verdict)
}

test "in any order of work, each cake leaves once and is called what it is" (
  hiding: List<Bool>,
  size: u8,
  choices: List<u8>,
) {
  var batch = batch_with(hiding)
  for choice in choices {
    if choice % 3 == 0 or batch.ledger.trays.is_empty() {
      _ = batch.load(1 + Int(choice))
    } else {
      advance(edit batch, choice)
    }
  }

  while batch.load(1 + Int(size)) is not none {}
  while not batch.ledger.is_finished() { advance(edit batch, 0) }

  for cake, has_bean in hiding {
    expect verdicts_on(batch, cake) == [if has_bean { Verdict.lucky } else { Verdict.plain }]
  }
}

test "one bean among 1,024 cakes takes eleven weighings, wherever it is" {
  cake = each(0, 1, 511, 512, 700, 1023)
  var batch = Batch(1024)
  expect batch.hide_on_platter(cake)
  _ = batch.load(1024)
  while not batch.ledger.is_finished() { advance(edit batch, 0) }

  expect batch.ledger.findings.count(found => found.evidence is :weighed(_)) == 11
  expect verdicts_on(batch, cake) == [Verdict.lucky]
}

test "a bean that's meant for the platter can't be slipped into a cake that has been loaded" {
  var batch = Batch(10)
  _ = batch.load(4)
  expect not batch.hide_on_platter(3) and not batch.hide_on_platter(10)
  expect batch.hide_on_platter(4) and not batch.hide_on_platter(4)
}

test "beans go into a new tray's cakes from the first up, until each has one" {
  var batch = batch_with([false, false, true, false, true, false, false])
  for size in [2, 4] { _ = batch.load(size) }
  tray = batch.ledger.trays[2]
  for cake in [some(3), some(5), none] { expect batch.hide_on_tray(tray) == cake }
  expect batch.hiding == [false, false, true, true, true, true, false]
}
