import ../floor/factory { Factory }
import ../floor/helpers { Meddling, add_missing_kinds, meddle }
import ../floor/layout
import ../rules/batch { Batch }

expect clock(0) == "0:00" and clock(125 * 60 + 59) == "2:05"
expect outlook(Sample { cakes: 6000, beans: 4 }) == "Lately 1 bean in 1,500, so trays of 840"
expect outlook(Sample { cakes: 6000, beans: 0 }) == "No beans lately, so trays of 1,024"

test "the tally counts cakes, and not trays" {
  var batch = Batch(8)
  expect batch.hide_on_platter(6) and batch.hide_on_platter(7)
  _ = batch.load(8)
  batch.weigh(0)
  for id in [0, 4] {
    batch.divide(id)
    batch.weigh(id)
  }

  expect tally_of(batch.ledger) == Tally { lucky: 2, plain: 6, weighings: 3, subtractions: 2 }
}

test "a machine says which belt it lacks" {
  var plan = Layout()
  loader = plan.place(:loader, vec2(70, 40))
  scale = plan.place(:scale, vec2(100, 40))
  divider = plan.place(:divider, vec2(130, 40))
  expect missing_belt(plan, loader) == "needs a belt to a scale"
  expect missing_belt(plan, scale) == "needs a belt from a loader or a divider"
  expect missing_belt(plan, divider) == "needs a belt from a scale"

  plan.connect(loader, scale)
  expect missing_belt(plan, loader) is none
  expect missing_belt(plan, scale) == "needs a belt to a divider"
}

test "a scale shows the weight of the first half, and the subtraction for the second" {
  var shown = World()
  while not shown.last_readings.any(
    (_, reading) => reading.subtracted?.beans == 1 and reading.weighed.beans == 2
  ) {
    shown.step()
  }

  texts = tags_in(shown).map(tag => tag.text)
  expect texts.has("+2 g") and texts.has("3 − 2 = 1 bean")
  while not tags_in(shown).any(tag => tag.text.starts_with("1 − 1")) { shown.step() }
  expect tags_in(shown).any(tag => tag.text == "1 − 1 = 0 beans")
}

fn readings_in(shown: World) -> List<Tag> {
  tags_in(shown).filter(tag => tag.title == "" or tag.text.ends_with(" g"))
}

test "three seconds after the first batch has ended, no scale shows a reading or a sum" {
  set_time_limit(120s)
  var shown = World()
  while not shown.factory.is_finished() { shown.step() }
  expect clock(shown.batch_ticks) == "5:48" and tally_of(shown.ledger()).weighings == 1049
  expect not readings_in(shown).is_empty()
  for _ in 0..3 * ticks_per_second { shown.step() }
  expect readings_in(shown).is_empty()
}

test "a scale shows what it has read until it has stood empty for two seconds, and no longer" {
  set_time_limit(120s)
  var shown = World(), weighings = 0, times_cleared = 0

  // These are by scale. One that's blank stays so until it has weighed something again.
  var empty_for = Map<MachineId, Int>(), has_reading = Map<MachineId, Bool>()
  for _ in 0..150 * ticks_per_second {
    before = [2, 3, 4].map(scale => shown.factory.progress_of(scale) else 0)
    shown.step()
    for k, scale in [2, 3, 4] {
      has_weighed = before[k] > (shown.factory.progress_of(scale) else 0)
      is_empty = shown.factory.tray_in(scale) is none and not has_weighed
      empty_for[scale] = if is_empty { (empty_for.get(scale) else 0) + 1 } else { 0 }
      if has_weighed { (has_reading[scale], weighings) = (true, weighings + 1) }
      if empty_for[scale] == 120 {
        (has_reading[scale], times_cleared) = (false, times_cleared + 1)
      }

      at = shown.factory.layout.machines[scale].at
      near = readings_in(shown).filter(tag => tag.at.x == at.x)
      expect near.is_empty() == (has_reading.get(scale) != true)
    }
  }

  expect weighings == tally_of(shown.ledger()).weighings and times_cleared > 20
}

test "a scale that a heap of beans has swamped says so, until it has caught up" {
  var shown = world.under_way()
  for _ in 0..5 { _ = shown.toss_beans(0) }
  for _ in 0..70 * ticks_per_second { shown.step() }
  expect tags_in(shown).any(tag => tag.title == "Scale" and tag.text.ends_with("trays backed up"))
  expect shown.garland.lanterns.count(lantern => shown.spare_beans.placed_in.has(lantern.cake)) > 15

  for _ in 0..50 * ticks_per_second { shown.step() }
  expect not tags_in(shown).any(tag => tag.is_warning)
}

test "a batch finishes on any floor that has each kind of machine, and no tag asking for a belt" (
  meddlings: [Meddling; 16],
) {
  set_time_limit(120s)
  var batch = Batch(300)
  for cake in 0..300 by 7 { expect batch.hide_on_platter(cake) }
  var works = Factory(layout.starter(), batch)
  for meddling in meddlings {
    for _ in 0..2 * ticks_per_second { _ = works.step() }
    meddle(edit works, meddling) catch _ { continue }
  }

  add_missing_kinds(edit works)

  // A belt is laid only while a machine at one of its ends is asking for one.
  ids = works.layout.machines.keys()
  for from in ids {
    for to in ids {
      if missing_belt(works.layout, from) is none and missing_belt(works.layout, to) is none {
        continue
      }

      works.connect(from, to) catch _ { continue }
    }
  }

  expect ids.all(id => missing_belt(works.layout, id) is none)
  while not works.is_finished() {
    expect works.now < 1800 * ticks_per_second
    _ = works.step()
  }
}
