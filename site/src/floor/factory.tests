import shading { vec2 }
import ../rules/forecast { Sample }
import ../rules/recipes { Recipe }
import ./helpers { Meddling, expect_each_cake_left_once_and_rightly, meddle, repair, spot_at }

fn run_for(edit factory: Factory, seconds: Int) {
  for _ in 0..seconds * ticks_per_second { _ = factory.step() }
}

// Returns how many seconds it took, counting from the start of the batch.
fn run_to_end(edit factory: Factory) -> Int {
  while not factory.is_finished() {
    expect factory.now < 900 * ticks_per_second
    _ = factory.step()
  }

  factory.now / ticks_per_second
}

test "the starter finds every bean among 100,000 cakes, with under 1,400 weighings" {
  set_time_limit(120s)
  var factory = Factory(layout.starter(), Recipe.of_batch(each(1..=4)).bake(100_000, 1))
  seconds = run_to_end(edit factory)
  expect_each_cake_left_once_and_rightly(factory)
  weighings = factory.traffic.batch.ledger.findings.count(found => found.evidence is :weighed(_))
  expect seconds < 450 and weighings < 1400
}

test "loaders use small trays while beans are common, and large ones while they're rare" {
  var batch = Batch(12_000)
  for cake in 0..1000 by 25 { expect batch.hide_on_platter(cake) }
  var factory = Factory(layout.starter(), batch), loaded = List<(Int, Int)>()
  while not factory.is_finished() {
    for reading in factory.step() {
      cakes = reading.tray.cakes
      if reading.tray.stage is :unweighed { loaded.push((cakes.from, cakes.size())) }
    }
  }

  expect loaded.all(((from, size)) => from >= 1000 or size <= 32)
  expect loaded.any(((_, size)) => size == 1024)
}

// What a loader should choose after these trays, worked out the slow way from the README's words.
fn size_after(weighed: [Sample]) -> Int {
  lately = weighed[max(weighed.size - 12, 0)..]
  (cakes, beans) = (lately.sum(tray => tray.cakes), lately.sum(tray => tray.beans))
  var size = 8
  while size < 1024 and (size + 1) * (beans + 1) * 10 <= cakes * 7 { size += 1 }
  size
}

// Machines take their turns in order, so a loader hears of an earlier scale's reading at once.
fn expect_trays_sized_to_the_cake(edit factory: Factory, edit weighed: List<Sample>) {
  var loaded = 0
  while not factory.is_finished() {
    expect factory.now < 1800 * ticks_per_second
    readings = factory.step()
    for id, machine in factory.layout.machines {
      for reading in readings {
        if reading.scale != id or reading.tray.stage is not :unweighed { continue }
        on_tray = factory.traffic.batch.hiding[reading.tray.cakes.from..reading.tray.cakes.to]
        weighed.push(Sample { cakes: on_tray.size, beans: on_tray.count(has_bean => has_bean) })
      }

      if machine.kind == :loader and factory.tray_in(id) == loaded {
        size = factory.traffic.tray(loaded).cakes.size()
        expect size == min(size_after(weighed), factory.ledger().total - loaded)
        loaded += size
      }
    }

    expect loaded == factory.ledger().loaded
  }
}

test "each tray has just the size that the last twelve call for, in this batch and the next" {
  set_time_limit(120s)
  number = each(1..=4)
  var factory = Factory(layout.starter(), Recipe.of_batch(number).bake(40_000, 1))
  var weighed = List<Sample>()

  // With this one, there's a loader before the scales and another after them.
  factory.connect(factory.place(:loader, vec2(126, 55)), 3)
  expect_trays_sized_to_the_cake(edit factory, edit weighed)
  factory.start_batch(Recipe.of_batch(number + 1).bake(20_000, 2))
  expect_trays_sized_to_the_cake(edit factory, edit weighed)
  expect Set.of(weighed.map(tray => tray.cakes)).size > 30
}

test "with no scale, trays wait on the floor until there's one again" {
  var factory = Factory(layout.starter(), Recipe.even.bake(5000, 1))
  run_for(edit factory, 25)
  while factory.layout.nearest(:scale, vec2(0, 0)) is some(scale) { factory.remove_machine(scale) }
  left = factory.traffic.batch.ledger.departures.size
  run_for(edit factory, 20)
  expect factory.traffic.batch.ledger.departures.size == left
  expect not factory.traffic.carts.is_empty()

  repair(edit factory)
  _ = run_to_end(edit factory)
  expect_each_cake_left_once_and_rightly(factory)
}

test "whatever the player does, the batch can still be finished" (meddlings: [Meddling; 12]) {
  set_time_limit(120s)
  var batch = Batch(200)
  for cake in [3, 4, 20, 41, 90, 199] { expect batch.hide_on_platter(cake) }
  var factory = Factory(layout.starter(), batch)
  for meddling in meddlings {
    run_for(edit factory, 1)
    meddle(edit factory, meddling) catch _ { continue }
  }

  repair(edit factory)
  _ = run_to_end(edit factory)
  expect_each_cake_left_once_and_rightly(factory)
}

test "belts that are full in a loop don't lock up" {
  var plan = Layout(), batch = Batch(120)
  loader = plan.place(:loader, spot_at(0))
  scale = plan.place(:scale, spot_at(1))
  divider = plan.place(:divider, spot_at(2))
  plan.connect(loader, scale)
  plan.connect(scale, divider)
  plan.connect(divider, scale)
  for cake in 0..120 by 2 { expect batch.hide_on_platter(cake) }

  var factory = Factory(plan, batch)
  _ = run_to_end(edit factory)
  expect_each_cake_left_once_and_rightly(factory)
}

test "more machines finish a batch sooner" {
  set_time_limit(120s)
  recipe = Recipe.of_batch(each(1..=4))
  var modest = Factory(layout.starter(), recipe.bake(100_000, 1))
  var lavish = Factory(Layout(), recipe.bake(100_000, 1))
  for k in 0..4 { _ = lavish.place(:loader, vec2(70, 30 + 16 * F32(k))) }
  for k in 0..6 {
    _ = lavish.place(:scale, vec2(105 + 60 * F32(k / 3), 32 + 22 * F32(k % 3)))
  }

  for k in 0..4 { _ = lavish.place(:divider, vec2(135, 30 + 16 * F32(k))) }
  repair(edit lavish)

  // The help dares the player to do it in four minutes.
  expect run_to_end(edit lavish) < 240
  expect run_to_end(edit lavish) * 3 < run_to_end(edit modest) * 2
}

test "a loader shares its trays between belts, even if one could carry them all" {
  var factory = Factory(Layout(), Batch(5000)), weighed_by = [0, 0, 0]
  loader = factory.place(:loader, spot_at(8))
  for spot in [2, 18] {
    factory.connect(loader, factory.place(:scale, spot_at(spot)))
  }

  for _ in 0..30 * ticks_per_second {
    for reading in factory.step() { weighed_by[reading.scale] += 1 }
  }

  expect weighed_by == [0, 5, 5]
}

// A tray hops between a machine's middle and its belt, and on a very short belt does so twice in a
// tick.
test "no tray jumps across the floor, even after its belt or machine has gone" (
  meddlings: [Meddling; 8],
) {
  set_time_limit(120s)
  var factory = Factory(layout.starter(), Recipe.lump.bake(4000, 1))
  run_for(edit factory, 25)
  for meddling in meddlings {
    meddle(edit factory, meddling) catch _ { continue }

    // A belt that has been shortened pulls its trays in at the next tick.
    _ = factory.step()
    for _ in 0..2 * ticks_per_second {
      before = factory.traffic.carts.map((id, cart) => (id, factory.position_of(cart.place)))
      _ = factory.step()
      for (id, at) in before {
        cart = factory.traffic.carts.get(id) else continue
        expect (factory.position_of(cart.place) - at).length() <= 2 * belt_margin
      }
    }
  }
}

test "putting back a layout sets down the trays on what goes, where they are, and no others" (
  meddlings: [Meddling; 6],
) {
  set_time_limit(120s)
  var factory = Factory(layout.starter(), Recipe.lump.bake(4000, 1))
  for meddling in meddlings {
    if meddling is :restore(_, _) { continue }
    meddle(edit factory, meddling) catch _ { continue }
  }

  earlier = copy factory.layout
  for spot in [3, 12, 19] {
    _ = factory.place(Kind.all[spot % 3], spot_at(spot)) catch _ { continue }
  }

  repair(edit factory)
  run_for(edit factory, 20)
  before = copy factory
  factory.restore(earlier)
  for id, cart in before.traffic.carts {
    has_gone = match cart.place {
      :working(machine) | :racked(machine) => not earlier.machines.has(machine)
      :riding(belt, _) => not earlier.belts.has(belt)
      :stray(_) => false
    }

    expect factory.traffic.carts[id].place
      == (if has_gone { :stray(before.position_of(cart.place)) } else { cart.place })
  }
}
