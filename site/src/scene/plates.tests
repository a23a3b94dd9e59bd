import ../floor/layout { Layout }
import ../rules/batch { Batch }
import ../rules/ledger { Tray }
import ../rules/recipes { Recipe }

test "a suspect glows brighter with each trip, up to the most that a tray can make" {
  trips = F32(each(1..10))
  (before, after) = (glow_after(trips), glow_after(trips + 1))
  expect after.r > before.r and after.g > before.g and after.b > before.b
}

test "every cake has a seat on its plate, clear of the others" {
  count = i32(each(1..=40))
  for a in 0..count {
    expect seat(a, count).length() + seat_radius(count) <= 1.1
    for b in 0..a {
      expect (seat(a, count) - seat(b, count)).length() > seat_radius(count) * 1.6
    }
  }
}

fn plated_groups(tray: Tray) -> List<Group> {
  if tray.stage is :halved(_) {
    [tray.cakes.halves().0, tray.cakes.halves().1]
  } else {
    [tray.cakes]
  }
}

test "the plates hold just the cakes that are on the floor, and keep up with their trays" {
  var works = Factory(layout.starter(), Recipe.even.bake(6000, 1)), plates = Plates()
  for _ in 0..40 * ticks_per_second {
    _ = works.step()
    plates.follow(works)
    trays = works.traffic.batch.ledger.trays
    expect plates.by_first.values().sum(plate => Int(plate.count))
      == trays.values().sum(tray => tray.cakes.size())
    groups = trays.values().flat_map(tray => plated_groups(tray))
    expect plates.by_first.values().map(plate => (Int(plate.first), Int(plate.count))).sorted()
      == groups.map(group => (Int(group.from), group.size())).sorted()
    for id, cart in works.traffic.carts {
      if works.now - cart.since < 20 or cart.place is :racked(_) { continue }
      expect (plates.by_first[id].at - works.position_of(cart.place)).length() < 5
    }
  }
}

// The second scale has no belt out, so each of 200 beans ends up on its rack in a tray of its own.
fn swamped() -> Factory {
  var batch = Batch(800)
  for cake in 0..800 by 4 { expect batch.hide_on_platter(cake) }
  var works = Factory(Layout(), batch)
  for k, kind in [layout.Kind.loader, :scale, :divider, :scale] {
    id = works.place(kind, vec2(70 + 25 * F32(k), 50))
    if k > 0 { works.connect(id - 1, id) }
  }

  while works.ledger().loaded < 800 { _ = works.step() }
  for _ in 0..20 * ticks_per_second { _ = works.step() }
  works
}

// This has no time limit of its own, so it fails if it takes more than a test's usual steps.
test "the plates of the longest rack are quick to follow, and each has a place of its own" {
  works = swamped()
  var plates = Plates()
  for _ in 0..480 * ticks_per_second { plates.follow(works) }

  racked = works.rack_of(3).map(id => plates.by_first[id].at - works.layout.machines[3].at)
  expect racked.size == 200

  // Those that have waited longest are nearest the scale.
  for k in 1..racked.size { expect racked[k].length() > racked[k - 1].length() + 0.1 }
}

test "only the half that's weighed is shown on the pan, and the other waits on the ledge" {
  var works = Factory(layout.starter(), Recipe.even.bake(6000, 1)), plates = Plates(), halves = 0
  while not works.is_finished() {
    for reading in works.step() {
      pan = works.layout.machines[reading.scale].at
      expect (plates.by_first[reading.weighed.cakes.from].at - pan).length() < 0.1
      rest = reading.subtracted else continue
      waiting = plates.by_first[rest.cakes.from]
      expect (waiting.at - pan - ledge).length() < 0.1
      expect (waiting.at - pan).length() - waiting.radius > layout.machine_radius - 0.2
      halves += 1
    }

    plates.follow(works)
  }

  expect halves > 30
}

test "a new tray's cakes fly from their own places on the platter, in a small batch too" {
  var works = Factory(layout.starter(), Batch(5000)), plates = Plates()
  _ = works.step()
  plates.follow(works)
  flying = plates.by_first[0].cake(7)
  expect (flying.at - platter.place_of(7, total: 5000)).length() < 0.001
  expect 0.3 < flying.radius < 0.32
}
