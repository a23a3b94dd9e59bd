// What a player might do to a factory, and what has to hold afterward, for the tests of the floor
// and of what's built on it.
import shading { Vec2, vec2 }
import ../rules/batch { Batch }
import ./factory { Factory }
import ./layout { Kind, Layout }

pub fn add_missing_kinds(edit factory: Factory) {
  for kind in Kind.all {
    for spot in 0..32 {
      if factory.layout.spare(kind) < kind.supply { break }
      _ = factory.place(kind, spot_at(spot)) catch _ { continue }
    }
  }
}

// Adds a machine of each kind that's missing, and every belt that can be laid.
pub fn repair(edit factory: Factory) {
  add_missing_kinds(edit factory)
  ids = factory.layout.machines.keys()
  for from in ids {
    for to in ids {
      factory.connect(from, to) catch _ { continue }
    }
  }
}

// The spots are as close together as machines may stand.
pub fn spot_at(spot: Int) -> Vec2 {
  layout.top_left + vec2(F32(spot % 8), F32(spot / 8 % 4)) * layout.elbow_room
}

// Its ids are the starter's, but may belong to other kinds of machine.
fn row_of(first_kind: Int, count: Int) -> Layout {
  var plan = Layout()
  for k in 0..count {
    id = plan.place(Kind.all[(first_kind + k) % 3], spot_at(8 + k))
    plan.connect(id - 1, id) catch _ { continue }
  }

  plan
}

pub type Meddling =
  | place(Kind, spot: u8)
  | move(machine: u8, spot: u8)
  | connect(from: u8, to: u8)
  | remove_machine(u8)
  | remove_belt(u8)
  | restore(first_kind: u8, count: u8)
  | hide_on_platter(u8)

pub fn meddle(edit factory: Factory, meddling: Meddling) {
  (ids, belts) = (factory.layout.machines.keys(), copy factory.layout.belts)
  match meddling {
    :place(kind, spot) => _ = factory.place(kind, spot_at(spot))
    :restore(first_kind, count) => factory.restore(row_of(first_kind, Int(count) % 9))
    :hide_on_platter(ahead) =>
      _ = factory.hide_on_platter(factory.traffic.batch.ledger.loaded + Int(ahead))
    :remove_belt(k) => if not belts.is_empty() { factory.remove_belt(belts[Int(k) % belts.size]) }
    _ if ids.is_empty() => {}
    :move(k, spot) => factory.move(ids[Int(k) % ids.size], spot_at(spot))
    :connect(from, to) => factory.connect(ids[Int(from) % ids.size], ids[Int(to) % ids.size])
    :remove_machine(k) => factory.remove_machine(ids[Int(k) % ids.size])
  }
}

// The drags leave machines at places that aren't round numbers, and at the floor's edges, where
// many have the same x or the same y.
pub fn floor_after(meddlings: [Meddling], drags: [(u16, u16)]) -> Factory {
  var factory = Factory(layout.starter(), Batch(10))
  for meddling in meddlings {
    meddle(edit factory, meddling) catch _ { continue }
  }

  ids = factory.layout.machines.keys()
  for k, (x, y) in drags {
    factory.move(ids.get(k % 14) else continue, vec2(60 + F32(x) / 471, 25 + F32(y) / 1013))
  }

  factory
}

pub fn expect_each_cake_left_once_and_rightly(factory: Factory) {
  batch = factory.traffic.batch
  var times_left = List.filled(batch.hiding.size, 0)
  for gone in batch.ledger.departures {
    for cake in gone.cakes.from..gone.cakes.to {
      times_left[cake] += 1
      expect batch.hiding[cake] == (gone.verdict == :lucky)
    }
  }

  expect times_left.all(times => times == 1)
}
