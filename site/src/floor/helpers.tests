// What a player might do to a factory, for the tests of the floor and of the world.
import shading { Vec2, vec2 }
import ./factory { Factory }
import ./layout { Kind, Layout }

// Adds a machine of each kind that's missing, and every belt that can be laid.
pub fn repair(edit factory: Factory) {
  for kind in Kind.all {
    for spot in 0..32 {
      if factory.layout.spare(kind) < kind.supply { break }
      _ = factory.place(kind, spot_at(spot)) catch _ { continue }
    }
  }

  ids = factory.layout.machines.keys()
  for from in ids {
    for to in ids {
      factory.connect(from, to) catch _ { continue }
    }
  }
}

// The spots are as close together as machines may stand.
pub fn spot_at(spot: Int) -> Vec2 {
  layout.top_left + vec2(F32(spot % 8), F32(spot / 8 % 4)) * layout.elbow_room
}

// Its ids are the starter's, but may belong to other kinds of machine.
fn row_of(first_kind: Int, count: Int) -> Layout {
  var plan = Layout()
  for k in 0..count {
    id = plan.place(Kind.all[(first_kind + k) % 3], spot_at(8 + k))
    plan.connect(id - 1, id) catch _ { continue }
  }

  plan
}

pub type Meddling =
  | place(Kind, spot: u8)
  | move(machine: u8, spot: u8)
  | connect(from: u8, to: u8)
  | remove_machine(u8)
  | remove_belt(u8)
  | restore(first_kind: u8, count: u8)
  | hide_bean(u8)

pub fn meddle(edit factory: Factory, meddling: Meddling) {
  (ids, belts) = (factory.layout.machines.keys(), copy factory.layout.belts)
  match meddling {
    :place(kind, spot) => _ = factory.place(kind, spot_at(spot))
    :restore(first_kind, count) => factory.restore(row_of(first_kind, Int(count) % 9))
    :hide_bean(ahead) => _ = factory.hide_bean(factory.traffic.batch.ledger.loaded + Int(ahead))
    :remove_belt(k) => if not belts.is_empty() { factory.remove_belt(belts[Int(k) % belts.size]) }
    _ if ids.is_empty() => {}
    :move(k, spot) => factory.move(ids[Int(k) % ids.size], spot_at(spot))
    :connect(from, to) => factory.connect(ids[Int(from) % ids.size], ids[Int(to) % ids.size])
    :remove_machine(k) => factory.remove_machine(ids[Int(k) % ids.size])
  }
}
