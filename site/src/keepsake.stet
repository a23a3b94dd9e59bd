// What the browser keeps from one visit to the next.
must only panic explicitly

import json { Json }
import shading { vec2 }
import ./floor/layout { Belt, Kind, Layout, Machine, Refusal }

pub type BatchTicks = Int where it > 0

pub data KeptMachine { kind: Kind, x: F32, y: F32 }

// Its ends are positions in the list of machines.
pub data KeptBelt { from: Int, to: Int }

// The machines and the belts are in the layout's own order, since they take their turns in it.
pub data Keepsake {
  machines: List<KeptMachine>,
  belts: List<KeptBelt>,
  best_ticks: BatchTicks? = none,
}

pub Keepsake is Json

pub fn Keepsake.new(plan: Layout) -> Keepsake {
  var kept = Keepsake { machines: [], belts: [] }
  kept.set_layout(plan)
  kept
}

pub fn Keepsake.set_layout(edit self, plan: Layout) {
  claim @best_ticks == old @best_ticks

  ids = plan.machines.keys()
  @machines = plan.machines.values()
    .map(machine => KeptMachine { kind: machine.kind, x: machine.at.x, y: machine.at.y })

  @belts = plan.belts.map(belt => KeptBelt {
    from: ids.find(belt.from) else never,
    to: ids.find(belt.to) else never,
  })
}

// Another tab may have kept a better one.
pub fn Keepsake.offer_time(edit self, ticks: BatchTicks) {
  claim identical(@machines, old @machines) and @belts == old @belts
  claim @best_ticks is some(best) and best <= ticks and (best == ticks or best == old @best_ticks)
  claim if old @best_ticks is some(before) { @best_ticks is some(best) and best <= before }

  @best_ticks = min(@best_ticks else ticks, ticks)
}

// It's built as a player would build it, so whatever a player would be refused is refused here.
pub fn Keepsake.rebuild(self) -> Layout fails Refusal {
  var plan = Layout()
  for machine in @machines { _ = plan.place(machine.kind, vec2(machine.x, machine.y)) }
  for belt in @belts { plan.connect(belt.from, belt.to) }
  plan
}
