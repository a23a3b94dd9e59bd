// What the browser keeps from one visit to the next.
must only panic explicitly

import json { Json }
import shading { vec2 }
import ./floor/layout { Belt, Kind, Layout, Machine, Refusal }

pub type BatchTicks = Int where it > 0

pub data KeptMachine { kind: Kind, x: F32, y: F32 }

// Its ends are positions in the list of machines.
pub data KeptBelt { from: Int, to: Int }

// The machines and the belts are in the layout's own order, since they take their turns in it.
pub data Keepsake {
  machines: List<KeptMachine>,
  belts: List<KeptBelt>,
  best_ticks: BatchTicks? = none,
}

pub Keepsake is Json

// The layout has just these machines, in these places and in this order.
spec fn has_machines(plan: Layout, kept: [KeptMachine]) -> Bool {
  machines = plan.machines.values()
  machines.size == kept.size and every k, one in kept {
    identical(machines[k], Machine { kind: one.kind, at: vec2(one.x, one.y) })
  }
}

spec fn has_belts(plan: Layout, kept: [KeptBelt]) -> Bool {
  ids = plan.machines.keys()
  plan.belts.size == kept.size and every k, one in kept {
    ids.get(one.from) == plan.belts[k].from and ids.get(one.to) == plan.belts[k].to
  }
}

pub fn Keepsake.new(plan: Layout) -> Keepsake {
  var kept = Keepsake { machines: [], belts: [] }
  kept.set_layout(plan)
  kept
}

pub fn Keepsake.set_layout(edit self, plan: Layout) {
  claim has_machines(plan, @machines) and has_belts(plan, @belts)
  claim @best_ticks == old @best_ticks

  ids = plan.machines.keys()
  @machines = plan.machines.values()
    .map(machine => KeptMachine { kind: machine.kind, x: machine.at.x, y: machine.at.y })

  @belts = plan.belts.map(belt => KeptBelt {
    from: ids.find(belt.from) else never,
    to: ids.find(belt.to) else never,
  })
}

pub fn Keepsake.put_back_layout(edit self, earlier: Keepsake) {
  claim identical(@machines, earlier.machines) and @belts == earlier.belts
  claim @best_ticks == old @best_ticks

  (@machines, @belts) = (earlier.machines, earlier.belts)
}

// Another tab may have kept a better one.
pub fn Keepsake.offer_time(edit self, ticks: BatchTicks) {
  claim identical(@machines, old @machines) and @belts == old @belts
  claim @best_ticks is some(best) and best <= ticks and (best == ticks or best == old @best_ticks)
  claim if old @best_ticks is some(before) { @best_ticks is some(best) and best <= before }

  @best_ticks = min(@best_ticks else ticks, ticks)
}

// It's built as a player would build it, so whatever a player would be refused is refused here.
pub fn Keepsake.rebuild(self, purse: Size? = none) -> Layout fails Refusal {
  claim if succeeds {
    has_machines(result, @machines) and has_belts(result, @belts) and result.purse == purse
  }

  var plan = Layout(purse: purse)
  for placed, machine in @machines {
    invariant has_machines(plan, @machines[..placed]) and plan.belts.is_empty()

    _ = plan.place(machine.kind, vec2(machine.x, machine.y))
  }

  ids = plan.machines.keys()
  for laid, belt in @belts {
    invariant has_machines(plan, @machines) and has_belts(plan, @belts[..laid])
    invariant ids == plan.machines.keys()

    from = ids.get(belt.from) else fail Refusal.no_such_machine
    to = ids.get(belt.to) else fail Refusal.no_such_machine
    plan.connect(from, to)
  }

  plan
}
