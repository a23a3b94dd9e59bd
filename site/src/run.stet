// One run of an order. It has a world of its own, which is made from just the order and a
// blueprint, and in which nothing can be built.
import shading { Vec2 }
import ./floor/blueprint { Blueprint }
import ./floor/layout { MachineId, Refusal, cost_of }
import ./rules/orders { Order }
import ./world { World }

// How much of a run the machine at this place spent working on a tray.
pub data Share { at: Vec2, percent: Int }

pub type Run {
  pub readonly order: Order,
  pub readonly shown: World,
  busy_ticks: Map<MachineId, Int> = Map(),
}
  // It has the order's cakes, and one layout from start to end, which is within the order's purse.
  claim @shown.order == @order and @shown.ledger().total == @order.cakes
  claim cost_of(@shown.factory.layout) <= @order.purse
  claim every method {
    @order == old @order and identical(@shown.factory.layout, old @shown.factory.layout)
  }

pub fn Run.new(order: Order, plan: Blueprint) -> Run fails Refusal {
  // It starts at 0:00 with every cake on the platter, and the loaders know nothing.
  claim if succeeds {
    result.order == order
      and result.ticks() == 0
      and result.shown.ledger().loaded == 0
      and result.shown.factory.forecast.noted.is_empty()
  }

  Run { order, shown: world.for_order(order, plan.build(order.purse)) }
}

pub fn Run.is_finished(self) -> Bool { @shown.factory.is_finished() }

pub fn Run.ticks(self) -> Int { @shown.batch_ticks }

pub fn Run.step(edit self) {
  // The clock counts every tick until the last cake has left, and no more.
  claim @ticks() == old @ticks() + (if old @is_finished() { 0 } else { 1 })

  @shown.step()
  for _, cart in @shown.factory.traffic.carts {
    if cart.place is :working(machine) { @busy_ticks.get_or_insert(machine, 0) += 1 }
  }
}

pub fn Run.follow(edit self, cake: Int?) { @shown.followed_cake = cake }

// A machine that no tray ever reached has a share too.
pub fn Run.shares(self) -> List<Share> {
  require @ticks() > 0

  @shown.factory.layout.machines.map((id, machine) => Share {
    at: machine.at,
    percent: 100 * (@busy_ticks.get(id) else 0) / @ticks(),
  })
}
