// An order, with the floor on which the player plans it. Nothing ever works on that floor. A run
// has a copy of its own, and so leaves no trace when it's thrown away.
import ./floor/blueprint { Blueprint, are_alike }
import ./floor/factory { ticks_per_second }
import ./floor/layout { Kind, Layout, Way }
import ./hand { Hand }
import ./rules/orders { Medal, Order }
import ./run { Run, Share }
import ./world { Change, World }

pub type Phase = planning | running | finished

// Why a run can't start, or a layout can't be changed just now.
pub type Hitch =
  | no_machine(Kind)
  | no_belt(Kind, Way)
  | already_started
  | under_way
  | result_is_shown

// `is_new_best` and `shares` are from the last run that finished.
pub type Commission {
  pub readonly order: Order,
  pub readonly floor: World,
  pub readonly run: Run? = none,
  pub readonly best_ticks: Int?,
  pub readonly is_new_best: Bool = false,
  pub readonly shares: List<Share> = [],
}
  claim @floor.order == @order and @floor.factory.layout.purse == @order.purse
  claim if @run is some(run) { run.order == @order }
  claim every method { @order == old @order }
  // While it's being planned, it's 0:00 and every cake is on the platter.
  claim @floor.batch_ticks == 0 and @floor.ledger().loaded == 0
  // The layout changes only while it's being planned.
  claim every method {
    if old @run is not none { identical(@floor.factory.layout, old @floor.factory.layout) }
  }
  claim every method except [step] { @best_ticks == old @best_ticks }

pub fn Commission.new(order: Order, plan: Layout, best_ticks: Int? = none) -> Commission {
  require plan.purse == order.purse

  Commission { order, floor: world.for_order(order, plan), best_ticks }
}

pub fn Commission.phase(self) -> Phase {
  current = @run else return :planning
  if current.is_finished() { :finished } else { :running }
}

pub fn Commission.medal(self) -> Medal? { @order.medal_at(try @best_ticks / ticks_per_second) }

pub fn Commission.shown(self) -> read World {
  if @run is some(current) { current.shown } else { @floor }
}

pub fn Commission.apply(edit self, edit holder: Hand, change: Change) {
  if @run is not none {
    if not is_an_attempt(edit holder, change) { return }
    fail if @phase() == :running { Hitch.under_way } else { Hitch.result_is_shown }
  }

  before = copy @floor.factory.layout
  @floor.apply(edit holder, change)
  if not before.is_like(@floor.factory.layout) { @shares = [] }
}

// Whether it was meant to change the layout. A drag is refused just once, as it ends.
fn is_an_attempt(edit holder: Hand, change: Change) -> Bool {
  if change is :drag(to) {
    holder.hover(to)
    return false
  }

  was_holding = holder.is_holding()
  holder.let_go()
  match change {
    :drop(_) => was_holding
    :tap(_) => holder.tool != :move
    else => true
  }
}

// It has each kind of machine, each has a belt out, and each but a loader has a belt in.
spec fn is_ready(plan: Layout) -> Bool {
  (every kind: Kind {
    plan.machines.values().count(machine => machine.kind == kind) > 0
  })
    and every id, machine in plan.machines {
      (any belt in plan.belts { belt.from == id })
        and (machine.kind == :loader or any belt in plan.belts { belt.to == id })
    }
}

pub fn Commission.start(edit self) {
  claim succeeds == (old @phase() != :running and is_ready(@floor.factory.layout))
  claim if fails { identical(self, old self) }
  claim if succeeds {
    @run is some(fresh)
      and fresh.ticks() == 0
      and @shares.is_empty()
      and are_alike(fresh.shown.factory.layout, @floor.factory.layout)
  }

  // Nothing that was played before goes into it.
  claim if succeeds {
    identical(@run, fresh_run(@order, Blueprint(@floor.factory.layout)))
  }

  if @phase() == :running { fail Hitch.already_started }
  plan = @floor.factory.layout
  for kind in Kind.all {
    if plan.spare(kind) == kind.supply { fail Hitch.no_machine(kind) }
  }

  for id, machine in plan.machines {
    if plan.belt_wanted_by(id) is some(way) { fail Hitch.no_belt(machine.kind, way) }
  }

  @run = fresh_run(@order, Blueprint(plan)) else panic("a layout was refused when it was rebuilt")
  @shares = []
}

fn fresh_run(order: Order, plan: Blueprint) -> Run? {
  Run(order, plan) catch _ { none }
}

// In whatever sequence they were built, the same machines, places and belts start the very same
// run. A step goes by nothing but its run, so they then stay the same.
pub proof fn same_layout_starts_same_run(order: Order, one: Layout, other: Layout) {
  require are_alike(one, other)
  claim identical(fresh_run(order, Blueprint(one)), fresh_run(order, Blueprint(other)))

  blueprint.sequence_is_forgotten(one, other)
}

// Cuts a run short, or puts its result away.
pub fn Commission.return_to_planning(edit self) { @run = none }

pub fn Commission.step(edit self) {
  // A best time comes only from a run that has just finished, and is the time on its clock.
  claim @best_ticks == old @best_ticks
    or (old @phase() == :running
      and @run is some(whole)
      and whole.is_finished()
      and @best_ticks == whole.ticks())

  // No better time is ever lost, and a best is new just when it has changed.
  claim if old @best_ticks is some(before) { @best_ticks is some(best) and best <= before }
  claim if old @phase() == :running and @run is some(whole) and whole.is_finished() {
    @best_ticks is some(best)
      and best <= whole.ticks()
      and @is_new_best == (@best_ticks != old @best_ticks)
  }

  edit current = @run else return
  was_finished = current.is_finished()
  current.step()
  if was_finished or not current.is_finished() { return }

  ticks = current.ticks()
  @shares = current.shares()
  @is_new_best = if @best_ticks is some(best) { ticks < best } else { true }
  if @is_new_best { @best_ticks = ticks }
}

// There are no trays or lanterns to follow until it runs.
pub fn Commission.follow(edit self, cake: Int?) {
  if edit @run is some(current) { current.follow(cake) }
}
