// The factory runs the machines and the belts, a tick at a time.
must only panic explicitly

import shading { Vec2 }
import ../rules/batch { Batch }
import ../rules/forecast { Forecast, tray_size }
import ../rules/ledger { Finding, Ledger, Stage, Tray }
import ./layout { Belt, Kind, Layout, MachineId, machine_radius }
import ./traffic { Cart, Place, Reading, Traffic, findings_in }

pub const ticks_per_second = 60

// These are in units of the floor for each tick.
pub const belt_speed: F32 = 0.34
const carrying_speed: F32 = 0.2

// Trays get on and off a belt this far from the centers of its machines.
const belt_margin: F32 = machine_radius + 4
const tray_spacing: F32 = 10.5

// A loader keeps few trays on a belt, so that their size goes by fresh news.
const most_new_trays_on_belt = 2

pub table ticks_to_work(kind: Kind) -> Int {
  :loader  => 165
  :scale   => 42
  :divider => 24
}

pub table next_stop(stage: Stage) -> Kind {
  :heavy(_) => :divider
  else      => :scale
}

pub type Factory {
  pub readonly layout: Layout,
  pub readonly traffic: Traffic,
  pub readonly forecast: Forecast = Forecast(),
  pub readonly now: Size = 0,
  last_used: Map<Belt, Int> = Map(),
}
  // Whatever has been torn down, no tray is at a machine or on a belt that has gone.
  claim every _, cart in @traffic.carts { is_there(cart.place, @layout) }
  // Nor is one ever sent to a machine that can't take it, where it would block the belt for good.
  claim every id, cart in @traffic.carts {
    is_on_its_way(@traffic.batch.ledger.trays[id].stage, cart.place, @layout)
  }
  // Building and tearing down never weigh, divide or lose a tray, and only the player builds.
  claim every pub method except [step, start_batch] { identical(@ledger(), old @ledger()) }
  claim every method except [place, move, connect, remove_machine, remove_belt, restore] {
    identical(@layout, old @layout)
  }
  // The machines never add a bean or take one out.
  claim every method except [hide_on_platter, hide_on_tray, start_batch] {
    @traffic.batch.hiding == old @traffic.batch.hiding
  }
  // Only `finish_work` adds to the figures, and only `load_tray` takes cakes from the platter. The
  // claims leave out `step` too, since it calls them.
  claim every method except [step, finish_work] { @forecast.noted == old @forecast.noted }
  claim every method except [step, finish_work, start_batch] {
    @ledger().findings == old @ledger().findings
  }
  claim every method except [step, load_tray, start_batch] {
    @ledger().loaded == old @ledger().loaded
  }

pub spec fn is_there(place: Place, plan: Layout) -> Bool {
  match place {
    :working(machine) | :racked(machine) => plan.machines.has(machine)
    :riding(belt, _) => plan.belts.has(belt)
    :stray(_) => true
  }
}

// A heavy tray goes to a divider and any other to a scale. It's halved as it enters the divider.
spec fn is_on_its_way(stage: Stage, place: Place, plan: Layout) -> Bool {
  match place {
    :working(_) => stage is not :heavy(_)
    :racked(machine) => (stage is :heavy(_)) == (plan.machines.get(machine)?.kind == Kind.scale)
    :riding(belt, _) => (stage is :heavy(_)) == (plan.machines.get(belt.to)?.kind == Kind.divider)
    :stray(_) => true
  }
}

pub fn Factory.new(take plan: Layout, take batch: Batch) -> Factory {
  proved require batch.ledger.trays.is_empty()

  Factory { layout: plan, traffic: Traffic(batch) }
}

// The loaders remember how common beans were in the last batch.
pub fn Factory.start_batch(edit self, take batch: Batch) {
  // No batch is given up while it has a cake that hasn't left.
  proved require @traffic.batch.ledger.is_finished()
  proved require batch.ledger.trays.is_empty()

  @traffic = Traffic(batch)
}

pub fn Factory.ledger(self) -> read Ledger { @traffic.batch.ledger }

pub fn Factory.is_finished(self) -> Bool { @ledger().is_finished() }

pub fn Factory.position_of(self, place: Place) -> Vec2 {
  proved require is_there(place, @layout)

  match place {
    :working(machine) | :racked(machine) => @layout.machines[machine].at
    :riding(belt, along) => @layout.arc_of(belt).point_at(along)
    :stray(at) => at
  }
}

// Returns what the scales have read in this tick.
pub fn Factory.step(edit self) -> List<Reading> {
  claim @ledger().findings == old @ledger().findings + result.flat_map(findings_in)
  claim @forecast.noted == old @forecast.noted + result.flat_map(news_in)
  claim every reading in result { @layout.machines.get(reading.scale)?.kind == Kind.scale }

  @now += 1
  for belt in copy @layout.belts { @run_belt(belt) }
  @carry_strays()

  var readings = List<Reading>()
  for id in @layout.machines.keys() {
    if @finish_work(id) is some(reading) { readings.push(reading) }
    @send_on(id)
    if @tray_in(id) is not none { continue }
    if @layout.machines[id].kind == :loader { @load_tray(id) } else { @take_in(id) }
  }

  readings
}

// The loaders go by each tray's first weighing. Its halves would count the same beans again.
spec fn news_in(reading: Reading) -> [Finding] {
  if reading.tray.stage is :unweighed { [reading.weighed] } else { [] }
}

// ## Belts

// The trays on a belt and how far along each is, with the foremost first.
fn Factory.riders(self, belt: Belt) -> List<(Int, F32)> {
  claim every rider in result { is_riding(@traffic.carts.get(rider.0), belt) }

  var riders = List<(Int, F32)>()
  for id, cart in @traffic.carts {
    if cart.place is :riding(ridden, along) and ridden == belt { riders.push((id, along)) }
  }

  riders.sort_by(((id, _)) => @traffic.carts[id].since)
  riders
}

spec fn is_riding(cart: Cart?, belt: Belt) -> Bool {
  cart?.place is some(:riding(ridden, _)) and ridden == belt
}

fn Factory.end_of(self, belt: Belt) -> F32 {
  proved require @layout.belts.has(belt)

  @layout.arc_of(belt).length - belt_margin
}

// Each tray moves up until it meets the one ahead. If the belt has been shortened, they bunch up.
fn Factory.run_belt(edit self, belt: Belt) {
  proved require @layout.belts.has(belt)

  end = @end_of(belt)
  var limit = end
  for (id, along) in @riders(belt) {
    invariant every other, cart in old @traffic.carts {
      if is_riding(cart, belt) { is_riding(@traffic.carts.get(other), belt) }
    }

    moved = min(max(min(along + belt_speed, limit), along), end)
    @traffic.nudge(id, :riding(belt, moved))
    limit = moved - tray_spacing
  }
}

// The emptiest belt from this machine that has room at its start. Those that tie take turns.
fn Factory.way_out(self, machine: MachineId) -> Belt? {
  proved require @layout.machines.has(machine)
  claim if result is some(belt) { @layout.belts.has(belt) and belt.from == machine }

  is_loader = @layout.machines[machine].kind == :loader
  open = @layout.belts.filter(belt => {
    if belt.from != machine { return false }
    riders = @riders(belt)
    riders.all(((_, along)) => along >= belt_margin + tray_spacing)
      and not (is_loader and riders.size >= most_new_trays_on_belt)
  })

  open.min_by(belt => (@riders(belt).size, @last_used.get(belt) else 0))
}

// The tray that has made the most trips goes first. It's the nearest to leaving, so that keeps the
// rack short when a tray with many beans keeps splitting in two.
fn Factory.send_on(edit self, machine: MachineId) {
  proved require @layout.machines.has(machine)

  id = @rack_of(machine).min_by(racked => -@traffic.carts[racked].trips) else return
  belt = @way_out(machine) else return
  @traffic.put(id, :riding(belt, min(belt_margin, @end_of(belt))), @now)
  @last_used[belt] = @now
}

fn Factory.carry_strays(edit self) {
  for id in @traffic.carts.keys() {
    :stray(at) = @traffic.carts[id].place else continue
    machine = @layout.nearest(next_stop(@traffic.tray(id).stage), at) else continue
    offset = @layout.machines[machine].at - at
    if offset.length() > belt_margin {
      @traffic.nudge(id, :stray(at + offset.normalize_or_zero() * carrying_speed))
    }
  }
}

// ## Machines

pub fn Factory.tray_in(self, machine: MachineId) -> Int? {
  @trays_where(place => place == :working(machine)).first()
}

pub fn Factory.rack_of(self, machine: MachineId) -> List<Int> {
  @trays_where(place => place == :racked(machine))
}

// Those that have been there longest come first.
fn Factory.trays_where(self, is_wanted: fn(Place) -> Bool) -> List<Int> {
  claim every id: Int {
    result.has(id) == (@traffic.carts.get(id) is some(cart) and is_wanted(cart.place))
  }

  var ids = List<Int>()
  for id, cart in @traffic.carts {
    if is_wanted(cart.place) { ids.push(id) }
  }

  ids.sort_by(id => (@traffic.carts[id].since, id))
  ids
}

// How far a machine has got with its tray, from 0.0 to 1.0. It's none while it's idle.
pub fn Factory.progress_of(self, machine: MachineId) -> F32? {
  ticks = @now - @traffic.carts[try @tray_in(machine)].since
  F32(ticks) / F32(ticks_to_work(@layout.machines[machine].kind))
}

// A machine with trays on its rack takes on no more, which is what slows the loaders when the
// floor is full.
fn Factory.load_tray(edit self, loader: MachineId) {
  proved require @layout.machines.get(loader)?.kind == Kind.loader
  spec before = old @ledger()

  // A new tray has as many cakes as the latest figures call for, or else all that are left.
  claim identical(@ledger(), before)
    or (@ledger().loaded == min(before.loaded + tray_size(@forecast.lately()), before.total)
      and @ledger().trays.get(before.loaded)?.cakes.to == @ledger().loaded)

  if @rack_of(loader).is_empty() and @way_out(loader) is not none {
    @traffic.load(tray_size(@forecast.lately()), loader, @now)
  }
}

fn Factory.take_in(edit self, machine: MachineId) {
  proved require @layout.machines.has(machine)

  id = @next_for(machine) else return
  if @layout.machines[machine].kind == :divider { @traffic.divide(id) }
  prove @ledger().trays[id].stage is not :heavy(_)
  @traffic.put(id, :working(machine), @now)
}

// Even a scale that's backed up takes a returning tray, so a loop of belts can't lock up.
fn Factory.next_for(self, machine: MachineId) -> Int? {
  proved require @layout.machines.has(machine)
  claim if result is some(id) {
    @ledger().trays.get(id) is some(tray)
      and next_stop(tray.stage) == @layout.machines[machine].kind
  }

  kind = @layout.machines[machine].kind
  is_backed_up = not @rack_of(machine).is_empty()
  @trays_at_door(machine).first_where(waiting => {
    stage = @ledger().trays[waiting].stage
    next_stop(stage) == kind and (stage is :halved(_) or not is_backed_up)
  })
}

// Those that have waited longest come first.
fn Factory.trays_at_door(self, machine: MachineId) -> List<Int> {
  proved require @layout.machines.has(machine)
  claim every id in result { @traffic.carts.has(id) }

  var ids = List<Int>()
  for id, cart in @traffic.carts {
    is_at_door = match cart.place {
      :riding(belt, along) => belt.to == machine and along >= @end_of(belt)
      :stray(at) => (@layout.machines[machine].at - at).length() <= belt_margin
      else => false
    }

    if is_at_door { ids.push(id) }
  }

  ids.sort_by(id => (@traffic.carts[id].since, id))
  ids
}

fn Factory.finish_work(edit self, machine: MachineId) -> Reading? {
  proved require @layout.machines.has(machine)
  claim if result is some(reading) {
    @ledger().findings == old @ledger().findings + findings_in(reading)
      and @forecast.noted == old @forecast.noted + news_in(reading)
      and (old @ledger().trays).get(reading.tray.cakes.from) == reading.tray
      and @layout.machines.get(reading.scale)?.kind == Kind.scale
  } else {
    @ledger().findings == old @ledger().findings and @forecast.noted == old @forecast.noted
  }

  if try @progress_of(machine) < 1 { return none }
  id = try @tray_in(machine)
  if @layout.machines[machine].kind != :scale {
    @traffic.put(id, :racked(machine), @now)
    return none
  }

  reading = @traffic.weigh(id, machine, @now)
  if reading.tray.stage is :unweighed { @forecast.note(reading.weighed) }
  reading
}

// ## What the player may do between any two ticks

pub fn Factory.hide_on_platter(edit self, cake: Int) -> Bool { @traffic.hide_on_platter(cake) }

pub fn Factory.hide_on_tray(edit self, tray: Tray) -> Int? {
  proved require @ledger().trays.get(tray.cakes.from) == tray and tray.stage is :unweighed

  @traffic.hide_on_tray(tray)
}

pub fn Factory.place(edit self, kind: Kind, at: Vec2) -> MachineId { @layout.place(kind, at) }

pub fn Factory.move(edit self, machine: MachineId, toward: Vec2) { @layout.move(machine, toward) }

pub fn Factory.connect(edit self, from: MachineId, to: MachineId) { @layout.connect(from, to) }

pub fn Factory.remove_machine(edit self, machine: MachineId) {
  @set_down(place => match place {
    :working(other) | :racked(other) => other == machine
    :riding(belt, _) => belt.from == machine or belt.to == machine
    :stray(_) => false
  })

  @layout.remove(machine)
}

pub fn Factory.remove_belt(edit self, belt: Belt) {
  @set_down(place => place is :riding(ridden, _) and ridden == belt)
  @layout.disconnect(belt)
}

// Swaps the layout for another. A machine that's in both keeps its trays, even if it moves.
pub fn Factory.restore(edit self, plan: Layout) {
  require plan.purse == @layout.purse
  claim identical(@layout.machines, plan.machines) and @layout.belts == plan.belts
  claim @now == old @now

  before = copy @layout
  @set_down(place => match place {
    :working(machine) | :racked(machine) => not is_in_both(machine, before, plan)
    :riding(belt, _) => not (plan.belts.has(belt) and is_in_both(belt.to, before, plan))
    :stray(_) => false
  })

  @layout.restore(plan)
}

fn is_in_both(machine: MachineId, one: Layout, other: Layout) -> Bool {
  one.machines.get(machine)?.kind == other.machines.get(machine)?.kind
}

fn Factory.set_down(edit self, is_affected: fn(Place) -> Bool) {
  claim every _, cart in @traffic.carts { cart.place is :stray(_) or not is_affected(cart.place) }

  ids = @trays_where(is_affected)
  for done, id in ids {
    invariant every other, cart in @traffic.carts {
      cart.place is :stray(_) or not is_affected(cart.place) or ids[done..].has(other)
    }

    @traffic.put(id, :stray(@position_of(@traffic.carts[id].place)), @now)
  }
}
