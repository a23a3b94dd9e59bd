// The factory runs the machines and the belts, a tick at a time.
import shading { Vec2 }
import ../rules/batch { Batch }
import ../rules/forecast { Forecast, tray_size }
import ../rules/ledger { Stage }
import ./layout { Belt, Kind, Layout, MachineId, machine_radius }
import ./traffic { Place, Reading, Traffic }

pub const ticks_per_second = 60

// These are in units of the floor for each tick.
pub const belt_speed: F32 = 0.34
const carrying_speed: F32 = 0.2

// Trays get on and off a belt this far from the centers of its machines.
const belt_margin: F32 = machine_radius + 4
const tray_spacing: F32 = 10.5

// A loader keeps few trays on a belt, so that their size goes by fresh news.
const most_new_trays_on_belt = 2

pub table ticks_to_work(kind: Kind) -> Int {
  :loader  => 165
  :scale   => 42
  :divider => 24
}

pub table next_stop(stage: Stage) -> Kind {
  :heavy(_) => :divider
  else      => :scale
}

pub type Factory {
  pub readonly layout: Layout,
  pub readonly traffic: Traffic,
  pub readonly forecast: Forecast = Forecast(),
  pub readonly now: Int = 0,
  last_used: Map<Belt, Int> = Map(),
}

pub fn Factory.new(take plan: Layout, take batch: Batch) -> Factory {
  Factory { layout: plan, traffic: Traffic(batch) }
}

// The loaders remember how common beans were in the last batch.
pub fn Factory.start_batch(edit self, take batch: Batch) {
  require @is_finished()

  @traffic = Traffic(batch)
}

pub fn Factory.is_finished(self) -> Bool { @traffic.batch.ledger.is_finished() }

pub fn Factory.position_of(self, place: Place) -> Vec2 {
  match place {
    :working(machine) | :racked(machine) => @layout.machines[machine].at
    :riding(belt, along) => @layout.arc_of(belt).point_at(along)
    :stray(at) => at
  }
}

// Returns what the scales have read in this tick.
pub fn Factory.step(edit self) -> List<Reading> {
  @now += 1
  for belt in copy @layout.belts { @run_belt(belt) }
  @carry_strays()

  var readings = List<Reading>()
  for id in @layout.machines.keys() {
    if @finish_work(id) is some(reading) { readings.push(reading) }
    @send_on(id)
    if @tray_in(id) is none { @start_work(id) }
  }

  readings
}

// ## Belts

// The trays on a belt and how far along each is, with the foremost first.
fn Factory.riders(self, belt: Belt) -> List<(Int, F32)> {
  var riders = List<(Int, F32)>()
  for id, cart in @traffic.carts {
    if cart.place is :riding(ridden, along) and ridden == belt { riders.push((id, along)) }
  }

  riders.sort_by(((id, _)) => @traffic.carts[id].since)
  riders
}

fn Factory.end_of(self, belt: Belt) -> F32 { @layout.arc_of(belt).length - belt_margin }

// Each tray moves up until it meets the one ahead. If the belt has been shortened, they bunch up.
fn Factory.run_belt(edit self, belt: Belt) {
  end = @end_of(belt)
  var limit = end
  for (id, along) in @riders(belt) {
    moved = min(max(min(along + belt_speed, limit), along), end)
    @traffic.nudge(id, :riding(belt, moved))
    limit = moved - tray_spacing
  }
}

// The emptiest belt from this machine that has room at its start. Those that tie take turns.
fn Factory.way_out(self, machine: MachineId) -> Belt? {
  is_loader = @layout.machines[machine].kind == :loader
  open = @layout.belts.filter(belt => {
    if belt.from != machine { return false }
    riders = @riders(belt)
    riders.all(((_, along)) => along >= belt_margin + tray_spacing)
      and not (is_loader and riders.size >= most_new_trays_on_belt)
  })

  open.min_by(belt => (@riders(belt).size, @last_used.get(belt) else 0))
}

// The tray that has made the most trips goes first. It's the nearest to leaving, so that keeps the
// rack short when a tray with many beans keeps splitting in two.
fn Factory.send_on(edit self, machine: MachineId) {
  id = @rack_of(machine).min_by(racked => -@traffic.carts[racked].trips) else return
  belt = @way_out(machine) else return
  @traffic.put(id, :riding(belt, min(belt_margin, @end_of(belt))), @now)
  @last_used[belt] = @now
}

fn Factory.carry_strays(edit self) {
  for id in @traffic.carts.keys() {
    :stray(at) = @traffic.carts[id].place else continue
    machine = @layout.nearest(next_stop(@traffic.tray(id).stage), at) else continue
    offset = @layout.machines[machine].at - at
    if offset.length() > belt_margin {
      @traffic.nudge(id, :stray(at + offset.normalize_or_zero() * carrying_speed))
    }
  }
}

// ## Machines

pub fn Factory.tray_in(self, machine: MachineId) -> Int? {
  @trays_where(place => place == :working(machine)).first()
}

pub fn Factory.rack_of(self, machine: MachineId) -> List<Int> {
  @trays_where(place => place == :racked(machine))
}

// Those that have been there longest come first.
fn Factory.trays_where(self, is_wanted: fn(Place) -> Bool) -> List<Int> {
  var ids = List<Int>()
  for id, cart in @traffic.carts {
    if is_wanted(cart.place) { ids.push(id) }
  }

  ids.sort_by(id => (@traffic.carts[id].since, id))
  ids
}

// How far a machine has got with its tray, from 0.0 to 1.0. It's none while it's idle.
pub fn Factory.progress_of(self, machine: MachineId) -> F32? {
  ticks = @now - @traffic.carts[try @tray_in(machine)].since
  F32(ticks) / F32(ticks_to_work(@layout.machines[machine].kind))
}

// A machine with trays on its rack takes on no more, which is what slows the loaders when the
// floor is full. But a scale always takes a returning tray, so a loop of belts can't lock up.
fn Factory.start_work(edit self, machine: MachineId) {
  kind = @layout.machines[machine].kind
  is_backed_up = not @rack_of(machine).is_empty()
  if kind == :loader {
    if not is_backed_up and @way_out(machine) is not none {
      @traffic.load(tray_size(@forecast.lately()), machine, @now)
    }

    return
  }

  id = @trays_where(place => @is_at_door(place, machine)).first_where(waiting => {
    stage = @traffic.tray(waiting).stage
    next_stop(stage) == kind and (stage is :halved(_) or not is_backed_up)
  }) else return

  @traffic.put(id, :working(machine), @now)
  if kind == :divider { @traffic.divide(id) }
}

fn Factory.is_at_door(self, place: Place, machine: MachineId) -> Bool {
  match place {
    :riding(belt, along) => belt.to == machine and along >= @end_of(belt)
    :stray(at) => (@layout.machines[machine].at - at).length() <= belt_margin
    else => false
  }
}

fn Factory.finish_work(edit self, machine: MachineId) -> Reading? {
  if try @progress_of(machine) < 1 { return none }
  id = try @tray_in(machine)
  if @layout.machines[machine].kind != :scale {
    @traffic.put(id, :racked(machine), @now)
    return none
  }

  reading = @traffic.weigh(id, machine, @now)
  if reading.tray.stage is :unweighed { @forecast.note(reading.weighed) }
  reading
}

// ## What the player may do between any two ticks

pub fn Factory.hide_bean(edit self, cake: Int) -> Bool { @traffic.hide_bean(cake) }

pub fn Factory.place(edit self, kind: Kind, at: Vec2) -> MachineId { @layout.place(kind, at) }

pub fn Factory.move(edit self, machine: MachineId, toward: Vec2) { @layout.move(machine, toward) }

pub fn Factory.connect(edit self, from: MachineId, to: MachineId) { @layout.connect(from, to) }

pub fn Factory.remove_machine(edit self, machine: MachineId) {
  @set_down(place => match place {
    :working(other) | :racked(other) => other == machine
    :riding(belt, _) => belt.from == machine or belt.to == machine
    :stray(_) => false
  })

  @layout.remove(machine)
}

pub fn Factory.remove_belt(edit self, belt: Belt) {
  @set_down(place => place is :riding(ridden, _) and ridden == belt)
  @layout.disconnect(belt)
}

fn Factory.set_down(edit self, is_affected: fn(Place) -> Bool) {
  for id in @trays_where(is_affected) {
    @traffic.put(id, :stray(@position_of(@traffic.carts[id].place)), @now)
  }
}
