// The machines that the player has set out, and the belts between them.
must only panic explicitly

import shading { Vec2, vec2 }
import ./arc { Arc }

// Machines stand with their centers inside this rectangle, and at least this far from each other.
pub const top_left = vec2(68, 30)
pub const bottom_right = vec2(190, 80)
pub const elbow_room: F32 = 16

pub const machine_radius: F32 = 5.5
pub const belt_half_width: F32 = 2.2

// Beside a scale's pan there's a ledge, where the half that isn't weighed waits.
pub const ledge = vec2(0, -8.6)
pub const ledge_radius: F32 = 3.3

// `supply` is how many of them the bakery owns, and `price` is in coins.
pub table Kind | title: Str | noun: Str | supply: Int | price: u8 {
  loader       | "Loader"   | "loader"  | 4           | 3
  scale        | "Scale"    | "scale"   | 6           | 4
  divider      | "Divider"  | "divider" | 4           | 2
}

pub const belt_price = 1

// The only kind of machine that has any use for this one's trays.
pub table feeds(kind: Kind) -> Kind {
  :loader  => :scale
  :scale   => :divider
  :divider => :scale
}

pub type MachineId = Int
pub data Machine { kind: Kind, at: Vec2 }
pub data Belt { from: MachineId, to: MachineId }
pub type Way = inward | outward

pub type Refusal =
  | none_left
  | no_room
  | no_such_machine
  | wrong_way(from: Kind)
  | already_joined
  | too_dear(price: Int, coins_left: Int)

// The festival's has no purse, and so everything there is free.
pub type Layout {
  pub readonly purse: Size? = none,
  pub readonly machines: Map<MachineId, Machine> = Map(),
  pub readonly belts: List<Belt> = [],
  next_id: MachineId = 0,
}
  // Every belt joins two machines that are on the floor, and the second has a use for its trays.
  claim every belt in @belts { is_useful(belt, @machines) }
  // No more machines are set out than the bakery owns.
  claim every kind: Kind {
    @machines.values().count(machine => machine.kind == kind) <= kind.supply
  }
  // Each stands inside the brass line, and clear of the others.
  claim every _, machine in @machines { is_on_floor(machine.at) }
  claim every id, machine in @machines {
    every other_id, other in @machines { id == other_id or are_apart(machine.at, other.at) }
  }
  // No belt is laid twice.
  claim every later in 0..@belts.size {
    every earlier in 0..later { @belts[earlier] != @belts[later] }
  }
  // It never costs more than its purse.
  claim if @purse is some(coins) { cost_of(self) <= coins }
  claim every method { @purse == old @purse }
  claim every id, _ in @machines { id < @next_id }

pub spec fn cost_of(plan: Layout) -> Int {
  plan.belts.size + plan.machines.values().sum(machine => match machine.kind {
    :loader => 3
    :scale => 4
    :divider => 2
  })
}

spec fn is_on_floor(at: Vec2) -> Bool { 68 <= at.x <= 190 and 30 <= at.y <= 80 }

// The two distances are the same, but the prover doesn't know that of floats.
spec fn are_apart(a: Vec2, b: Vec2) -> Bool {
  (a - b).length() >= elbow_room or (b - a).length() >= elbow_room
}

spec fn is_useful(belt: Belt, machines: Map<MachineId, Machine>) -> Bool {
  machines.get(belt.from) is some(from)
    and machines.get(belt.to) is some(to)
    and (from.kind, to.kind) is (:loader, :scale) | (:scale, :divider) | (:divider, :scale)
}

pub fn Layout.new(purse: Size? = none) -> Layout { Layout { purse } }

// ## The first layouts

// These three make the upper loop, which every first layout has.
const upper_loop_loader = Machine { kind: :loader, at: vec2(72, 41) }
const upper_loop_scale = Machine { kind: :scale, at: vec2(100, 35) }
const upper_loop_divider = Machine { kind: :divider, at: vec2(152, 34) }

// What a floor with this purse begins with. If it's to replace another layout, any machine that
// already stands in its place keeps its id, and so its trays.
pub fn first(purse: Size?, current: Layout = Layout()) -> Layout {
  claim result.purse == purse

  match purse {
    some(coins) => upper_loop(coins, current: current)
    none => starter(current: current)
  }
}

// The festival's first layout works, and leaves room and spare machines to make it quicker.
pub fn starter(current: Layout = Layout()) -> Layout {
  claim result.purse is none

  var layout = Layout { next_id: current.next_id }
  {
    upper_loader = layout.place_as_in(current, upper_loop_loader)
    lower_loader = layout.place_as_in(current, Machine { kind: :loader, at: vec2(72, 68) })
    upper_scale = layout.place_as_in(current, upper_loop_scale)
    far_scale = layout.place_as_in(current, Machine { kind: :scale, at: vec2(178, 52) })
    lower_scale = layout.place_as_in(current, Machine { kind: :scale, at: vec2(108, 74) })
    upper_divider = layout.place_as_in(current, upper_loop_divider)
    lower_divider = layout.place_as_in(current, Machine { kind: :divider, at: vec2(152, 73) })
    layout.connect(upper_loader, upper_scale)
    layout.connect(lower_loader, far_scale)
    layout.connect(lower_loader, lower_scale)
    layout.connect(upper_scale, upper_divider)
    layout.connect(far_scale, lower_divider)
    layout.connect(lower_scale, lower_divider)
    layout.connect(upper_divider, upper_scale)
    layout.connect(lower_divider, far_scale)
    layout.connect(lower_divider, lower_scale)
  } catch _ {
    panic("the starter's layout was refused")
  }

  layout
}

// An order's first layout is just the upper loop.
pub fn upper_loop(purse: Size, current: Layout = Layout()) -> Layout {
  claim result.purse == purse

  var layout = Layout { purse, next_id: current.next_id }
  {
    loader = layout.place_as_in(current, upper_loop_loader)
    scale = layout.place_as_in(current, upper_loop_scale)
    divider = layout.place_as_in(current, upper_loop_divider)
    layout.connect(loader, scale)
    layout.connect(scale, divider)
    layout.connect(divider, scale)
  } catch _ {
    panic("an order's first layout was refused")
  }

  layout
}

// ## Changing it

pub fn Layout.place(edit self, kind: Kind, at: Vec2) -> MachineId {
  claim if fails { identical(self, old self) } else { @machines.get(result)?.kind == kind }
  claim @belts == old @belts
  claim every id, machine in old @machines { identical(@machines.get(id), some(machine)) }

  @add(@next_id, Machine { kind, at })
}

fn Layout.place_as_in(edit self, other: Layout, machine: Machine) -> MachineId {
  proved require other.next_id <= @next_id
  claim @next_id >= old @next_id

  @add(
    other.machines.keys().first_where(id => other.machines[id] == machine) else @next_id,
    machine,
  )
}

fn Layout.add(edit self, id: MachineId, machine: Machine) -> MachineId {
  proved require id <= @next_id

  if @spare(machine.kind) <= 0 { fail Refusal.none_left }
  if @machines.has(id) or not @has_room(machine.at) { fail Refusal.no_room }
  @check_price(machine.kind.price)
  @machines[id] = machine
  if id == @next_id { @next_id += 1 }
  id
}

fn Layout.check_price(self, price: Int) {
  if @coins_left() is some(coins) and coins < price { fail Refusal.too_dear(price, coins) }
}

// A machine stops at the edge of the floor, and stays where it is if another is in the way.
pub fn Layout.move(edit self, id: MachineId, toward: Vec2) {
  claim @belts == old @belts
  claim every other: MachineId {
    @machines.get(other)?.kind == (old @machines).get(other)?.kind
      and (other == id or identical(@machines.get(other), (old @machines).get(other)))
  }

  machine = @machines.get(id) else return
  at = toward.max(top_left).min(bottom_right)
  if @has_room(at, ignoring: id) { @machines[id] = Machine { kind: machine.kind, at } }
}

// Its belts go with it, and nothing else does.
pub fn Layout.remove(edit self, id: MachineId) {
  claim every belt: Belt {
    @belts.has(belt) == ((old @belts).has(belt) and belt.from != id and belt.to != id)
  }

  claim not @machines.has(id)
  claim every other: MachineId {
    other == id or identical(@machines.get(other), (old @machines).get(other))
  }

  @belts.retain(belt => belt.from != id and belt.to != id)
  _ = @machines.swap_remove(id)
}

pub fn Layout.connect(edit self, from: MachineId, to: MachineId) {
  spec belt = Belt { from, to }
  spec has_a_coin = if old @purse is some(coins) { cost_of(old self) < coins }
  claim succeeds == (is_useful(belt, old @machines) and not (old @belts).has(belt) and has_a_coin)
  claim @belts == (if succeeds { old @belts + [belt] } else { old @belts })
  claim identical(@machines, old @machines)

  source = @machines.get(from) else fail Refusal.no_such_machine
  target = @machines.get(to) else fail Refusal.no_such_machine
  if feeds(source.kind) != target.kind { fail Refusal.wrong_way(source.kind) }
  if @belts.has(Belt { from, to }) { fail Refusal.already_joined }
  @check_price(belt_price)
  @belts.push(Belt { from, to })
}

pub fn Layout.disconnect(edit self, belt: Belt) {
  claim every other: Belt {
    @belts.has(other) == ((old @belts).has(other) and other != belt)
  }

  claim identical(@machines, old @machines)

  @belts.retain(other => other != belt)
}

// An id that has been given out isn't given again, even if its machine is now taken back.
pub fn Layout.restore(edit self, plan: Layout) {
  require plan.purse == @purse
  claim identical(@machines, plan.machines) and @belts == plan.belts

  self = Layout { ..plan, next_id: max(@next_id, plan.next_id) }
}

// ## Asking about it

// Whether they have the same machines, places and belts, in whatever order those were added.
pub fn Layout.is_like(self, other: Layout) -> Bool {
  claim if result {
    (every id: MachineId { @machines.get(id) == other.machines.get(id) })
      and every belt: Belt { @belts.has(belt) == other.belts.has(belt) }
  }

  @machines == other.machines
    and @belts.all(belt => other.belts.has(belt))
    and other.belts.all(belt => @belts.has(belt))
}

// The first belt that this machine can't do without, and hasn't got.
pub fn Layout.belt_wanted_by(self, id: MachineId) -> Way? {
  proved require @machines.has(id)

  if @machines[id].kind != :loader and not @belts.any(belt => belt.to == id) { return :inward }
  if @belts.any(belt => belt.from == id) { none } else { :outward }
}

pub fn Layout.spare(self, kind: Kind) -> Int {
  kind.supply - @machines.values().count(machine => machine.kind == kind)
}

// Nothing is kept count of, so whatever is removed is refunded.
pub fn Layout.coins_left(self) -> Int? {
  claim if @purse is some(coins) { result == coins - cost_of(self) } else { result is none }

  try @purse - @machines.values().sum(machine => Int(machine.kind.price)) - @belts.size * belt_price
}

pub fn Layout.can_afford(self, price: Int) -> Bool {
  coins = @coins_left() else return true
  price <= coins
}

pub fn Layout.has_room(self, at: Vec2, ignoring: MachineId? = none) -> Bool {
  top_left.x <= at.x <= bottom_right.x
    and top_left.y <= at.y <= bottom_right.y
    and @machines.all((id, other) => id == ignoring or (other.at - at).length() >= elbow_room)
}

// Every belt bends clockwise, so one that goes out and one that returns make a loop.
pub fn bend_from(kind: Kind) -> F32 {
  match kind {
    :loader => 0.5
    :scale => 1.1
    :divider => 1.4
  }
}

pub fn Layout.arc_of(self, belt: Belt) -> Arc {
  proved require @belts.has(belt)

  (from, to) = (@machines[belt.from], @machines[belt.to])
  Arc.between(from.at, to.at, bend_from(from.kind))
}

// A scale's ledge is part of it, except where that overlaps another machine.
pub fn Layout.machine_at(self, point: Vec2) -> MachineId? {
  ids = @machines.keys()
  ids.first_where(id => (@machines[id].at - point).length() <= machine_radius + 1)
    else ids.first_where(id => @machines[id].has_ledge_at(point))
}

fn Machine.has_ledge_at(self, point: Vec2) -> Bool {
  @kind == :scale and (@at + ledge - point).length() <= ledge_radius
}

// Where belts cross, it's the one on top.
pub fn Layout.belt_at(self, point: Vec2) -> Belt? {
  @belts.last_where(belt => @arc_of(belt).distance_to(point) <= belt_half_width)
}

pub fn Layout.nearest(self, kind: Kind, point: Vec2) -> MachineId? {
  candidates = @machines.keys().filter(id => @machines[id].kind == kind)
  candidates.min_by(id => (@machines[id].at - point).length_squared().to_int_clamped())
}
