import shading { vec2 }
import ./floor/helpers { Meddling, meddle, repair, spot_at }
import ./floor/layout { Layout, Machine }
import ./hand { Tool }
import ./rules/cakes { Group }
import ./scene/crowd

// A batch that's smaller than the festival's lets many more runs be tried.
fn world_of(batch: Batch) -> World {
  World { baked_beans: beans_in(batch), factory: Factory(layout.starter(), batch) }
}

// Takes a step, and counts the cakes that it has poured. Every cake has to be seen somewhere.
fn watch_step(edit shown: World, edit poured: List<Int>) {
  expect shown.batch_ticks < 1800 * ticks_per_second
  shown.step()
  for pour in shown.rivers.pours {
    if pour.age > 0.02 { continue }
    for cake in pour.plate.first..pour.plate.first + pour.plate.count { poured.push(cake) }

    // It pours from a scale that has just counted it.
    expect shown.factory.layout.machines.any((id, machine) => {
      machine.at == pour.course.source
        and shown.last_readings.get(id)?.tray.cakes.has(pour.plate.first) == true
    })
  }

  on_plates = shown.plates.by_first.values().sum(plate => Int(plate.count))
  expect shown.cakes_on_platter() + on_plates + poured.size + shown.garland.lanterns.size
    == shown.ledger().total
}

fn watch_for(edit shown: World, edit poured: List<Int>, seconds: Int) {
  for _ in 0..seconds * ticks_per_second {
    if not shown.factory.is_finished() { watch_step(edit shown, edit poured) }
  }
}

fn expect_each_cake_shown_once_by_the_end(edit shown: World, edit poured: List<Int>) {
  while not shown.factory.is_finished() { watch_step(edit shown, edit poured) }
  hiding = shown.factory.traffic.batch.hiding
  var times_shown = List.filled(hiding.size, 0)
  for cake in poured {
    expect not hiding[cake]
    times_shown[cake] += 1
  }

  for lantern in shown.garland.lanterns {
    expect hiding[lantern.cake]
    times_shown[lantern.cake] += 1
  }

  expect times_shown.all(times => times == 1)
}

test "each cake that leaves is shown leaving once, in a river if it's plain and else on the garland" {
  set_time_limit(120s)
  var shown = World(), poured = List<Int>()
  expect_each_cake_shown_once_by_the_end(edit shown, edit poured)
}

data Turn { seconds: u8, meddling: Meddling, toss_at: u16? }

test "each cake is shown leaving once, whatever is built, torn down or tossed in" (
  turns: [Turn; 12],
) {
  set_time_limit(120s)
  var shown = world_of(Recipe.lump.bake(4000, 1)), poured = List<Int>()
  for turn in turns {
    watch_for(edit shown, edit poured, Int(turn.seconds) % 8)
    if turn.toss_at is some(aim) { _ = shown.toss_beans(aim) }
    meddle(edit shown.factory, turn.meddling) catch _ { continue }
    shown.catch_up()
  }

  repair(edit shown.factory)
  expect_each_cake_shown_once_by_the_end(edit shown, edit poured)
}

test "a later batch is shown in full, though its jar is emptied and each busy machine is replaced" {
  set_time_limit(120s)
  var shown = World(), poured = List<Int>()
  while shown.batch_number == 1 { shown.step() }
  for id, machine in layout.starter().machines {
    watch_for(edit shown, edit poured, 20)
    _ = shown.toss_beans(0)
    while shown.factory.tray_in(id) is none { watch_step(edit shown, edit poured) }
    shown.factory.remove_machine(id)
    watch_for(edit shown, edit poured, 3)
    _ = shown.factory.place(machine.kind, machine.at)
    repair(edit shown.factory)
  }

  expect_each_cake_shown_once_by_the_end(edit shown, edit poured)
  expect shown.batch_number == 2 and shown.spare_beans.beans_left() == 0
  expect shown.garland.lanterns.size == 200
}

test "with the jar emptied, each of 200 lanterns has a hook of its own and crowns a guest" {
  set_time_limit(120s)
  var shown = world_of(bake(each(1..=4))), poured = List<Int>()

  // They go in one heap, or else all through the batch.
  gap = each(0, 24_999)
  for handful in 0..20 { _ = shown.toss_beans(handful * gap) }
  expect shown.spare_beans.beans_left() == 0
  expect_each_cake_shown_once_by_the_end(edit shown, edit poured)

  for _ in 0..3 * ticks_per_second { shown.step() }
  lanterns = copy shown.garland.lanterns
  expect lanterns.size == 200
  for lantern in lanterns { expect shown.cake_under(lantern.hook) == Int(lantern.cake) }
  expect crowd.guests(lanterns, true, shown.time()).count(guest => guest.crown == 1) == 200

  while shown.batch_number == 1 { shown.step() }
  expect shown.spare_beans.beans_left() == 100 and shown.known_beans(true).size == 100
}

test "after a batch the platter is filled again, and the next one starts with a bare garland" {
  set_time_limit(120s)
  var shown = World()
  while not shown.factory.is_finished() { shown.step() }
  took = shown.factory.now
  for _ in 0..5 * ticks_per_second { shown.step() }
  expect shown.batch_ticks == took and shown.best_ticks == took
  expect shown.cakes_on_platter() == 0 and shown.garland.lanterns.size == 100

  for _ in 0..7 * ticks_per_second { shown.step() }
  expect shown.batch_number == 2 and shown.garland.lanterns.is_empty()
  expect shown.cakes_on_platter() > 97_000 and shown.batch_ticks <= ticks_per_second

  while not shown.factory.is_finished() { shown.step() }
  shown.step()
  expect shown.batch_ticks != took and shown.best_ticks == min(took, shown.batch_ticks)
}

test "a lantern can be tapped while it's in the air" {
  var shown = under_way()
  while not shown.garland.lanterns.any(lantern => 0.9 < lantern.age < 1) { shown.step() }
  flying = shown.garland.lanterns.first_where(lantern => lantern.age < 1) else panic("it's there")
  expect shown.cake_under(flying.position(flying.age)) == Int(flying.cake)
  expect shown.cake_under(flying.hook) is none
}

test "a lantern is picked and ringed just where it's drawn, from when it's found until it floats off" {
  set_time_limit(120s)
  var shown = world_of(Recipe.lump.bake(4000, 1))
  while shown.batch_number == 1 {
    for lantern in copy shown.garland.lanterns {
      drawn_at = lantern.released(shown.refilling()).position(lantern.age)
      shown.followed_cake = shown.cake_under(drawn_at)
      (ringed_at, _) = shown.followed_circle() else panic("the tap missed")
      expect (ringed_at - drawn_at).length() < 0.02
    }

    shown.step()
  }
}

// This has no time limit of its own, so it fails if a tick averages over a million steps.
test "a tick is quick on the fullest floor, even when every heavy tray is stuck at one scale" {
  var shown = World()
  for kind in layout.Kind.all {
    for spot in 0..32 {
      _ = shown.factory.place(kind, spot_at(spot)) catch _ { continue }
    }
  }

  repair(edit shown.factory)
  for belt in copy shown.factory.layout.belts {
    if belt.from == 2 { shown.factory.remove_belt(belt) }
  }

  for handful in 0..5 { _ = shown.toss_beans(handful * 10_000) }
  for _ in 0..60_000 { shown.step() }
  expect shown.factory.layout.machines.size > 10 and shown.factory.rack_of(2).size > 100
}

// ## Undo

// What the player sees of a layout, which has no ids and no order.
fn looks_of(plan: Layout) -> List<Text> {
  machines = plan.machines.values().map(machine => "{machine.kind.noun} {place_of(machine)}")
  belts = plan.belts.map(
    belt => "{place_of(plan.machines[belt.from])} to {place_of(plan.machines[belt.to])}"
  )

  (machines + belts).sorted()
}

fn place_of(machine: Machine) -> Text { "{machine.at.x},{machine.at.y}" }

// Five of the first machines, a belt, and two clear places.
const spots = [
  vec2(72, 41), vec2(100, 35), vec2(178, 52), vec2(152, 34), vec2(152, 73), vec2(86, 36),
  vec2(126, 55), vec2(188, 78),
]

type Spot = Int where 0 <= it < 8
type Ending = drop | cancel | change_tool | undo

type Deed =
  | tap(Tool, Spot)
  | drag(Tool, from: Spot, by_way_of: Spot, to: Spot, Ending)
  | first_layout
  | undo

// The slow model is a stack of whole layouts, and compares the floor before and after each deed.
fn act(edit shown: World, edit holder: Hand, edit stack: List<Layout>, deed: Deed) {
  before = copy shown.factory.layout
  var expected: Layout? = none
  {
    match deed {
      :tap(tool, spot) => {
        if holder.tool != tool { holder.choose(tool) }
        holder.press(shown.factory, spots[spot])
        shown.tap(edit holder, spots[spot])
      }
      :drag(tool, from, by_way_of, to, ending) => {
        holder.choose(tool)
        holder.press(shown.factory, spots[from])
        for spot in [by_way_of, to] { shown.drag(edit holder, spots[spot]) }
        match ending {
          :drop => shown.drop(edit holder, spots[to])
          :cancel => holder.let_go()
          :change_tool => holder.choose(:remove)
          :undo if holder.is_holding() and tool != :belt => expected = before
          :undo => expected = stack.pop() else before
        }
      }
      :first_layout => {
        shown.put_back_first_layout(edit holder)
        expect looks_of(shown.factory.layout) == looks_of(layout.starter())
        expect holder.belt_start is none
      }
      :undo => expected = stack.pop() else before
    }
  } catch _ {}

  if expected is some(plan) {
    shown.undo(edit holder)
    expect looks_of(shown.factory.layout) == looks_of(plan)
    expect not holder.is_holding() and holder.belt_start is none
  } else if looks_of(shown.factory.layout) != looks_of(before) {
    stack.push(before)
  }

  expect shown.can_undo() == not stack.is_empty()
}

test "Undo takes back each step exactly, and each cake is still shown leaving once" (
  deeds: [Deed; 24],
) {
  set_time_limit(120s)
  var shown = world_of(Recipe.lump.bake(2000, 1))
  var holder = Hand(), stack = List<Layout>(), poured = List<Int>()
  for deed in deeds {
    watch_for(edit shown, edit poured, 1)
    act(edit shown, edit holder, edit stack, deed)
  }

  while shown.can_undo() { act(edit shown, edit holder, edit stack, :undo) }
  expect looks_of(shown.factory.layout) == looks_of(layout.starter())
  expect_each_cake_shown_once_by_the_end(edit shown, edit poured)
}

test "Undo goes back through thousands of steps, and into an earlier batch" {
  set_time_limit(120s)
  var shown = World(), holder = Hand(), stack = List<Layout>()
  act(edit shown, edit holder, edit stack, :drag(:move, 2, 6, 7, :drop))
  while shown.batch_number == 1 { shown.step() }
  for _ in 0..1500 {
    act(edit shown, edit holder, edit stack, :drag(:move, 7, 7, 6, :drop))
    act(edit shown, edit holder, edit stack, :drag(:move, 6, 6, 7, :drop))
  }

  expect stack.size == 3001
  for _ in 0..3001 { act(edit shown, edit holder, edit stack, :undo) }
  expect shown.factory.layout == layout.starter() and shown.batch_number == 2
}

test "First layout is no step if the floor has been rebuilt just as it was, and it moves no tray" {
  var shown = under_way(), holder = Hand(), stack = List<Layout>()
  deeds: List<Deed> = [:tap(:remove, 0), :tap(:build(:loader), 0), :drag(:belt, 0, 5, 1, :drop)]
  for deed in deeds { act(edit shown, edit holder, edit stack, deed) }
  for _ in 0..10 * ticks_per_second { shown.step() }

  carts = copy shown.factory.traffic.carts
  act(edit shown, edit holder, edit stack, :first_layout)
  expect stack.size == 3 and shown.factory.traffic.carts == carts
}

// ## Hiding a bean

// The world as the page opens, following the tray in the lower loader.
fn with_tray_picked() -> World {
  var shown = under_way()
  shown.followed_cake = shown.cake_under(vec2(72, 68))
  shown
}

fn expect_refusal(edit shown: World, reason: Snag) {
  before = copy shown
  var given: Snag? = none
  shown.hide_on_tray() catch snag { given = snag }
  expect given == reason
  expect shown.factory.traffic.batch.hiding == before.factory.traffic.batch.hiding
  expect shown.spare_beans == before.spare_beans
  expect shown.followed_cake == before.followed_cake
}

test "each bean goes into the next cake of the tray that has none, until the jar is empty" {
  set_time_limit(120s)
  var shown = with_tray_picked()
  expect shown.followed_cake == 38_095
  free = List.filled_by(102, k => 38_080 + k).filter(cake => cake != 38_095 and cake != 38_118)
  for cake in free {
    shown.hide_on_tray()
    expect shown.followed_cake == cake
  }

  expect shown.known_beans(false) == free and not shown.can_undo()
  expect_refusal(edit shown, :empty_jar)
  expect shown.toss_beans(0) == 0

  while not shown.factory.is_finished() { shown.step() }
  expect shown.garland.lanterns.size == 200
  expect free.all(cake => shown.garland.lanterns.any(lantern => lantern.cake == cake))
}

test "a tray takes a bean until the very tick of its first weighing, and never after" {
  set_time_limit(120s)
  var shown = with_tray_picked(), just_before = copy shown
  while shown.ledger().trays[38_080].stage is :unweighed {
    just_before = copy shown
    shown.step()
  }

  just_before.hide_on_tray()
  just_before.step()
  expect just_before.ledger().trays[38_080].stage == :heavy(5)

  while shown.ledger().tray_with(38_095) is not none {
    expect_refusal(edit shown, :weighed)
    for _ in 0..20 { shown.step() }
  }

  expect_refusal(edit shown, :cake_has_left)
}

test "a tray can be filled with beans, and then takes no more, and all of its cakes are lucky" {
  var shown = World()
  expect_refusal(edit shown, :nothing_followed)
  shown.step()
  shown.followed_cake = 3
  for _ in 0..8 { shown.hide_on_tray() }
  expect_refusal(edit shown, :full_tray)

  while shown.ledger().trays.has(0) { shown.step() }
  expect shown.garland.lanterns.map(lantern => Int(lantern.cake)) == [0, 1, 2, 3, 4, 5, 6, 7]
}

test "an order's tray takes no bean" {
  var shown = for_order(:tea_party, layout.upper_loop(20))
  shown.step()
  shown.followed_cake = 0
  expect_refusal(edit shown, :in_an_order)
}

// The slow model reads the recorded weights, where the code goes by a tray's stage.
fn cake_to_hide_in(shown: World, tray: Group, hiding: [Bool]) -> Int? {
  if shown.spare_beans.placed_in.size == 100 { return none }
  if shown.ledger().findings.any(found => not found.cakes.is_apart_from(tray)) { return none }
  List.filled_by(tray.size(), k => tray.from + k).first_where(cake => not hiding[cake])
}

data Trick { turn: Turn, tray: u8, beans: u8 }

test "every bean that's hidden on any tray is found, whatever is built, torn down or tossed in" (
  tricks: [Trick; 12],
) {
  set_time_limit(120s)
  var shown = world_of(Recipe.lump.bake(4000, 1)), poured = List<Int>()
  for trick in tricks {
    watch_for(edit shown, edit poured, 1 + Int(trick.turn.seconds) % 6)
    if trick.turn.toss_at is some(aim) { _ = shown.toss_beans(aim) }
    meddle(edit shown.factory, trick.turn.meddling) catch _ {}
    shown.catch_up()

    trays = shown.ledger().trays.values()
    if trays.is_empty() { continue }
    tray = trays[Int(trick.tray) % trays.size].cakes
    shown.followed_cake = Int(tray.to) - 1
    var hiding = copy shown.factory.traffic.batch.hiding
    for _ in 0..=Int(trick.beans) % 12 {
      (left, followed) = (shown.spare_beans.beans_left(), shown.followed_cake)
      expected = cake_to_hide_in(shown, tray, hiding)
      if expected is some(cake) { hiding[cake] = true }
      shown.hide_on_tray() catch _ {}
      expect shown.factory.traffic.batch.hiding == hiding
      expect shown.spare_beans.beans_left() == left - Int(expected is not none)
      expect shown.followed_cake == (expected else followed)
    }
  }

  repair(edit shown.factory)
  expect_each_cake_shown_once_by_the_end(edit shown, edit poured)
}
