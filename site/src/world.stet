// The world is the factory, and all that's shown of its work.
import shading { Vec2, smoothstep }
import ./floor/factory { Factory, ticks_per_second }
import ./floor/history { History }
import ./floor/layout { Layout, MachineId }
import ./floor/traffic { Reading, findings_in }
import ./hand { Hand }
import ./jar { Jar, Snag, times_listed }
import ./rules/batch { Batch, is_first_without_bean, is_full }
import ./rules/ledger { Departure, Finding, Ledger, departures_by, times_gone }
import ./rules/orders { Order }
import ./rules/recipes { Recipe, cakes_in_batch, cakes_per_bean }
import ./scene/garland { Garland, Lantern, times_hung }
import ./scene/plates { Plates }
import ./scene/rivers { Course, Rivers, times_poured }

// The pause between two batches, which ends with the platter being filled again.
const interval_seconds: F32 = 11
const refill_seconds: F32 = 3

pub const trays_charted = 48

// How long an empty scale goes on showing its last reading.
const reading_ticks = 2 * ticks_per_second

// `latest_trays` has the first weighing of each, with the oldest first. `batch_ticks` stops
// counting when the last cake leaves, and `interval` starts, in seconds. `order` is none in the
// festival, and any other world has just the one batch.
pub type World {
  pub readonly order: Order? = none,
  pub readonly factory: Factory,
  baked_beans: List<Int>,
  steps: History = History(),
  pub readonly spare_beans: Jar = Jar(),
  pub readonly plates: Plates = Plates(),
  pub readonly rivers: Rivers = Rivers(),
  pub readonly garland: Garland = Garland(),
  pub readonly last_readings: Map<MachineId, Reading> = Map(),
  last_read_at: Map<MachineId, Size> = Map(),
  pub readonly latest_trays: List<Finding> = [],
  pub readonly batch_number: Int = 1,
  pub readonly batch_ticks: Int = 0,
  pub readonly best_ticks: Int? = none,
  pub readonly interval: F32 = 0,
  pub followed_cake: Int? = none,
}
  // What's shown leaving is just what has left.
  claim is_shown(@factory.ledger().departures, @rivers, @garland)
  // A batch has the beans that were baked in and those from the jar, and no others.
  claim if @order is some(fixed) {
    @factory.traffic.batch.bean_count() <= fixed.beans
  } else {
    @factory.traffic.batch.bean_count()
      == cakes_in_batch / cakes_per_bean + @spare_beans.placed_in.size
  }
  // They're in just the cakes that they were put in, and no cake has been given two.
  claim every cake: Int {
    times_listed(@baked_beans, cake) + times_listed(@spare_beans.placed_in, cake)
      == @factory.traffic.batch.beans_in_cake(cake)
  }
  // No bean is ever added to an order, and no other batch takes its place.
  claim every method { @order == old @order }
  claim every method {
    if @order is not none {
      @factory.traffic.batch.hiding == old @factory.traffic.batch.hiding
    }
  }

// A cake is on the garland as often as it has left as lucky, and has been poured into a river as
// often as it has left as plain.
spec fn is_shown(gone: [Departure], cream: Rivers, string: Garland) -> Bool {
  every cake: Int {
    times_hung(string.lanterns, cake) == times_gone(gone, cake, :lucky)
      and times_poured(cream.poured, cake) == times_gone(gone, cake, :plain)
  }
}

// No bean is found twice, so even with the jar emptied, the garland has a hook for every lantern.
pub proof fn hooks_never_run_out(shown: World) {
  claim shown.garland.lanterns.size <= garland.hook_count

  batch = shown.factory.traffic.batch
  prove every cake: Int {
    times_gone(batch.ledger.departures, cake, :lucky) <= Int(batch.hiding.get(cake) == true)
  }

  no_more_lanterns_than_beans(shown.garland.lanterns, batch.hiding)
}

proof fn no_more_lanterns_than_beans(lanterns: [Lantern], hiding: [Bool]) {
  require every cake: Int { times_hung(lanterns, cake) <= Int(hiding.get(cake) == true) }
  claim lanterns.size <= hiding.count(has_bean => has_bean)

  if lanterns.last() is some(last) {
    prove times_hung(lanterns, last.cake) >= 1
    no_more_lanterns_than_beans(
      lanterns[..lanterns.size - 1],
      hiding.with_item_at(last.cake, false),
    )
  }
}

pub fn World.new(plan: Layout = layout.starter(), best_ticks: Int? = none) -> World {
  first = bake(1)
  World { baked_beans: beans_in(first), factory: Factory(plan, first), best_ticks }
}

pub fn for_order(order: Order, plan: Layout) -> World {
  batch = order.bake()
  World { order, baked_beans: beans_in(batch), factory: Factory(plan, batch) }
}

// Every visitor gets the same batches, so their times can be compared.
fn bake(number: Int) -> Batch { Recipe.of_batch(number).bake(cakes_in_batch, number) }

fn beans_in(batch: Batch) -> List<Int> {
  claim every cake: Int { times_listed(result, cake) == batch.beans_in_cake(cake) }

  var cakes = List<Int>()
  for cake, has_bean in batch.hiding {
    if has_bean { cakes.push(cake) }
  }

  cakes
}

// The bakery has been at work for a while when the page opens, so there's something to see.
pub fn under_way(plan: Layout = layout.starter(), best_ticks: Int? = none) -> World {
  var started = World(plan, best_ticks)
  for _ in 0..100 * ticks_per_second { started.step() }
  started
}

pub fn World.ledger(self) -> read Ledger { @factory.ledger() }

// The shaders' clock starts again every hour, since an F32 can't count finely for much longer.
pub fn World.time(self) -> F32 {
  F32(@factory.now % (3600 * ticks_per_second)) / F32(ticks_per_second)
}

// This runs from 0.0 to 1.0 at the end of an interval, and is 0.0 at any other time.
pub fn World.refilling(self) -> F32 {
  if @order is not none { return 0 }
  smoothstep(interval_seconds - refill_seconds, interval_seconds, @interval)
}

pub fn World.cakes_on_platter(self) -> Int {
  arrived = (@refilling() * F32(cakes_in_batch)).to_int_clamped()
  @ledger().total - @ledger().loaded + arrived
}

// The player always knows where the jar's beans have gone, and can peek at the rest.
pub fn World.known_beans(self, is_peeking: Bool) -> List<Int> {
  if @factory.is_finished() { return [] }
  if is_peeking { @baked_beans + @spare_beans.placed_in } else { @spare_beans.placed_in }
}

// The cake to follow after a tap on a lantern or a tray. On a tray it's one with a bean, if any has
// one, since that has the longest way to go.
pub fn World.cake_under(self, point: Vec2) -> Int? {
  if @garland.lantern_at(point, @refilling()) is some(lantern) { return Int(lantern.cake) }
  plate = try @plates.nearest(point)
  on_plate = @factory.traffic.batch.hiding[plate.first..plate.first + plate.count]
  Int(plate.first) + (on_plate.find(true) else 0)
}

// The center and the radius of the tray or the lantern that's being followed.
pub fn World.followed_circle(self) -> (Vec2, F32)? {
  cake = try @followed_cake
  if @plates.holding(cake) is some(plate) { return (plate.at, plate.radius) }
  lantern = try @garland.lanterns.first_where(hung => hung.cake == cake)
  (lantern.seen_at(@refilling()), garland.lantern_radius)
}

// What the player may do that can change a layout.
pub type Change = drag(to: Vec2) | drop(at: Vec2) | tap(at: Vec2) | first_layout | undo

pub fn World.apply(edit self, edit holder: Hand, change: Change) {
  match change {
    :drag(to) => @drag(edit holder, to)
    :drop(at) => @drop(edit holder, at)
    :tap(at) => @tap(edit holder, at)
    :first_layout => @put_back_first_layout(edit holder)
    :undo => @undo(edit holder)
  }
}

// The player changes the factory only through these, so it never runs unseen.
pub fn World.drag(edit self, edit holder: Hand, to: Vec2) {
  claim identical(
    @steps.start,
    if (old holder).is_moving_machine() { old @steps.start } else { some(old @factory.layout) },
  )

  if not holder.is_moving_machine() { @steps.begin_step(@factory.layout) }
  holder.drag(edit @factory, to)
}

pub fn World.drop(edit self, edit holder: Hand, at: Vec2) {
  claim identical(@steps.start, some(old @factory.layout))

  @steps.begin_step(@factory.layout)
  holder.drop(edit @factory, at)
}

pub fn World.tap(edit self, edit holder: Hand, at: Vec2) {
  claim identical(@steps.start, some(old @factory.layout))

  @steps.begin_step(@factory.layout)
  holder.tap(edit @factory, at)
}

pub fn World.put_back_first_layout(edit self, edit holder: Hand) {
  claim is_only_rebuilt(old self, self)
  claim identical(@steps.start, some(old @factory.layout))
  claim not holder.is_holding() and holder.belt_start is none

  @steps.begin_step(@factory.layout)
  holder.let_go()
  @factory.restore(layout.first(@factory.layout.purse, current: @factory.layout))
}

pub fn World.can_undo(self) -> Bool { @steps.can_undo(@factory.layout) }

// In the middle of a machine's drag it takes back just that, even if the machine hasn't budged.
pub fn World.undo(edit self, edit holder: Hand) {
  claim is_only_rebuilt(old self, self)
  claim not holder.is_holding() and holder.belt_start is none

  // If the latest step has changed anything, the floor is just as it was before that step.
  claim if old @steps.start is some(before) and not before.is_like(old @factory.layout) {
    identical(@factory.layout.machines, before.machines) and @factory.layout.belts == before.belts
  }

  if not holder.is_moving_machine() { @steps.find_last_change(@factory.layout) }
  holder.let_go()
  if @steps.start is some(before) { @factory.restore(before) }
}

// The clocks, the best time, the weights, the verdicts and the beans are all as they were.
spec fn is_only_rebuilt(before: World, after: World) -> Bool {
  (after.factory.now, after.batch_number, after.batch_ticks, after.best_ticks)
      == (before.factory.now, before.batch_number, before.batch_ticks, before.best_ticks)
    and identical(after.interval, before.interval)
    and identical(after.ledger(), before.ledger())
    and after.factory.traffic.batch.hiding == before.factory.traffic.batch.hiding
    and after.spare_beans.placed_in == before.spare_beans.placed_in
}

pub fn World.toss_beans(edit self, aim: Int) -> Int {
  if @order is none { @spare_beans.toss(edit @factory, aim) } else { 0 }
}

// Hides a bean on the tray that's being followed, and follows the cake that it has gone into.
pub fn World.hide_on_tray(edit self) fails Snag {
  spec before = old @factory.traffic.batch

  claim succeeds == can_take_a_bean(old self)
  claim if fails { identical(self, old self) }

  // One bean goes from the jar into the first cake on that tray that had none.
  claim if succeeds {
    old @followed_cake is some(picked)
      and @followed_cake is some(cake)
      and (any _, tray in before.ledger.trays {
        tray.cakes.has(picked) and is_first_without_bean(before.hiding, tray.cakes, cake)
      })
      and @factory.traffic.batch.hiding == before.hiding.with_item_at(cake, true)
      and @spare_beans.placed_in == old @spare_beans.placed_in + [cake]
  }

  // It's no step for Undo, and changes no clock, weight, verdict or layout, and moves no tray.
  claim identical(self, World {
    ..old self,
    factory: @factory,
    spare_beans: @spare_beans,
    followed_cake: @followed_cake,
  })

  claim identical(@ledger(), before.ledger) and identical(@factory.layout, old @factory.layout)
  claim identical(@factory.traffic.carts, old @factory.traffic.carts)
    and @factory.now == old @factory.now

  if @order is not none { fail Snag.in_an_order }
  followed = @followed_cake else fail Snag.nothing_followed
  tray = @ledger().tray_with(followed) else fail Snag.cake_has_left
  @followed_cake = @spare_beans.hide_on_tray(edit @factory, tray)
}

// It's the festival, the jar has a bean, and the followed cake is on a tray that has room for one
// and hasn't been weighed.
spec fn can_take_a_bean(shown: World) -> Bool {
  shown.order is none
    and shown.spare_beans.placed_in.size < jar.beans_in_jar
    and shown.followed_cake is some(picked)
    and any _, tray in shown.ledger().trays {
      tray.cakes.has(picked)
        and tray.stage is :unweighed
        and not is_full(shown.factory.traffic.batch.hiding, tray.cakes)
    }
}

pub fn World.catch_up(edit self) { @plates.catch_up(@factory) }

pub fn World.step(edit self) {
  // An order's clock counts every tick until the last cake has left, and no more.
  claim if @order is not none {
    @batch_ticks == old @batch_ticks + (if old @factory.is_finished() { 0 } else { 1 })
  }

  if @factory.is_finished() { @wait_for_next_batch() } else { @batch_ticks += 1 }
  for reading in @run_factory() { @note(reading) }
  @clear_idle_scales()
  @plates.follow(@factory)
  @rivers.step(@factory.layout)
  @garland.step()
}

fn World.wait_for_next_batch(edit self) {
  proved require @factory.traffic.batch.ledger.is_finished()

  @best_ticks = min(@best_ticks else @batch_ticks, @batch_ticks)
  @interval += 1 / F32(ticks_per_second)
  if @interval < interval_seconds or @order is not none { return }

  @batch_number += 1
  @factory.start_batch(bake(@batch_number))
  @rivers.start_batch()
  @followed_cake = none
  @baked_beans = beans_in(@factory.traffic.batch)
  (@garland, @spare_beans, @batch_ticks, @interval) = (Garland(), Jar(), 0, 0)
}

fn World.note(edit self, reading: Reading) {
  @last_readings[reading.scale] = reading
  @last_read_at[reading.scale] = @factory.now
  if reading.tray.stage is :unweighed {
    if @latest_trays.size == trays_charted { _ = @latest_trays.remove(0) }
    @latest_trays.push(reading.weighed)
  }
}

// A tray leaves the pan as it's read, so a scale that's empty now has been so since its reading.
fn World.clear_idle_scales(edit self) {
  @last_readings.retain((scale, _) => {
    @factory.now - @last_read_at[scale] < reading_ticks or @factory.tray_in(scale) is not none
  })
}

// Runs the factory for a tick, and shows each group that has left in it.
fn World.run_factory(edit self) -> List<Reading> {
  spec before = @ledger().findings
  spec var seen = @ledger().departures
  readings = @factory.step()
  for done, reading in readings {
    invariant seen == (before + readings[..done].flat_map(findings_in)).flat_map(departures_by)
    invariant is_shown(seen, @rivers, @garland)

    course = rivers.course_from(reading.scale, @factory.layout)
    see_off(reading.weighed, @plates, course, edit @rivers, edit @garland)
    spec seen += departures_by(reading.weighed)
    prove is_shown(seen, @rivers, @garland)
    if reading.subtracted is some(found) {
      see_off(found, @plates, course, edit @rivers, edit @garland)
      spec seen += departures_by(found)
    }
  }

  readings
}

// Shows a group leaving, if its count has settled it.
fn see_off(
  found: Finding,
  dishes: Plates,
  course: Course,
  edit cream: Rivers,
  edit string: Garland,
) {
  claim every cake: Int {
    times_hung(string.lanterns, cake)
        == times_hung(old string.lanterns, cake) + times_gone(departures_by(found), cake, :lucky)
      and times_poured(cream.poured, cake)
        == times_poured(old cream.poured, cake) + times_gone(departures_by(found), cake, :plain)
  }

  plate = dishes.by_first[found.cakes.from]
  verdict = found.verdict() else return
  match verdict {
    :plain => cream.pour(found.cakes, plate, course)
    :lucky => string.hang(found.cakes, plate.at)
  }
}
