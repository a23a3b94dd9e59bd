import shading { Vec2, vec2 }
import ./floor/factory { ticks_per_second }
import ./floor/layout { Refusal }
import ./hand { Tool }

const loader = vec2(72, 41)
const scale = vec2(100, 35)
const divider = vec2(152, 34)
const clear_floor = vec2(126, 55)

fn tea_party() -> Commission { Commission(:tea_party, layout.upper_loop(20)) }

fn tap(edit job: Commission, tool: Tool, at: Vec2) {
  var holder = Hand()
  holder.choose(tool)
  holder.press(job.shown().factory, at)
  job.apply(edit holder, :tap(at))
}

fn drag(edit job: Commission, tool: Tool, from: Vec2, to: Vec2) {
  var holder = Hand()
  holder.choose(tool)
  holder.press(job.shown().factory, from)
  job.apply(edit holder, :drag(to))
  job.apply(edit holder, :drop(to))
}

fn press(edit job: Commission, change: Change) {
  var holder = Hand()
  job.apply(edit holder, change)
}

fn run_for(edit job: Commission, seconds: Int) {
  for _ in 0..seconds * ticks_per_second { job.step() }
}

fn finish(edit job: Commission) -> Int {
  while job.phase() == :running {
    expect job.shown().batch_ticks < 1800 * ticks_per_second
    job.step()
  }

  job.shown().batch_ticks
}

test "a run can't start while a kind of machine is missing, or a machine wants a belt" {
  var job = tea_party()
  for (kind, at) in [(Kind.loader, loader), (Kind.scale, scale), (Kind.divider, divider)] {
    tap(edit job, :remove, at)
    expect job.start() fails Hitch.no_machine(_)
    tap(edit job, :build(kind), at)
    expect job.start() fails Hitch.no_belt(_, _)
    press(edit job, :first_layout)
  }

  tap(edit job, :build(:scale), clear_floor)
  expect job.start() fails Hitch.no_belt(:scale, :inward)
  drag(edit job, :belt, loader, clear_floor)
  expect job.start() fails Hitch.no_belt(:scale, :outward)
  drag(edit job, :belt, clear_floor, divider)
  job.start()
  expect job.start() fails Hitch.already_started
}

test "a run that's cut short leaves no trace, even a tick before its end" {
  var job = tea_party()
  job.start()
  ticks = finish(edit job)

  job = tea_party()
  job.start()
  for _ in 0..ticks - 1 { job.step() }
  job.follow(504)
  job.return_to_planning()
  run_for(edit job, 10)
  expect job.phase() == :planning and job.best_ticks is none and job.shares == []
  shown = job.shown()
  expect shown.batch_ticks == 0 and shown.cakes_on_platter() == 5000 and shown.followed_cake is none
  expect shown.plates.by_first.is_empty() and shown.garland.lanterns.is_empty()
  expect shown.rivers.pours.is_empty() and shown.latest_trays.is_empty()

  job.start()
  expect finish(edit job) == ticks and job.best_ticks == ticks and job.is_new_best
}

test "only a quicker run is a new best" {
  var job = tea_party()
  job.start()
  first = finish(edit job)
  for (to, is_quicker) in [(divider, false), (vec2(190, 34), false), (vec2(125, 34), true)] {
    job.return_to_planning()
    press(edit job, :first_layout)
    drag(edit job, :move, divider, to)
    job.start()
    ticks = finish(edit job)
    run_for(edit job, 1)
    expect (ticks < first) == is_quicker and job.is_new_best == is_quicker
    expect job.best_ticks == min(ticks, first)
  }
}

test "the shares stay until the layout changes or a run starts" {
  var job = tea_party()
  job.start()
  _ = finish(edit job)
  expect tap(edit job, :remove, divider) fails Hitch.result_is_shown
  job.return_to_planning()

  // None of these changes anything.
  expect tap(edit job, :build(:scale), scale) fails Refusal.no_room
  drag(edit job, :move, divider, scale)
  press(edit job, :first_layout)
  press(edit job, :undo)
  expect job.shares.map(share => share.percent) == [53, 42, 16]

  if each(true, false) {
    job.start()
    job.return_to_planning()
  } else {
    drag(edit job, :move, divider, clear_floor)
    press(edit job, :undo)
  }

  expect job.shares == []
}

const spots = [loader, scale, divider, vec2(86, 36), clear_floor, vec2(100, 70), vec2(160, 70)]

type Spot = Int where 0 <= it < 7

type Deed =
  | tap(Tool, Spot)
  | drag(Tool, from: Spot, to: Spot)
  | first_layout
  | undo
  | start
  | stop
  | wait
  | finish

fn coins_spent_on(plan: Layout) -> Int {
  nouns = plan.machines.values().map(machine => machine.kind.noun)
  plan.belts.size + [("loader", 3), ("scale", 4), ("divider", 2)].sum(
    ((noun, price)) => price * nouns.count(one => one == noun)
  )
}

test "whatever the player does, the best time is that of a fresh run of a layout within the purse" (
  deeds: [Deed; 16],
) {
  set_time_limit(120s)
  var job = tea_party(), best: Int? = none
  for deed in deeds {
    (before, phase) = (copy job.floor.factory.layout, job.phase())
    {
      match deed {
        :tap(tool, spot) => tap(edit job, tool, spots[spot])
        :drag(tool, from, to) => drag(edit job, tool, spots[from], spots[to])
        :first_layout => press(edit job, :first_layout)
        :undo => press(edit job, :undo)
        :start => job.start()
        :stop => job.return_to_planning()
        :wait => run_for(edit job, 2)
        :finish => _ = finish(edit job)
      }
    } catch _ {}

    plan = job.floor.factory.layout
    expect coins_spent_on(plan) <= 20 and plan.coins_left() == 20 - coins_spent_on(plan)
    expect phase == :planning or plan == before
    if phase == :running and job.phase() == :finished {
      var fresh = Commission(:tea_party, plan)
      fresh.start()
      ticks = finish(edit fresh)
      best = min(best else ticks, ticks)
    }

    expect job.best_ticks == best
  }
}
