import shading { vec2 }
import ./floor/factory { ticks_per_second }
import ./floor/helpers { expect_each_cake_left_once_and_rightly }
import ./floor/layout { Kind, Layout }
import ./hud/figures { Tally, clock, tally_of }
import ./rules/orders { Medal }

fn finished(order: Order, plan: Layout) -> Run {
  var run = Run(order, Blueprint(plan))
  while not run.is_finished() {
    expect run.ticks() < 1800 * ticks_per_second
    run.step()
  }

  expect_each_cake_left_once_and_rightly(run.shown.factory)
  expect run.shown.factory.traffic.batch.hiding == order.bake().hiding
  expect run.shown.garland.lanterns.size == order.beans
  run
}

fn summary_of(run: Run) -> (Text, Int, Int, Int, List<Int>) {
  Tally { lucky, plain, weighings, .. } = tally_of(run.shown.ledger())
  (clock(run.ticks()), lucky, plain, weighings, run.shares().map(share => share.percent))
}

test "with their first layouts, Tea party takes 2:02 and Spilled jar 10:33" {
  set_time_limit(120s)
  expect summary_of(finished(:tea_party, layout.upper_loop(20)))
    == ("2:02", 6, 4994, 74, [53, 42, 16])
  expect summary_of(finished(:spilled_jar, layout.upper_loop(30)))
    == ("10:33", 200, 9800, 792, [15, 87, 47])
}

test "a finished run stays finished, with an empty platter and its lanterns hung" {
  var run = finished(:tea_party, layout.upper_loop(20))
  summary = summary_of(run)
  for _ in 0..30 * ticks_per_second { run.step() }
  expect summary_of(run) == summary and run.shown.cakes_on_platter() == 0
  for lantern in run.shown.garland.lanterns {
    expect run.shown.cake_under(lantern.hook) == Int(lantern.cake)
  }
}

test "Harvest fair has the cakes of the festival's fourth batch" {
  set_time_limit(120s)
  var festival = World()
  while festival.batch_number < 4 { festival.step() }
  expect festival.factory.traffic.batch.hiding == Order.harvest_fair.bake().hiding
}

// A machine is written as in "S1 129 68", and a belt as in "L1 S1".
fn built_from(order: Order, machines: [Str], belts: [Str]) -> Layout {
  var plan = Layout(purse: order.purse), ids = Map<Text, MachineId>()
  for machine in machines {
    [name, x, y] = machine.words().list() else panic("a machine has a name and a place")
    kind = Kind.all.first_where(one => one.title[0] == name[0]) else panic("it's L, S or D")
    ids[name] = plan.place(kind, vec2(F32(x.to_int() else -1), F32(y.to_int() else -1)))
  }

  for belt in belts { plan.connect(ids[belt[..2]], ids[belt[3..]]) }
  plan
}

fn expect_gold(order: Order, coins: Int, machines: Str, belts: Str) {
  (sites, joins) = (machines.split_text(", ").list(), belts.split_text(", ").list())
  plan = built_from(order, sites, joins)
  expect plan.coins_left() == order.purse - coins
  run = finished(order, plan)
  expect order.medal_at(run.ticks() / ticks_per_second) == Medal.gold

  again = finished(order, built_from(order, sites.reversed(), joins.reversed()))
  expect again.ticks() == run.ticks() and again.shares() == run.shares()
  expect again.shown.ledger().findings == run.shown.ledger().findings
}

test "Tea party's gold can be won, whichever end the layout is built from" {
  set_time_limit(120s)
  expect_gold(
    :tea_party,
    20,
    "L1 157 59, L2 152 79, L3 111 52, S1 129 68, D1 112 69",
    "L1 S1, L2 S1, L3 S1, S1 D1, D1 S1",
  )
}

test "Haystack's gold can be won, whichever end the layout is built from" {
  set_time_limit(120s)
  expect_gold(
    :haystack,
    29,
    "L1 186 39, L2 159 31, L3 172 62, L4 150 46, S1 169 45, S2 149 64, D1 132 53",
    "L1 S1, L2 S1, L3 S1, L4 S1, S1 D1, S2 D1, D1 S2",
  )
}

test "Spilled jar's gold can be won, whichever end the layout is built from" {
  set_time_limit(120s)
  expect_gold(
    :spilled_jar,
    29,
    "L1 148 43, S1 128 64, S2 91 37, S3 126 47, D1 99 51, D2 88 64",
    "L1 S1, L1 S3, S1 D1, D1 S1, S2 D1, D1 S2, S3 D2, D2 S3, D1 S3, D2 S2",
  )
}

test "Harvest fair's gold can be won, whichever end the layout is built from" {
  set_time_limit(120s)
  expect_gold(
    :harvest_fair,
    40,
    "L1 90 33, L2 131 38, L3 127 66, S1 109 33, S2 108 56, S3 112 77, S4 74 68, D1 89 56, D2 90 77",
    "L1 S1, L2 S2, L3 S3, S1 D1, D1 S1, S2 D1, D1 S2, S3 D2, D2 S3, S4 D2, D2 S4",
  )
}
