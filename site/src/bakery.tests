import shading { vec2 }
import ./hand { Tool }
import ./hud/figures { clock, tally_of }
import ./floor/layout

fn opened(festival: World) -> Bakery {
  Bakery(festival, Order.all.map(order => Commission(order, layout.upper_loop(order.purse))))
}

test "a festival that's left alone, apart from a visit to an order, ends batch 1 in 5:48" {
  set_time_limit(120s)
  var place = opened(world.under_way()), holder = Hand()
  place.choose(edit holder, :tea_party)
  expect place.toss_beans(0) == 0
  place.start(edit holder)
  while not place.shown().factory.is_finished() { place.step() }
  expect clock(place.best_ticks() else 0) == "2:02"

  place.choose(edit holder, none)
  expect clock(place.shown().batch_ticks) == "1:40" and place.best_ticks() is none
  while not place.shown().factory.is_finished() { place.step() }
  expect clock(place.shown().batch_ticks) == "5:48"
  expect tally_of(place.shown().ledger()).weighings == 1049
}

test "choosing anything cuts a run short, even the same order" {
  var place = opened(world.under_way()), holder = Hand()
  place.choose(edit holder, :tea_party)
  place.start(edit holder)
  for _ in 0..600 { place.step() }
  place.choose(edit holder, each(none, some(Order.tea_party), some(Order.haystack)))
  for _ in 0..600 { place.step() }
  place.choose(edit holder, :tea_party)
  expect place.commission()?.phase() == some(:planning) and place.shown().batch_ticks == 0
}

test "each floor has its own Undo history, which outlasts a run" {
  var place = opened(world.under_way()), holder = Hand()
  place.choose(edit holder, :tea_party)
  holder.press(place.shown().factory, vec2(152, 34))
  place.apply(edit holder, :drag(vec2(140, 34)))
  place.start(edit holder)
  for other in [none, some(Order.haystack)] {
    place.choose(edit holder, other)
    expect not place.floor().can_undo()
  }

  place.choose(edit holder, :tea_party)
  place.apply(edit holder, :undo)
  expect place.shown().factory.layout == layout.upper_loop(20) and not place.floor().can_undo()
}

const spots = [vec2(72, 41), vec2(152, 34), vec2(152, 73), vec2(126, 55)]

type Spot = Int where 0 <= it < 4
type Deed = open(Order?) | start | stop | pick(Tool) | press(Spot) | drag(Spot) | tap(Spot) | undo

// The guides are drawn from `belt_start`, and would stop the picture if that machine weren't there.
test "the hand holds nothing from one floor or run to the next" (deeds: [Deed; 30]) {
  set_time_limit(120s)
  var place = opened(World()), holder = Hand()
  for deed in deeds {
    before = (place.open, place.commission()?.phase())
    {
      match deed {
        :open(chosen) => place.choose(edit holder, chosen)
        :start => place.start(edit holder)
        :stop => place.return_to_planning(edit holder)
        :pick(tool) => holder.choose(tool)
        :press(spot) => holder.press(place.shown().factory, spots[spot])
        :drag(spot) => place.apply(edit holder, :drag(spots[spot]))
        :tap(spot) => place.apply(edit holder, :tap(spots[spot]))
        :undo => place.apply(edit holder, :undo)
      }
    } catch _ {}

    if (place.open, place.commission()?.phase()) != before {
      expect not holder.is_holding() and holder.belt_start is none
    }

    if holder.belt_start is some(id) { expect place.shown().factory.layout.machines.has(id) }
  }
}

test "while an order is open, no bean is hidden in it, or on the tray that the festival follows" {
  var place = opened(world.under_way()), holder = Hand()
  place.follow(38_080)
  place.choose(edit holder, :tea_party)
  place.start(edit holder)
  place.step()
  place.follow(0)
  expect place.hide_on_tray() fails Snag.in_an_order
  expect place.festival.spare_beans.beans_left() == 100

  place.choose(edit holder, none)
  place.hide_on_tray()
  expect place.festival.spare_beans.placed_in == [38_080]
}
