test "a belt is refused unless its trays are of use at the far end" {
  var layout = Layout()
  loader = layout.place(:loader, vec2(70, 40))
  scale = layout.place(:scale, vec2(100, 40))
  divider = layout.place(:divider, vec2(130, 40))
  expect layout.connect(loader, divider) fails Refusal.wrong_way(:loader)
  expect layout.connect(scale, loader) fails Refusal.wrong_way(:scale)
  expect layout.connect(scale, 99) fails Refusal.no_such_machine

  layout.connect(loader, scale)
  layout.connect(scale, divider)
  layout.connect(divider, scale)
  expect layout.connect(loader, scale) fails Refusal.already_joined
  expect layout.belts.size == 3

  layout.remove(divider)
  expect layout.belts == [Belt { from: loader, to: scale }]
}

test "a machine needs clear floor, and a spare in the cupboard" {
  var layout = Layout()
  for k in 0..4 { _ = layout.place(:loader, vec2(70 + 20 * F32(k), 40)) }
  expect layout.place(:loader, vec2(150, 40)) fails Refusal.none_left
  expect layout.place(:scale, vec2(75, 50)) fails Refusal.no_room
  expect layout.place(:scale, vec2(150, 95)) fails Refusal.no_room

  layout.remove(0)
  expect layout.spare(:loader) == 1
}

test "a machine that's moved stops at the edge, and doesn't land on another" {
  var layout = Layout()
  moved = layout.place(:scale, vec2(100, 40))
  _ = layout.place(:scale, vec2(130, 40))
  layout.move(moved, vec2(101, 0))
  expect layout.machines[moved].at == vec2(101, 30)
  layout.move(moved, vec2(125, 40))
  expect layout.machines[moved].at == vec2(101, 30)
}

test "a point picks the machine or the belt that's under it" {
  layout = starter()
  for id, machine in layout.machines { expect layout.machine_at(machine.at + vec2(3, 3)) == id }
  first = layout.arc_of(layout.belts[0])
  expect layout.belt_at(first.point_at(first.length / 2)) == layout.belts[0]
  expect layout.machine_at(vec2(0, 0)) is none and layout.belt_at(vec2(0, 0)) is none
}

test "a machine that has been taken back doesn't pass its id on" {
  var layout = starter()
  first = layout.place(:scale, vec2(126, 55))
  layout.restore(starter())
  expect layout.place(:loader, vec2(126, 55)) != first
}

test "what would overspend the purse is refused with its price, and what's removed is refunded" {
  var layout = upper_loop(20)
  expect layout.coins_left() == 8 and starter().coins_left() is none
  scale = layout.place(:scale, vec2(100, 60))
  _ = layout.place(:loader, vec2(70, 60))
  expect layout.place(:divider, vec2(130, 60)) fails Refusal.too_dear(2, 1)
  layout.connect(0, scale)
  expect layout.connect(scale, 2) fails Refusal.too_dear(1, 0)
  expect layout.connect(scale, 0) fails Refusal.wrong_way(:scale)

  // The divider has two belts.
  layout.remove(2)
  expect layout.coins_left() == 4
  layout.disconnect(Belt { from: 0, to: scale })
  expect layout.coins_left() == 5
}

test "an order's first layout is the festival's upper loop" {
  (first, festival) = (upper_loop(20), starter())
  expect first.machines.values() == [0, 2, 5].map(id => festival.machines[id])
  expect first.belts.map(belt => (belt.from, belt.to)) == [(0, 1), (1, 2), (2, 1)]
}
