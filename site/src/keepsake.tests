import ./floor/helpers { Meddling, floor_after }

fn ends_of(plan: Layout) -> List<(Machine, Machine)> {
  plan.belts.map(belt => (plan.machines[belt.from], plan.machines[belt.to]))
}

test "whatever a player has built is read back exactly, and in the same order" (
  meddlings: List<Meddling>,
  drags: List<(u16, u16)>,
) {
  works = floor_after(meddlings, drags)
  plan = json.decode<Keepsake>(json.encode(Keepsake(works.layout))).rebuild()
  expect plan.machines.values() == works.layout.machines.values()
  expect ends_of(plan) == ends_of(works.layout)
}

fn kept_with(machines: [(Kind, Int, Int)], belts: [(Int, Int)]) -> Keepsake {
  Keepsake {
    machines: machines.map(((kind, x, y)) => KeptMachine { kind, x: F32(x), y: F32(y) }),
    belts: belts.map(((from, to)) => KeptBelt { from, to }),
  }
}

test "a layout that no player could have built is refused" {
  five_loaders = List.filled_by(5, k => (Kind.loader, 70 + 20 * k, 40))
  expect kept_with(five_loaders, []).rebuild() fails Refusal.none_left
  expect kept_with([(:scale, 90, 40), (:loader, 90, 40)], []).rebuild() fails Refusal.no_room
  expect kept_with([(:scale, 90, 40), (:loader, 105, 40)], []).rebuild() fails Refusal.no_room
  expect kept_with([(:scale, 191, 40)], []).rebuild() fails Refusal.no_room

  three = [(Kind.loader, 70, 40), (Kind.scale, 86, 40), (Kind.divider, 190, 80)]
  expect kept_with(three, [(0, 1), (1, 2)]).rebuild().belts.size == 2
  expect kept_with(three, [(0, 2)]).rebuild() fails Refusal.wrong_way(:loader)
  expect kept_with(three, [(0, 1), (0, 1)]).rebuild() fails Refusal.already_joined
  expect kept_with(three, [(0, each(-1, 3))]).rebuild() fails Refusal.no_such_machine
}

test "a best time that no batch could have taken can't be read" {
  expect json.try_decode<Keepsake>(`{"machines":[],"belts":[],"best_ticks":1}`)?.best_ticks == 1
  expect json.try_decode<Keepsake>(`{"machines":[],"belts":[],"best_ticks":0}`) is none
}

test "a layout that costs more than the purse is refused" {
  kept = Keepsake(layout.upper_loop(20))
  expect kept.rebuild(purse: 12).coins_left() == 0
  expect kept.rebuild(purse: 11) fails Refusal.too_dear(1, 0)
}
