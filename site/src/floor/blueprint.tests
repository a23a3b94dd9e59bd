import random
import ./helpers { Meddling, floor_after, repair }

fn shuffled(plan: Layout, seed: Int) -> Layout {
  var rng = random.new(seed), ids = plan.machines.keys(), belts = plan.belts
  rng.shuffle(edit ids)
  rng.shuffle(edit belts)
  var rebuilt = Layout(), new_ids = Map<Int, Int>()
  for id in ids {
    new_ids[id] = rebuilt.place(plan.machines[id].kind, plan.machines[id].at)
  }

  for belt in belts { rebuilt.connect(new_ids[belt.from], new_ids[belt.to]) }
  rebuilt
}

test "a blueprint builds the same machines, places and belts, in one sequence whatever theirs was" (
  meddlings: List<Meddling>,
  drags: List<(u16, u16)>,
  seed: u16,
) {
  var works = floor_after(meddlings, drags)
  if each(true, false) { repair(edit works) }
  (plan, built) = (works.layout, Blueprint(works.layout).build(200))
  expect built.machines.size == plan.machines.size and built.belts.size == plan.belts.size
  expect plan.machines.values().all(machine => built.machines.values().has(machine))
  expect belts_in(plan).all(belt => belts_in(built).has(belt))

  again = Blueprint(shuffled(plan, seed)).build(200)
  expect again == built and again.machines.keys() == built.machines.keys()
}

test "a blueprint can't be built from too small a purse" {
  expect Blueprint(layout.upper_loop(20)).build(12).coins_left() == 0
  expect Blueprint(layout.upper_loop(20)).build(11) fails Refusal.too_dear(1, 0)
}
