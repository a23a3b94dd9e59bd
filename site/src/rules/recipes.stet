// The bakers hide the same number of beans in every batch, but each stirs them in differently.
import random
import ./batch { Batch }
import ./cakes { Number }

pub const cakes_in_batch = 100_000
pub const cakes_per_bean = 1000

pub table Recipe | title: Str {
  even           | "Well stirred"
  streaks        | "Barely stirred"
  sunken         | "Sunk to the bottom"
  lump           | "One great lump"
}

// Batches are numbered from 1.
pub fn Recipe.of_batch(number: Int) -> Recipe { Recipe.all[(number - 1) % Recipe.all.size] }

pub fn Recipe.bake(self, total: Number, seed: Int) -> Batch {
  claim result.ledger.total == total and result.ledger.loaded == 0
  claim result.bean_count() == total / cakes_per_bean

  var batch = Batch(total), rng = random.new(seed), hidden = 0
  while hidden < total / cakes_per_bean {
    cake = (@place_for_bean(edit rng) * F64(total)).to_int_clamped()
    if batch.hide_on_platter(cake) { hidden += 1 }
  }

  batch
}

// How far through the batch a bean lands, from 0.0 to 1.0. One that falls outside is tried again.
fn Recipe.place_for_bean(self, edit rng: random.Rng) -> F64 {
  match self {
    :streaks if rng.chance(0.5) => 0.12 + 0.3 * F64(rng.below(3)) + rng.normal() * 0.015
    :sunken => rng.float().pow(0.4)
    :lump if rng.chance(0.6) => 0.45 + rng.normal() * 0.02
    else => rng.float()
  }
}

test "every recipe hides a hundred beans" {
  batch = Recipe.of_batch(each(1..=4)).bake(cakes_in_batch, 7)
  expect batch.hiding.size == 100_000 and batch.hiding.count(has_bean => has_bean) == 100
}

test "a lump puts most of the beans in a tenth of the batch" {
  expect Recipe.lump.bake(cakes_in_batch, 7).hiding[40_000..50_000].count(has_bean => has_bean) > 50
}
