// The world is the factory, and all that's shown of its work.
import ./floor/factory { Factory, ticks_per_second }
import ./floor/layout
import ./rules/ledger { Ledger }
import ./rules/recipes { Recipe, cakes_in_batch }

pub type World { pub factory: Factory }

pub fn World.new(seed: Int) -> World {
  World { factory: Factory(layout.starter(), Recipe.of_batch(1).bake(cakes_in_batch, seed)) }
}

pub fn World.ledger(self) -> read Ledger { @factory.traffic.batch.ledger }

// The shaders' clock starts again every hour, since an F32 can't count finely for much longer.
pub fn World.time(self) -> F32 {
  F32(@factory.now % (3600 * ticks_per_second)) / F32(ticks_per_second)
}

pub fn World.step(edit self) { _ = @factory.step() }
