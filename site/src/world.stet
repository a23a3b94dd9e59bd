// The world is the factory, and all that's shown of its work.
import ./floor/factory { Factory, ticks_per_second }
import ./floor/layout { MachineId }
import ./rules/ledger { Finding, Ledger }
import ./rules/recipes { Recipe, cakes_in_batch }
import ./scene/garland { Garland }
import ./scene/plates { Plates }
import ./scene/rivers { Rivers }

pub type World {
  pub factory: Factory,
  pub readonly plates: Plates = Plates(),
  pub readonly rivers: Rivers = Rivers(),
  pub readonly garland: Garland = Garland(),
}

// Every visitor gets the same batches, so their times can be compared.
pub fn World.new() -> World {
  World { factory: Factory(layout.starter(), Recipe.of_batch(1).bake(cakes_in_batch, 1)) }
}

// The bakery has been at work for a while when the page opens, so there's something to see.
pub fn under_way() -> World {
  var started = World()
  for _ in 0..100 * ticks_per_second { started.step() }
  started
}

pub fn World.ledger(self) -> read Ledger { @factory.traffic.batch.ledger }

// The shaders' clock starts again every hour, since an F32 can't count finely for much longer.
pub fn World.time(self) -> F32 {
  F32(@factory.now % (3600 * ticks_per_second)) / F32(ticks_per_second)
}

pub fn World.step(edit self) {
  for reading in @factory.step() {
    @see_off(reading.weighed, reading.scale)
    if reading.subtracted is some(found) { @see_off(found, reading.scale) }
  }

  @plates.follow(@factory)
  @rivers.step(@factory.layout)
  @garland.step()
}

// Shows a group leaving, if its count has settled it.
fn World.see_off(edit self, found: Finding, scale: MachineId) {
  plate = @plates.by_first[found.cakes.from]
  verdict = found.verdict() else return
  match verdict {
    :plain => @rivers.pour(plate, rivers.course_from(scale, @factory.layout))
    :lucky => for cake in found.cakes.from..found.cakes.to { @garland.hang(cake, plate.at) }
  }
}
