// Where each tray of a batch is. The factory moves trays only through these methods, so whatever
// the player builds or tears down, no tray can be dropped or be in two places.
must only panic explicitly

import shading { Vec2 }
import ../rules/batch { Batch }
import ../rules/ledger { Finding, Tray }
import ./layout { Belt, MachineId }

// A tray is racked at a machine until a belt has room for it. It's stray if the machine or belt
// that it was on has been taken away, and is then carried to the nearest machine that can use it.
pub type Place =
  | working(machine: MachineId)
  | racked(machine: MachineId)
  | riding(belt: Belt, along: F32)
  | stray(at: Vec2)

// `since` is the tick at which it came to its place, and `trips` is how often it has been to a
// scale, counting the trips of the trays that it was divided from.
pub data Cart { place: Place, since: Size, trips: Size = 0 }

// What one visit to a scale has shown.
pub data Reading { scale: MachineId, tray: Tray, weighed: Finding, subtracted: Finding? }

pub spec fn findings_in(reading: Reading) -> [Finding] {
  if reading.subtracted is some(rest) { [reading.weighed, rest] } else { [reading.weighed] }
}

pub type Traffic { pub readonly batch: Batch, pub readonly carts: Map<Int, Cart> = Map() }
  // Every tray in the ledger has a place on the floor, and nothing else has.
  claim every id: Int { @carts.has(id) == @batch.ledger.trays.has(id) }

pub fn Traffic.new(take batch: Batch) -> Traffic {
  require batch.ledger.trays.is_empty()

  Traffic { batch }
}

pub fn Traffic.tray(self, id: Int) -> Tray {
  proved require @carts.has(id)

  @batch.ledger.trays[id]
}

pub fn Traffic.hide_on_platter(edit self, cake: Int) -> Bool { @batch.hide_on_platter(cake) }

pub fn Traffic.hide_on_tray(edit self, tray: Tray) -> Int? {
  proved require @batch.ledger.trays.get(tray.cakes.from) == tray and tray.stage is :unweighed

  @batch.hide_on_tray(tray)
}

pub fn Traffic.load(edit self, size: Size, loader: MachineId, now: Size) {
  require size > 0

  group = @batch.load(size) else return
  @carts[group.from] = Cart { place: :working(loader), since: now }
}

pub fn Traffic.put(edit self, id: Int, place: Place, now: Size) {
  if edit @carts.get(id) is some(cart) { (cart.place, cart.since) = (place, now) }
}

// Moves a tray on without restarting its wait.
pub fn Traffic.nudge(edit self, id: Int, place: Place) {
  if edit @carts.get(id) is some(cart) { cart.place = place }
}

pub fn Traffic.divide(edit self, id: Int) { @batch.divide(id) }

// Whichever parts of the tray are still in doubt go on the scale's rack.
pub fn Traffic.weigh(edit self, id: Int, scale: MachineId, now: Size) -> Reading {
  require @batch.ledger.trays.get(id) is some(tray) and tray.stage is not :heavy(_)

  // The reading is just what the ledger has recorded.
  claim result.scale == scale and result.tray == (old @batch.ledger.trays)[id]
  claim @batch.ledger.findings == old @batch.ledger.findings + findings_in(result)
  claim 0 <= result.weighed.beans <= result.weighed.cakes.size()
  claim @batch.ledger.loaded == old @batch.ledger.loaded
  claim every other, cart in @carts {
    tray = @batch.ledger.trays[other]
    (cart.place == :racked(scale) and tray.stage is :heavy(_))
      or (identical((old @carts).get(other), some(cart))
        and (old @batch.ledger.trays).get(other) == tray)
  }

  (tray, next) = (@batch.ledger.trays[id], @batch.ledger.findings.size)
  before = @carts.swap_remove(id) else never
  @batch.weigh(id)

  var racked = Cart { place: :racked(scale), since: now, trips: before.trips }
  racked.trips += 1
  weighed = @batch.ledger.findings[next]
  subtracted = @batch.ledger.findings.get(next + 1)
  if weighed.verdict() is none { @carts[weighed.cakes.from] = racked }
  if subtracted is some(rest) and rest.verdict() is none { @carts[rest.cakes.from] = racked }
  Reading { scale, tray, weighed, subtracted }
}
