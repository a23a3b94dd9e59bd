// A batch is the cakes with their hidden beans, and the ledger of the search for them. The only
// way from the beans to the ledger is a weight on a scale.
must only panic explicitly

import ./cakes { Group, Number, bean_grams, beans_among, cake_grams, weight_of }
import ./ledger { Ledger, Tray, explains, is_right }

pub type Batch { pub readonly hiding: List<Bool>, pub readonly ledger: Ledger }
  // Every recorded weight is the true one.
  claim @hiding.size == @ledger.total and explains(@hiding, @ledger.findings)
  // So is every count, whether it was weighed or had by subtraction.
  claim every found in @ledger.findings { found.beans == beans_among(@hiding, found.cakes) }
  // No bean is ever poured away, and no plain cake is ever called lucky.
  claim every gone in @ledger.departures { is_right(gone, @hiding) }
  // What has left stays gone, and no bean is ever taken out or moved.
  claim every method { (old @ledger.departures).is_prefix_of(@ledger.departures) }
  claim every method except [hide_on_platter, hide_on_tray] { @hiding == old @hiding }

pub spec fn Batch.bean_count(self) -> Int { @hiding.count(has_bean => has_bean) }

pub spec fn Batch.beans_in_cake(self, cake: Int) -> Int { Int(@hiding.get(cake) == true) }

pub fn Batch.new(total: Number) -> Batch {
  claim result.bean_count() == 0 and result.ledger.total == total and result.ledger.loaded == 0

  Batch { hiding: List.filled(total, false), ledger: Ledger(total) }
}

// Puts a bean in a cake, if it's still waiting and hasn't got one. Says whether it did.
pub fn Batch.hide_on_platter(edit self, cake: Int) -> Bool {
  claim result == (@ledger.loaded <= cake < @ledger.total and not (old @hiding)[cake])
  claim every other in 0..@hiding.size {
    @hiding[other] == ((old @hiding)[other] or (result and other == cake))
  }

  claim @bean_count() == old @bean_count() + Int(result)
  claim identical(@ledger, old @ledger)

  if cake < @ledger.loaded or cake >= @ledger.total or @hiding[cake] { return false }
  @hiding[cake] = true
  true
}

// Puts a bean in the tray's first cake that hasn't got one, and returns that cake. It's none if
// they all have one. Once a tray has been weighed, a bean would make that weight untrue.
pub fn Batch.hide_on_tray(edit self, tray: Tray) -> Int? {
  proved require @ledger.trays.get(tray.cakes.from) == tray and tray.stage is :unweighed
  claim if result is some(cake) {
    is_first_without_bean(old @hiding, tray.cakes, cake)
      and @hiding == (old @hiding).with_item_at(cake, true)
      and @bean_count() == old @bean_count() + 1
  } else {
    is_full(@hiding, tray.cakes) and identical(self, old self)
  }

  claim identical(@ledger, old @ledger)

  cake = tray.cakes.from + try @hiding[tray.cakes.from..tray.cakes.to].find(false)
  @hiding[cake] = true
  cake
}

pub spec fn is_first_without_bean(hiding: [Bool], group: Group, cake: Int) -> Bool {
  group.has(cake) and not hiding[cake] and every earlier in group.from..cake { hiding[earlier] }
}

pub spec fn is_full(hiding: [Bool], group: Group) -> Bool {
  every cake in group.from..group.to { hiding[cake] }
}

pub fn Batch.load(edit self, size: Size) -> Group? {
  require size > 0

  @ledger.load(size)
}

pub fn Batch.divide(edit self, id: Int) { @ledger.divide(id) }

// Weighs a new tray, or the first half of a halved one. A heavy tray is left as it is.
pub fn Batch.weigh(edit self, id: Int) {
  spec next = old @ledger.findings.size

  claim if (old @ledger.trays).get(id)?.to_weigh() is some(on_pan) {
    @ledger.findings.get(next) is some(found)
      and found.cakes == on_pan
      and found.evidence is :weighed(_)
  } else {
    identical(self, old self)
  }

  on_pan = @ledger.trays.get(id)?.to_weigh() else return
  @ledger.record(id, read_scale(@hiding, on_pan))
}

fn read_scale(hiding: [Bool], group: Group) -> Size {
  require group.to <= hiding.size
  claim result == weight_of(hiding, group)

  var grams = 0
  for has_bean in hiding[group.from..group.to] {
    grams += if has_bean { cake_grams + bean_grams } else { cake_grams }
  }

  grams
}
