// The player's jar of spare beans, which can be tossed among the cakes that are still waiting, or
// hidden one at a time on a tray.
import random
import shading { direction }
import ./floor/factory { Factory }
import ./rules/ledger { Tray }
import ./scene/platter

pub const beans_in_jar = 100
const beans_in_handful = 20

// Why a bean can't be hidden on a tray.
pub type Snag = in_an_order | nothing_followed | cake_has_left | empty_jar | weighed | full_tray

// `placed_in` has the cakes that its beans have gone into, whether by a toss or on a tray.
pub type Jar { pub readonly placed_in: List<Int> = [] }
  claim @placed_in.size <= beans_in_jar

pub fn Jar.new() -> Jar { Jar {} }

pub fn Jar.beans_left(self) -> Int { beans_in_jar - @placed_in.size }

pub spec fn times_listed(cakes: [Int], cake: Int) -> Int { cakes.count(listed => listed == cake) }

// Scatters a handful along the spiral around one cake, or a little further in if that one has gone
// or is about to. Returns how many landed.
pub fn Jar.toss(edit self, edit works: Factory, aim: Int) -> Int {
  spec beans_before = old works.traffic.batch.bean_count()

  // Each bean that's added to the batch has come out of the jar.
  claim @placed_in.size == old @placed_in.size + result
  claim works.traffic.batch.bean_count() == beans_before + result
  claim identical(works.ledger(), old works.ledger())
  claim every cake: Int {
    works.traffic.batch.beans_in_cake(cake) - times_listed(@placed_in, cake)
      == old works.traffic.batch.beans_in_cake(cake) - times_listed(old @placed_in, cake)
  }

  // None lands on a tray, even one that could take it.
  claim every cake in 0..works.ledger().loaded {
    works.traffic.batch.hiding[cake] == (old works.traffic.batch.hiding)[cake]
  }

  // It's a full handful, unless the jar has run out or every cake that's waiting now has a bean.
  claim 0 <= result <= beans_in_handful
  claim result == beans_in_handful
    or @beans_left() == 0
    or every cake in works.ledger().loaded..works.ledger().total {
      works.traffic.batch.hiding[cake]
    }

  (loaded, total) = (works.traffic.batch.ledger.loaded, works.traffic.batch.ledger.total)
  target = platter.place_of(i32(min(max(aim, loaded + 1500), total - 1))) - platter.center
  handful = min(beans_in_handful, @beans_left())
  var rng = random.new(works.now + @placed_in.size), landed = 0
  for _ in 0..10 * beans_in_handful {
    invariant works.traffic.batch.bean_count() == beans_before + landed

    if landed == handful { break }
    (along, across) = rng.normal32_pair()
    outward = target.normalize_or_zero().rotate(direction(along * 3 / max(target.length(), 1)))
    cake =
      platter.cake_at(platter.center + outward * (target.length() + across * 0.2)) else continue
    if works.hide_on_platter(cake) {
      @placed_in.push(cake)
      landed += 1
    }
  }

  // Near the middle of the spiral few cakes are in reach, so beans that missed roll into the rest.
  for cake in reverse loaded..total {
    // Here too, each bean that lands adds just one to the batch.
    invariant works.traffic.batch.bean_count() == beans_before + landed

    if landed == handful { break }
    if works.hide_on_platter(cake) {
      @placed_in.push(cake)
      landed += 1
    }
  }

  landed
}

// Returns the cake that the bean has gone into.
pub fn Jar.hide_on_tray(edit self, edit works: Factory, tray: Tray) -> Int fails Snag {
  proved require works.ledger().trays.get(tray.cakes.from) == tray

  if @beans_left() == 0 { fail Snag.empty_jar }
  if tray.stage is not :unweighed { fail Snag.weighed }
  cake = works.hide_on_tray(tray) else fail Snag.full_tray
  @placed_in.push(cake)
  cake
}
