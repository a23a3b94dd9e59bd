// The ledger holds all that the bakery knows: which cakes are on which tray, what the scales have
// read, and which cakes have left. It never sees the beans, so it can only go by the weights.
must only panic explicitly

import ./cakes { Group, Number, beans_among, weight_of }

// A heavy tray is known to have both lucky and plain cakes. A halved one is a heavy one that has
// been divided, so its beans have been counted, but not those of either half.
pub type Stage = unweighed | heavy(beans: Int) | halved(beans: Int)
pub data Tray { cakes: Group, stage: Stage } where stage is :unweighed or cakes.size() >= 2

pub type Evidence = weighed(grams: Size) | subtracted
pub data Finding { cakes: Group, beans: Int, evidence: Evidence }

pub type Verdict = plain | lucky
pub data Departure { cakes: Group, verdict: Verdict }

// The cakes from `loaded` up are still waiting. A tray goes by the number of its first cake.
pub type Ledger {
  pub readonly total: Number,
  pub readonly loaded: Number = 0,
  pub readonly trays: Map<Int, Tray> = Map(),
  pub readonly findings: List<Finding> = [],
  pub readonly departures: List<Departure> = [],
}
  // These first claims are bookkeeping, on which the rules below them rely.
  claim @loaded <= @total
  claim every id, tray in @trays { id == tray.cakes.from and tray.cakes.to <= @loaded }
  claim every found in @findings { found.cakes.to <= @loaded }
  claim every gone in @departures { gone.cakes.to <= @loaded }
  claim every i, a in @trays {
    every j, b in @trays { i == j or a.cakes.is_apart_from(b.cakes) }
  }
  claim every _, tray in @trays {
    every found in @findings { is_uncut(tray, found.cakes) }
  }
  // A cake is declared plain or lucky only when the recorded weights prove it. However the beans
  // might be hidden, if that would give these weights, then every verdict and every count is right.
  claim every hiding: List<Bool> {
    if hiding.size == @total and explains(hiding, @findings) {
      (every gone in @departures { is_right(gone, hiding) })
        and (every found in @findings { found.beans == beans_among(hiding, found.cakes) })
        and (every _, tray in @trays { is_counted_right(tray, hiding) })
    }
  }
  // Each cake that has been loaded is either on one tray or has left once, and no other cake is.
  claim every cake: Int {
    @trays.values().count(tray => tray.cakes.has(cake))
        + @departures.count(gone => gone.cakes.has(cake))
      == (if 0 <= cake < @loaded { 1 } else { 0 })
  }
  // A group leaves as soon as its count settles it, and at no other time.
  claim @departures == @findings.flat_map(departures_by)
  // No group is counted twice, so one that's had by subtraction is never weighed, before or after.
  // Nor do two weighings end at the same cake, as they would if one followed from the others.
  claim every later in 0..@findings.size {
    every earlier in 0..later { tells_more(@findings[later], @findings[earlier]) }
  }
  // A tray stays on the floor only while its cakes are in doubt.
  claim every _, tray in @trays { is_in_doubt(tray) }
  // No weight is struck out, and no cake comes back once it has been loaded or has left.
  claim every method {
    (old @findings).is_prefix_of(@findings)
      and (old @departures).is_prefix_of(@departures)
      and old @loaded <= @loaded
      and old @total == @total
  }

// Whether beans that were hidden like this would give every weight that has been recorded.
pub spec fn explains(hiding: [Bool], findings: [Finding]) -> Bool {
  every found in findings {
    if found.evidence is :weighed(grams) {
      found.cakes.to <= hiding.size and grams == weight_of(hiding, found.cakes)
    }
  }
}

pub spec fn is_right(gone: Departure, hiding: [Bool]) -> Bool {
  every cake in gone.cakes.from..gone.cakes.to { hiding.get(cake) == some(gone.verdict is :lucky) }
}

pub spec fn departures_by(found: Finding) -> [Departure] {
  if found.verdict() is some(verdict) { [Departure { cakes: found.cakes, verdict }] } else { [] }
}

// How many times a cake has left with this verdict.
pub spec fn times_gone(departures: [Departure], cake: Int, verdict: Verdict) -> Int {
  departures.count(gone => gone.verdict == verdict and gone.cakes.has(cake))
}

spec fn is_counted_right(tray: Tray, hiding: [Bool]) -> Bool {
  if tray.stage is :heavy(beans) | :halved(beans) { beans == beans_among(hiding, tray.cakes) }
}

spec fn tells_more(later: Finding, earlier: Finding) -> Bool {
  later.cakes != earlier.cakes
    and (if later.evidence is :weighed(_) { later.cakes.to != earlier.cakes.to })
}

spec fn is_in_doubt(tray: Tray) -> Bool {
  if tray.stage is :heavy(beans) | :halved(beans) { 0 < beans < tray.cakes.size() }
}

// Whether a group that has been counted has none of this tray's cakes, or else all of them.
spec fn is_uncut(tray: Tray, counted: Group) -> Bool {
  counted.is_apart_from(tray.cakes)
    or (tray.stage is not :unweighed and counted.contains(tray.cakes))
}

pub fn Ledger.new(total: Number) -> Ledger {
  claim result.total == total and result.loaded == 0 and result.findings.is_empty()

  Ledger { total }
}

pub fn Ledger.is_finished(self) -> Bool {
  // It's finished just when every cake has left exactly once.
  claim result == every cake in 0..@total { @departures.count(gone => gone.cakes.has(cake)) == 1 }

  // Until then, the next cake on the platter hasn't left, or else the first cake of some tray.
  prove @departures.count(gone => gone.cakes.has(@loaded)) == 0
  prove every id, _ in @trays { @departures.count(gone => gone.cakes.has(id)) == 0 }
  @loaded == @total and @trays.is_empty()
}

// It's none for a cake that's still waiting, or has left.
pub fn Ledger.tray_with(self, cake: Int) -> Tray? {
  claim if result is some(tray) { tray.cakes.has(cake) and @trays.get(tray.cakes.from) == tray }
  claim every _, tray in @trays {
    if tray.cakes.has(cake) { result == tray }
  }

  for _, tray in @trays {
    if tray.cakes.has(cake) { return tray }
  }

  none
}

// The cakes that go on the pan when this tray reaches a scale. It's none for a heavy tray, which
// has nothing to tell until it has been divided.
pub fn Tray.to_weigh(self) -> Group? {
  claim never panics
  claim (result is none) == (@stage is :heavy(_))
  claim if @stage is :unweighed { result == @cakes }

  // Of a halved tray, it's the first half and nothing of the second.
  claim if @stage is :halved(_) {
    result is some(half) and half.from == @cakes.from and half.size() == @cakes.size() / 2
  }

  match @stage {
    :unweighed => @cakes
    :heavy(_) => none
    :halved(_) => @cakes.halves().0
  }
}

// Puts the next `size` cakes on a tray, or all that are left. It's none if none are.
pub fn Ledger.load(edit self, size: Size) -> Group? {
  require size > 0
  claim @loaded == min(old @loaded + size, @total)
  claim (result is none) == (old @loaded == @total)
  claim if result is some(group) {
    group.from == old @loaded
      and group.to == @loaded
      and @trays.get(group.from) == Tray { cakes: group, stage: :unweighed }
  }

  claim @findings == old @findings and @departures == old @departures

  if @loaded == @total { return none }
  group = Group { from: @loaded, to: min(@loaded + size, @total) }
  @trays[group.from] = Tray { cakes: group, stage: :unweighed }
  @loaded = group.to
  group
}

// Only heavy trays are divided. Any other is left as it is.
pub fn Ledger.divide(edit self, id: Int) {
  claim if (old @trays).get(id) is some(Tray { cakes: group, stage: :heavy(beans) }) {
    @trays.get(id) == Tray { cakes: group, stage: :halved(beans) }
  } else {
    identical(self, old self)
  }

  claim every other: Int { other == id or @trays.get(other) == (old @trays).get(other) }
  claim identical(self, Ledger { ..old self, trays: @trays })

  tray = @trays.get(id) else return
  if tray.stage is :heavy(beans) {
    @trays[id] = Tray { cakes: tray.cakes, stage: :halved(beans) }
  }
}

// Records the weight of a tray's `to_weigh`, and settles all that follows from it.
pub fn Ledger.record(edit self, id: Int, grams: Size) {
  require @trays.get(id) is some(tray) and tray.stage is not :heavy(_)
  spec tray_before = (old @trays)[id]
  spec next = old @findings.size

  // One weight is recorded, and the second half of a halved tray is had by subtraction.
  claim @findings.size == next + (if tray_before.stage is :halved(_) { 2 } else { 1 })
  claim tray_before.to_weigh() == @findings[next].cakes
    and @findings[next].evidence == :weighed(grams)
  claim if tray_before.stage is :halved(_) {
    @findings[next + 1].cakes == tray_before.cakes.halves().1
      and @findings[next + 1].evidence == :subtracted
  }

  // The parts that are still in doubt take the tray's place, and the other trays stay.
  claim every other: Int {
    @trays.has(other)
      == ((other != id and (old @trays).has(other))
        or is_kept_as(@findings[next], other)
        or (@findings.size == next + 2 and is_kept_as(@findings[next + 1], other)))
  }

  claim every other, tray in @trays {
    tray.stage is :heavy(_) or (other != id and (old @trays).get(other) == tray)
  }

  claim @loaded == old @loaded

  tray = @trays.swap_remove(id) else never
  on_pan = tray.to_weigh() else never
  weighed = Finding { cakes: on_pan, beans: on_pan.beans_at(grams), evidence: :weighed(grams) }
  settle(weighed, edit @findings, edit @trays, edit @departures)
  if tray.stage is :halved(beans) {
    rest = Finding {
      cakes: tray.cakes.halves().1,
      beans: beans - weighed.beans,
      evidence: :subtracted,
    }

    settle(rest, edit @findings, edit @trays, edit @departures)
  }
}

spec fn is_kept_as(found: Finding, id: Int) -> Bool {
  found.cakes.from == id and 0 < found.beans < found.cakes.size()
}

// A group that has been counted either leaves, or stays on the floor as a heavy tray.
fn settle(
  found: Finding,
  edit findings: List<Finding>,
  edit trays: Map<Int, Tray>,
  edit departures: List<Departure>,
) {
  findings.push(found)
  if found.verdict() is some(verdict) {
    departures.push(Departure { cakes: found.cakes, verdict })
  } else {
    trays[found.cakes.from] = Tray { cakes: found.cakes, stage: :heavy(found.beans) }
  }
}

// It's none while the group has cakes of both kinds.
pub fn Finding.verdict(self) -> Verdict? {
  claim (result is none) == (0 < @beans < @cakes.size())
  claim every hiding: List<Bool> {
    if result is some(verdict)
        and @cakes.to <= hiding.size
        and @beans == beans_among(hiding, @cakes) {
      is_right(Departure { cakes: @cakes, verdict }, hiding)
    }
  }

  if @beans <= 0 { :plain } else if @beans >= @cakes.size() { :lucky } else { none }
}
