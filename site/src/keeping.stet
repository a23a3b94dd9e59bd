// Keeps each floor's layout and best time in the browser, under a key of its own. A tab reads them
// only as it opens, and writes each only when it has changed there, so that two tabs don't disturb
// each other. Throughout, `order` is none for the festival.
import storage
import widgets/toasts
import ./floor/layout { Layout }
import ./keepsake { BatchTicks, Keepsake }
import ./rules/orders { Order }

// `owes_a_notice` says that the kept layout was unusable, and that the player hasn't been told.
pub data Kept { plan: Layout, best_ticks: Int?, owes_a_notice: Bool }

// A slot's own notice would lie over the toolbar.
live festival = storage.slot("bakery", fresh(none), shows_notice: false)
live tea_party = storage.slot("order/tea_party", fresh(:tea_party), shows_notice: false)
live haystack = storage.slot("order/haystack", fresh(:haystack), shows_notice: false)
live spilled_jar = storage.slot("order/spilled_jar", fresh(:spilled_jar), shows_notice: false)
live harvest_fair = storage.slot("order/harvest_fair", fresh(:harvest_fair), shows_notice: false)

// This is what this tab opened with, or has since kept.
pub var latest = Map.of(
  [
    read_from(@festival, none),
    read_from(@tea_party, :tea_party),
    read_from(@haystack, :haystack),
    read_from(@spilled_jar, :spilled_jar),
    read_from(@harvest_fair, :harvest_fair),
  ],
  entry => entry,
)

// A drag is kept as it goes. This is what the latest one has replaced, if it has moved anything.
var before_drag: Keepsake? = none

fn fresh(order: Order?) -> Keepsake { Keepsake(layout.first(order?.purse)) }

fn read_from(slot: storage.slot<Keepsake>, order: Order?) -> (Order?, Kept) {
  plan = layout_in(slot, order)
  kept = Kept {
    plan: plan else layout.first(order?.purse),
    best_ticks: slot.value.best_ticks,
    owes_a_notice: plan is none,
  }

  (order, kept)
}

fn layout_in(slot: storage.slot<Keepsake>, order: Order?) -> Layout? {
  if slot.is_unreadable { return none }
  slot.value.rebuild(purse: order?.purse) catch _ { none }
}

pub fn warn_once_if_unusable(order: Order?) {
  if not replace(edit @latest[order].owes_a_notice, false) { return }
  toasts.show(
    "The layout that was kept couldn't be used, so this is the first one.",
    kind: :warning,
    duration: 10s,
  )
}

task warn_of_failure {
  run while @festival.has_failed
    or @tea_party.has_failed
    or @haystack.has_failed
    or @spilled_jar.has_failed
    or @harvest_fair.has_failed

  toasts.show("This browser won't keep your layout or your best time.", kind: :warning)
}

pub fn keep(order: Order?, plan: Layout, best_ticks: BatchTicks?) {
  if not plan.is_like(@latest[order].plan) {
    @latest[order].plan = plan
    replaced = change(order, it => it.set_layout(plan))
    if @before_drag is none { @before_drag = replaced }
  }

  if best_ticks is some(ticks) and ticks != @latest[order].best_ticks {
    @latest[order].best_ticks = ticks
    _ = change(order, it => it.offer_time(ticks))
  }
}

pub fn begin_drag() { @before_drag = none }

// The floor has gone back to `plan`, but what the drag replaced may have been another tab's layout.
pub fn take_back_drag(order: Order?, plan: Layout) {
  @latest[order].plan = plan
  kept = @before_drag.take() else return
  _ = change(order, it => it.put_back_layout(kept))
}

// Returns what was kept until now.
fn change(order: Order?, make_change: pure fn(edit Keepsake)) -> Keepsake {
  match order {
    none => change_in(@festival, make_change)
    some(:tea_party) => change_in(@tea_party, make_change)
    some(:haystack) => change_in(@haystack, make_change)
    some(:spilled_jar) => change_in(@spilled_jar, make_change)
    some(:harvest_fair) => change_in(@harvest_fair, make_change)
  }
}

fn change_in(slot: storage.slot<Keepsake>, make_change: pure fn(edit Keepsake)) -> Keepsake {
  slot.change(it => {
    before = copy it
    make_change(edit it)
    before
  })
}
