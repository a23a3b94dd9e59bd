// Keeps each floor's layout and best time in the browser, under a key of its own. A tab reads them
// only as it opens, and writes each only when it has changed there, so that two tabs don't disturb
// each other. Throughout, `order` is none for the festival.
import storage
import widgets/toasts
import ./floor/layout { Layout }
import ./keepsake { BatchTicks, Keepsake }
import ./rules/orders { Order }

// `owes_a_notice` says that the kept layout was unusable, and that the player hasn't been told.
pub data Kept { plan: Layout, best_ticks: Int?, owes_a_notice: Bool }

const floors: List<Order?> = [none] + Order.all.map(order => some(order))

// ## The slots

// Each key is written out, so that `stet check` refuses a change that would lose what players have
// kept under it. A slot's own notice would lie over the toolbar.
live festival = storage.slot("bakery", fresh(none), shows_notice: false)
live tea_party = storage.slot("order/tea_party", fresh(:tea_party), shows_notice: false)
live haystack = storage.slot("order/haystack", fresh(:haystack), shows_notice: false)
live spilled_jar = storage.slot("order/spilled_jar", fresh(:spilled_jar), shows_notice: false)
live harvest_fair = storage.slot("order/harvest_fair", fresh(:harvest_fair), shows_notice: false)

fn fresh(order: Order?) -> Keepsake { Keepsake(layout.first(order?.purse)) }

// A slot can't be put in a list or be returned, so the rest of this file reaches them only through
// `look_at` and `change`. A new order doesn't compile until it's in both.
data Contents { value: Keepsake, is_unreadable: Bool, has_failed: Bool }

fn look_at(order: Order?) -> Contents {
  match order {
    none => contents_of(@festival)
    some(:tea_party) => contents_of(@tea_party)
    some(:haystack) => contents_of(@haystack)
    some(:spilled_jar) => contents_of(@spilled_jar)
    some(:harvest_fair) => contents_of(@harvest_fair)
  }
}

fn contents_of(slot: storage.slot<Keepsake>) -> Contents {
  Contents { value: slot.value, is_unreadable: slot.is_unreadable, has_failed: slot.has_failed }
}

// Returns what was kept until now.
fn change(order: Order?, make_change: pure fn(edit Keepsake)) -> Keepsake {
  match order {
    none => change_in(@festival, make_change)
    some(:tea_party) => change_in(@tea_party, make_change)
    some(:haystack) => change_in(@haystack, make_change)
    some(:spilled_jar) => change_in(@spilled_jar, make_change)
    some(:harvest_fair) => change_in(@harvest_fair, make_change)
  }
}

fn change_in(slot: storage.slot<Keepsake>, make_change: pure fn(edit Keepsake)) -> Keepsake {
  slot.change(it => {
    before = copy it
    make_change(edit it)
    before
  })
}

// ## Reading

// This is what this tab opened with, or has since kept.
pub var latest = Map.of(floors, order => (order, read_kept(order)))

fn read_kept(order: Order?) -> Kept {
  contents = look_at(order)
  plan = layout_in(contents, order)
  Kept {
    plan: plan else layout.first(order?.purse),
    best_ticks: contents.value.best_ticks,
    owes_a_notice: plan is none,
  }
}

fn layout_in(contents: Contents, order: Order?) -> Layout? {
  if contents.is_unreadable { return none }
  contents.value.rebuild(purse: order?.purse) catch _ { none }
}

pub fn warn_once_if_unusable(order: Order?) {
  if not replace(edit @latest[order].owes_a_notice, false) { return }
  toasts.show(
    "The layout that was kept couldn't be used, so this is the first one.",
    kind: :warning,
    duration: 10s,
  )
}

// ## Writing

// A drag is kept as it goes. This is what the one that's under way has replaced, if there is one
// and it has moved anything.
var before_drag: Keepsake? = none

// It's to be called whenever any of these has changed.
pub fn keep(order: Order?, plan: Layout, best_ticks: BatchTicks?, is_mid_drag: Bool) {
  if not is_mid_drag { @before_drag = none }
  if not plan.is_like(@latest[order].plan) {
    @latest[order].plan = plan
    replaced = change(order, it => it.set_layout(plan))
    if is_mid_drag and @before_drag is none { @before_drag = replaced }
  }

  if best_ticks is some(ticks) and ticks != @latest[order].best_ticks {
    @latest[order].best_ticks = ticks
    _ = change(order, it => it.offer_time(ticks))
  }
}

// The floor has gone back to `plan`, but what the drag replaced may have been another tab's layout.
pub fn take_back_drag(order: Order?, plan: Layout) {
  @latest[order].plan = plan
  kept = @before_drag.take() else return
  _ = change(order, it => it.put_back_layout(kept))
}

task warn_of_failure {
  run while floors.any(order => look_at(order).has_failed)

  toasts.show("This browser won't keep your layout or your best time.", kind: :warning)
}
