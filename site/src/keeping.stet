// Keeps the layout and the best time in the browser. A tab reads them only as it opens, and writes
// each only when it has changed there, so that two tabs don't disturb each other.
import storage
import widgets/toasts
import ./floor/layout { Layout }
import ./keepsake { BatchTicks, Keepsake }

// The slot's own notice would lie over the toolbar.
live kept = storage.slot("bakery", Keepsake(layout.starter()), shows_notice: false)

// This is the layout that this tab opened with, or has since kept.
var latest = read_layout() else layout.starter()

fn read_layout() -> Layout? {
  if @kept.is_unreadable { return none }
  @kept.value.rebuild() catch _ { none }
}

task warn_of_unusable_layout {
  if read_layout() is none {
    toasts.show(
      "The layout that was kept couldn't be used, so this is the first one.",
      kind: :warning,
      duration: 10s,
    )
  }
}

task warn_of_failure {
  run while @kept.has_failed

  toasts.show("This browser won't keep your layout or your best time.", kind: :warning)
}

pub fn kept_layout() -> Layout { @latest }

pub fn best_ticks() -> Int? { @kept.value.best_ticks }

pub fn keep_layout(plan: Layout) {
  if plan.is_like(@latest) { return }
  @latest = plan
  @kept.change(it => it.set_layout(plan))
}

pub fn keep_time(ticks: BatchTicks) {
  if ticks != @kept.value.best_ticks { @kept.change(it => it.offer_time(ticks)) }
}
