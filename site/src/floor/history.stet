// The layouts that Undo can go back to. A drag can end in many ways, so nothing marks the end of a
// step. It lasts until the next one begins, and counts only if it has changed the layout.
must only panic explicitly

import extra/undo
import ./layout { Layout }

// `start` is the layout from before the latest step, and `earlier` has those from before the rest.
pub type History {
  pub readonly start: Layout? = none,
  earlier: undo.History<Layout> = undo.History<Layout>.new(max_steps: Size.largest()),
}
  // No step is forgotten, however many there are.
  claim @earlier.max_steps == Size.largest()

pub fn History.new() -> History { History {} }

pub fn History.begin_step(edit self, current: Layout) {
  claim identical(@start, some(current))

  if @start is some(before) and @has_changed(current) { @earlier.record(before) }
  @start = current
}

fn History.has_changed(self, current: Layout) -> Bool {
  @start is some(before) and not before.is_like(current)
}

pub fn History.can_undo(self, current: Layout) -> Bool {
  @has_changed(current) or @earlier.can_undo()
}

// Makes `start` the layout from before the last step that changed anything.
pub fn History.find_last_change(edit self, current: Layout) {
  if @has_changed(current) { return }
  if edit @start is some(before) { @earlier.undo(edit before) }
}

// After a step that has changed something, and then one that hasn't, Undo finds the first of them.
pub proof fn skips_an_idle_step(steps: History, before: Layout, after: Layout) {
  require not before.is_like(after) and after.is_like(after)
  claim identical(found_after(steps, before, after), some(before))
}

fn found_after(steps: History, before: Layout, after: Layout) -> Layout? {
  var later = steps
  later.begin_step(before)
  later.begin_step(after)
  later.find_last_change(after)
  later.start
}
