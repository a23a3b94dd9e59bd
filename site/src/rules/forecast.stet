// How a loader chooses the size of a tray, from how common beans have lately been.
must only panic explicitly

import ./ledger { Finding }

pub const smallest_tray = 8
pub const largest_tray = 1024

// A shorter memory would follow a streak of beans sooner, but would jump at every stray one.
pub const trays_remembered = 12

pub type TraySize = Int where smallest_tray <= it <= largest_tray

// Some cakes, and how many beans were among them.
pub data Sample { cakes: Size, beans: Size }

// `noted` has every first weighing so far, and `recent` the latest of them, with the oldest first.
pub type Forecast {
  pub readonly noted: ProofOnly<List<Finding>> = proof_only([]),
  recent: List<Finding> = [],
}
  claim @recent == latest_of(@noted)
  claim every found in @recent { 0 <= found.beans <= found.cakes.size() }

pub spec fn latest_of(trays: [Finding]) -> [Finding] {
  trays[max(trays.size - trays_remembered, 0)..]
}

pub fn Forecast.new() -> Forecast {
  claim result.noted.is_empty()

  Forecast {}
}

pub fn Forecast.note(edit self, found: Finding) {
  proved require 0 <= found.beans <= found.cakes.size()
  claim @noted == old @noted + [found]

  if @recent.size == trays_remembered { _ = @recent.remove(0) }
  @recent.push(found)
  @noted = proof_only(@noted + [found])
}

pub fn Forecast.lately(self) -> Sample {
  claim never panics
  claim result.cakes == latest_of(@noted).sum(tray => tray.cakes.size())
  claim result.beans == latest_of(@noted).sum(tray => tray.beans)

  Sample { cakes: @recent.sum(tray => tray.cakes.size()), beans: @recent.sum(tray => tray.beans) }
}

// A tray is sized to hold about 0.7 beans, so that it's as likely to be plain as heavy. Counting
// one bean more than were seen makes the first trays small, and they grow while no beans turn up.
pub fn tray_size(lately: Sample) -> TraySize {
  claim never panics

  // It's never so large that more beans are expected, nor so small that another cake would fit.
  claim result == smallest_tray or 10 * result * (lately.beans + 1) <= 7 * lately.cakes
  claim result == largest_tray or 10 * (result + 1) * (lately.beans + 1) > 7 * lately.cakes

  (lately.cakes * 7 / (10 * (lately.beans + 1))).clamp(smallest_tray, largest_tray)
}

pub proof fn commoner_beans_never_give_a_larger_tray(cakes: Size, fewer: Size, more: Size) {
  require fewer <= more
  claim tray_size(Sample { cakes, beans: more }) <= tray_size(Sample { cakes, beans: fewer })
}
