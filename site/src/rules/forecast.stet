// How a loader chooses the size of a tray, from how common beans have lately been.
import ./ledger { Finding }

pub const smallest_tray = 8
pub const largest_tray = 1024

// A shorter memory would follow a streak of beans sooner, but would jump at every stray one.
pub const trays_remembered = 12

pub type TraySize = Int where smallest_tray <= it <= largest_tray

// Some cakes, and how many beans were among them.
pub data Sample { cakes: Size, beans: Size }

// The first weighings of the latest trays, with the oldest first.
pub type Forecast { recent: List<Sample> = [] }
  claim @recent.size <= trays_remembered

pub fn Forecast.new() -> Forecast { Forecast {} }

pub fn Forecast.note(edit self, found: Finding) {
  if @recent.size == trays_remembered { _ = @recent.remove(0) }
  @recent.push(Sample { cakes: found.cakes.size(), beans: found.beans })
}

pub fn Forecast.lately(self) -> Sample {
  Sample { cakes: @recent.sum(tray => tray.cakes), beans: @recent.sum(tray => tray.beans) }
}

// A tray is sized to hold about 0.7 beans, so that it's as likely to be plain as heavy. Counting
// one bean more than were seen makes the first trays small, and they grow while no beans turn up.
pub fn tray_size(lately: Sample) -> TraySize {
  (lately.cakes * 7 / (10 * (lately.beans + 1))).clamp(smallest_tray, largest_tray)
}

pub proof fn commoner_beans_never_give_a_larger_tray(cakes: Size, fewer: Size, more: Size) {
  require fewer <= more
  claim tray_size(Sample { cakes, beans: more }) <= tray_size(Sample { cakes, beans: fewer })
}
