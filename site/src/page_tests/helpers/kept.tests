// Text for the browser to have kept. It's written by hand, so that a change of format fails a test.

// A machine is a kind and a place, and a belt's ends are positions in the list of machines.
pub fn kept_text(
  machines: [(Str, Int, Int)],
  belts: [(Int, Int)] = [],
  best_ticks: Int? = none,
) -> Text {
  placed = machines.map(((kind, x, y)) => "\{\"kind\":\"{kind}\",\"x\":{x},\"y\":{y}}")
  laid = belts.map(((from, to)) => "\{\"from\":{from},\"to\":{to}}")
  best = best_ticks.map(ticks => ",\"best_ticks\":{ticks}") else ""
  "\{\"machines\":[{placed.join(",")}],\"belts\":[{laid.join(",")}]{best}}"
}
