// Text for the browser to have kept. It's written by hand, so that a change of format fails a test.

// A machine is a kind and a place, and a belt's ends are positions in the list of machines.
pub fn kept_text(
  machines: [(Str, Int, Int)],
  belts: [(Int, Int)] = [],
  best_ticks: Int? = none,
) -> Text {
  placed = machines.map(((kind, x, y)) => "\{\"kind\":\"{kind}\",\"x\":{x},\"y\":{y}}")
  laid = belts.map(((from, to)) => "\{\"from\":{from},\"to\":{to}}")
  best = best_ticks.map(ticks => ",\"best_ticks\":{ticks}") else ""
  "\{\"machines\":[{placed.join(",")}],\"belts\":[{laid.join(",")}]{best}}"
}

// An earlier release kept this, and it has to load. It has a best time of 5:48, and no dividers.
pub const old_keepsake = `{"machines":[{"kind":"loader","x":72,"y":41},{"kind":"loader","x":72,"y":68},{"kind":"scale","x":100,"y":35},{"kind":"scale","x":178,"y":52},{"kind":"scale","x":108,"y":74}],"belts":[{"from":0,"to":2},{"from":1,"to":3},{"from":1,"to":4}],"best_ticks":20908}`
