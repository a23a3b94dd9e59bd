// The numbers and words that the page shows about the world.
import shading { Vec2, vec2 }
import ../commission { Commission }
import ../floor/factory { ticks_per_second }
import ../floor/layout { Kind, Layout, MachineId, Way, feeds, ledge }
import ../floor/traffic { Reading }
import ../rules/cakes { bean_grams }
import ../rules/forecast { Sample, tray_size }
import ../rules/ledger { Ledger, Verdict }
import ../rules/orders { Medal }
import ../rules/recipes { Recipe }
import ../run { Share }
import ../world { World }

pub data Tally { lucky: Int, plain: Int, weighings: Int, subtractions: Int }

pub fn tally_of(book: Ledger) -> Tally {
  subtractions = book.findings.count(found => found.evidence is :subtracted)
  Tally {
    lucky: declared(book, :lucky),
    plain: declared(book, :plain),
    weighings: book.findings.size - subtractions,
    subtractions,
  }
}

fn declared(book: Ledger, verdict: Verdict) -> Int {
  book.departures.sum(gone => if gone.verdict == verdict { gone.cakes.size() } else { 0 })
}

pub fn title_of(shown: World) -> Text {
  if shown.order is some(order) { return order.title }
  "Batch {shown.batch_number} · {Recipe.of_batch(shown.batch_number).title}"
}

pub fn clock(ticks: Int) -> Text {
  seconds = ticks / ticks_per_second
  "{seconds / 60}:{(seconds % 60).zero_pad(2)}"
}

pub fn outlook(lately: Sample) -> Text {
  rate = if lately.beans == 0 {
    "No beans lately"
  } else {
    "Lately 1 bean in {(lately.cakes / lately.beans).with_commas()}"
  }

  "{rate}, so trays of {tray_size(lately).with_commas()}"
}

// A note that's pinned to the floor. It has no title if it's the sum beside a scale's ledge.
pub data Tag { key id: Int, at: Vec2, title: Text = "", text: Text, is_warning: Bool = false }

pub fn tags_in(shown: World, shares: [Share] = []) -> List<Tag> {
  var tags = List<Tag>()
  for id, machine in shown.factory.layout.machines {
    warning = missing_belt(shown.factory.layout, id) else backlog(shown.factory.rack_of(id).size)
    share = shares.first_where(one => one.at == machine.at).map(one => "{one.percent}%")
    tags.push(Tag {
      id: 2 * id,
      at: machine.at + vec2(0, 8.2),
      title: machine.kind.title,
      text: warning else share else display_of(shown, id),
      is_warning: warning is not none,
    })

    if shown.last_readings.get(id) is some(reading) and subtraction_in(reading) is some(text) {
      tags.push(Tag { id: 2 * id + 1, at: machine.at + ledge + vec2(0, -5.2), text })
    }
  }

  tags
}

// A loader shows how many cakes it's loading, and a scale how much too heavy its last load was.
fn display_of(shown: World, id: MachineId) -> Text {
  if shown.last_readings.get(id) is some(reading) {
    return "+{reading.weighed.beans * bean_grams} g"
  }

  if shown.factory.layout.machines[id].kind != :loader { return "" }
  tray = shown.factory.tray_in(id) else return ""
  shown.factory.traffic.tray(tray).cakes.size().with_commas()
}

fn subtraction_in(reading: Reading) -> Text? {
  :halved(beans) = reading.tray.stage else return none
  rest = try reading.subtracted
  "{beans} − {reading.weighed.beans} = {rest.beans.with_noun("bean", "beans")}"
}

// A few trays wait at any busy machine, but more than that is a bottleneck.
fn backlog(racked: Int) -> Text? {
  if racked >= 6 { "has {racked} trays backed up" } else { none }
}

fn missing_belt(plan: Layout, id: MachineId) -> Text? {
  need_of(plan.machines[id].kind, try plan.belt_wanted_by(id))
}

pub fn need_of(kind: Kind, way: Way) -> Text {
  match way {
    :inward => "needs a belt from {suppliers_of(kind)}"
    :outward => "needs a belt to a {feeds(kind).noun}"
  }
}

fn suppliers_of(kind: Kind) -> Text {
  Kind.all.filter(other => feeds(other) == kind).map(other => "a {other.noun}").join(" or ")
}

// What's said at the end of an order's run.
pub data Outcome { medal: Medal?, heading: Text, effort: Text, best: Text, next_medal: Text }

pub fn outcome_of(job: Commission) -> Outcome? {
  whole = try job.run
  if not whole.is_finished() { return none }
  (order, seconds) = (job.order, whole.ticks() / ticks_per_second)
  medal = order.medal_at(seconds)
  Outcome {
    medal,
    heading: medal.map(won => "{won.title} medal") else "No medal",
    effort: effort_of(whole.shown),
    best: if job.is_new_best {
      "A new best!"
    } else {
      "No new best. Yours is {clock(try job.best_ticks)}."
    },
    next_medal: match order.next_medal_at(seconds) {
      some(next) => "Finish in {clock(order.seconds_for(next) * ticks_per_second)} for {next.name}."
      none => "There's no higher medal."
    },
  }
}

pub fn effort_of(shown: World) -> Text {
  tally = tally_of(shown.ledger())
  "{(tally.lucky + tally.plain).with_commas()} cakes took {tally.weighings.with_commas()} weighings, and {clock(shown.batch_ticks)} on the clock."
}
