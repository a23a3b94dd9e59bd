// The text and the chart that lie over the picture.
import icons { Icon }
import ../input/crosshair
import ../input/requests { obey }
import ../play
import ../rules/forecast { largest_tray, trays_remembered }
import ../viewing
import ../world { trays_charted }
import ./figures { clock, outlook }
import ./medals { MedalIcon }
import ./toolbar { TextButton }
import ./trail { trail_of }

pub view Scoreboard() {
  live tally = figures.tally_of(play.bakery.shown().ledger())

  <header class="scoreboard">
    <h1>"Find the Lucky Beans"</h1>
    <p class="batch">
      "{figures.title_of(play.bakery.shown())} · {clock(play.bakery.shown().batch_ticks)}"
      if play.bakery.best_ticks() is some(best) { " · Best {clock(best)}" }
      if play.plan.coins_left() is some(coins) {
        " · " <b class="coins">"{coins.with_noun("coin", "coins")} left"</b>
      }
    </p>
    <dl>
      <div class="lucky"><dt>"lucky"</dt><dd>{@tally.lucky.with_commas()}</dd></div>
      <div><dt>"cleared"</dt><dd>{@tally.plain.with_commas()}</dd></div>
      <div><dt>"weighings"</dt><dd>{@tally.weighings.with_commas()}</dd></div>
      <div><dt>"subtractions"</dt><dd>{@tally.subtractions.with_commas()}</dd></div>
    </dl>
  </header>
}

// A bar for each of the latest trays. Those that the loaders have forgotten are faint.
pub view TrayChart() {
  live trays = play.bakery.shown().latest_trays

  <figure class="chart">
    <svg
      viewBox="0 0 {trays_charted} 1"
      preserveAspectRatio="none"
      role="img"
      aria-label="The sizes of the latest trays, with the heavy ones in red"
    >
      for k, tray in @trays key k {
        height = max(F64(tray.cakes.size()) / F64(largest_tray), 0.04)
        <rect
          x={trays_charted - @trays.size + k}
          y={1.0 - height}
          width="0.72"
          height={height}
          class.heavy={tray.beans > 0}
          class.forgotten={k < @trays.size - trays_remembered}
        />
      }
    </svg>
    <figcaption>{outlook(play.bakery.shown().factory.forecast.lately())}</figcaption>
  </figure>
}

pub view Tags() {
  live tags = figures.tags_in(play.bakery.shown(), shares: play.bakery.commission()?.shares else [])

  <div class="tags">
    for tag in @tags {
      (x, y) = viewing.eye.pixel_of(tag.at)
      <p
        class="tag"
        class.lacking={tag.is_warning}
        class.sum={tag.title == ""}
        style.left="{x.round_to(1)}px"
        style.top="{y.round_to(1)}px"
      >
        if tag.title != "" { <span>{tag.title}</span> }
        if tag.text != "" { <b>{tag.text}</b> }
      </p>
    }
  </div>
}

pub view Crosshair() {
  if crosshair.spot is some(at) {
    (x, y) = viewing.eye.pixel_of(at)
    <div class="crosshair" style.left="{x.round_to(1)}px" style.top="{y.round_to(1)}px">
      <Icon name={icons.crosshair}/>
    </div>
  }
}

pub view TrailCard(cake: Int) {
  live followed = trail_of(play.bakery.shown().ledger(), cake)

  <aside class="trail" aria-label="The weights behind this cake">
    <header>
      <h2>{@followed.title}</h2>
      if play.offers_bean { <TextButton class="hide-bean" request={:hide_on_tray}/> }
      <button class="ghost icon small" aria-label="Stop following" on.click={play.stop_following()}>
        <Icon name={icons.x}/>
      </button>
    </header>
    <ol>
      for clue in @followed.clues {
        <li class.subtracted={clue.is_subtraction}>
          <b>{clue.count}</b><span>{clue.source}</span>
        </li>
      }
    </ol>
  </aside>
}

pub view Finale() {
  if play.bakery.open is none and play.bakery.festival.factory.is_finished() {
    <section class="finale" role="status">
      <h2>"All {figures.tally_of(play.bakery.festival.ledger()).lucky} beans are found"</h2>
      <p>{figures.effort_of(play.bakery.festival)}</p>
    </section>
  }
}

pub view ResultCard() {
  live outcome = figures.outcome_of(try play.bakery.commission())

  if @outcome is some(outcome) {
    <section class="result" role="status">
      <h2>
        if outcome.medal is some(won) { <MedalIcon won={won}/> }
        {outcome.heading}
      </h2>
      <p>{outcome.effort}</p>
      <p><b>{outcome.best}</b></p>
      <p>{outcome.next_medal}</p>
      <button class="primary" on.click={obey(:stop)}>"Back to planning"</button>
    </section>
  }
}
