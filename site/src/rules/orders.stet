// An order is a fixed batch, with a purse to build from and three medals to win.
must only panic explicitly

import ./batch { Batch }
import ./cakes { Number }
import ./recipes { Recipe }

// The medals' times are in seconds.
pub table Order | title: Str | cakes: Number | beans: Int | purse: Size | bronze: Int | silver: Int
    | gold: Int {
  tea_party    | "Tea party"    | 5_000   | 6   | 20 | 122 | 80  | 65
  haystack     | "Haystack"     | 100_000 | 3   | 30 | 180 | 120 | 95
  spilled_jar  | "Spilled jar"  | 10_000  | 200 | 30 | 390 | 315 | 280
  harvest_fair | "Harvest fair" | 100_000 | 100 | 40 | 360 | 290 | 260
}

pub table Medal | title: Str {
  bronze        | "Bronze"
  silver        | "Silver"
  gold          | "Gold"
}

pub fn Order.bake(self) -> Batch {
  claim result.ledger.total == @cakes and result.ledger.loaded == 0
  claim result.bean_count() <= @beans

  match self {
    :tea_party => with_beans_in(@cakes, [505, 1218, 1817, 2920, 3353, 4876])
    :haystack => with_beans_in(@cakes, [7920, 13_814, 63_353])
    :spilled_jar => with_beans_in(@cakes, List.filled_by(@beans, k => 8001 + 7 * k))
    :harvest_fair => Recipe.of_batch(4).bake(@cakes, 4)
  }
}

// The cakes are numbered from 1 here, as they are for the player.
fn with_beans_in(total: Number, lucky: [Size]) -> Batch {
  var batch = Batch(total)
  for cake in lucky { _ = batch.hide_on_platter(cake - 1) }
  batch
}

pub fn Order.seconds_for(self, medal: Medal) -> Int {
  match medal {
    :bronze => @bronze
    :silver => @silver
    :gold => @gold
  }
}

// The best medal that's won when the clock shows this many seconds.
pub fn Order.medal_at(self, seconds: Int) -> Medal? {
  claim (result == Medal.gold) == (seconds <= @gold)
  claim (result == Medal.silver) == (@gold < seconds <= @silver)
  claim (result is none) == (seconds > @bronze)

  Medal.all.last_where(medal => seconds <= @seconds_for(medal))
}

// The least medal that hasn't been won. It's none after gold.
pub fn Order.next_medal_at(self, seconds: Int) -> Medal? {
  Medal.all.first_where(medal => seconds > @seconds_for(medal))
}

pub proof fn a_quicker_run_never_wins_less(order: Order, quicker: Int, slower: Int) {
  require quicker <= slower
  claim if order.medal_at(slower) is some(lesser) {
    order.medal_at(quicker) is some(better) and Int(better) >= Int(lesser)
  }
}
