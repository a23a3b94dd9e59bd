// The festival and the orders. Just one of them is open, and the others wait.
import ./commission { Commission }
import ./hand { Hand }
import ./jar { Snag }
import ./rules/orders { Order }
import ./world { Change, World }

// `open` is none while it's the festival.
pub type Bakery {
  pub readonly festival: World,
  pub readonly commissions: List<Commission>,
  pub readonly open: Order? = none,
}
  claim is_one_for_each_order(@commissions)
  // The festival stays exactly as it was left, and so does any order but the open one.
  claim every method {
    if old @open is not none { identical(@festival, old @festival) }
  }
  claim every method {
    every k, job in old @commissions { job.order == old @open or identical(@commissions[k], job) }
  }
  // An order that isn't open has no run.
  claim every job in @commissions { job.order == @open or job.run is none }

fn is_one_for_each_order(commissions: [Commission]) -> Bool {
  commissions.size == Order.all.size and every k, job in commissions { Int(job.order) == k }
}

pub fn Bakery.new(take festival: World, take commissions: List<Commission>) -> Bakery {
  require is_one_for_each_order(commissions) and commissions.all(job => job.run is none)

  Bakery { festival, commissions }
}

pub fn Bakery.commission(self) -> read Commission? { @commissions[Int(try @open)] }

pub fn Bakery.shown(self) -> read World {
  if @commission() is some(job) { job.shown() } else { @festival }
}

// Where the player builds. It isn't what's shown during a run.
pub fn Bakery.floor(self) -> read World {
  if @commission() is some(job) { job.floor } else { @festival }
}

pub fn Bakery.best_ticks(self) -> Int? {
  if @commission() is some(job) { job.best_ticks } else { @festival.best_ticks }
}

// Each floor numbers its machines in its own way, so these three empty the hand.
pub fn Bakery.choose(edit self, edit holder: Hand, chosen: Order?) {
  claim @open == chosen and identical(@festival, old @festival)
  claim every job in @commissions { job.run is none }

  @return_to_planning(edit holder)
  holder.let_go()
  @open = chosen
}

pub fn Bakery.start(edit self, edit holder: Hand) {
  order = @open else return
  @commissions[Int(order)].start()
  holder.choose(:move)
}

pub fn Bakery.return_to_planning(edit self, edit holder: Hand) {
  order = @open else return
  if @commissions[Int(order)].run is not none { holder.let_go() }
  @commissions[Int(order)].return_to_planning()
}

pub fn Bakery.step(edit self) {
  if @open is some(order) { @commissions[Int(order)].step() } else { @festival.step() }
}

pub fn Bakery.apply(edit self, edit holder: Hand, change: Change) {
  match @open {
    some(order) => @commissions[Int(order)].apply(edit holder, change)
    none => @festival.apply(edit holder, change)
  }
}

pub fn Bakery.follow(edit self, cake: Int?) {
  match @open {
    some(order) => @commissions[Int(order)].follow(cake)
    none => @festival.followed_cake = cake
  }
}

pub fn Bakery.toss_beans(edit self, aim: Int) -> Int {
  if @open is none { @festival.toss_beans(aim) } else { 0 }
}

// A tray that can't take a bean gets the offer too, so that the player can learn why not.
pub fn Bakery.offers_bean(self) -> Bool {
  @open is none
    and @festival.followed_cake is some(cake)
    and @festival.ledger().tray_with(cake) is not none
}

pub fn Bakery.hide_on_tray(edit self) fails Snag {
  claim if fails { identical(self, old self) }

  if @open is not none { fail Snag.in_an_order }
  @festival.hide_on_tray()
}

// Only in the festival can a machine be moved while it has trays.
pub fn Bakery.catch_up(edit self) {
  if @open is none { @festival.catch_up() }
}
