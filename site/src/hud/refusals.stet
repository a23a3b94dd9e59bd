// What the player is told when something can't be done.
import ../bakery { Bakery }
import ../commission { Hitch }
import ../floor/layout { Refusal, feeds }
import ../jar { Snag }
import ./figures { need_of }

const empty_jar = "The jar is empty until the next batch."

pub fn for_building(refusal: Refusal) -> Text {
  match refusal {
    :none_left => "The bakery has no more of those. Move or remove one that's in use."
    :no_room => "A machine needs some clear space, inside the brass line."
    :no_such_machine => "That machine has gone."
    :wrong_way(kind) => "A belt from a {kind.noun} has to go to a {feeds(kind).noun}."
    :already_joined => "There's a belt there already."
    :too_dear(price, coins_left) =>
      "That costs {price.with_noun("coin", "coins")}, and you have {coins_left} left."
  }
}

pub fn for_order(hitch: Hitch) -> Text {
  match hitch {
    :no_machine(kind) => "The order can't start without a {kind.noun}."
    :no_belt(kind, way) => "The order can't start while a {kind.noun} {need_of(kind, way)}."
    :already_started => "The order is already running."
    :under_way => "The layout can't be changed during a run. Stop it first."
    :result_is_shown => "Go back to planning to change the layout."
  }
}

// It's for a toss in which no bean has landed.
pub fn for_tossing(place: Bakery) -> Text {
  if place.open is not none { return "No beans can be tossed into an order." }
  if place.festival.spare_beans.beans_left() == 0 { return empty_jar }
  "There's no cake to hide them in until the next batch."
}

pub table for_hiding(snag: Snag) -> Str {
  :in_an_order      => "No beans can be hidden in an order."
  :nothing_followed => "No tray is being followed. Tap one, and then hide a bean on it."
  :cake_has_left    => "That cake has left. Follow a tray to hide a bean on it."
  :empty_jar        => empty_jar
  :weighed          => "This tray has already been weighed. Hide the bean on one that hasn't."
  :full_tray        => "Every cake on this tray has a bean already."
}
