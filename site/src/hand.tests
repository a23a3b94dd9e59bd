import shading { vec2 }
import ./floor/layout { Belt, Layout }
import ./rules/batch { Batch }

const left = vec2(80, 50)
const right = vec2(120, 50)

// Machine 0 is a loader on the left, and machine 1 is a scale on the right.
fn two_machines() -> Factory {
  var works = Factory(Layout(), Batch(100))
  _ = works.place(:loader, left)
  _ = works.place(:scale, right)
  works
}

fn tap_at(edit hand: Hand, edit works: Factory, at: Vec2) {
  hand.press(works, at)
  hand.tap(edit works, at)
}

fn drag_between(edit hand: Hand, edit works: Factory, from: Vec2, to: Vec2) {
  hand.press(works, from)
  hand.drag(edit works, to)
  hand.drop(edit works, to)
}

test "a machine is dragged by the part that was pressed" {
  var works = two_machines(), hand = Hand()
  drag_between(edit hand, edit works, left + vec2(2, 1), vec2(92, 71))
  expect works.layout.machines[0].at == vec2(90, 70) and not hand.is_holding()
}

test "a belt is laid by a drag, or by two taps" {
  var works = two_machines(), hand = Hand()
  hand.choose(:belt)
  if each(true, false) {
    drag_between(edit hand, edit works, left, right)
  } else {
    tap_at(edit hand, edit works, left)
    tap_at(edit hand, edit works, right)
  }

  expect works.layout.belts == [Belt { from: 0, to: 1 }] and hand.belt_start is none
  expect works.layout.machines[0].at == left
}

test "a belt that goes the wrong way is refused, and one that goes nowhere is put down" {
  var works = two_machines(), hand = Hand()
  hand.choose(:belt)
  expect drag_between(edit hand, edit works, right, left) fails Refusal.wrong_way(:scale)
  drag_between(edit hand, edit works, left, vec2(100, 70))
  expect works.layout.belts.is_empty() and hand.belt_start is none
}

test "building a machine leaves the belt tool in hand" {
  var works = two_machines(), hand = Hand()
  hand.choose(:build(:divider))
  expect tap_at(edit hand, edit works, right + vec2(8, 0)) fails Refusal.no_room
  expect hand.tool == :build(:divider)
  tap_at(edit hand, edit works, vec2(150, 50))
  expect works.layout.machines[2].kind == :divider and hand.tool == :belt
}

test "a tap removes the belt or the machine that's under it" {
  var works = two_machines(), hand = Hand()
  works.connect(0, 1)
  hand.choose(:remove)
  tap_at(edit hand, edit works, vec2(100, 48))
  expect works.layout.belts.is_empty() and works.layout.machines.size == 2
  tap_at(edit hand, edit works, left)
  expect works.layout.machines.keys() == [1]
}

test "a tap on a scale's ledge removes the scale, and not a belt that's hidden under it" {
  var works = two_machines(), hand = Hand()
  works.connect(0, works.place(:scale, vec2(150, 40)))
  ledge = right + vec2(0, -8.6)
  expect works.layout.belt_at(ledge) is not none

  hand.choose(:remove)
  tap_at(edit hand, edit works, ledge)
  expect works.layout.belts.size == 1 and not works.layout.machines.has(1)
}

type Spot = Int where 0 <= it < 4
type Gesture = choose(Tool) | press(Spot) | drag(Spot) | drop(Spot) | tap(Spot) | let_go

// The guides are drawn from `belt_start`, and would stop the picture if that machine had gone.
test "in any order of tools and gestures, the hand never holds a machine that has gone" (
  gestures: List<Gesture>,
) {
  var works = two_machines(), hand = Hand()
  spots = [left, right, vec2(100, 48), vec2(150, 50)]
  hand.choose(:belt)
  tap_at(edit hand, edit works, left)
  for gesture in gestures {
    {
      match gesture {
        :choose(tool) => hand.choose(tool)
        :press(spot) => hand.press(works, spots[spot])
        :drag(spot) => hand.drag(edit works, spots[spot])
        :drop(spot) => hand.drop(edit works, spots[spot])
        :tap(spot) => tap_at(edit hand, edit works, spots[spot])
        :let_go => hand.let_go()
      }
    } catch refusal {
      expect refusal != :no_such_machine
    }

    for held in [hand.belt_start, hand.grip?.machine] {
      if held is some(machine) { expect works.layout.machines.has(machine) }
    }
  }
}
