// What the pointer does to the factory, with each tool. Its places are in the courtyard's units.
import shading { Vec2 }
import ./floor/factory { Factory }
import ./floor/layout { Kind, MachineId, Refusal }

pub type Tool = move | build(Kind) | belt | remove

// `offset` goes from the pointer to the machine's center.
data Grip { machine: MachineId, offset: Vec2, is_moving: Bool = false }

// A belt is laid by a drag from one machine to another, or else by a tap on each. `belt_start` is
// the first of them.
pub type Hand {
  pub readonly tool: Tool = :move,
  pub readonly at: Vec2? = none,
  pub readonly belt_start: MachineId? = none,
  grip: Grip? = none,
}

pub fn Hand.new() -> Hand { Hand {} }

pub fn Hand.choose(edit self, tool: Tool) { self = Hand { tool, at: @at } }

pub fn Hand.hover(edit self, at: Vec2?) { @at = at }

pub fn Hand.is_holding(self) -> Bool { @grip is not none }

// Whether it's in the middle of a machine's drag, and not just pressing on one or laying a belt.
pub fn Hand.is_moving_machine(self) -> Bool { @grip?.is_moving == true }

pub fn Hand.let_go(edit self) { (@grip, @belt_start) = (none, none) }

pub fn Hand.press(edit self, works: Factory, at: Vec2) {
  (@at, @grip) = (at, none)
  if @tool == :remove { return }
  machine = works.layout.machine_at(at) else return
  @grip = Grip { machine, offset: works.layout.machines[machine].at - at }
}

pub fn Hand.drag(edit self, edit works: Factory, to: Vec2) {
  @at = to
  grip = @grip else return
  if @tool == :belt {
    @belt_start = grip.machine
  } else {
    works.move(grip.machine, to + grip.offset)
    @grip = Grip { ..grip, is_moving: true }
  }
}

// Ends a drag.
pub fn Hand.drop(edit self, edit works: Factory, at: Vec2) fails Refusal {
  if @grip.take() is not none { @end_belt(edit works, at) }
}

pub fn Hand.tap(edit self, edit works: Factory, at: Vec2) fails Refusal {
  @grip = none
  match @tool {
    :move => {}
    :build(kind) => {
      _ = works.place(kind, at)

      // A new machine is of no use until it has belts.
      @choose(:belt)
    }
    :belt if @belt_start is none => @belt_start = works.layout.machine_at(at)
    :belt => @end_belt(edit works, at)
    :remove => remove_at(edit works, at)
  }
}

// A belt that ends on bare floor, or where it started, is just put down.
fn Hand.end_belt(edit self, edit works: Factory, at: Vec2) fails Refusal {
  from = @belt_start.take() else return
  to = works.layout.machine_at(at) else return
  if to != from { works.connect(from, to) }
}

fn remove_at(edit works: Factory, at: Vec2) {
  if works.layout.machine_at(at) is some(machine) {
    works.remove_machine(machine)
  } else if works.layout.belt_at(at) is some(belt) {
    works.remove_belt(belt)
  }
}
