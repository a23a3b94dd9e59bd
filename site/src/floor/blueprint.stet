// Machines and belts take their turns in the order that a layout lists them, which is the order
// that they were built in. A blueprint forgets that, so it always builds the very same layout.
must only panic explicitly

import shading { vec2 }
import ./layout { Kind, Layout, Machine, Refusal }

// A machine, with its place as the bits of its coordinates, which sort just as those do.
pub data Site { kind: Kind, x: u32, y: u32 }

pub type Blueprint { sites: List<Site>, belts: List<(Site, Site)> }

fn site_of(machine: Machine) -> Site {
  Site { kind: machine.kind, x: machine.at.x.bits(), y: machine.at.y.bits() }
}

fn Site.rank(self) -> (Int, u32, u32) { (Int(@kind), @x, @y) }

pub fn sites_in(plan: Layout) -> List<Site> { plan.machines.values().map(site_of) }

pub fn belts_in(plan: Layout) -> List<(Site, Site)> {
  plan.belts.map(belt => (site_of(plan.machines[belt.from]), site_of(plan.machines[belt.to])))
}

pub fn Blueprint.new(plan: Layout) -> Blueprint {
  claim is_permutation(result.sites, sites_in(plan))
  claim is_permutation(result.belts, belts_in(plan))

  Blueprint {
    sites: sites_in(plan).sorted_by(site => site.rank()),
    belts: belts_in(plan).sorted_by(((from, to)) => (from.rank(), to.rank())),
  }
}

// It's built as a player would build it, out of this purse.
pub fn Blueprint.build(self, purse: Size) -> Layout fails Refusal {
  claim if succeeds { result.purse == purse }

  var plan = Layout(purse: purse)
  for site in @sites {
    _ = plan.place(site.kind, vec2(F32.from_bits(site.x), F32.from_bits(site.y)))
  }

  ids = plan.machines.keys()
  for (from, to) in @belts {
    plan.connect(
      ids.first_where(id => site_of(plan.machines[id]) == from) else fail Refusal.no_such_machine,
      ids.first_where(id => site_of(plan.machines[id]) == to) else fail Refusal.no_such_machine,
    )
  }

  plan
}
