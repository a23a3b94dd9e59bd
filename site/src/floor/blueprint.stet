// Machines and belts take their turns in the order that a layout lists them, which is the order
// that they were built in. A blueprint forgets that, so it always builds the very same layout.
must only panic explicitly

import shading { vec2 }
import ./layout { Kind, Layout, Machine, Refusal }

// A machine, with its place as the bits of its coordinates, which sort just as those do.
pub data Site { kind: Kind, x: u32, y: u32 }

pub type Blueprint { pub readonly sites: List<Site>, pub readonly belts: List<(Site, Site)> }

fn site_of(machine: Machine) -> Site {
  Site { kind: machine.kind, x: machine.at.x.bits(), y: machine.at.y.bits() }
}

fn Site.rank(self) -> (Int, u32, u32) { (Int(@kind), @x, @y) }

pub fn sites_in(plan: Layout) -> List<Site> { plan.machines.values().map(site_of) }

pub fn belts_in(plan: Layout) -> List<(Site, Site)> {
  plan.belts.map(belt => (site_of(plan.machines[belt.from]), site_of(plan.machines[belt.to])))
}

pub fn Blueprint.new(plan: Layout) -> Blueprint {
  claim is_permutation(result.sites, sites_in(plan))
  claim is_permutation(result.belts, belts_in(plan))

  Blueprint {
    sites: sites_in(plan).sorted_by(site => site.rank()),
    belts: belts_in(plan).sorted_by(((from, to)) => (from.rank(), to.rank())),
  }
}

// Whether they have the same machines, places and belts, in any sequence.
pub spec fn are_alike(one: Layout, other: Layout) -> Bool {
  is_permutation(sites_in(one), sites_in(other)) and is_permutation(belts_in(one), belts_in(other))
}

// The same machines, places and belts give the same blueprint, in whatever sequence they were
// built.
pub proof fn sequence_is_forgotten(one: Layout, other: Layout) {
  require are_alike(one, other)
  claim identical(Blueprint(one), Blueprint(other))

  (a, b) = (Blueprint(one), Blueprint(other))
  permutation_sorted(a.sites, b.sites, (x, y) => x.rank() < y.rank())
  permutation_sorted(
    a.belts,
    b.belts,
    (x, y) => (x.0.rank(), x.1.rank()) < (y.0.rank(), y.1.rank()),
  )
}

// It's built as a player would build it, out of this purse.
pub fn Blueprint.build(self, purse: Size) -> Layout fails Refusal {
  claim if succeeds {
    result.purse == purse and sites_in(result) == @sites and belts_in(result) == @belts
  }

  var plan = Layout(purse: purse)
  for placed, site in @sites {
    invariant sites_in(plan) == @sites[..placed] and plan.belts.is_empty()

    _ = plan.place(site.kind, vec2(F32.from_bits(site.x), F32.from_bits(site.y)))
  }

  ids = plan.machines.keys()
  for laid, (from, to) in @belts {
    invariant sites_in(plan) == @sites and belts_in(plan) == @belts[..laid]
    invariant ids == plan.machines.keys()

    plan.connect(
      ids.first_where(id => site_of(plan.machines[id]) == from) else fail Refusal.no_such_machine,
      ids.first_where(id => site_of(plan.machines[id]) == to) else fail Refusal.no_such_machine,
    )
  }

  plan
}
