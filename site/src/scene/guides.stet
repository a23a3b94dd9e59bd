// Shows what the tool in hand would do: the machine or belt that it would add, and rings around the
// machines that it could act on.
import gpu
import graphics { RenderPass }
import math { tau }
import shading { Quad, Rgb, Vec2, rgb, sin }
import ../floor/arc { Arc }
import ../floor/layout { Belt, Layout, MachineId, belt_price, bend_from, feeds, machine_radius }
import ../hand { Hand }
import ./belts { Band }
import ./machines { Body }
import ./paint { Brush, enamel, turn_of }

const allowed = rgb(0.45, 1.1, 0.55)
const forbidden = rgb(1.2, 0.04, 0.03)
const followed = rgb(0.15, 0.8, 1.5)
const pointed_at = rgb(0.8, 0.75, 0.7)

data Ring { at: Vec2, radius: F32 = machine_radius + 3, color: Rgb }

pub fn draw(edit pass: RenderPass, holder: Hand, plan: Layout, brush: Brush) {
  // A finger that has tapped the start of a belt has left the screen since.
  at = holder.at else holder.belt_start.map(id => plan.machines[id].at) else return
  under = plan.machine_at(at)
  var rings = List<Ring>()
  match holder.tool {
    :build(kind) => {
      machines.draw(edit pass, [Body { kind, at, opacity: 0.65 }], brush)
      fits = plan.has_room(at) and plan.spare(kind) > 0 and plan.can_afford(kind.price)
      rings.push(Ring { at, color: if fits { allowed } else { forbidden } })
    }
    :belt if holder.belt_start is some(from) => {
      belts.draw(edit pass, draft_belt(plan, from, at), brush)
      rings = targets_of(plan, from)
    }
    _ if under is some(id) => {
      color = if holder.tool == :remove { forbidden } else { pointed_at }
      rings.push(Ring { at: plan.machines[id].at, color })
    }
    :remove if plan.belt_at(at) is some(belt) => belts.draw(
      edit pass,
      [Band { arc: plan.arc_of(belt), color: forbidden * 2, opacity: 0.7 }],
      brush,
    )
    else => {}
  }

  draw_rings(edit pass, rings, brush)
}

// Its end snaps to the machine that's under the pointer.
fn draft_belt(plan: Layout, from: MachineId, pointer: Vec2) -> List<Band> {
  start = plan.machines[from]
  end = plan.machine_at(pointer).map(id => plan.machines[id].at) else pointer
  if (end - start.at).length() < machine_radius { return [] }
  [
    Band {
      arc: Arc.between(start.at, end, bend_from(start.kind)),
      color: enamel(start.kind) * 2,
      opacity: 0.8,
    },
  ]
}

fn targets_of(plan: Layout, from: MachineId) -> List<Ring> {
  var rings: List<Ring> = [Ring { at: plan.machines[from].at, color: pointed_at }]
  if not plan.can_afford(belt_price) { return rings }
  for to, machine in plan.machines {
    if machine.kind == feeds(plan.machines[from].kind) and not plan.belts.has(Belt { from, to }) {
      rings.push(Ring { at: machine.at, color: allowed })
    }
  }

  rings
}

pub fn draw_following(edit pass: RenderPass, at: Vec2, radius: F32, brush: Brush) {
  draw_rings(edit pass, [Ring { at, radius: radius + 1, color: followed }], brush)
}

fn draw_rings(edit pass: RenderPass, rings: [Ring], brush: Brush) {
  pass.draw_quads(
    gpu.Buffer.of(rings),
    :alpha,
    ring => Quad.square(ring.at, ring.radius + 1),
    (pixel, ring) => {
      offset = pixel.position_2d() - ring.at
      dashes = 0.75 + 0.25 * sin(turn_of(offset) * tau * 14 - brush.time * 5)
      ring.color.with_alpha(brush.line(offset.length() - ring.radius, 0.4) * dashes)
    },
  )
}
