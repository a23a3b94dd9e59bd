// How trays look. A whole tray is one round plate, and a halved tray is two. Each plate glides
// after the place that the factory gives it, so that it never jumps.
import gpu
import graphics { RenderPass }
import shading { Quad, Rgb, Rgba, Vec2, direction, mix, random, rgb, saturate, smoothstep, vec2 }
import ../floor/factory { Factory, ticks_per_second }
import ../floor/layout { ledge }
import ../floor/traffic { Cart }
import ../rules/cakes { Group, Number }
import ./paint { Brush, bell, biscuit, over, polished, shadow, shine, steel, toward_light }
import ./platter
import ./sprites { Sprite, seat, seat_radius }

// It holds `count` cakes from number `first` up. `parent_count` is zero if they came straight from
// the platter. `age` is in seconds, and `trips` eases up to the tray's number of trips. `total` is
// the size of the batch, which says where on the platter they lay.
pub data Plate {
  first: i32,
  count: i32,
  at: Vec2,
  radius: F32,
  trips: F32,
  age: F32 = 0,
  parent_first: i32 = 0,
  parent_count: i32 = 0,
  total: i32,
}

// Like trays, plates go by the number of their first cake.
pub type Plates { pub readonly by_first: Map<Int, Plate> = Map() }

pub fn Plates.new() -> Plates { Plates {} }

pub fn Plates.holding(self, cake: Int) -> Plate? {
  for _, plate in @by_first {
    if plate.first <= cake < plate.first + plate.count { return plate }
  }

  none
}

// Trays are small and quick, so a near miss counts.
pub fn Plates.nearest(self, point: Vec2) -> Plate? {
  near = @by_first.values().filter(plate => (plate.at - point).length() < plate.radius + 2)
  near.min_by(plate => ((plate.at - point).length() * 100).to_int_clamped())
}

// ## Moving

pub fn Plates.follow(edit self, works: Factory) {
  var moved = Map<Int, Plate>()
  racks = rack_offsets(works)
  for id, _ in works.traffic.carts {
    for goal in goals_for(works, id, racks) {
      // A second half has no plate yet when it's cut, and starts from its parent's.
      before = @by_first.get(goal.first) else @by_first.get(id) else Plate { ..goal, radius: 0 }
      moved[goal.first] = before.toward(goal)
    }
  }

  @by_first = moved
}

// Puts every plate straight in its place, for when a machine is moved while time stands still.
pub fn Plates.catch_up(edit self, works: Factory) {
  racks = rack_offsets(works)
  for id, _ in works.traffic.carts {
    for goal in goals_for(works, id, racks) { @by_first[goal.first].at = goal.at }
  }
}

fn Plate.toward(self, goal: Plate) -> Plate {
  eased = Plate {
    ..self,
    at: @at.mix(goal.at, 0.22),
    radius: mix(@radius, goal.radius, 0.16),
    trips: mix(@trips, goal.trips, 0.08),
    age: @age + 1 / F32(ticks_per_second),
  }

  if goal.count == @count { return eased }
  Plate {
    ..eased,
    first: goal.first,
    count: goal.count,
    age: 0,
    parent_first: @first,
    parent_count: @count,
  }
}

fn goals_for(works: Factory, id: Int, racks: Map<Int, Vec2>) -> List<Plate> {
  proved require works.traffic.carts.has(id)

  (tray, cart) = (works.traffic.tray(id), works.traffic.carts[id])
  total = works.ledger().total
  at = works.position_of(cart.place) + (racks.get(id) else Vec2.zero())
  if tray.stage is not :halved(_) { return [plate_for(tray.cakes, total, at, cart)] }

  (first, second) = tray.cakes.halves()
  (front, back) = (plate_for(first, total, at, cart), plate_for(second, total, at, cart))
  if cart.place is :working(machine) and works.layout.machines[machine].kind == :scale {
    return [front, Plate { ..back, at: at + ledge, radius: min(back.radius, 3.1) }]
  }

  // On the way there, the two halves ride one behind the other.
  radius = min(back.radius * 0.84, 2.6)
  ahead = if cart.place is :riding(belt, along) {
    works.layout.arc_of(belt).heading_at(along)
  } else {
    vec2(-1.15, 0)
  }

  [
    Plate { ..front, at: at + ahead * radius, radius },
    Plate { ..back, at: at - ahead * radius, radius },
  ]
}

// A plate with fewer cakes is smaller, but not by much, so its cakes are drawn larger.
fn plate_for(group: Group, total: Number, at: Vec2, cart: Cart) -> Plate {
  radius = 1.45 * F32(group.size()).pow(0.15) * (if cart.place is :racked(_) { 0.7 } else { 1 })
  Plate {
    first: i32(group.from),
    count: i32(group.size()),
    at,
    radius,
    trips: F32(cart.trips),
    total: i32(total),
  }
}

// A rack is a ring of trays around its machine, once they've waited long enough to notice. This
// gives each racked tray's offset from its machine.
fn rack_offsets(works: Factory) -> Map<Int, Vec2> {
  var offsets = Map<Int, Vec2>()
  for machine, _ in works.layout.machines {
    for position, id in works.rack_of(machine) {
      offsets[id] = direction(0.5 + F32(position) * 0.62) * (7.5 + F32(position) * 0.25)
    }
  }

  offsets
}

// ## Drawing

// A cake that has never been weighed is only baked. A suspect glows like an ember, and then like
// gold, and is brighter for each trip that it has made.
pub fn glow_after(trips: F32) -> Rgb {
  heat = saturate(trips / 10)
  ember =
    rgb(1, 0.06, 0.03).mix(rgb(1, 0.42, 0.07), heat * heat) * (0.62 + heat.powi(3) * 5 + heat * 0.8)
  (biscuit * 1.25).mix(ember, saturate(trips))
}

pub fn Plate.cake(self, number: i32) -> Sprite {
  shade = 0.8 + 0.4 * random(@first +% number)
  seated = Sprite {
    at: @at + seat(number, @count) * (@radius * 0.9),
    radius: seat_radius(@count) * @radius * 0.95,
    color: glow_after(@trips) * mix(shade, 1, saturate(@trips / 6)),
  }

  if @parent_count == 0 { return @arriving(number, seated) }

  // The cakes shuffle from their seats on the parent's plate to their new ones.
  unsettled = smoothstep(0.45, 0, @age)
  before = @at + seat(@first -% @parent_first +% number, @parent_count) * (@radius * 0.9)
  Sprite { ..seated, at: seated.at.mix(before, unsettled) }
}

// New cakes leave the platter one after another, and fly to their seats in a narrow stream.
fn Plate.arriving(self, number: i32, seated: Sprite) -> Sprite {
  flown = smoothstep(0, 1, (@age - F32(number) / F32(@count) * 1.6) / 1.15)
  start = platter.place_of(@first +% number, total: @total)
  outward = (@at - platter.center).normalize_or_zero()
  gate = platter.center + outward * platter.radius + seat(number, @count) * 1.5
  at = start.mix(gate, flown).mix(gate.mix(seated.at, flown), flown)
  aloft = 4 * flown * (1 - flown)
  Sprite {
    at,
    radius: mix(platter.cake_radius * platter.enlargement(@total), seated.radius, flown.powi(3))
      + aloft * 0.09,
    color: seated.color * (1 + aloft * 0.7),
  }
}

fn Plate.color_at(self, at: Vec2, brush: Brush) -> Rgba {
  from_rim = at.length() - @radius
  glow = glow_after(@trips) * saturate(@trips)
  var layers = shadow((at + toward_light * 0.5).length() - @radius, 0.7)
  layers = over(layers, rgb(0.02, 0.014, 0.02) + glow * 0.035, brush.cover(from_rim))
  over(layers, polished(steel + glow * 0.22, at), brush.line(from_rim, 0.22))
}

// The light that suspects cast on whatever is around them. The small plates of a rack cast less, or
// a crowd of them would be one glare.
fn Plate.light_at(self, at: Vec2) -> Rgba {
  falloff = bell(at.length(), @radius + 2) + 0.2 * smoothstep(11, 0, at.length()).powi(2)
  shine(
    shading.transparent,
    glow_after(@trips) * (saturate(@trips) * 0.018 * min(@radius, 2).powi(2) * falloff),
  )
}

pub fn Plates.draw(self, edit pass: RenderPass, brush: Brush) {
  plates = @by_first.values()
  buffer = gpu.Buffer.of(plates)
  pass.draw_quads(
    buffer,
    :premultiplied,
    plate => Quad.square(plate.at, 11),
    (pixel, plate) => plate.light_at(pixel.position_2d() - plate.at),
  )
  pass.draw_quads(
    buffer,
    :premultiplied,
    plate => Quad.square(plate.at, plate.radius + 1.3),
    (pixel, plate) => plate.color_at(pixel.position_2d() - plate.at, brush),
  )
  cakes = sprites.of_groups(plates, plate => plate.count, (plate, number) => plate.cake(number))
  sprites.draw(edit pass, cakes, brush)
}
