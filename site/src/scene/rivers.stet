// Cleared cakes pour from each scale in a stream of cream. The streams run down the courtyard,
// braid into one river, and flow away to the festival on the left.
import gpu
import graphics { Fragment, RenderPass, Texture }
import math { pi, tau }
import shading {
  Quad, Rgb, Vec2, direction, mix, noise, random, rgb, saturate, sin, smoothstep, sqrt, vec2,
}
import ../floor/factory { ticks_per_second }
import ../floor/layout { Layout, MachineId }
import ../rules/cakes { Group }
import ./paint { Brush, bell, cream, toward_light }
import ./plates { Plate }
import ./sprites { Sprite }

// These are in units a second.
const falling_speed: F32 = 9
const river_speed: F32 = 10

// The river fades out here, which is beyond the edge of all but the widest windows.
const river_end: F32 = -50

const caramel = rgb(0.5, 0.22, 0.055)
const tipping_seconds: F32 = 0.4
const floating_radius: F32 = 0.31

// The way from one scale to the festival. `phase` gives each its own meanders.
pub data Course { source: Vec2, phase: F32 }

// The cakes of one plate, `age` seconds after they were cleared.
pub data Pour { plate: Plate, course: Course, age: F32 = 0 }

// `flow` swells toward 1.0 with each pour, and ebbs between them, or quickly once its scale has
// gone.
data Stream { course: Course, flow: F32 }

// `poured` has the plate of each pour in this batch, even after it has flowed away.
pub type Rivers {
  pub readonly pours: List<Pour> = [],
  pub readonly poured: ProofOnly<List<Plate>> = proof_only([]),
  streams: Map<MachineId, Stream> = Map(),
}
  claim every method except [pour, start_batch] { identical(@poured, old @poured) }

pub fn Rivers.new() -> Rivers { Rivers {} }

// The last batch's cakes flow on.
pub fn Rivers.start_batch(edit self) { @poured = proof_only([]) }

pub spec fn times_poured(poured: [Plate], cake: Int) -> Int {
  poured.count(plate => plate.first <= cake < plate.first + plate.count)
}

// ## Moving

pub fn course_from(scale: MachineId, plan: Layout) -> Course {
  Course { source: plan.machines[scale].at, phase: F32(scale) * 2.1 }
}

// The cakes slide off from where their plate is.
pub fn Rivers.pour(edit self, plain: Group, from: Plate, course: Course) {
  claim every cake: Int {
    times_poured(@poured, cake) == times_poured(old @poured, cake) + Int(plain.has(cake))
  }

  claim @pours.size == old @pours.size + 1
  claim @pours.last() is some(last)
    and last.plate.first == plain.from
    and last.plate.count == plain.size()

  plate = Plate { ..from, first: i32(plain.from), count: i32(plain.size()) }
  @pours.push(Pour { plate, course })
  @poured = proof_only(@poured + [plate])
}

pub fn Rivers.step(edit self, plan: Layout) {
  seconds = 1 / F32(ticks_per_second)
  for edit pour in @pours { pour.age += seconds }
  @pours.retain(pour => pour.age < pour.draining_seconds() + pour.course.seconds() * 1.15)

  for id, machine in plan.machines {
    if machine.kind != :scale { continue }
    course = course_from(id, plan)
    edit stream = @streams.get_or_insert(id, Stream { course, flow: 0 })
    stream.course = course
    if @pours.any(pour => pour.age < 1 and pour.course == course) {
      stream.flow = min(stream.flow + seconds * 0.6, 1)
    }
  }

  for id, edit stream in @streams {
    stream.flow -= seconds * (if plan.machines.has(id) { 0.035 } else { 0.4 })
  }

  @streams.retain((_, stream) => stream.flow > 0)
}

fn Course.falling_seconds(self) -> F32 { (94 - @source.y) / falling_speed }

fn Course.seconds(self) -> F32 { @falling_seconds() + (@source.x - river_end) / river_speed }

// Where the middle of the stream has got to, this long after it left the scale.
pub fn Course.point_after(self, seconds: F32) -> Vec2 {
  falling = @falling_seconds()
  fallen = min(seconds / falling, 1)
  meander = sin(fallen * falling * 1.7 + @phase) * sin(fallen * pi).powi(2) * min(falling * 0.8, 4)
  x = @source.x
    + meander
    - river_speed * (fallen.powi(2) * fallen.sqrt() * falling / 2.5 + max(seconds - falling, 0))
  bed = 94.5 + 2.2 * sin(x * 0.05 + 0.6) + 3.6 * sin(x * 0.075 + @phase)
  vec2(x, mix(@source.y, bed, sin(fallen * pi / 2)))
}

fn Course.half_width_after(self, seconds: F32) -> F32 {
  1.3 + 1.7 * smoothstep(0, @falling_seconds() + 4, seconds)
}

fn fade_at(at: Vec2) -> F32 { smoothstep(river_end, river_end + 25, at.x) }

// A large tray takes a while to run out from under its scale.
fn Pour.draining_seconds(self) -> F32 { tipping_seconds + F32(@plate.count) / 190 }

// Cakes near the middle of a stream go faster than those by its banks, and they all eddy a little.
pub fn Pour.afloat(self, number: i32) -> Sprite {
  seed = (Int(@plate.first) +% Int(number)) *% 3
  off_center = sqrt(random(seed))
  since_release = @age - @draining_seconds() * F32(number) / F32(@plate.count)
  seconds = max(since_release, 0) * (1.1 - off_center * 0.2)
  eddy = direction(random(seed +% 1) * tau + seconds * 0.5)
  at = @course.point_after(seconds) + eddy * (off_center * @course.half_width_after(seconds))
  color = rgb(1.15, 0.98, 0.68).mix(rgb(0.95, 0.6, 0.24), random(seed +% 2).powi(2))
  Sprite { at, radius: if since_release > 0 { floating_radius * fade_at(at) } else { 0 }, color }
}

// First the cakes lose their glow, and slide off the plate into the scale's drain.
pub fn Pour.tipping(self, number: i32) -> Sprite {
  seated = @plate.cake(number)
  slid = smoothstep(0, tipping_seconds, @age * (1 + random(number) * 0.6))
  Sprite {
    at: seated.at.mix(@course.source + vec2(0, 6.4), slid * slid),
    radius: seated.radius * (1 - slid.powi(4)),
    color: seated.color.mix(cream * 1.1, saturate(@age * 9)),
  }
}

// ## Drawing

pub fn Rivers.cakes_afloat(self) -> gpu.Buffer<Sprite> {
  sprites.of_groups(@pours, pour => pour.plate.count, (pour, number) => pour.afloat(number))
}

pub fn Rivers.cakes_tipping(self) -> gpu.Buffer<Sprite> {
  fresh = @pours.filter(pour => pour.age < tipping_seconds)
  sprites.of_groups(fresh, pour => pour.plate.count, (pour, number) => pour.tipping(number))
}

const drops_per_second: F32 = 12

// The cream is made of soft drops that run together: a string of them along each stream, and one
// around each cake, so that a crowd of cakes swells it. This draws its depth in red, and the
// depth of the streams alone in green.
pub fn Rivers.draw_depths(self, edit pass: RenderPass, afloat: gpu.Buffer<Sprite>, time: F32) {
  drops = sprites.of_groups(
    @streams.values(),
    stream => i32((stream.course.seconds() * drops_per_second).to_int_clamped(0, 1000)),
    (stream, number) => stream.drop(F32(number) / drops_per_second, time),
  )

  pass.draw_quads(
    drops,
    :sum,
    drop => Quad.square(drop.at, drop.radius),
    (pixel, drop) => { (drop.color * softness(pixel.uv)).opaque() },
  )
  pass.draw_quads(
    afloat,
    :sum,
    cake => Quad.square(cake.at, cake.radius * 6),
    (pixel, _) => { rgb(0.13 * softness(pixel.uv), 0, 0).opaque() },
  )
}

fn softness(uv: Vec2) -> F32 { saturate(1 - (uv * 2 - vec2(1, 1)).length_squared()).powi(2) }

fn Stream.drop(self, seconds: F32, time: F32) -> Sprite {
  at = @course.point_after(seconds)
  surge = noise(vec2((seconds - time) * 0.9, @course.phase))
  radius = @course.half_width_after(seconds) * (1.15 + surge * 0.6) + 0.6
  Sprite { at, radius, color: shading.gray(@flow * fade_at(at) * 1.25 / radius) }
}

// Lays the cream over the floor. `reach` is one unit of the courtyard in the texture's own.
pub fn over_floor(floor: Rgb, pixel: Fragment, depths: Texture, reach: Vec2, brush: Brush) -> Rgb {
  here = pixel.sample(depths, pixel.uv)
  slope = vec2(
    pixel.sample(depths, pixel.uv + vec2(reach.x * 0.25, 0)).r - here.r,
    pixel.sample(depths, pixel.uv + vec2(0, reach.y * 0.25)).r - here.r,
  ) * 4
  from_bank = (0.45 - here.r) / max(slope.length(), 0.05)

  // It's thin and golden at the banks, and glossy where they curve toward the light.
  facing = -slope.normalize_or_zero().dot(toward_light)
  body =
    caramel.mix(marbling(pixel.position_2d(), here.g, brush.time), smoothstep(0.35, 0.85, here.r))
  gloss = saturate(facing).powi(2) * bell(from_bank + 0.4, 0.2)
  lit_floor = floor + caramel * (smoothstep(0, 0.6, here.r) * 0.07)
  lit_floor.mix(body + shading.gray(gloss * 0.45), brush.cover(from_bank))
}

// Veins of caramel follow the lines of equal depth, and drift downstream.
fn marbling(at: Vec2, depth: F32, time: F32) -> Rgb {
  drift = noise(vec2(at.x * 0.09 + time * 0.8, at.y * 0.16))
  vein = smoothstep(0.2, 1, sin(sqrt(max(depth, 0)) * 13 + drift * 7))
  (cream * 0.74).mix(caramel, vein * 0.55)
}
