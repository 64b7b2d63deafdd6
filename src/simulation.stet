// Makes up collisions. It works in floating point and shares no geometry with the reconstruction,
// so that each is a check on the other.
import math { tau }
import random { Rng }
import ./detector { Angle, Curvature, Hit, Layer, Z, full_turn, layer_count, max_vertex_z }
import ./hit_line

const max_curvature = 2.0
const max_slope = 1.2
const detection_chance = 0.98
const hits_per_noise_hit = 20

pub data Particle {
  direction: F64,  // The angle at which it leaves the beam line, in turns.
  curvature: F64,  // In 1/m.
  vertex_z: F64,
  slope: F64,  // How far it moves along the beam, for each unit of its path around it.
}

// A hit, with the index of the particle that left it, or none if it's noise.
pub data Deposit { hit: Hit, particle: Int? }

// The deposits are in order of their hits' numbers, which count from 0.
pub data Collision { particles: List<Particle>, deposits: List<Deposit> }

pub type VertexCount = Int where 1 <= it <= 100, "has to be from 1 to 100"

// Returns the hit that a detector with no measurement error would record.
pub fn Particle.exact_hit(self, number: Int, layer: Layer) -> Hit {
  @displaced_hit(number, layer, 0.0, 0.0)
}

fn Particle.displaced_hit(self, number: Int, layer: Layer, around: F64, along: F64) -> Hit {
  radius = F64(detector.radius(layer))
  sine = @curvature * radius / 2e6
  path = if sine == 0.0 { radius } else { radius * sine.asin() / sine }
  turns = @direction + (sine.asin() + around / radius) / tau
  Hit {
    number,
    layer,
    angle: Angle(rounded(turns * F64(full_turn)).floor_mod(full_turn)),
    z: Z(rounded(@vertex_z + @slope * path + along)),
  }
}

fn rounded(value: F64) -> Int {
  value.round().to_int() else panic("a particle's path is finite")
}

fn within_limit(edit rng: Rng, limit: F64) -> F64 { (2.0 * rng.float() - 1.0) * limit }

fn random_particle(edit rng: Rng, vertex_z: F64) -> Particle {
  Particle {
    direction: rng.float(),
    curvature: within_limit(edit rng, max_curvature),
    vertex_z,
    slope: within_limit(edit rng, max_slope),
  }
}

// Returns a collision with exactly `hit_count` hits, so its last particle may stop short. The
// particles start from each vertex in turn.
pub fn collide(seed: Int, hit_count: Size, vertex_count: VertexCount = 1) -> Collision {
  var rng = random.new(seed), particles = List<Particle>(), deposits = List<Deposit>()
  vertex_zs = List.filled_by(vertex_count, _ => within_limit(edit rng, F64(max_vertex_z)))
  particle_hit_count = hit_count - hit_count / hits_per_noise_hit
  while deposits.size < particle_hit_count {
    particle = random_particle(edit rng, vertex_zs[particles.size % vertex_count])
    for layer in 0..layer_count {
      if deposits.size == particle_hit_count or not rng.chance(detection_chance) { continue }
      around = rng.normal() * F64(detector.resolution)
      along = rng.normal() * F64(detector.resolution)
      hit = particle.displaced_hit(0, Layer(layer), around, along)
      deposits.push(Deposit { hit, particle: particles.size })
    }

    particles.push(particle)
  }

  // Noise is drawn from unrelated paths, so it falls where the real hits do.
  while deposits.size < hit_count {
    layer = Layer(rng.below(layer_count))
    hit = random_particle(edit rng, vertex_zs[deposits.size % vertex_count]).exact_hit(0, layer)
    deposits.push(Deposit { hit, particle: none })
  }

  // The numbers mustn't give away which hits belong together.
  rng.shuffle(edit deposits)
  for number, edit deposit in deposits { deposit.hit.number = number }

  Collision { particles, deposits }
}

// How much of the truth a file gives, in a comment on each hit.
pub type Truth =
  | hidden
  | sources             // Which particle left the hit, or that it's noise.
  | sources_and_starts  // Also where that particle started.

// Returns the collision's file of hits.
pub fn Collision.file(self, truth: Truth) -> Text {
  var text = "# number layer angle z\n"
  for deposit in @deposits {
    text.add(hit_line.line_for(deposit.hit))
    if @comment_on(deposit, truth) is some(comment) { text.add(" # {comment}") }
    text.push('\n')
  }

  text
}

fn Collision.comment_on(self, deposit: Deposit, truth: Truth) -> Text? {
  if truth is :hidden { return none }
  index = deposit.particle else return "noise"
  particle = @particles[index]
  source = "particle {index} curvature {particle.curvature.to_fixed(Curvature.places)}"
  if truth is :sources_and_starts { "{source} start {rounded(particle.vertex_z)}" } else { source }
}
