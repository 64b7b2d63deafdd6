// Hits for the other modules' tests.
import random
import ./automaton { Batch }
import ./detector { Angle, Hit, Layer, Layers, Z, full_turn, layer_count }
import ./grid { Grid }
import ./simulation { Particle }

// Returns a particle's hit on each layer, numbered upward from `first_number`.
pub fn trail(particle: Particle, first_number: Int = 0) -> List<Hit> {
  List.filled_by(layer_count, layer => particle.exact_hit(first_number + layer, Layer(layer)))
}

// Splits the hits into parts, as the reader does.
pub fn parts_of(hits: [Hit]) -> List<Layers> {
  hits.chunks(16).map(chunk => {
    var part = Layers {}
    for hit in chunk { part.add(hit) }

    part
  })
}

pub fn grid_of(hits: [Hit]) -> Grid { Grid(parts_of(hits)) }

// Returns the parts' hits in order of their numbers.
pub fn hits_in(parts: [Layers]) -> List<Hit> {
  var hits = List<Hit>()
  for part in parts {
    for layer, points in part.points {
      for it in points {
        hits.push(Hit { number: it.number, layer: Layer(layer), angle: it.angle, z: it.z })
      }
    }
  }

  hits.sorted_by(hit => hit.number)
}

// Returns the numbers of each link's three hits, in order.
pub fn links_in(batches: [Batch], grid: Grid) -> List<(Int, Int, Int)> {
  var found = List<(Int, Int, Int)>()
  for batch in batches {
    for link in batch.links {
      (inner, middle) = (batch.first_hit + batch.inners[link.cell], batch.outers[link.cell])
      found.push((grid.hits[inner].number, grid.hits[middle].number, grid.hits[link.last].number))
    }
  }

  found.sorted()
}

pub fn rotated(hit: Hit, turn: Int) -> Hit {
  Hit { ..hit, angle: Angle((hit.angle + turn).floor_mod(full_turn)) }
}

// Returns the hits of a few particles that fly so close together that their chains compete. They
// straddle a sector boundary, often the one at angle 0. Some hits are missing, and some coincide.
pub fn jet(seed: Int) -> List<Hit> {
  var rng = random.new(seed), hits = List<Hit>()
  boundary = if rng.chance(0.5) { 0.0 } else { F64(rng.below(64)) / 64.0 }
  curvature = 4.0 * rng.float() - 2.0
  slope = 2.0 * rng.float() - 1.0
  spread = [0.0, 1.0, 3.0, 30.0][rng.below(4)]
  blur = [0, 10, 20][rng.below(3)]
  for _ in 0..rng.between(1, 7) {
    particle = Particle {
      direction: boundary - curvature * 0.02 + spread * 1e-4 * rng.float(),
      curvature: curvature + spread * 0.003 * (rng.float() - 0.5),
      vertex_z: 9000.0,
      slope: slope + spread * 1e-3 * rng.float(),
    }

    for hit in trail(particle) {
      moved = rotated(hit, rng.between(-blur, blur))
      if rng.chance(0.8) {
        hits.push(Hit { ..moved, z: Z(hit.z + 5 * rng.between(-blur, blur)) })
      }
    }
  }

  rng.shuffle(edit hits)
  for index, edit hit in hits { hit.number = 3 * index }

  hits
}

// Returns a jet with 55 to 70 more hits around one of its own, which is near the limits on
// crowding.
pub fn piled_jet(seed: Int) -> List<Hit> {
  var hits = jet(seed), rng = random.new(seed)
  center = rng.choice(hits) else return hits
  for _ in 0..rng.between(55, 70) {
    moved = rotated(center, rng.between(-30, 30))
    hits.push(Hit { ..moved, number: 3 * hits.size, z: Z(center.z + rng.between(-300, 300)) })
  }

  hits
}

// Returns a narrow bundle of a collision's particles. They're as close together as in a collision
// of a hundred thousand hits or more, so unrelated hits are joined and linked.
pub fn patch(seed: Int) -> List<Hit> {
  var rng = random.new(seed), hits = List<Hit>()
  slope = 2.0 * rng.float() - 1.0
  for _ in 0..60 {
    particle = Particle {
      direction: 0.05 * (rng.float() - 0.5),
      curvature: 4.0 * rng.float() - 2.0,
      vertex_z: -7000.0,
      slope: slope + 0.02 * rng.float(),
    }

    for hit in trail(particle) {
      moved = rotated(hit, rng.between(-10, 10))
      if rng.chance(0.9) {
        hits.push(Hit { ..moved, number: hits.size, z: Z(hit.z + rng.between(-100, 100)) })
      }
    }
  }

  hits
}
