// Hits for the other modules' tests.
import random
import ./automaton { Batch }
import ./detector { Angle, Hit, Layer, Layers, Z, full_turn, layer_count }
import ./grid { Grid }
import ./simulation { Particle }
import ./span { Gap, Span, highest_z, lowest_z }

// Returns a particle's hit on each layer, numbered upward from `first_number`.
pub fn trail(particle: Particle, first_number: Int = 0) -> List<Hit> {
  List.filled_by(layer_count, layer => particle.exact_hit(first_number + layer, Layer(layer)))
}

// Splits the hits into parts, as the reader does.
pub fn parts_of(hits: [Hit]) -> List<Layers> {
  hits.chunks(16).map(chunk => {
    var part = Layers {}
    for hit in chunk { part.add(hit) }

    part
  })
}

pub fn grid_of(hits: [Hit]) -> Grid { Grid(parts_of(hits)) }

// Returns the parts' hits in order of their numbers.
pub fn hits_in(parts: [Layers]) -> List<Hit> {
  var hits = List<Hit>()
  for part in parts {
    for layer, points in part.points {
      for it in points {
        hits.push(Hit { number: it.number, layer: Layer(layer), angle: it.angle, z: it.z })
      }
    }
  }

  hits.sorted_by(hit => hit.number)
}

// Returns the numbers of each link's three hits, in order.
pub fn links_in(batches: [Batch], grid: Grid) -> List<(Int, Int, Int)> {
  var found = List<(Int, Int, Int)>()
  for batch in batches {
    for link in batch.links {
      (inner, middle) = (batch.first_hit + batch.inners[link.cell], batch.outers[link.cell])
      found.push((grid.hits[inner].number, grid.hits[middle].number, grid.hits[link.last].number))
    }
  }

  found.sorted()
}

pub fn rotated(hit: Hit, turn: Int) -> Hit {
  Hit { ..hit, angle: Angle((hit.angle + turn).floor_mod(full_turn)) }
}

// Returns `inner`, and hits that are `gap` layers further out, on each side of every edge of its
// reach. They're at the largest turns, at no turn, and at any others that are given.
pub fn edges_of_reach(inner: Hit, gap: Gap, other_turns: [Int] = []) -> List<Hit> {
  span = Span(inner.layer, gap)
  most = span.max_turn
  var hits: List<Hit> = [inner]
  for turn in [-most - 1, -most, 0, most, most + 1] + other_turns {
    reach = span.bends()[min(turn.abs(), most)].reach
    (low, high) = (lowest_z(inner.z, reach), highest_z(inner.z, reach))
    for edge in [low - 1, low, high, high + 1] {
      z = Z.of(edge) else continue
      outer = Hit { ..inner, number: inner.number + hits.size, layer: Layer(inner.layer + gap), z }
      hits.push(rotated(outer, turn))
    }
  }

  hits
}

// Returns the hits of a few particles that fly so close together that their chains compete. They
// straddle a sector boundary, often the one at angle 0. Some hits are missing, and some coincide.
pub fn jet(seed: Int) -> List<Hit> {
  var rng = random.new(seed), hits = List<Hit>()
  boundary = if rng.chance(0.5) { 0.0 } else { F64(rng.below(64)) / 64.0 }
  curvature = 4.0 * rng.float() - 2.0
  slope = 2.0 * rng.float() - 1.0
  spread = [0.0, 1.0, 3.0, 30.0][rng.below(4)]
  blur = [0, 10, 20][rng.below(3)]
  for _ in 0..rng.between(1, 7) {
    particle = Particle {
      direction: boundary - curvature * 0.02 + spread * 1e-4 * rng.float(),
      curvature: curvature + spread * 0.003 * (rng.float() - 0.5),
      vertex_z: 9000.0,
      slope: slope + spread * 1e-3 * rng.float(),
    }

    for hit in trail(particle) {
      moved = rotated(hit, rng.between(-blur, blur))
      if rng.chance(0.8) {
        hits.push(Hit { ..moved, z: Z(hit.z + 5 * rng.between(-blur, blur)) })
      }
    }
  }

  rng.shuffle(edit hits)
  for index, edit hit in hits { hit.number = 3 * index }

  hits
}

// Returns a jet with 55 to 70 more hits around one of its own, which is near the limits on
// crowding.
pub fn piled_jet(seed: Int) -> List<Hit> {
  var hits = jet(seed), rng = random.new(seed)
  center = rng.choice(hits) else return hits
  for _ in 0..rng.between(55, 70) {
    moved = rotated(center, rng.between(-30, 30))
    hits.push(Hit { ..moved, number: 3 * hits.size, z: Z(center.z + rng.between(-300, 300)) })
  }

  hits
}

// Returns the hits of a few particles that graze each other on one layer, so that a chain can start
// as one of them and end as another. There are stray hits close by.
pub fn tangle(seed: Int) -> List<Hit> {
  var rng = random.new(seed), hits = List<Hit>()
  (curvature, slope) = (3.8 * rng.float() - 1.9, 2.0 * rng.float() - 1.0)
  layer = rng.between(2, 7)
  meeting = trail(Particle { direction: rng.float(), curvature, vertex_z: 0.0, slope })[layer]
  for _ in 0..rng.between(2, 6) {
    own = trail(Particle {
      direction: 0.0,
      curvature: curvature + 0.06 * (rng.float() - 0.5),
      vertex_z: 0.0,
      slope: slope + 0.004 * (rng.float() - 0.5),
    })

    for hit in own {
      for (chance, blur) in [(0.9, 20), (0.2, 120)] {
        if not rng.chance(chance) { continue }
        moved = rotated(hit, Int(meeting.angle) - own[layer].angle + rng.between(-blur, blur))
        z = hit.z + meeting.z - own[layer].z + 5 * rng.between(-blur, blur)
        hits.push(Hit { ..moved, z: Z(z) })
      }
    }
  }

  rng.shuffle(edit hits)
  for number, edit hit in hits { hit.number = number }

  hits
}

// Returns a narrow bundle of a collision's particles. They're as close together as in a collision
// of a hundred thousand hits or more, so unrelated hits are joined and linked.
pub fn patch(seed: Int) -> List<Hit> {
  var rng = random.new(seed), hits = List<Hit>()
  slope = 2.0 * rng.float() - 1.0
  for _ in 0..60 {
    particle = Particle {
      direction: 0.05 * (rng.float() - 0.5),
      curvature: 4.0 * rng.float() - 2.0,
      vertex_z: -7000.0,
      slope: slope + 0.02 * rng.float(),
    }

    for hit in trail(particle) {
      moved = rotated(hit, rng.between(-10, 10))
      if rng.chance(0.9) {
        hits.push(Hit { ..moved, number: hits.size, z: Z(hit.z + rng.between(-100, 100)) })
      }
    }
  }

  hits
}
