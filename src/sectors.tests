import ./detector { Hit, Z }
import ./samples { edges_of_reach, grid_of, jet, trail }
import ./segments { void }
import ./simulation { Particle }
import ./span { Span }

// Its hits are their numbers. The slope is only the low 16 bits.
data Joined { inner: Int, outer: Int, curvature: i16, slope: i16 }

// Tries every pair of hits, with no sectors.
fn plain_segments(hits: [Hit]) -> List<Joined> {
  var all = List<Joined>()
  for start in hits {
    for end in hits {
      gap = Int(end.layer) - start.layer
      if gap is not 1 | 2 { continue }
      shape = Span(start.layer, gap).shape(start.point(), end.point()) else continue
      all.push(Joined {
        inner: start.number,
        outer: end.number,
        curvature: shape.curvature,
        slope: i16.wrap(shape.slope),
      })
    }
  }

  all.sorted_by(it => (it.inner, it.outer))
}

// Returns the segments of every column, and how many hits gave up on a layer.
fn joined(hits: [Hit]) -> (List<Joined>, Int) {
  grid = grid_of(hits)
  var sector = Search(grid), all = List<Joined>()
  for column in 0..column_count { sector.join_column(column) }

  Search { segments, found, .. } = sector
  for index, hit in grid.hits {
    (start, end) = segments.range(index)
    for at in start..end {
      if segments.curvatures[at] == void { continue }
      all.push(Joined {
        inner: hit.number,
        outer: grid.hits[segments.outers[at]].number,
        curvature: segments.curvatures[at],
        slope: segments.slopes[at],
      })
    }
  }

  (all.sorted_by(it => (it.inner, it.outer)), found.unjoined_hits)
}

fn expect_same_as_plain(hits: [Hit]) {
  numbered = List.filled_by(hits.size, number => Hit { ..hits[number], number })
  expect joined(numbered) == (plain_segments(numbered), 0)
}

test "the sectors find each segment of a jet once" (seed: Int) { expect_same_as_plain(jet(seed)) }

test "the sectors find each segment among any hits once" (hits: List<Hit>) {
  expect_same_as_plain(hits)
}

test "the sectors find the segments at the edges of a hit's window" {
  z = each(-350_000, -5000, 0, 350_000)
  (layer, gap) = each((0, 1), (0, 2), (7, 2), (8, 1))
  angle = each(0, 5624, 5625, 11_249)
  hits = edges_of_reach(Hit { number: 0, layer: Layer(layer), angle: u32(angle), z: Z(z) }, gap)
  expect_same_as_plain(hits)
  expect joined(hits).0.size == 3 * 2
}

test "no segment reaches past a sector's margin" {
  for gap in 1..=2 {
    for layer in 0..10 - gap { expect Span(layer, gap).max_turn <= margin * grid.bin_width }
  }
}

test "a particle's segments have its curvature and its slope" {
  curvature = each(-2.0, 0.0, 0.7, 2.0)
  slope = each(-1.2, 0.0, 1.2)
  particle = Particle { direction: 0.99, curvature, vertex_z: each(-10_000.0, 10_000.0), slope }
  found = joined(trail(particle)).0
  expect found.size == 9 + 8
  expect found.all(segment => (F64(segment.curvature) / 1e4 - curvature).abs() < 0.001)
  expect found.all(
    segment => Int(segment.slope -% i16.wrap((slope * 1e5).to_int_clamped())).abs() < 20
  )
}

test "hits aren't joined if they curve too tightly, or point away from the collision" {
  (curvature, vertex_z) = each((2.2, 0.0), (-2.2, 0.0), (1.0, 16_000.0), (1.0, -16_000.0))
  expect joined(trail(Particle { direction: 0.3, curvature, vertex_z, slope: 0.5 })).0.is_empty()
}

test "a hit with too many partners on one layer keeps those on the other" {
  partner_count = each(64, 65)
  var hits = List.filled_by(partner_count, number => Hit { number, layer: 1, angle: 9, z: 0 })
  hits.push(Hit { number: 100, layer: 0, angle: 9, z: 0 })
  hits.push(Hit { number: 101, layer: 2, angle: 9, z: 0 })
  (found, crowded_count) = joined(hits)
  expect found.count(it => it.inner == 100) == if partner_count == 64 { 65 } else { 1 }
  expect crowded_count == partner_count - 64
}

test "a hit gives up on a layer where it would look through too many hits" {
  bystander_count = each(2047, 2048)
  var hits = List.filled_by(bystander_count, number => Hit { number, layer: 1, angle: 5000, z: 0 })
  hits.push(Hit { number: 3000, layer: 0, angle: 9, z: 0 })
  hits.push(Hit { number: 3001, layer: 1, angle: 9, z: 0 })
  (found, crowded_count) = joined(hits)
  expect (found.size, crowded_count) == if bystander_count == 2047 { (1, 0) } else { (0, 1) }
}

test "sectors have about the same number of hits, and none is empty" {
  ring = List.filled_by(320, n => Hit { number: n, layer: 3, angle: u32(1125 * n), z: 0 })
  expect sector_bounds(grid_of(ring), 4) == [0, 8, 16, 24, 32]
  expect sector_bounds(grid_of(ring), 1000).size == 33
  expect sector_bounds(grid_of(ring[100..140]), 2) == [0, 12, 32]
  expect sector_bounds(grid_of(ring[100..110]), 4) == [0, 32]
  expect sector_bounds(grid_of([]), 4) == [0, 32]
}

// Returns two particles' hits for every `step`th boundary. They curve as tightly as any may, one
// each way, and their hits on layer 6 are the last before they cross. No segment of a link reaches
// further than one from there.
fn boundary_crossers(step: Int) -> List<List<Hit>> {
  var trails = List<List<Hit>>()
  for column in 0..column_count by step {
    for (curvature, offset) in [(2.148, -1), (-2.148, 0)] {
      slope = 0.1 * F64(trails.size % 16 - 8)
      hits = trail(Particle { direction: 0.0, curvature, vertex_z: 0.0, slope }, 10 * trails.size)
      trails.push(hits.map(hit => samples.rotated(hit, 11_250 * column + offset - hits[6].angle)))
    }
  }

  trails
}

test "every possible sector finds exactly the links that start in it" {
  set_time_limit(120s)
  trails = boundary_crossers(each(1, 7))  // The second leaves some columns empty.
  grid = grid_of(trails.flatten())
  var all = List<(Int, (Int, Int, Int))>()
  for hit in trails.flatten() {
    for (gap, next_gap) in [(1, 1), (1, 2), (2, 1), (2, 2)] {
      if hit.layer + gap + next_gap >= 10 { continue }
      all.push((hit.angle / 11_250, (hit.number, hit.number + gap, hit.number + gap + next_gap)))
    }
  }

  for first in 0..column_count {
    for end in first + 1..=column_count {
      expect samples.links_in(search_sector(grid, first, end).batches, grid)
        == all.filter(it => first <= it.0 < end).map(it => it.1)
    }
  }
}
