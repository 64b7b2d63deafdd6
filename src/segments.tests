import ./detector { Z }
import ./samples { jet, trail }
import ./simulation { Particle }

// Tries every pair of hits, with no sectors.
fn plain_segments(hits: [Hit]) -> List<Segment> {
  var all = List<Segment>()
  for inner, start in hits {
    for outer, end in hits {
      gap = Int(end.layer) - start.layer
      if gap is not 1 | 2 { continue }
      found = spans[gap - 1][start.layer].segment(hits, HitIndex(inner), HitIndex(outer))
      if found is some(segment) { all.push(segment) }
    }
  }

  all
}

fn expect_same_as_plain(hits: [Hit]) {
  grid = Grid(hits)
  found = find(grid)
  expect found.all.sorted_by(segment => (segment.inner, segment.outer)) == plain_segments(grid.hits)
  expect found.starts.size == hits.size + 1 and found.crowded_hit_count == 0
  for hit in 0..hits.size {
    expect found.all[found.starts[hit]..found.starts[hit + 1]]
      == found.all.filter(segment => segment.inner == hit)
  }
}

test "the sectors find each segment of a jet once" (seed: Int) { expect_same_as_plain(jet(seed)) }

test "the sectors find each segment among any hits once" (hits: List<Hit>) {
  expect_same_as_plain(hits)
}

test "the sectors find the segments at the edges of a hit's window" {
  z = each(-350_000, -5000, 0, 350_000)
  (layer, gap) = each((0, 1), (0, 2), (7, 2), (8, 1))
  angle = each(0, sector_width - 1)
  span = spans[gap - 1][layer]
  var hits: List<Hit> = [Hit { number: 0, layer: Layer(layer), angle: u32(angle), z: Z(z) }]
  max_turn = span.bends.size - 1
  for turn in [-max_turn - 1, -max_turn, 0, max_turn, max_turn + 1] {
    reach = span.bends[min(turn.abs(), max_turn)].reach
    (low, high) = (lowest_z(z, reach), highest_z(z, reach))
    for outer_z in [low - 1, low, high, high + 1] {
      outer = Hit { ..hits[0], number: hits.size, layer: Layer(layer + gap), z: Z(outer_z) }
      hits.push(samples.rotated(outer, turn))
    }
  }

  expect_same_as_plain(hits)
  expect find(Grid(hits)).all.size == 3 * 2
}

test "a sweep looks at enough sectors" {
  expect spans.flatten().all(span => span.bends.size <= sector_reach * sector_width)
}

test "a particle's segments have its curvature and its slope" {
  curvature = each(-2.0, 0.0, 0.7, 2.0)
  slope = each(-1.2, 0.0, 1.2)
  particle = Particle { direction: 0.99, curvature, vertex_z: each(-10_000.0, 10_000.0), slope }
  found = find(Grid(trail(particle))).all
  expect found.size == 9 + 8
  expect found.all(segment => (F64(segment.curvature) / 1e4 - curvature).abs() < 0.001)
  expect found.all(segment => (F64(segment.slope) / 1e5 - slope).abs() < 0.0002)
}

test "hits aren't joined if they curve too tightly, or point away from the collision" {
  (curvature, vertex_z) = each((2.2, 0.0), (-2.2, 0.0), (1.0, 16_000.0), (1.0, -16_000.0))
  expect find(Grid(trail(Particle { direction: 0.3, curvature, vertex_z, slope: 0.5 }))).all
    .is_empty()
}

test "a hit with too many partners on one layer keeps those on the other" {
  partner_count = each(64, 65)
  var hits = List.filled_by(partner_count, number => Hit { number, layer: 1, angle: 9, z: 0 })
  hits.push(Hit { number: 100, layer: 0, angle: 9, z: 0 })
  hits.push(Hit { number: 101, layer: 2, angle: 9, z: 0 })
  found = find(Grid(hits))
  expect found.starts[1] == if partner_count == 64 { 65 } else { 1 }
  expect found.crowded_hit_count == partner_count - 64
}

test "a hit gives up on a layer where it would look through too many hits" {
  bystander_count = each(2047, 2048)
  var hits = List.filled_by(bystander_count, number => Hit { number, layer: 1, angle: 5000, z: 0 })
  hits.push(Hit { number: 3000, layer: 0, angle: 9, z: 0 })
  hits.push(Hit { number: 3001, layer: 1, angle: 9, z: 0 })
  found = find(Grid(hits))
  expect (found.all.size, found.crowded_hit_count)
    == if bystander_count == 2047 { (1, 0) } else { (0, 1) }
}
