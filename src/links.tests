import ./detector { Hit }
import ./grid { Strip, column_count }
import ./plain_join
import ./samples { grid_of, links_in, rotated, trail }
import ./sectors
import ./simulation { Particle }
import ./span { Bend, Span, highest_z, lowest_z }

const particle = Particle { direction: 0.99, curvature: 1.5, vertex_z: 3000.0, slope: -0.8 }

// Returns the numbers of each link's three hits.
fn linked(hits: [Hit]) -> List<(Int, Int, Int)> {
  grid = grid_of(hits)
  links_in(sectors.search(grid, 1).batches, grid)
}

test "a particle's segments are linked, also across a missed layer" {
  expect linked(trail(particle)[..4]) == [(0, 1, 2), (0, 1, 3), (0, 2, 3), (1, 2, 3)]
  expect linked(trail(particle)).size == 8 + 7 + 7 + 6
}

test "segments aren't linked if their curvatures or their slopes differ" {
  hits = trail(particle)
  expect linked([hits[0], hits[1], rotated(hits[2], 100)]).size == 1
  expect linked([hits[0], hits[1], rotated(hits[2], 300)]).is_empty()
  expect linked([hits[0], hits[1], Hit { ..hits[2], z: hits[2].z + 500 }]).size == 1
  expect linked([hits[0], hits[1], Hit { ..hits[2], z: hits[2].z + 800 }]).is_empty()
}

test "a hit with too many links keeps those with no gaps, then the smoothest, then the lowest numbers" {
  exact = trail(particle)
  var hits: List<Hit> = [exact[0], Hit { ..exact[2], number: 1, z: exact[2].z + 100 }, exact[3]]
  for number in reverse 0..each(8, 20) {
    hits.push(Hit { ..exact[1], number: 100 + number })
    if number < 8 { hits.push(Hit { ..exact[2], number: 200 + number }) }
  }

  expect linked(hits).filter(link => link.0 == 0)
    == List.filled_by(64, n => (0, 100 + n / 8, 200 + n % 8))
}

test "the links of simulated particles have the roughness of a chi-square" {
  collision = simulation.collide(1, 3000)
  grid = grid_of(collision.deposits.filter(it => it.particle is not none).map(it => it.hit))
  all = sectors.search(grid, 1).batches.flat_map(batch => batch.links)
  expect all.size > 7000
  expect 170 < all.sum(link => Int(link.roughness)) / all.size < 215
}

test "the slopes of two segments that meet at a hit differ by less than 16 bits can hold" {
  for layer in 1..9 {
    for z in -750_000..=750_000 by 50_000 {
      var slopes = List<Int>()
      for gap in 1..=2 {
        if layer + gap < 10 {
          for bend in extreme_bends(layer, gap) {
            for end in [lowest_z(z, bend.reach), highest_z(z, bend.reach)] {
              slopes.push((end - z) * 100_000 / bend.length)
            }
          }
        }

        if layer - gap >= 0 {
          for bend in extreme_bends(layer - gap, gap) {
            // These are a little outside the range of the hits that can lead to z.
            for vertex_z in [-12_000, 12_000] {
              slopes.push(
                (z - vertex_z) * bend.reach / (32_768 + Int(bend.reach)) * 100_000 / bend.length
              )
            }
          }
        }
      }

      expect (slopes.max() else 0) - (slopes.min() else 0) < 25_000
    }
  }
}

fn extreme_bends(layer: Int, gap: Int) -> [Bend; 2] {
  span = Span(layer, gap)
  [span.bends()[0], span.bends()[span.max_turn]]
}

test "a segment is linked to any of its successors, even if they don't fit in a row" {
  exact = trail(particle)
  var hits: List<Hit> = [exact[0], exact[1]]
  count = each(31, 32, 33, 64)
  lucky = each(0, 30, count - 2, count - 1)
  for n in 0..count {
    hits.push(Hit {
      ..exact[2],
      number: 100 + n,
      z: exact[2].z + if n == lucky { 0 } else { 1000 },
    })
  }

  expect linked(hits) == [(0, 1, 100 + lucky)]
}

test "an ordinary track is linked the quick way" {
  grid = grid_of(trail(particle))
  var segments = Segments(grid.hits.size), linker = Linker()
  for layer in 0..10 {
    for column in 0..column_count {
      _ = plain_join.join(grid, Strip(column, layer), edit segments)
    }
  }

  expect linker.link_quickly(segments, Rules { weights: weights[0], later_layers: [2, 3, 4] }, 0, 1)
  expect linker.batch.links.map(link => link.last) == [2, 3, 3, 4]
}
