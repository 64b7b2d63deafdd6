import ./detector { Hit }
import ./samples { rotated, trail }
import ./simulation { Particle }

const particle = Particle { direction: 0.99, curvature: 1.5, vertex_z: 3000.0, slope: -0.8 }

// Returns the numbers of each link's three hits.
fn linked(hits: [Hit]) -> List<(Int, Int, Int)> {
  grid = Grid(hits)
  joined = segments.find(grid)
  find(grid, joined).by_sector
    .flatten()
    .map(link => {
      (segment, next) = (joined.all[link.segment], joined.all[link.next])
      (grid.hits[segment.inner].number, grid.hits[next.inner].number, grid.hits[next.outer].number)
    })
    .sorted()
}

test "a particle's segments are linked, also across a missed layer" {
  expect linked(trail(particle)[..4]) == [(0, 1, 2), (0, 1, 3), (0, 2, 3), (1, 2, 3)]
  expect linked(trail(particle)).size == 8 + 7 + 7 + 6
}

test "segments aren't linked if their curvatures or their slopes differ" {
  hits = trail(particle)
  expect linked([hits[0], hits[1], rotated(hits[2], 100)]).size == 1
  expect linked([hits[0], hits[1], rotated(hits[2], 300)]).is_empty()
  expect linked([hits[0], hits[1], Hit { ..hits[2], z: hits[2].z + 500 }]).size == 1
  expect linked([hits[0], hits[1], Hit { ..hits[2], z: hits[2].z + 800 }]).is_empty()
}

test "a segment with too many links keeps the smoothest, and then the lowest numbers" {
  var hits = copy trail(particle)[..2]
  third = trail(particle)[2]
  hits.push(Hit { ..third, number: 2, z: third.z + 100 })
  for number in reverse 3..12 { hits.push(Hit { ..third, number }) }

  hits.push(trail(particle, 100)[3])
  expect linked(hits).filter(((a, b, _)) => (a, b) == (0, 1)).map(link => link.2)
    == [3, 4, 5, 6, 7, 8, 9, 10]
}

test "the links of simulated particles have the roughness of a chi-square" {
  collision = simulation.collide(1, 3000)
  grid = Grid(collision.deposits.filter(it => it.particle is not none).map(it => it.hit))
  joined = segments.find(grid)
  all = find(grid, joined).by_sector.flatten()
  expect all.size > 7000
  expect 170 < all.sum(link => Int(link.roughness)) / all.size < 215
}
