import ./hit_file
import ./samples

test "a particle's hits lie on its circle" {
  // A circle with a radius of 0.5 m has turned by 60 degrees when it's 0.5 m from the beam line.
  // So the hit is 30 degrees around, after a path of pi/6 m.
  particle = Particle { direction: 0.0, curvature: 2.0, vertex_z: 100.0, slope: 1.0 }
  expect particle.exact_hit(7, 8) == Hit { number: 7, layer: 8, angle: 30_000, z: 523_699 }
  expect Particle { ..particle, curvature: -2.0 }.exact_hit(7, 8).angle == 330_000
  expect Particle { ..particle, curvature: 0.0 }.exact_hit(7, 8).z == 500_100
}

test "a collision has as many hits as were asked for, and its file reads back" (
  seed: Int,
  hit_count: u8,
  truth: Truth,
) {
  collision = collide(seed, hit_count)
  expect collision.deposits.size == hit_count
  expect collision.deposits.count(deposit => deposit.particle is none) == hit_count / 20
  var parser = hit_file.Parser()
  parser.add(collision.file(truth))
  expect samples.hits_in(parser.finish()) == collision.deposits.map(deposit => deposit.hit)
}

test "the seed chooses the collision" {
  expect collide(1, 30).file(:sources) == collide(1, 30).file(:sources)
  expect collide(1, 30).file(:sources) != collide(2, 30).file(:sources)
}

test "particles start from each vertex in turn" (seed: Int, vertex_count: VertexCount) {
  starts = collide(seed, 2200, vertex_count).particles.map(particle => particle.vertex_z)
  expect starts.size > 2 * vertex_count and starts.all(start => start.abs() <= 10_000.0)
  for i, start in starts { expect starts.find(start) == i % vertex_count }
}

test "the truth can end with a particle's start, in whole micrometers" {
  particle = Particle { direction: 0.0, curvature: 0.5, vertex_z: each(-7.4, -6.6), slope: 0.0 }
  hit = Hit { number: 1, layer: 2, angle: 3, z: 4 }
  collision = Collision {
    particles: [particle],
    deposits: [Deposit { hit, particle: 0 }, Deposit { hit, particle: none }],
  }

  expect collision.file(:sources_and_starts).lines()[1..]
    == ["1 2 3 4 # particle 0 curvature 0.5000 start -7", "1 2 3 4 # noise"]
  expect collision.file(:hidden).lines()[1..] == ["1 2 3 4", "1 2 3 4"]
}
