import ./samples

test "a particle's hits lie on its circle" {
  // A circle with a radius of 0.5 m has turned by 60 degrees when it's 0.5 m from the beam line.
  // So the hit is 30 degrees around, after a path of pi/6 m.
  particle = Particle { direction: 0.0, curvature: 2.0, vertex_z: 100.0, slope: 1.0 }
  expect particle.exact_hit(7, 8) == Hit { number: 7, layer: 8, angle: 30_000, z: 523_699 }
  expect Particle { ..particle, curvature: -2.0 }.exact_hit(7, 8).angle == 330_000
  expect Particle { ..particle, curvature: 0.0 }.exact_hit(7, 8).z == 500_100
}

test "a collision has as many hits as were asked for, and its file reads back" (
  seed: Int,
  hit_count: u8,
  shows_truth: Bool,
) {
  collision = collide(seed, hit_count)
  expect collision.deposits.size == hit_count
  expect collision.deposits.count(deposit => deposit.particle is none) == hit_count / 20
  var parser = hit_file.Parser()
  parser.add(collision.file(shows_truth))
  expect samples.hits_in(parser.finish()) == collision.deposits.map(deposit => deposit.hit)
}

test "the seed chooses the collision" {
  expect collide(1, 30).file(true) == collide(1, 30).file(true)
  expect collide(1, 30).file(true) != collide(2, 30).file(true)
}
