import ./detector { Hit }
import ./samples { rotated, trail }
import ./simulation { Particle }

fn float(fixed: Int) -> F64 { F64(fixed) / F64(one) }

test "the series are as accurate as they say" {
  for step in -100..=100 {
    angle = one * step / 100
    expect (float(sine(angle)) - float(angle).sin()).abs() < 1e-8
    x = angle * 65 / 100
    expect (float(times(arc_ratio(x), x)) - float(x).asin()).abs() < 1e-7
  }
}

test "a path that doesn't turn is straight" {
  expect arc(0, 2, 0) == Arc { curvature: 0, length: 100_000, lead_in: 100_000 }
}

test "an arc agrees with a circle that's drawn in floating point" {
  for inner in 0..9 {
    for outer in inner + 1..10 {
      (r1, r2) = (F64(radius(Layer(inner))), F64(radius(Layer(outer))))
      for step in [-7, -4, -1, 1, 2, 7] {
        turn = step * 400 * (outer - inner) + inner
        angle = (F64(turn) / 1000.0).to_radians()
        (x, y) = (r2 * angle.cos(), r2 * angle.sin())

        // The circle through (0, 0), (r1, 0) and (x, y) has its center at (r1 / 2, center_y).
        center_y = (r2 * r2 - r1 * x) / (2.0 * y)
        size = (r1 * r1 / 4.0 + center_y * center_y).sqrt()
        lead_in = 2.0 * size * (r1 / (2.0 * size)).asin()
        length = 2.0 * size * (r2 / (2.0 * size)).asin() - lead_in

        found = arc(Layer(inner), Layer(outer), turn)
        expect (F64(found.curvature) - F64(step.sign()) * 1e10 / size).abs() < 1.5
        expect (F64(found.length) - length).abs() < 3.0
        expect (F64(found.lead_in) - lead_in).abs() < 3.0
      }
    }
  }
}

// The fit for one track at a time, with no vectors.
fn plain_fit(hits: [Hit]) -> Curvature {
  require hits.size >= 2

  (first, last) = (hits[0], hits[hits.size - 1])
  guess = arc(first.layer, last.layer, detector.turn(first.angle, last.angle)).curvature
  Curvature.units(plain_improved_fit(hits, plain_improved_fit(hits, guess)))
}

fn plain_improved_fit(hits: [Hit], guess: Int) -> Int {
  probe = 500

  // This fits a line to how far each hit is from the guess (y), against how far a probe's change in
  // curvature would move it (x). Both are angles, so a hit weighs as the square of its radius.
  var sum = 0, sum_x = 0, sum_y = 0, sum_xx = 0, sum_xy = 0
  for hit in hits {
    x = microradians(
      deflection(guess + probe / 2, hit.layer) - deflection(guess - probe / 2, hit.layer)
    )
    y = microradians(
      radians(detector.turn(hits[0].angle, hit.angle)) - deflection(guess, hit.layer)
    )
    weight = (radius(hit.layer) / 10_000).pow(2)
    sum += weight
    sum_x += weight * x
    sum_y += weight * y
    sum_xx += weight * x * x
    sum_xy += weight * x * y
  }

  covariance = sum_xy - sum_x * sum_y / sum
  variance = sum_xx - sum_x * sum_x / sum
  guess + quotient_half_away(probe * covariance, variance)
}

// Returns the angle from a path's first direction to where it meets a layer, in radians.
fn deflection(curvature: Int, layer: Layer) -> Int {
  x = deflection_sine(curvature, layer)
  times(arc_ratio(x), x)
}

fn microradians(angle: Int) -> Int { times(angle, 1_000_000) }

fn add_trail(edit fit: Fit, lane: Int, hits: [Hit]) {
  for hit in hits {
    fit.add_hit(lane, hit.layer, detector.turn(hits[0].angle, hit.angle))
  }
}

fn fit_curvature(hits: [Hit]) -> Curvature {
  var fit = Fit()
  add_trail(edit fit, 0, hits)
  found = fit.curvatures(1)[0]
  expect found == plain_fit(hits)
  found
}

test "tracks that are fitted side by side have their plain fits" (
  tracks: List<(i16, u16, [i8; 10])>,
) {
  var fit = Fit(), expected = List<Curvature>()
  for lane, (step, missed, shifts) in tracks.first_items(fit_lanes) {
    hits = trail(Particle {
      direction: 0.97,
      curvature: F64(step) / 15_000.0,
      vertex_z: 0.0,
      slope: 0.0,
    })
      .filter(hit => hit.layer == 4 or hit.layer == 6 or (missed >> hit.layer) & 1 == 0)
      .map(hit => rotated(hit, shifts[hit.layer]))
    add_trail(edit fit, lane, hits)
    expected.push(plain_fit(hits))
  }

  expect fit.curvatures(expected.size)[..expected.size] == expected
}

test "a row of deflections is exact, for every layer and every curvature that the fit can try" {
  set_time_limit(120s)
  layer = Layer(each(0..layer_count))
  for first in -max_guess - probe..max_guess + probe by fit_lanes {
    var curvatures: Row = [0; fit_lanes]
    for k in 0..fit_lanes { curvatures[k] = i32(first + k) }

    found = deflections(curvatures, 0, layer)
    for k in 0..fit_lanes { expect found[k] == deflection(first + k, layer) }
  }
}

test "a lane's radians and sines are exact, for every turn that the fit accepts" {
  for first in -max_turn..max_turn by fit_lanes {
    var angles = [[i32(0); fit_lanes]; layer_count]
    for k in 0..fit_lanes { angles[0][k] = i32(first + k) }

    to_radians(edit angles)
    for k, angle in angles[0] {
      expect angle == radians(first + k)
      expect lane_sine(i32(angle.abs())) == sine(angle.abs())
    }
  }
}

test "exact hits give their particle's curvature, whichever layers they're on" {
  curvature = each(-2.1, -0.5, 0.0, 0.0123, 2.1)
  (start, end) = each((0, 10), (0, 5), (5, 10))
  hits = trail(Particle { direction: 0.98, curvature, vertex_z: 0.0, slope: 0.0 })[start..end]
  expect (F64(fit_curvature(hits).units) - curvature * 1e4).abs() <= 2.0
}

// The sum of the squares of the hits' distances from a circle, in its best direction.
fn misfit(hits: [Hit], curvature: F64) -> F64 {
  var sum = 0.0, sum_y = 0.0, sum_yy = 0.0
  for hit in hits {
    r = F64(radius(hit.layer)) / 1e6
    y = (F64(hit.angle) / 1000.0).to_radians() - (curvature * r / 2.0).asin()
    sum += r * r
    sum_y += r * r * y
    sum_yy += r * r * y * y
  }

  sum_yy - sum_y * sum_y / sum
}

fn expect_best_fit(step: i8, shifts: [i8; 10]) {
  var hits =
    trail(Particle { direction: 0.3, curvature: F64(step) / 64.0, vertex_z: 0.0, slope: 0.0 })
  for layer, edit hit in hits { hit = rotated(hit, shifts[layer]) }

  found = F64(fit_curvature(hits).units) / 1e4
  expect misfit(hits, found) < min(misfit(hits, found - 2e-4), misfit(hits, found + 2e-4))
}

test "no nearby curvature fits displaced hits better" (step: i8, shifts: [i8; 10]) {
  expect_best_fit(step, shifts)
}

test "the fit isn't biased for a tight curve with large displacements" {
  expect_best_fit(-126, [-123, 44, 23, 13, -40, 78, -41, -121, -91, 48])
}

test "the fit is the best one however the largest displacements are arranged" {
  for pattern in 0..1 << 10 {
    var shifts = [i8(0); 10]
    for layer, edit shift in shifts {
      shift = if (pattern >> layer) & 1 == 0 { -128 } else { 127 }
    }

    expect_best_fit(-128, shifts)
    expect_best_fit(127, shifts)
  }
}

// Returns a track's direction, slope and start, in units of their last digits and not rounded. It
// works in floating point, with lengths in meters.
fn plain_origin(hits: [Hit], k: F64) -> (F64, F64, F64) {
  var weights = 0.0, bearings = 0.0, points = List<(F64, F64)>()
  for hit in hits {
    r = 0.1 + 0.05 * F64(hit.layer)
    laps = ((F64(hit.angle) - F64(hits[0].angle)) / 360_000.0).round()
    weights += r * r
    bearings += r * r
      * (F64(hit.angle) - 360_000.0 * laps - 1000.0 * (k * r / 2.0).asin().to_degrees())
    points.push((if k == 0.0 { r } else { 2.0 * (k * r / 2.0).asin() / k }, F64(hit.z) / 1e6))
  }

  mean_path = points.sum(((path, _)) => path) / F64(hits.size)
  mean_z = points.sum(((_, z)) => z) / F64(hits.size)
  slope = points.sum(((path, z)) => (path - mean_path) * (z - mean_z))
    / points.sum(((path, _)) => (path - mean_path).powi(2))
  (bearings / weights, slope * 1e4, (mean_z - slope * mean_path) * 1e6)
}

// Rounding accounts for 0.5 of each tolerance, and up to 0.6 would be acceptable.
fn expect_plain_origin(hits: [Hit], curvature: Int) {
  found = Origin(hits, Curvature.units(curvature))
  (direction, slope, start) = plain_origin(hits, F64(curvature) / 1e4)
  miss = F64(found.direction) - direction
  expect (miss - 360_000.0 * (miss / 360_000.0).round()).abs() < 0.53
  expect (F64(found.slope.units) - slope).abs() < 0.53
  expect (F64(found.start) - start).abs() < 0.53
}

test "an origin agrees with floating point, on any layers and across angle 0" (
  step: i16,
  direction: i16,
  slope: i8,
  missed: u16,
  shifts: [(i8, i8); 10],
) {
  curvature = Int(step) * 2 / 3
  particle = Particle {
    direction: F64(direction) / 60_000.0,
    curvature: F64(curvature) / 1e4,
    vertex_z: -3000.0,
    slope: F64(slope) / 110.0,
  }

  hits = trail(particle)
    .filter(hit => 3 <= hit.layer <= 7 and hit.layer != 5 or (missed >> hit.layer) & 1 == 0)
    .map(hit => rotated(Hit { ..hit, z: hit.z + shifts[hit.layer].1 }, shifts[hit.layer].0))
  expect_plain_origin(hits, curvature)
}

test "an origin is as good for the shortest and steepest tracks, at any curvature" {
  first = each(0..=5)
  for curvature in -22_000..=22_000 by 11 {
    particle = Particle {
      direction: 0.0,
      curvature: F64(curvature) / 1e4,
      vertex_z: 0.0,
      slope: 0.0,
    }

    var hits = copy trail(particle)[first..first + 5]
    for edit hit in hits { hit.z = i32(-750_000 * (Int(hit.layer) + 2) / (first + 6)) }

    expect_plain_origin(hits, curvature)
  }
}

// Returns a straight track's origin, from the angle and z of its hit on each of the first layers.
fn straight_origin(places: [(Int, Int)]) -> Origin {
  hits = List.filled_by(places.size, n => Hit {
    number: n,
    layer: u8(n),
    angle: u32(places[n].0),
    z: i32(places[n].1),
  })

  Origin(hits, Curvature.units(0))
}

test "a direction that rounds to a full turn is 0, and a slope that rounds to 0 has no sign" {
  origin = straight_origin([(359_999, 1), (0, 0), (0, 0), (359_999, 0), (0, 0)])
  expect origin == Origin { direction: 0, slope: 0, start: 1 }
  expect "{origin.slope}" == "0.0000"
}

test "exact halves go up, on both sides of zero" {
  // The line through these rises by 0.00005 for each unit of path.
  expect straight_origin([(0, 0), (0, 0), (0, 0), (0, 5), (0, 10)]).slope == 0.0001
  expect straight_origin([(0, 0), (0, 0), (0, 0), (0, -5), (0, -10)]).slope == 0

  // Raising the second of seven hits by 1 raises their line's start by 0.5.
  z = each(-100, 100)
  expect straight_origin(List.filled_by(7, n => (0, z + Int(n == 1)))).start == z + 1
}
