// The geometry of a path that leaves the beam line. Seen from the end of the detector it's a
// circle, which meets the layer of radius r at an angle of asin(curvature * r / 2) from its first
// direction.
//
// Everything is worked out in integers, so every computer gets the same answer. Sines, ratios and
// radians are fixed-point numbers, and a curvature is a count of `Curvature`'s units.
import ./detector { Curvature, Hit, Layer, full_turn, radius }

const fraction_bits = 30
const one = 1 << fraction_bits
const pi = 3_373_259_426

// A curvature times a length, divided by 2, is a sine. The units are 10^-4 / m and 10^-6 m, which
// makes the factor `one` / (2 * 10^10). This is that fraction in its lowest terms.
const sine_numerator = 1 << 19
const sine_denominator = 9_765_625

// The part of a path between two layers. Its lengths are as seen from the end of the detector.
pub data Arc {
  curvature: Int,
  length: Int,
  lead_in: Int,  // The length of the path from the beam line to the arc's start.
}

// Returns the arc that moves around by `turn` on its way from one layer to another.
pub fn arc(inner: Layer, outer: Layer, turn: Int) -> Arc {
  require inner < outer

  angle = radians(turn.abs())
  side = 2 * sine(angle / 2)
  depth = radius(outer) - radius(inner)
  chord = (depth * depth + times(side, radius(inner)) * times(side, radius(outer))).isqrt()

  // By the law of sines, in the triangle that the beam line makes with the arc's ends.
  curvature = rounded_quotient(sine(angle) * sine_denominator, chord * sine_numerator)
  Arc {
    curvature: curvature * turn.sign(),
    length: times(arc_ratio(sine(angle)), chord),
    lead_in: times(arc_ratio(deflection_sine(curvature, inner)), radius(inner)),
  }
}

// Returns the curvature of the circle from the beam line that fits a track's hits best, by least
// squares. The circle through the first and the last is so close that two linear steps are enough.
pub fn fit_curvature(hits: [Hit]) -> Curvature {
  require hits.size >= 2

  (first, last) = (hits[0], hits[hits.size - 1])
  guess = arc(first.layer, last.layer, detector.turn(first.angle, last.angle)).curvature
  Curvature.units(improved_fit(hits, improved_fit(hits, guess)))
}

fn improved_fit(hits: [Hit], guess: Int) -> Int {
  probe = 500

  // This fits a line to how far each hit is from the guess (y), against how far a probe's change in
  // curvature would move it (x). Both are angles, so a hit weighs as the square of its radius.
  var sum = 0, sum_x = 0, sum_y = 0, sum_xx = 0, sum_xy = 0
  for hit in hits {
    x = microradians(
      deflection(guess + probe / 2, hit.layer) - deflection(guess - probe / 2, hit.layer)
    )
    y = microradians(
      radians(detector.turn(hits[0].angle, hit.angle)) - deflection(guess, hit.layer)
    )
    weight = (radius(hit.layer) / 10_000).pow(2)
    sum += weight
    sum_x += weight * x
    sum_y += weight * y
    sum_xx += weight * x * x
    sum_xy += weight * x * y
  }

  covariance = sum_xy - sum_x * sum_y / sum
  variance = sum_xx - sum_x * sum_x / sum
  guess + rounded_quotient(probe * covariance, variance)
}

// Returns the angle from a path's first direction to where it meets a layer, in radians.
fn deflection(curvature: Int, layer: Layer) -> Int {
  x = deflection_sine(curvature, layer)
  times(arc_ratio(x), x)
}

fn microradians(angle: Int) -> Int { times(angle, 1_000_000) }

fn times(fraction: Int, value: Int) -> Int { (fraction * value + one / 2) >> fraction_bits }

fn rounded_quotient(dividend: Int, divisor: Int) -> Int {
  require divisor > 0

  (dividend + dividend.sign() * (divisor / 2)) / divisor
}

fn radians(millidegrees: Int) -> Int { millidegrees * pi / (full_turn / 2) }

fn deflection_sine(curvature: Int, layer: Layer) -> Int {
  curvature * radius(layer) * sine_numerator / sine_denominator
}

// The Taylor series, which is good to 8 places for angles of up to a radian.
fn sine(angle: Int) -> Int {
  square = times(angle, angle)
  var ratio = one
  for divisor in [10 * 11, 8 * 9, 6 * 7, 4 * 5, 2 * 3] {
    ratio = one - times(ratio, square) / divisor
  }

  times(ratio, angle)
}

const arc_ratio_series: List<Int> = arc_ratio_coefficients(14)

fn arc_ratio_coefficients(count: Size) -> List<Int> {
  var coefficients: List<Int> = [one]
  for n in 1..count {
    coefficients.push(coefficients[n - 1] * (2 * n - 1) * (2 * n - 1) / (2 * n * (2 * n + 1)))
  }

  coefficients
}

// Returns asin(x) / x, the ratio of an arc to its chord. It's good to 7 places for x up to 0.65.
fn arc_ratio(x: Int) -> Int {
  square = times(x, x)
  var ratio = 0
  for coefficient in reverse arc_ratio_series { ratio = coefficient + times(ratio, square) }

  ratio
}
